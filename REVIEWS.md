# Reviews

## 2027-01-08, at dfa989e
I drove the built program over TCP with odd numbers, bad and overlong lines, lines cut short, floods
during a shutdown, two offices locking while a keypad called, outages, stalls, full cars and a restart.
I also ran the dispatcher's logic through 24,000 random days in a model building of my own, with
parties, no-shows, locks, movers, outages and lines of up to 1 s. Nothing panicked or hung.

Both bugs were then seen in the built program, with one car A, floors 1 to 20 and 630 kg.

### Bug 1: a caller who gets in under "down" is carried up to the top floor
It needs no lock, reservation or outage, and happens with or without marks.

| Sent | Answer |
|-|-|
| `A at 1 load 0 closed mark 1` | `A idle` |
| `call 7 1` | `take A`, `A stop 7 down mark 1` |
| `A at 1 load 0 up mark 1`, and so on to `A at 6 load 0 up mark 1` | |
| `call 20 1`, just as A is stopping at 7 | `take A`, `A stop 20 down mark 1` |
| `A at 7 load 0 open mark 2`: it finishes its stop, and shows down | **`A stop 20 down mark 2`** |
| `A at 7 load 70 open mark 2`, and 4 s later `A at 7 load 70 closed mark 2` | nothing |
| `A at 20 load 70 open mark 3` | `A stop 7 down mark 3` |

**Right answer:** `A stop 1 mark 2`, or `A stop 7 down mark 2` and then that. Ticket 1 was told to take
A, and got in when it showed their direction. No other direction was ever shown, and nobody else is
aboard. The car hasn't yet moved down, so this isn't a reversal of its motion, but NOTES.md counts
being "taken the wrong way first" as an exception to rule 1. It allows that only after a pickup was
withdrawn, when people may have got in for both directions.

**What it did:** it took them 13 floors up, and then came back to 7 to pick them up again.

An outage does the same, against rule 8. After `A at 6 load 0 up mark 1`, close A's connection and send
`call 20 1`. Reconnect 6 s later with `A at 7 load 70 closed mark 3`, and it's told
`A stop 20 down mark 3`.

### Bug 2: a car with marks takes a later resident to a locked floor, for a call canceled long before

| Sent | Answer |
|-|-|
| `A at 1 load 0 closed mark 1` | `A idle` |
| `call 3 7` | `take A`, `A stop 3 up mark 1` |
| `A at 1 load 0 up mark 1`, `A at 2 load 0 up mark 1` | |
| `lock 7` | `ticket 1 from 3 to 7 canceled`, `A idle` |
| 4 s later, `A at 3 load 0 closed mark 2`: it obeys, and rests at the next floor | |
| 60 s later, `call 3 1` | `take A`, `A stop 3 down mark 2` |
| `A at 3 load 0 open mark 3` | **`A stop 7 mark 3`** |
| `A at 3 load 70 open mark 3`, `closed`, `up`, and then `A at 7 load 70 open mark 4` | `A stop 3 down mark 4` |

**Right answer:** `A stop 1`, which is what a car without marks gets. The ticket says that cars are no
longer sent for canceled calls. README.md makes an exception only for someone who "may have got in
before they heard that their call was canceled". Here the doors stayed shut for a minute after that,
the car was empty, and its connection never broke. NOTES.md's "or while it rests at a withdrawn pickup"
describes what happens, but no owner would want it at a flooded landing.

**What it did:** it carried a resident who was going down up to the locked floor, and opened there.
With `call 3 12` in place of `call 3 1` it also stops at 7, even if it has reported again while it rested.

### Known gaps, for the owner to decide
README.md or NOTES.md names each of these. I tried them, and each could hurt someone.

- **A restart unlocks every floor,** and nothing tells the office. After `lock 7` and a restart,
  `call 3 7` is accepted.
- **A caller who didn't fit can be forgotten.** Six call from 1 to 12, and five of 120 kg fill the car.
  The sixth counts as picked up, and their keypad hears nothing more. That takes no luggage or pushing
  in. So does a party of two that stays out because one other caller brought the load to 500 kg.
- **The report counts some riders as canceled.** Eight people of 70 kg get in at floor 1, and three
  are told `wait`. A shutdown then delivers all eight, and reports 5 picked up and 3 canceled.
- **A car opens at a locked floor with nobody in it.** `call 1 7`, `A at 1 load 0 open`, `lock 7` and
  `A at 1 load 0 closed` leave it with `A stop 7`. It's the same if the door was blocked.
- **A shutdown can end with someone aboard, and exit with 0.** A rests at 3, `call 3 12` is given to
  it, its connection dies unnoticed, and SIGTERM comes. The program ends 3 s later, even with marks.
- **A shutdown doesn't end** while a car that may have a rider is offline, except by Ctrl-C.
- **A car without marks forgets a rider** if it reports opening for a withdrawn pickup over 3 s late.
  If two people then call there for opposite directions, one may ride the wrong way first, as in
  NOTES.md's third question.
- **A latecomer's floor is passed** if the car is cut off as they get in, even with marks.
- **A keypad that keeps reconnecting locks out the building.** After 20 connections of 100 calls each,
  another keypad's call is refused.
- With 50,000 floors locked, `status` gets its connection closed. No real tower comes near that.

## 2027-01-09, at d395bbc
I looked where the review above didn't: long rushes with several cars, cars that share a connection,
a lock on a stalled car, a reservation that's released, basements, bad options, the limit on open files,
and dropping 20 cars at once at the quota. I also ran the dispatcher's logic through 20,000 random days
in a model building of my own, with cars of 100 to 1,600 kg, drifting scales and blocked doors. Nothing
panicked. In the 12,000 of those days on which people got in by turn, cars had 150 kg or more and no
scale read over 3 kg light, nobody was forgotten. The wrong-way rides that I read were like bugs 1 and 2,
or were exceptions that NOTES.md gives.

Each bug and gap below was seen in the built program, with 630 kg. The numbers go on from above.

### Bug 3: with two or more cars, a caller on a low floor is passed by for as long as a rush lasts
Use cars A and B, and floors 1 to 10. Each car obeys its commands, at about 2 s a floor. "Six calls" is
`call 10 1` six times.

| Sent | Answer |
|-|-|
| `A at 1 load 0 closed`, six calls, `call 2 1`, `B at 1 load 0 closed` | `ticket 7 from 2 to 1 take A` |
| A goes up. `A at 10 load 0 open`, and six calls | The six are given B |
| `A at 10 load 600 open`, then `closed` | `ticket 7 from 2 to 1 take B` |
| A goes down and empties, while B goes up. `B at 10 load 0 open`, and six calls | The six are given A |
| `B at 10 load 600 open`, then `closed` | **`ticket 7 from 2 to 1 take A`** |
| Repeat the last four rows, in which each car takes about 22 s to go up or down | |

**Right answer:** a car fetches ticket 7 after a few minutes, ahead of much newer calls. By rule 2 a call
is never forgotten, and the 3-minute rule is there so that a rush above someone's floor can't fill every
car before it reaches them. With one car it works: a like rush held that caller up for under 5 minutes.

**What it did:** it told ticket 7 to change cars 36 times in 13 minutes, and never stopped at floor 2.
An empty car left floor 1 and passed them every 22 s. Meanwhile 216 others were picked up, each within 22 s.

It needs no script. My model building drove the built program in real time, with marks:

| Cars | People | The caller on floor 2 | Everyone else |
|-|-|-|-|
| 2 | 100 kg each, about 9 waiting at a time | Still waiting when I stopped, after 30 minutes | 432 picked up, each within 49 s |
| 3 | 100 kg each, six every 19.4 s | The same | 570 picked up, each within 23 s |
| 2 | 90 kg each, seven every 25.5 s | Got in after 18 minutes | Each got in within 44 s |

With a simulated clock, the first two were still waiting after 4 hours. That took people of 100 kg. With
people of 70 or 80 kg, the wait ended, but could be 10 minutes when nobody else's was over 90 s.

### Bug 4: when a shared connection drops, an empty car gains a rider, and a shutdown never ends
Cars A and B are on one connection, with floors 1 to 20.

| Sent | Answer |
|-|-|
| `A at 9 load 0 closed mark 1`, `call 1 5`, `A at 9 load 0 down mark 1` | `take A`, `A stop 1 up mark 1` |
| `B at 1 load 0 open mark 1` | `B idle` |
| Close the cars' connection | **`ticket 1 from 1 to 5 take B`**, and then `wait` |
| SIGTERM | **`car B has yet to stop at [5]`** in the log |

**Right answer:** only `wait`, since B's connection is the one that was just seen to close. B is empty, and
was never sent a stop. By NOTES.md, the wait for a car that was only on its way to a pickup ends 30 s into
the shutdown. That's what happens if B has its own connection, and it's closed first.

**What it did:** it was still running after 60 s, and took Ctrl-C to end. Without the shutdown, B is sent
`B stop 5 mark 1` for nobody when it's back. With four cars at rest, one drop told a keypad `take C`,
`take D` and `wait` in a burst.

### Bug 5: a stalled car is still sent to a locked floor, for a call that the lock canceled
Use one car A, and floors 1 to 20.

| Sent | Answer |
|-|-|
| `A at 7 load 0 closed mark 1`, `call 7 1` | `take A`, `A stop 7 down mark 1` |
| Its doors stick for 30 s | `wait`, `A stop 7 mark 1` |
| `lock 7` | `ticket 1 from 7 to 1 canceled`, and **nothing for A** |

**Right answer:** A is no longer told to open at 7. The ticket says that cars are no longer sent for
canceled calls. README.md allows a stop at a locked floor only for the movers, or for someone who may be
aboard and going there. Neither it nor NOTES.md says that a stalled car keeps its stop.

**What it did:** it left `A stop 7` standing, so A opens at the locked floor as soon as it's mended. If A
stalls at 6 and reports a new mark after the lock, it's sent `A stop 7 mark 2` afresh.

### More on bug 2
The car needn't rest at the pickup. Send `A at 2 load 0 open mark 1`, `call 3 7`, `lock 7`, and 2 s later
`A at 2 load 0 closed mark 1`. After 60 s, send `call 3 1` and `A at 2 load 0 up mark 1`, and 4 s later
`A at 3 load 0 open mark 2`. It's told `A stop 7 mark 2`, though it was never at 3 before.

### More known gaps, for the owner to decide
README.md or NOTES.md names or implies each of these. I tried them, and each could hurt someone.

- **A restart shuts riders in.** `A at 5 load 140 up` is answered `A idle`, so it rests with its doors
  closed until someone else calls. The office hears only that it's in service.
- **A forgotten caller can be shut in too.** Their keypad's last word is `take A`, so they may get in the
  next time that it shows their direction. Their floor is then passed, and A idles with them inside.
- **A blocked door can split a party.** After `call 1 12 for 4`, one person of 70 kg gets into A and the
  door is blocked. The party is told `take B`, and A leaves with that one person.
- **The first car back gets every waiting call.** Four cars reconnected in one packet. A, at floor 1, got
  all five calls, while the other three idled at floors that had callers.
- **A keypad that reconnects never hears of a change of car.** The new car opens, leaves empty, and the
  caller counts as picked up.
- **The report overstates waits when cars fill.** Those who got in but weren't counted go on "waiting". In
  the 90 kg rush above, it gave floor 10 a mean of 107 s and a longest of 243 s. Nobody there waited over 44 s.
- **A car with 540 kg left in it shuttles for ever** after one `call 1 2` for which nobody shows up.
- **`release` doesn't call off a movers' trip.** After `reserve A 7`, `release A` and `lock 7`, A hasn't
  moved. It then takes a resident who is going from 1 to 12, and opens at 7 on the way.
- **With the usual limit of 1,024 open files,** 1,100 idle keypad connections keep a car from connecting.
