# Reviews

## 2027-01-08, at dfa989e
I drove the built program over TCP with odd numbers, bad and overlong lines, lines cut short, floods
during a shutdown, two offices locking while a keypad called, outages, stalls, full cars and a restart.
I also ran the dispatcher's logic through 24,000 random days in a model building of my own, with
parties, no-shows, locks, movers, outages and lines of up to 1 s. Nothing panicked or hung.

Both bugs were then seen in the built program, with one car A, floors 1 to 20 and 630 kg.

### Bug 1: a caller who gets in under "down" is carried up to the top floor
It needs no lock, reservation or outage, and happens with or without marks.

| Sent | Answer |
|-|-|
| `A at 1 load 0 closed mark 1` | `A idle` |
| `call 7 1` | `take A`, `A stop 7 down mark 1` |
| `A at 1 load 0 up mark 1`, and so on to `A at 6 load 0 up mark 1` | |
| `call 20 1`, just as A is stopping at 7 | `take A`, `A stop 20 down mark 1` |
| `A at 7 load 0 open mark 2`: it finishes its stop, and shows down | **`A stop 20 down mark 2`** |
| `A at 7 load 70 open mark 2`, and 4 s later `A at 7 load 70 closed mark 2` | nothing |
| `A at 20 load 70 open mark 3` | `A stop 7 down mark 3` |

**Right answer:** `A stop 1 mark 2`, or `A stop 7 down mark 2` and then that. Ticket 1 was told to take
A, and got in when it showed their direction. No other direction was ever shown, and nobody else is
aboard. The car hasn't yet moved down, so this isn't a reversal of its motion, but NOTES.md counts
being "taken the wrong way first" as an exception to rule 1. It allows that only after a pickup was
withdrawn, when people may have got in for both directions.

**What it did:** it took them 13 floors up, and then came back to 7 to pick them up again.

An outage does the same, against rule 8. After `A at 6 load 0 up mark 1`, close A's connection and send
`call 20 1`. Reconnect 6 s later with `A at 7 load 70 closed mark 3`, and it's told
`A stop 20 down mark 3`.

### Bug 2: a car with marks takes a later resident to a locked floor, for a call canceled long before

| Sent | Answer |
|-|-|
| `A at 1 load 0 closed mark 1` | `A idle` |
| `call 3 7` | `take A`, `A stop 3 up mark 1` |
| `A at 1 load 0 up mark 1`, `A at 2 load 0 up mark 1` | |
| `lock 7` | `ticket 1 from 3 to 7 canceled`, `A idle` |
| 4 s later, `A at 3 load 0 closed mark 2`: it obeys, and rests at the next floor | |
| 60 s later, `call 3 1` | `take A`, `A stop 3 down mark 2` |
| `A at 3 load 0 open mark 3` | **`A stop 7 mark 3`** |
| `A at 3 load 70 open mark 3`, `closed`, `up`, and then `A at 7 load 70 open mark 4` | `A stop 3 down mark 4` |

**Right answer:** `A stop 1`, which is what a car without marks gets. The ticket says that cars are no
longer sent for canceled calls. README.md makes an exception only for someone who "may have got in
before they heard that their call was canceled". Here the doors stayed shut for a minute after that,
the car was empty, and its connection never broke. NOTES.md's "or while it rests at a withdrawn pickup"
describes what happens, but no owner would want it at a flooded landing.

**What it did:** it carried a resident who was going down up to the locked floor, and opened there.
With `call 3 12` in place of `call 3 1` it also stops at 7, even if it has reported again while it rested.

### Known gaps, for the owner to decide
README.md or NOTES.md names each of these. I tried them, and each could hurt someone.

- **A restart unlocks every floor,** and nothing tells the office. After `lock 7` and a restart,
  `call 3 7` is accepted.
- **A caller who didn't fit can be forgotten.** Six call from 1 to 12, and five of 120 kg fill the car.
  The sixth counts as picked up, and their keypad hears nothing more. That takes no luggage or pushing
  in. So does a party of two that stays out because one other caller brought the load to 500 kg.
- **The report counts some riders as canceled.** Eight people of 70 kg get in at floor 1, and three
  are told `wait`. A shutdown then delivers all eight, and reports 5 picked up and 3 canceled.
- **A car opens at a locked floor with nobody in it.** `call 1 7`, `A at 1 load 0 open`, `lock 7` and
  `A at 1 load 0 closed` leave it with `A stop 7`. It's the same if the door was blocked.
- **A shutdown can end with someone aboard, and exit with 0.** A rests at 3, `call 3 12` is given to
  it, its connection dies unnoticed, and SIGTERM comes. The program ends 3 s later, even with marks.
- **A shutdown doesn't end** while a car that may have a rider is offline, except by Ctrl-C.
- **A car without marks forgets a rider** if it reports opening for a withdrawn pickup over 3 s late.
  If two people then call there for opposite directions, one may ride the wrong way first, as in
  NOTES.md's third question.
- **A latecomer's floor is passed** if the car is cut off as they get in, even with marks.
- **A keypad that keeps reconnecting locks out the building.** After 20 connections of 100 calls each,
  another keypad's call is refused.
- With 50,000 floors locked, `status` gets its connection closed. No real tower comes near that.
