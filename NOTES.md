# Notes

## Open questions
- **Is it all right that rule 16 gives way when people may have got in for both directions?** Cars can't
  say what they showed. So if a command to show the other direction was late or lost, or a latecomer for
  it may be aboard, someone who is in fact alone can still ride along first.
- **May a car that opens late for a withdrawn pickup turn a call away until its doors close?** The ticket
  has cars chosen as before while no call has waited over 3 minutes. But a car that shows up and has been
  sent down could be cut off, and turn around with whoever stepped in, so for now rule 8 comes first.

## Rules that must always hold
1. My elevator never turns around, or skips my floor, while my floor is still ahead.
2. My call belongs to at most one car, and it's never forgotten.
3. I'm never left waiting for a car that is full, blocked or out of order.
4. A car that's reserved for movers takes nobody new, and delivers those aboard first.
5. I'm given the car with which my call adds least to everyone's wait.
6. Once shutdown begins no call is accepted, and everyone aboard is still delivered.
7. A stuck key alone never gets another keypad's call refused.
8. A car that gives marks never turns around while my floor is ahead, whenever it loses its connection
   and for however long.
9. A car that gives marks is never left standing for want of a stop with its latest mark.
10. My party is never split, and never given a car that has no room for all of it.
11. No later call is given the places that my party needs in its car.
12. A stream of smaller calls can't keep my party waiting for ever.
13. While a floor is locked, no call to or from it is accepted or given a car.
14. A lock never cancels my call between two other floors.
15. A stream of newer calls can't keep me waiting for ever, however many cars there are.
16. If I'm alone in a car with marks that showed only my direction, it leaves in that direction.
17. A canceled call sends no car to its destination, unless its caller may really have got in.
18. No call is given to a car whose connection is known to have closed, and that car gains no stop.

## Other rules
- In an estimate, a person's wait lasts until they reach their floor, so delays to riders count. It
  allows 2 s a floor and 10 s a stop. A tie goes to the car that was named first.
- In an estimate, a party boards only when all of it fits, and those behind it may board first. If its
  car has since become too heavy for it, it boards once everyone else has been delivered.
- In the report, a wait lasts from the call until the doors open on the car that's taken. A caller
  who never shows up counts as picked up. A party counts once for each of its places, in the mean too.
- A car is full when it has less than 75 kg to spare.
- Cars can't say who boarded. When one fills or its door is blocked partway through boarding, each
  whole 100 kg that it gained counts as one caller, in the order that the doors were opened to them,
  and the rest are reassigned. The car still stops at all of their floors.
- When a car that isn't full closes, it has picked up at most one caller for each whole 100 kg that it
  gained, plus one for each 75 kg to spare if it has 100 kg or more. The rest are given a car again.
  If it closes empty, none of them showed up.
- Those two guesses count a party's places in its turn, whether or not it's taken to have got in.
- A party has been picked up if the car gained 100 kg, plus 100 kg for each place of the others who were
  boarding, latecomers included. It also has if the car closes in service with 100 kg to spare for each
  of its places, or if nobody may be aboard from an earlier stop and the guess covers all of its places.
  Otherwise it's given a car again, and its floor is still served.
- While anyone is boarding, a car has no more places than it had without them, at its lowest load.
- A floor that's only served in case someone got in holds none of a car's places. It counts as one
  person in an estimate and among the car's 100, even for a party.
- Weight that a car reported before someone was sent to it never counts as theirs.
- A car is stalled when it spends 30 s at one floor with its doors open or with somewhere to go. It's
  back in service once it starts or stops, or its doors open or close. A new mark buys it no time.
- A call changes cars only when its car stops taking passengers, never for a better estimate.
- Doors that have closed on riders don't reopen for a latecomer.
- Someone who is sent to a car that already stands open has their floor served in any case. If it
  reports closed doors within 3 s, it may not have heard of them, so they keep their call too.
- If a car stops for a pickup that was withdrawn, before any later command has stood for 3 s, those
  who are still to take that car keep their calls, and their floors are served in case they got in.
- If a car loses the callers that it was sent for, and reports open doors at their floor within 3 s,
  it stops at their floors in case they got in. They stay in doubt for 3 s, which for a moving or silent
  car run from its next report. A movers' trip waits for that, and so does a shutdown.
- If it opens there later, while they're still in doubt, it stops at their floors only if it gains 20 kg
  more than 100 kg for each place that it has invited, or if it was to let someone out there.
- It also stops at them if it comes back from a silence with another load, or was to let someone out at
  that pickup. It doesn't if it had already reported over 3 s after it lost them.
- A car that gives marks is only taken to have heard a command once it reports over 3 s later, since
  a dead connection may go unnoticed. If it hasn't reported that long after it lost its callers, they
  stay in doubt until it does, and then while it stands open at their floor for no other stop. Nothing
  waits any longer for that. If it may have taken on callers for both directions, it goes on the way
  that it came.
- A car that has rested closed for over 30 s since its last command, and is then told to show a
  direction there, isn't expected to show one for a withdrawn pickup instead.
- If a lock cancels a call while its car is at that pickup or is to stop there next, the caller may take
  1.5 s to hear. If the car is told to show their direction there by then, they're in doubt too.
- A car without marks also keeps the way that it came, if a lock has canceled a caller who may have got
  in. Someone who gets in there for the other direction then rides along first.
- A car without marks may open for a withdrawn pickup, and someone there may call for the other
  direction. If another person calls for the first direction and gets in before the car has heard that,
  they're taken the wrong way first, and then to their floor. That's an exception to rule 1.
- A car that may have shown a direction for a stop that was then replaced goes that way, and shows it
  again for its callers there. It doesn't if anyone may be aboard for the other direction, even if it
  never showed that one.
- A car with marks that is found at one of its stops after a silence has picked nobody up elsewhere,
  except where it last stood open.
- If a car misses a rider's floor, it goes back there at the end of its sweep. One that's cut off may
  pass a latecomer's floor in that way, even with marks, which is an exception to rule 1.
- Cars send no heartbeat. So if a resting car's connection dies unnoticed just as a pickup is withdrawn,
  and it gives no marks, whoever got in is forgotten after 3 s. With or without marks, a shutdown may
  end with that person aboard.
- Calls are given cars oldest first. A call waits while every car in service would have over 100 people
  to serve with it, or has yet to pick up a call that is over 3 minutes older. It also waits for any
  call that much older that has lost a car, as README.md says.
- While a party is boarding a car that came with riders, that car takes no call in its way that's over
  3 minutes newer. Until a party is picked up, every call that's over 15 minutes newer waits, except
  for a car that stands closed and empty and is too small for the party.
- A call counts toward both quotas until its caller has been picked up or it's canceled. The reasons for
  a refusal come in this order: a shutdown, a locked floor, the building's quota, and the keypad's own.
  A refusal uses no ticket number.
- A party's size is checked before any of those. One of over 100 is always refused by a quota.
- A line has at most 1,024 bytes.
- Each address takes 4,096 connections, and closes any more at once. The system has to allow enough
  open files for all three, or a flood at one address can still keep devices from the others.
- A connection is dropped if it leaves 1 MB unread, accepts nothing for 30 s, or sends an HTTP Host
  header. A keypad's calls are still served after it disconnects. A `status` is over that 1 MB if more
  than about 45,000 floors are locked.
- The last car in service may be reserved for movers. Calls then wait for a car.
- A lock cancels the calls to or from its floor that are still waiting, with or without a car, oldest
  first. The report counts them on the floor that they called from. Unlocking brings none back.
- Someone whose car already stands open for them isn't "still waiting" when a floor is locked, since they
  may be aboard. If they turn out not to have got in, or are a latecomer who would keep their call, it's
  canceled then, provided that the floor is still locked.
- Floors may be locked and unlocked during a shutdown, and a car may be reserved for a locked floor.
- A shutdown cancels the calls of those who aren't aboard, even if they have been given a car.
- A shutdown waits without limit for a silent car that has riders. If it was only on its way to a
  pickup, the wait ends 30 s into the shutdown, and the exit code is then 1.
- A car may reconnect during a shutdown. A shutdown finishes a movers' trip that has
  begun, but starts no other, and refuses reservations.
- Nothing is saved. After a crash, calls, riders' floors, reservations and locks are forgotten.
