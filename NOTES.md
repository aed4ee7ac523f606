# Notes
There are no open questions. README.md explains the terms that are used here.

## Rules that must always hold
Each rule is followed by its exceptions, which README.md describes under "Limits". No rule outlasts a
restart, and those about riders rest on lines arriving within 1.5 s.

1. My elevator never turns around, or skips my floor, while my floor is still ahead. If it gives marks,
   it doesn't turn around whenever it loses its connection, and for however long.
   - A car may pass a latecomer's floor if that stop is late or lost, even with marks.
   - A car without marks may turn around for a stale stop.
   - A car without marks may open for a withdrawn pickup, and someone there may call for the other
     direction. If I call for the first and get in before the car has heard that, I ride along first.
2. If I'm alone in a car with marks that showed only my direction, it leaves in that direction.
   - It may not if people may have got in for both directions: a command to show the other was late or
     lost, or a latecomer for it may be aboard.
3. My call belongs to at most one car, and it's never forgotten.
   - I may be taken to have got in when I didn't, because of other people's weight, or because my car was
     cut off just as someone got in for the other direction. So may my party.
4. I'm never left waiting for a car that is full, blocked or out of order. No call is given to a car whose
   connection is known to have closed, and that car gains no stop.
   - If my keypad has reconnected, I don't hear which car I'm given instead.
5. Of the cars that can take my call, I'm given the one with which it adds least to everyone's wait.
   - Rule 1 comes first. A car that may have opened for a withdrawn pickup, and is bound the other way,
     takes no call from there in the direction shown until its doors have closed. Without marks, that
     lasts only while the first caller is in doubt.
6. No stream of newer or smaller calls can keep me or my party waiting for ever, however many cars there
   are.
7. My party is never split. It's only given a car that has room for all of it, and no later call is given
   the places that it needs there.
   - A blocked door can split it, if only some of it got in.
8. A car that's reserved for movers takes nobody new, and delivers those aboard first.
9. Once shutdown begins no call is accepted, and everyone aboard is still delivered.
   - Ctrl-C gives up on them, and the wait for a silent car that was only on its way to a pickup ends
     30 s into the shutdown.
   - A shutdown may end with me aboard if my resting car's connection died unnoticed just as my pickup was
     withdrawn.
10. While a floor is locked, no call to or from it is accepted or given a car. A lock never cancels my call
    between two other floors.
11. A canceled call sends no car to its destination, unless its caller may really have got in.
12. A stuck key alone never gets another keypad's call refused.
    - It can if its keypad also keeps reconnecting.
13. A car that gives marks is never left standing for want of a stop with its latest mark.

## Other rules

### Calls
- Calls are given cars oldest first. A call changes cars only when its car stops taking passengers or
  leaves without its caller, never for a better estimate.
- In an estimate, a person's wait lasts until they reach their floor, so delays to riders count. It
  allows 2 s a floor and 10 s a stop.
- In an estimate, a party boards only when all of it fits, and those behind it may board first. If its
  car has since become too heavy for it, it boards once everyone else has been delivered.
- A call counts toward both quotas until its caller has been picked up or it's canceled. It's still
  served after its keypad disconnects.
- The reasons for a refusal come in this order: a party's size, a shutdown, a locked floor, the building's
  quota, and the keypad's own. A party of over 100 is always refused by a quota. A refusal uses no ticket
  number.
- In the report, a wait lasts from the call until the doors open on the car that's taken. A caller who
  never shows up counts as picked up, and a canceled one counts on the floor that they called from. A
  party counts once for each of its places in the mean too.

### Boarding
- When the load is used to guess who got in, callers count in the order that the doors were opened to
  them. Weight that a car reported before someone was sent to it never counts as theirs.
- When a car that isn't full closes, it has picked up at most one caller for each whole 100 kg that it
  gained, plus one for each 75 kg to spare if it has 100 kg or more. The rest are given a car again.
  If it closes empty, none of them showed up.
- A guess counts a party's places in its turn, whether or not it's taken to have got in.
- There are three signs that a party has been picked up, and one is enough:
  - The car gained 100 kg, plus 100 kg for each place of the others who were boarding, latecomers included.
  - The car closes in service with 100 kg to spare for each of the party's places.
  - Nobody may be aboard from an earlier stop, and the guess covers all of the party's places.
- While anyone is boarding, a car has no more places than it had without them, at its lowest load.
- A floor that's only served in case someone got in holds none of a car's places. It counts as one
  person in an estimate and among the car's 100, even for a party.
- Doors that have closed on riders don't reopen for a latecomer.
- If a car makes a stop that was replaced, before any later command has stood for 3 s, those who are
  still to take that car keep their calls, and their floors are served in case they got in.

### Callers in doubt
- A doubt begins when a pickup is withdrawn from a car that may act on a command to show its direction.
  If a lock cancels a call while its car is at that pickup or is to stop there next, a command to show
  that direction in the next 1.5 s begins one too, since the caller may not have heard.
- A doubt lasts for 3 s, which for a moving or silent car run from its next report. A movers' trip and a
  shutdown wait for those 3 s and no longer. Cars send no heartbeat, so if a car with marks hasn't
  reported over 3 s after the withdrawal, the doubt goes on until it does, and then while it stands open
  at the pickup for no other stop. Without marks, whoever got in unseen is forgotten.
- During a doubt, the car gains a stop at the caller's destination only in these cases:
  - It reports open doors at the pickup within 3 s of the withdrawal.
  - It opens there later, and gains 20 kg more than 100 kg for each place that it has invited, or was to
    let someone out there.
  - It comes back from a silence with another load, or was to let someone out at the pickup, and hadn't
    already reported over 3 s after the withdrawal. But a car with marks that is found at one of its stops
    has picked nobody up elsewhere, except where it last stood open.

### Steering
- A car that gives marks is only taken to have heard a command once it reports over 3 s later, since
  a dead connection may go unnoticed.
- A car that may have shown a direction for a stop that was then replaced goes that way, and shows it
  again for its callers there. It doesn't if anyone may be aboard for the other direction, even if it
  never showed that one.
- A car with marks that may have taken on callers for both directions goes on the way that it came. So
  does one without marks, if a lock has canceled a caller who may have got in. Someone who gets in there
  for the other direction then rides along first.
- A car that has rested closed for over 30 s since its last command, and is then told to show a
  direction there, isn't expected to show one for a withdrawn pickup instead.
- If a car misses a rider's floor, it goes back there at the end of its sweep.
- A stalled car is back in service once it starts or stops, or its doors open or close. A new mark buys
  a car no time.

### The office and shutdown
- The last car in service may be reserved for movers. Calls then wait for a car.
- A lock cancels calls oldest first, with or without a car. Unlocking brings none back.
- Someone whose car already stands open for them isn't "still waiting" when a floor is locked, since they
  may be aboard. If they turn out not to have got in, or are a latecomer who would keep their call, it's
  canceled then, provided that the floor is still locked.
- A shutdown cancels the calls of those who aren't aboard, even if they have been given a car. It finishes
  a movers' trip that has begun, but starts no other, and refuses reservations.
- During a shutdown, cars may reconnect, and floors may be locked and unlocked.
