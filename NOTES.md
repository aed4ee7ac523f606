# Notes

## Open questions
- **At shutdown, what happens to people who have been given a car but aren't aboard?** The spec
  only promises to deliver those aboard. Their calls are canceled, and their keypads are told.
- **Who got on, when a car fills or its door is blocked partway through boarding?** A car reports
  only its load. Each whole 100 kg that it gained counts as one caller, in the order that the doors
  were opened to them, and the rest are reassigned. The car still stops at all of their floors. So
  a wrong guess usually just wastes a trip and lengthens a reported wait, but someone who loses
  their place to luggage or to a person pushing in has to call again. Can the cars say who boarded?
- **May the last car in service be reserved for movers?** It may. Calls then wait for a car.

## Rules that must always hold
1. My elevator never turns around, or skips my floor, while my floor is still ahead.
2. My call belongs to at most one car, and it's never forgotten.
3. I'm never left waiting for a car that is full, blocked or out of order.
4. A car that's reserved for movers takes nobody new, and delivers those aboard first.
5. I'm given the car with which my call adds least to everyone's wait.
6. Once shutdown begins no call is accepted, and everyone aboard is still delivered.
