const resting = Position { floor: 5, heading: :up }
const rising = Position { floor: 5, heading: :up, is_underway: true }

fn trip(from: Floor, to: Floor) -> Trip { Trip { from, to } }

test "a car stops on its way only for people going the same way" {
  expect next_stop(rising, [9], [trip(7, 8)]) == 7
  expect next_stop(rising, [9], [trip(7, 1)]) == 9
  expect next_stop(resting, [9], [trip(4, 8)]) == 9
}

test "a sweep back starts at the farthest caller" {
  expect next_stop(resting, [], [trip(7, 1), trip(9, 1), trip(5, 1)]) == 9
  expect next_stop(resting, [], [trip(2, 8), trip(-1, 8)]) == -1
}

test "only a car at rest turns, or stops where it is" {
  expect next_stop(resting, [2], []) == 2
  expect next_stop(rising, [2], []) is none
  expect next_stop(resting, [9], [trip(5, 8)]) == 5
  expect next_stop(rising, [9], [trip(5, 8)]) == 9
  expect next_stop(resting, [], []) is none
}

test "people going back board only at the end of a sweep" {
  expect boarding_direction(resting, [], [trip(5, 1), trip(5, 8)]) == :up
  expect boarding_direction(resting, [5], [trip(5, 1)]) == :down
  expect boarding_direction(resting, [9], [trip(5, 1)]) is none
  expect boarding_direction(resting, [], [trip(5, 1), trip(7, 1)]) is none
}

test "someone gets on or off at every stop" (start: Position, drop_offs: [Floor], pickups: [Trip]) {
  if next_stop(start, drop_offs, pickups) is some(stop) {
    boarding = boarding_direction(start.stopped_at(stop), drop_offs, pickups)
    expect drop_offs.has(stop) or boarding is not none
  }
}
