// A car that the office has reserved.
import ../tower { a, tower_with }

test "a reserved car delivers its riders, takes nobody else, and then waits for the movers" {
  var tower = tower_with([1])
  tower.key_in(1, 9)
  tower.key_in(9, 12)
  tower.at(a, 1, :open)
  tower.at(a, 1, :moving(:up), 70)
  _ = tower.said()

  tower.reserve(a, 4, 0s)
  tower.key_in(5, 9)
  expect tower.said() == "2: wait, A to 9, 3: wait"  // The stop at 9 is no longer for boarding.
  tower.at(a, 2, :moving(:up), 70, now: 2s)
  tower.check_deadlines(5s)
  tower.at(a, 9, :open, now: 16s)
  expect tower.said() == "A to 4" and tower.conditions() == [:reserved]
  tower.at(a, 4, :open, now: 30s)
  tower.check_deadlines(3h)
  expect tower.said() == "A hold" and tower.conditions() == [:ready]

  tower.release(a, 3h)
  expect tower.said() == "2: A, 3: A, A to 5 up"
}

test "someone who is stepping in as the car is reserved is served, whether or not they got in" {
  var tower = tower_with([1, 20])
  tower.key_in(1, 9)
  tower.at(a, 1, :open)
  _ = tower.said()
  tower.reserve(a, 1, 0s)
  expect tower.said() == "1: B, B to 1 up"
  expect tower.car(a).drop_offs == [9] and tower.conditions()[a] == :reserved
}

test "someone who got in just before the car was reserved is delivered before the movers' trip" {
  var tower = tower_with([3, 20])
  tower.key_in(3, 9)
  tower.reserve(a, 5, 1s)
  tower.at(a, 3, :open, 70, now: 2s)
  expect tower.said().ends_with("A to 9")
  tower.check_deadlines(10s)
  tower.at(a, 9, :open, now: 20s)
  expect tower.said() == "A to 5"
}

test "a car that is reserved again isn't turned around with the movers" {
  var tower = tower_with([4])
  tower.reserve(a, 9, 0s)
  tower.at(a, 5, :moving(:up), 290)
  tower.reserve(a, 1, 0s)
  expect tower.said() == "A to 9"
  tower.at(a, 9, :open)
  expect tower.said() == "A to 1"
}
