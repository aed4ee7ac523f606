// The limits on how many people may wait, and how many one car may have to serve.
import ../car { Activity }
import ../tower { LockedFloor, TestTower, a, tower_with }

test "calls wait until a car comes online, up to the quota" {
  var tower = TestTower(1, 300)
  tower.key_in(3, 1)
  tower.key_in(3, 1)
  expect tower.said() == "1: wait, 2: wait"
  for _ in 2..2000 { tower.key_in(3, 1) }
  expect tower.key_in(3, 1) fails :too_many_calls

  _ = tower.said()
  tower.at(a, 1, :closed)
  said = tower.said()
  expect said.starts_with("1: A, 2: A, ") and said.ends_with("100: A, A to 3 down")
}

test "a keypad's calls count against it until they're picked up, with or without a car" {
  var tower = TestTower(1, 300)
  for _ in 0..100 { tower.press_stuck_key() }
  for activity in [Activity.blocked, :closed, :open] {
    tower.at(a, 3, activity)
    expect tower.press_stuck_key() fails :too_many_at_keypad
  }

  // Three of them get in.
  tower.at(a, 3, :closed, 300)
  for _ in 0..3 { tower.press_stuck_key() }
  expect tower.press_stuck_key() fails :too_many_at_keypad
  expect tower.last_ticket() == 103
}

test "a party can't overstep the building's quota" {
  var tower = TestTower(1, 630)
  for _ in 0..333 { tower.key_in(3, 1, places: 6) }
  expect tower.key_in(3, 1, places: 3) fails :too_many_calls
  tower.key_in(3, 1, places: 2)
  expect tower.key_in(3, 1) fails :too_many_calls
}

test "a party can't overstep the 100 people that a car may have to serve" {
  var tower = tower_with([1])
  tower.key_in(1, 2, places: 3)
  tower.at(a, 1, :open)
  tower.key_in(9, 5, places: 2)
  for _ in 0..93 { tower.key_in(5, 1) }
  _ = tower.said()
  for places in [3, 2, 1] { tower.key_in(7, 8, places: places) }
  expect tower.said() == "96: wait, 97: A, 98: wait"
}

test "the building's refusals come before a keypad's" {
  var tower = TestTower(1, 300)
  for _ in 0..100 { tower.press_stuck_key() }
  for _ in 100..2000 { tower.key_in(3, 1) }
  expect tower.press_stuck_key() fails :too_many_calls
  tower.shut_down(0s)
  expect tower.press_stuck_key() fails :shutting_down
}

test "riders count toward the 100 people that a car may have to serve" {
  var tower = tower_with([1])
  for _ in 0..2 { tower.key_in(1, 2) }
  tower.at(a, 1, :open)
  for _ in 0..99 { tower.key_in(5, 9) }
  expect tower.said().ends_with("100: A, 101: wait")
  tower.at(a, 2, :open)
  expect tower.said() == "101: A, A to 5 up"
}

test "a locked floor is given as the reason before either quota" {
  var tower = TestTower(1, 300)
  for _ in 0..100 { tower.press_stuck_key() }
  for _ in 100..each(100, 2000) { tower.key_in(3, 1) }
  tower.lock(7, 0s)
  expect tower.press_stuck_key(to: 7) fails LockedFloor { floor: 7 }
}
