// A latecomer is someone who is sent to a car that already stands open at their floor.
import ../tower { a, b, tower_with, tower_with_latecomer }

test "an older call that is moved to an open car boards after those who were there" {
  var tower = tower_with([1, 1])
  for _ in 0..5 { tower.key_in(1, 9) }
  tower.at(b, 1, :open, 100, now: 1s)
  tower.lose_contact([a], 2s)
  tower.at(b, 1, :open, 100, now: 3s)
  _ = tower.said()
  tower.at(b, 1, :open, 300, now: 4s)
  expect tower.said() == "3: wait, 4: wait"
}

test "a latecomer boards last even if they're invited in the instant that the doors open" {
  var tower = tower_with([1, 1])
  for _ in 0..5 { tower.key_in(1, 9) }
  tower.at(b, 1, :open)
  tower.lose_contact([a], 0s)
  _ = tower.said()
  tower.at(b, 1, :open, 300)
  expect tower.said() == "3: wait, 4: wait, B to 9"
}

test "a latecomer boards last even if they're invited in the same instant as an earlier one" {
  var tower = tower_with([1, 1])
  tower.at(b, 1, :open)
  for _ in 0..5 { tower.key_in(1, 9) }
  expect tower.said().contains("4: A, 5: B")
  tower.lose_contact([a], 0s)
  _ = tower.said()
  tower.at(b, 1, :open, 300)
  expect tower.said() == "3: wait, 4: wait, B to 9"
}

test "a latecomer keeps their call if the car may have closed before it heard of them" {
  var tower = tower_with_latecomer()
  tower.at(a, 3, :open, 75, now: 5s)
  tower.at(a, 3, :closed, 75, now: 7s)
  tower.at(a, 6, :open, 75, now: 20s)
  tower.at(a, 9, :open, now: 40s)
  expect tower.said() == "A to 6, A to 9, A to 3 up"
}

test "a latecomer isn't taken to be aboard because of an earlier rider's luggage" {
  var tower = tower_with([1])
  tower.key_in(1, 9)
  tower.at(a, 1, :open, 210)
  tower.key_in(1, 5, now: 5s)
  _ = tower.said()
  tower.at(a, 1, :blocked, 210, now: 6s)
  expect tower.said() == "2: wait, A to 5"
}

test "a latecomer is aboard if the doors stayed open for over 3 seconds" {
  var tower = tower_with_latecomer()
  tower.at(a, 3, :open, 140, now: 5s)
  tower.at(a, 3, :closed, 140, now: 7s + 1us)
  expect tower.requests().is_empty()
}

test "a latecomer who steps in before the car has answered is delivered" {
  var tower = tower_with_latecomer()
  match each(0..4) {
    0 => tower.lose_contact([a], 5s)
    1 => tower.reserve(a, 1, 5s)
    2 => tower.shut_down(5s)
    else => {}
  }

  tower.at(a, 3, :closed, 140, now: 6s)
  expect tower.said().ends_with("A to 6")
}

test "doors that reopen by themselves pick nobody up until they show a direction" {
  var tower = tower_with([3])
  tower.key_in(3, 9)
  tower.at(a, 3, :open)
  tower.at(a, 3, :closed, 70, now: 5s)
  tower.key_in(3, 6, now: 5s)
  expect tower.said() == "1: A, A to 3 up, A to 9, 2: A"
  tower.at(a, 3, :open, 70, now: 6s)
  expect tower.said() == "A to 3 up"
}

test "a withdrawn invitation is sent again if the doors open after all" {
  var tower = tower_with_latecomer()
  tower.at(a, 3, :closed, 70, now: 5s)
  tower.at(a, 3, :open, 70, now: 6s)
  expect tower.said() == "A to 6, A to 3 up"
}

test "an empty car that closed too soon opens again for its caller" {
  var tower = tower_with([3])
  tower.at(a, 3, :open)
  tower.key_in(3, 6, now: 4s)
  tower.at(a, 3, :closed, now: 5s)
  expect tower.said() == "1: A, A to 3 up"
}
