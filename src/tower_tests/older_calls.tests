// Older calls go ahead of much newer ones, so that no caller or party waits for ever.
import ../tower { TestTower, a, b, tower_boarding, tower_with }

test "a car takes a call that is 3 minutes newer than its oldest, and none that is newer still" {
  var tower = tower_with([1])
  start = each(0s, 24h * 3650)
  tower.key_in(3, 9, now: start)
  tower.key_in(4, 9, now: start + 3m)
  tower.key_in(5, 9, now: start + 3m + 1us)
  tower.key_in(6, 9, now: start + 6m + 1us)
  expect tower.said() == "1: A, A to 3 up, 2: A, 3: wait, 4: wait"

  // Each pickup lets in only the calls that are within 3 minutes of the next oldest.
  tower.at(a, 3, :open, now: start + 7m)
  expect tower.said() == "3: A, A to 4 up"
  tower.at(a, 4, :open, now: start + 7m + 10s)
  expect tower.said() == "4: A, A to 5 up"
}

test "an old call keeps newer ones off its own car, and no other" {
  var tower = tower_with([1, 60])
  tower.key_in(3, 9)
  tower.key_in(3, 9, now: 3m)
  tower.key_in(3, 9, now: 3m + 1us)
  expect tower.said() == "1: A, A to 3 up, 2: A, 3: B, B to 3 up"
}

test "a call that changes cars keeps its age, and may join much newer ones" {
  var tower = tower_with([1, 60])
  tower.key_in(3, 9)
  tower.key_in(59, 9, now: 10m)
  _ = tower.said()
  tower.lose_contact([a], 10m)
  tower.key_in(59, 9, now: 10m)
  expect tower.said() == "1: B, 3: wait"
}

test "a call that has lost its car keeps much newer ones off every car, until it's picked up" {
  var tower = tower_with([1, 60])
  tower.key_in(3, 9, places: each(1, 2))
  tower.at(a, 1, :blocked)
  tower.at(a, 1, :closed)
  expect tower.said() == "1: A, A to 3 up, 1: B, A idle, B to 3 up"
  tower.key_in(2, 1, now: 3m)
  tower.key_in(2, 1, now: 3m + 1us)
  tower.at(b, 3, :open, now: 4m)
  expect tower.said() == "2: A, A to 2 down, 3: wait, B to 9"
  tower.at(b, 3, :closed, 100, now: 4m)
  expect tower.said() == "3: A"
}

test "a caller who doesn't get in holds others back only if the car had someone else" {
  has_rider = each(false, true)
  var tower = tower_boarding([1], 540, has_rider)
  tower.at(a, 6, :closed, 540)
  tower.at(a, 2, :open, 540)
  if has_rider { tower.at(a, 1, :open, 540) }
  tower.at(a, 6, :open, 540, now: 4m)
  _ = tower.said()
  tower.key_in(9, 12, now: 4m)
  expect tower.said() == if has_rider { "3: wait" } else { "3: A" }
}

test "callers who never show up for a heavy car don't bring the building to a halt" {
  var tower = tower_with([1, 60], 630)
  tower.at(a, 1, :blocked, 540)
  tower.lose_contact([b], 0s)
  tower.at(a, 1, :closed, 540)
  for from in [1, 2] { tower.key_in(from, 3) }
  tower.at(a, 1, :blocked, 540)
  tower.at(a, 1, :closed, 540)
  tower.at(b, 60, :closed)
  tower.key_in(59, 60, now: 4m)
  expect tower.said().ends_with("3: wait")
  for floor in 1..=2 {
    tower.at(a, floor, :open, 540, now: 4m)
    tower.at(a, floor, :closed, 540, now: 4m)
  }

  expect tower.said().contains("3: B")
}

test "a party without a car holds back the calls in its way that are over 3 minutes newer" {
  var tower = tower_with([1], 630)
  start = each(0s, 24h * 3650)
  tower.key_in(1, 9, now: start, places: 6)
  tower.at(a, 1, :open, now: start)
  tower.at(a, 1, :moving(:up), 420, now: start)
  tower.key_in(5, 9, now: start, places: 3)
  _ = tower.said()
  tower.key_in(5, 6, now: start + 3m)
  for (from, to) in [(5, 6), (2, 6), (2, 5), (6, 9), (6, 2)] {
    tower.key_in(from, to, now: start + 3m + 1us)
  }

  expect tower.said() == "3: A, A to 5 up, 4: wait, 5: wait, 6: A, A to 2 up, 7: A, 8: A"
}

test "the calls that a party holds back may have other cars as soon as it has one" {
  var tower = TestTower(2, 630)
  tower.key_in(3, 9, places: 6)
  tower.at(a, 1, :moving(:up), 300)
  tower.key_in(3, 9, now: 4m)
  expect tower.said() == "1: wait, A idle, 2: wait"
  tower.at(b, 1, :closed, now: 4m)
  expect tower.said() == "1: B, 2: A, A to 3 up, B to 3 up"
}

test "only a closed, empty car that is too small for a party takes the calls that it holds back" {
  var tower = TestTower(1, 630)
  tower.key_in(3, 9, places: 6)
  tower.key_in(2, 9, now: 4m)
  tower.key_in(2, 9, now: 4m, places: 2)
  tower.at(a, 1, :open, 200, now: 4m)
  tower.at(a, 1, :moving(:up), 200, now: 4m)
  expect tower.said() == "1: wait, 2: wait, 3: wait, A idle"
  tower.at(a, 2, :closed, 200, now: 4m)
  expect tower.said() == "2: A, 3: A, A to 2 up"

  // It takes no more until it has delivered them.
  tower.at(a, 2, :open, 200, now: 4m)
  tower.at(a, 2, :closed, 410, now: 4m)
  tower.key_in(3, 9, now: 4m)
  expect tower.said() == "A to 9, 4: wait"
}

test "a party that is boarding beside riders keeps much newer calls in its way off its car" {
  has_rider = each(false, true)
  var tower = tower_boarding([4], 100, has_rider)
  tower.key_in(8, 1, now: 3m)
  tower.key_in(8, 1, now: 3m + 1us)
  tower.key_in(5, 1, now: 3m + 1us)
  expect tower.said() == "3: A, 4: {if has_rider { "wait" } else { "A" }}, 5: A, A to 5 down"
}

test "a car that fills up before each turn doesn't keep a party waiting for ever" {
  var tower = tower_with([1], 630), here = 1, now = 0s
  for _ in 0..6 { tower.key_in(1, 2) }
  tower.at(a, 1, :open)
  tower.key_in(10, 12, places: 4)

  // It goes to and fro between floors 1 and 2. As it empties, it has room for one before it has for
  // four, so those who are there are invited first.
  while tower.requests().any(request => request.is_boarding(a)) {
    expect now < 4m
    tower.at(a, here, :closed, 600, now + 10s)
    now += 20s
    here = 3 - here
    for _ in 0..6 { tower.key_in(here, 3 - here, now) }
    for load in [600, 500, 500, 0] { tower.at(a, here, :open, load, now) }
  }

  expect now > 3m and tower.said().ends_with("7: A, A to 10 up")
}

test "a party holds back every call that is over 15 minutes newer, until it's picked up" {
  var tower = TestTower(2, 630)
  tower.key_in(3, 9, places: 6)
  tower.at(a, 20, :moving(:down), 300)
  _ = tower.said()
  tower.key_in(12, 1, now: 15m)
  tower.key_in(12, 1, now: 15m + 1us)
  expect tower.said() == "2: A, A to 12 down, 3: wait"
  tower.at(b, 3, :closed, now: 16m)
  tower.at(b, 3, :open, now: 16m)
  expect tower.said() == "1: B, B to 3 up, B to 9"
  tower.at(b, 3, :closed, 420, now: 16m)
  expect tower.said() == "3: A"
}

test "a party that no car is large enough for doesn't bring the building to a halt" {
  var tower = TestTower(1, 630)
  tower.at(a, 1, :closed, 200)
  tower.key_in(3, 9, places: 6)
  tower.key_in(12, 1, now: 24h)
  expect tower.said() == "A to 1, 1: wait, 2: A, A to 12 down"
}
