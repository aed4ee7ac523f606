// When a car counts as stalled, and when it's back in service.
import ../tower { a, tower_with }

test "doors that are held for 30 seconds count as blocked until they close" {
  var tower = tower_with([1])
  tower.at(a, 1, :open)
  tower.key_in(3, 8, now: 5s)
  tower.at(a, 1, :open, 70, now: 20s)
  tower.check_deadlines(29s)
  expect tower.said() == "1: A, A to 3 up"
  tower.check_deadlines(30s)
  expect tower.said() == "1: wait, A idle"

  tower.at(a, 1, :blocked, now: 40s)
  tower.at(a, 1, :open, now: 41s)
  tower.check_deadlines(43s)
  expect tower.said() == "" and tower.next_deadline() is none
  tower.at(a, 1, :closed, now: 50s)
  expect tower.said() == "1: A, A to 3 up" and tower.next_deadline() == 80s
}

test "reopening the doors doesn't buy more time" {
  var tower = tower_with([1])
  tower.key_in(3, 8)
  tower.at(a, 1, :open, now: 5s)
  tower.at(a, 1, :closed, now: 15s)
  tower.at(a, 1, :open, now: 16s)
  expect tower.next_deadline() == 30s
}

test "a car that ignores a stop gets no calls until it moves" {
  var tower = tower_with([1, 20])
  tower.key_in(3, 8)
  tower.check_deadlines(30s)
  expect tower.said() == "1: A, A to 3 up, 1: B, A to 3, B to 3 up"
  tower.key_in(1, 8, now: 31s)
  expect tower.said() == "2: B, B to 1 up"
  tower.at(a, 1, :moving(:up), now: 32s)
  tower.key_in(2, 4, now: 32s)
  expect tower.said() == "A idle, 3: A, A to 2 up"
}

test "a new mark buys no more time, and a stalled car's stop gets one too" {
  var tower = tower_with([1])
  tower.key_in(3, 8)
  tower.at(a, 1, :open, now: 10s, mark: 1)
  tower.at(a, 1, :closed, now: 20s, mark: 2)
  tower.check_deadlines(30s)
  expect tower.said() == "1: A, A to 3 up, A to 3 up #1, A to 3 up #2, 1: wait, A to 3 #2"
  tower.at(a, 1, :closed, now: 31s, mark: 3)
  expect tower.said() == "A to 3 #3" and tower.conditions() == [:stalled]
}

test "a car doesn't stall while it's idle, or on a long run" {
  var tower = tower_with([1])
  tower.check_deadlines(24h)
  tower.key_in(90, 1, now: 24h)
  for floor in 2..90 {
    tower.check_deadlines(24h + 2s * floor)
    tower.at(a, floor, :moving(:up), now: 24h + 2s * floor)
  }

  expect tower.said() == "1: A, A to 90 down"
}
