// What a lock does to calls, and to people who are getting in just then.
import ../car { Mark }
import ../floors { Trip }
import ../tower { TestTower, a, tag, tower_with, tower_with_latecomer }

// Returns a tower whose car has just let someone out at floor 3. It's to go on up for a caller for
// floor 1, and so hasn't invited another who is waiting here.
fn tower_passing_caller() -> TestTower {
  var tower = tower_with([2])
  for (from, to) in [(2, 3), (4, 1), (3, 1)] { tower.key_in(from, to) }
  tower.at(a, 2, :open)
  tower.at(a, 3, :open)
  expect tower.said().ends_with("A to 4 down")
  tower
}

test "a rider is still taken to a floor that has been locked" {
  var tower = tower_with([3])
  tower.key_in(3, 7)
  tower.at(a, 3, :open)
  tower.at(a, 4, :moving(:up), 70)
  tower.lock(7, 0s)
  expect tower.said() == "1: A, A to 3 up, A to 7"
}

test "someone who is stepping in as a floor is locked is picked up" {
  var tower = tower_with([3])
  tower.key_in(3, 7)
  tower.at(a, 3, :open)
  tower.lock(each(3, 7), 1s)
  tower.at(a, 3, :closed, 70, now: 5s)
  expect tower.said() == "1: A, A to 3 up, A to 7" and tower.totals() == "all 1 0.0s 0.0s 0"
}

test "a boarder who doesn't get in is given no other car while one of their floors is locked" {
  var tower = tower_with([3, 20])
  tower.key_in(3, 7)
  tower.at(a, 3, :open)
  floor = each(3, 7)
  tower.lock(floor, 1s)
  is_unlocked = each(false, true)
  if is_unlocked { tower.unlock(floor, 1s) }
  _ = tower.said()
  match each(0..4) {
    0 => tower.at(a, 3, :blocked, now: 2s)
    1 => tower.lose_contact([a], 2s)
    2 => tower.reserve(a, 1, 2s)
    else => tower.check_deadlines(30s)
  }

  expect tower.said() == if is_unlocked { "1: B, B to 3 up" } else { "1: canceled" }
  expect tower.car(a).drop_offs == [7]
}

test "a latecomer for a locked floor doesn't keep their call, but their floor is served" {
  var tower = tower_with_latecomer()
  tower.lock(6, 4s)
  tower.at(a, 3, :closed, 70, now: 5s)
  tower.at(a, 6, :open, 70, now: 20s)
  tower.at(a, 9, :open, now: 40s)
  expect tower.said() == "2: canceled, A to 6, A to 9, A idle"
}

test "someone who gets in just as a lock cancels their call is delivered" {
  var tower = tower_with([3])
  tower.key_in(3, 7)
  tower.lock(each(3, 7), 1s)
  expect tower.said() == "1: A, A to 3 up, 1: canceled, A idle"
  tower.at(a, 3, :open, 70, now: 2s)
  expect tower.said() == "A to 7"
}

test "a car isn't turned around with someone who got in just as a lock canceled their call" {
  mark: Mark? = each(none, 0)
  var tower = tower_with([1])
  for to in [5, 3] { tower.key_in(4, to) }
  tower.at(a, 4, :closed, now: 11s, mark: mark)
  _ = tower.said()
  tower.lock(5, 12s)
  tower.at(a, 4, :open, 100, now: 13s, mark: mark)
  expect tower.said() == "1: canceled, A to 4 down{tag(mark)}, A to 5{tag(mark)}"
  expect tower.car(a).drop_offs == [5, 3]
}

test "a car that opens late for a canceled call serves new callers for both directions" {
  var tower = tower_with([4])
  tower.key_in(2, 1)
  tower.at(a, 4, :moving(:down), now: 4s)
  tower.lock(2, 5s)
  tower.unlock(2, 5s)
  tower.at(a, 3, :moving(:down), now: 6s)
  tower.at(a, 2, :closed, now: 8s)
  tower.check_deadlines(9s)
  tower.at(a, 2, :open, now: 10s)
  expect tower.car(a).is_known_empty()

  // It may show down until it hears of the first, so the second may get in too.
  for to in [5, 1] { tower.key_in(2, to, now: 10s) }
  expect tower.car(a).drop_offs == [5, 1]
}

test "a lock puts no other caller in doubt" {
  var tower = tower_with([1])
  for to in [7, 12] { tower.key_in(3, to) }
  tower.lock(7, 0s)
  expect tower.car(a).unconfirmed() == [Trip { from: 3, to: 7 }]
}

test "a party that a lock cancels holds back no more calls, and counts for each place" {
  var tower = TestTower(1, 630)
  tower.key_in(3, 7, places: 6)
  tower.at(a, 20, :moving(:down), 300)
  tower.key_in(12, 1, now: 16m)
  expect tower.said() == "1: wait, A idle, 2: wait"
  tower.lock(7, 16m)
  expect tower.said() == "1: canceled, 2: A, A to 12 down" and tower.totals() == "all 0 - - 6"
}

test "a car that opens for others well after a lock doesn't go to the locked floor" {
  mark: Mark? = each(none, 0)
  var tower = tower_with([9])
  tower.at(a, 9, :closed, mark: mark)
  for to in [7, 12] { tower.key_in(1, to) }
  tower.lock(7, 0s)
  if each(false, true) { tower.unlock(7, 0s) }
  tower.check_deadlines(3s)
  tower.at(a, 8, :moving(:down), now: 4s, mark: mark)
  tower.at(a, 1, :open, now: 20s, mark: mark)
  expect tower.car(a).drop_offs == [12]
}

test "a car with marks serves a canceled call after an outage, unless it had reported since" {
  var tower = tower_with([2])
  tower.at(a, 2, :closed, mark: 0)
  for to in [7, 12] { tower.key_in(3, to) }
  tower.lock(7, 0s)
  tower.check_deadlines(3s)
  has_reported = each(false, true)
  if has_reported { tower.at(a, 3, :closed, now: 4s, mark: 1) }
  tower.lose_contact([a], 20s)
  tower.at(a, 3, :closed, 70, now: 20s, mark: 2)
  expect tower.car(a).drop_offs.has(7) != has_reported
}

test "a car that may have riders from before a restart takes calls, and opens if it loses them" {
  var tower = TestTower(1, 630)
  tower.at(a, 6, :closed, 140)
  tower.key_in(9, 1)
  tower.at(a, 7, :moving(:up), 140)
  tower.lock(9, 0s)
  tower.at(a, 8, :closed, 140)
  tower.at(a, 8, each(:open, :blocked), 140)
  tower.at(a, 8, :closed, 140)
  expect tower.said() == "A to 6, 1: A, A to 9 down, 1: canceled, A idle, A to 8, A idle"
}

test "a stalled car keeps its stop at a locked floor, but doesn't go on for the canceled call" {
  var tower = tower_with([7])
  tower.key_in(7, 1)
  tower.check_deadlines(30s)
  tower.lock(7, 31s)
  expect tower.said() == "1: A, A to 7 down, 1: wait, A to 7, 1: canceled"
  tower.at(a, 7, :open, now: 5m)
  expect tower.said() == "A idle"
}

test "someone who hasn't heard of their cancellation may take a stop that the lock brings about" {
  var tower = tower_passing_caller()
  tower.key_in(3, 2)
  tower.lock(1, 0s)
  expect tower.said() == "4: A, 2: canceled, 3: canceled, A to 3 down"
  tower.at(a, 3, :open, 170, now: 2s)
  expect tower.car(a).drop_offs == [2, 1]
}

test "a canceled caller may take a new caller's stop for as long as the keypad's line may take" {
  (called_at, floors) = each((1500ms, "[2, 1]"), (1500ms + 1us, "[2]"))
  var tower = tower_passing_caller()
  tower.lock(1, 0s)
  tower.at(a, 3, :open, now: 1s)
  expect tower.car(a).drop_offs.is_empty()
  expect tower.car(a).unconfirmed() == [Trip { from: 4, to: 1 }]
  tower.key_in(3, 2, now: called_at)
  tower.at(a, 3, :open, 170, now: 3s)
  expect "{tower.car(a).drop_offs}" == floors
}
