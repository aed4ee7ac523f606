// A car may open for a pickup that has been taken away from it, and the caller may get in.
import ../tower { TestTower, a, b, tower_with }

// Returns a tower whose car has marks, and was coming to floor 3 when a lock canceled its call.
fn tower_at_lock() -> TestTower {
  var tower = tower_with([1], 630)
  tower.key_in(3, 7)
  tower.at(a, 2, :moving(:up), mark: 1)
  tower.lock(7, 0s)
  _ = tower.said()
  tower
}

test "someone who boards while their car is out of touch is delivered once it's back" {
  var tower = tower_with([1, 30])
  tower.key_in(3, 9)
  tower.key_in(5, 7)
  if each(false, true) { tower.check_deadlines(30s) }
  tower.lose_contact([a], 31s)
  if each(false, true) { tower.reserve(a, 1, 32s) }
  _ = tower.said()
  tower.at(a, each(3, 4), :closed, 70, now: 33s)
  expect tower.said() == "A to 9"
}

test "someone who boards while their car's reports are held up is delivered once they arrive" {
  var tower = tower_with([1, 30])
  tower.key_in(3, 9)
  tower.check_deadlines(30s)
  tower.at(a, 2, :moving(:up), now: 40s)
  tower.at(a, 3, :open, 70, now: 40s)
  expect tower.said().ends_with("A to 9")
}

test "however a car loses a caller, it serves their floor if it then opens for them" {
  id = each(a, b)
  var tower = tower_with(if id == a { [2, 30] } else { [30, 2] })
  tower.key_in(3, 9)
  match each(0..6) {
    0 => tower.at(id, 2, :closed, 300, now: 29s)
    1 => tower.at(id, 2, :blocked, now: 29s)
    2 => tower.lose_contact([id], 29s)
    3 => tower.reserve(id, 1, 29s)
    4 => tower.shut_down(29s)
    else => tower.check_deadlines(30s)
  }

  tower.check_deadlines(31s)
  tower.at(id, 3, :open, 70, now: 31s)
  expect tower.car(id).drop_offs == [9]
}

test "a doubt doesn't run out after its car has lost its connection" {
  var tower = tower_with([2])
  tower.key_in(3, 9)
  tower.reserve(a, 1, 0s)
  tower.lose_contact([a], 0s)
  tower.check_deadlines(10s)
  _ = tower.said()
  tower.at(a, 3, :closed, 70, now: 10s)
  expect tower.said() == "A to 9"
}

test "a doubt doesn't run out while a moving car owes a report" {
  var tower = tower_with([1])
  tower.key_in(3, 9)
  tower.at(a, 2, :moving(:up))
  tower.reserve(a, 1, 0s)
  tower.check_deadlines(10s)
  _ = tower.said()
  tower.at(a, 3, :open, 70, now: 10s)
  expect tower.said() == "A to 9"
}

test "a car that comes back lighter may still have picked someone up" {
  var tower = tower_with([1])
  tower.key_in(1, 5)
  tower.at(a, 1, :open)
  tower.at(a, 1, :moving(:up), 100)
  tower.key_in(7, 12)
  tower.at(a, 5, :open, 100)
  tower.reserve(a, 1, 0s)
  tower.lose_contact([a], 0s)
  tower.check_deadlines(10s)
  _ = tower.said()
  tower.at(a, 7, :closed, 60, now: 10s)
  expect tower.said() == "A to 12"
}

test "someone who takes an equal weight's place while the car is out of touch is delivered" {
  var tower = tower_with([1, 90])
  tower.key_in(1, 3)
  tower.key_in(3, 9)
  tower.at(a, 1, :open, 70)
  tower.at(a, 2, :moving(:up), 70, now: 6s)
  tower.lose_contact([a], 7s)
  tower.at(a, 3, :closed, 70, now: 20s)
  tower.check_deadlines(24s)
  tower.at(a, 3, :open, 70, now: 24s)
  expect tower.said().ends_with("A to 3, A to 9")
}

test "a car that was sent to a floor that it had passed is put right as soon as it's back" {
  var tower = tower_with([8])
  tower.key_in(8, 1)
  tower.at(a, 8, :open, 70)
  tower.at(a, 7, :moving(:down), 70)
  tower.key_in(6, 3)
  tower.at(a, 6, :moving(:down), 70)
  expect tower.said().ends_with("A to 6 down, A to 1")
  tower.lose_contact([a], 1s)
  tower.at(a, 5, :closed, 70, now: 3s)
  expect tower.said() == "2: wait, 2: A, A to 1"
}

test "a car that comes back with the same load has picked nobody up" {
  var tower = tower_with([1, 30])
  tower.key_in(3, 9)
  tower.lose_contact([a], 1s)
  _ = tower.said()
  tower.at(a, 3, :closed, now: 20s)
  tower.check_deadlines(23s)
  tower.at(a, 3, :open, 70, now: 25s)
  expect tower.said() == "A idle"
}

test "a car with marks that opens for a withdrawn pickup isn't sent the other way" {
  var tower = tower_with([1, 7])
  tower.at(b, 7, :blocked)
  tower.key_in(6, 9)
  tower.at(b, 7, :closed)
  tower.at(a, 5, :moving(:up), mark: 0)
  tower.lose_contact([a], 0s)
  tower.at(a, 6, :closed, now: 1s, mark: 1)
  tower.check_deadlines(4s)

  // It shows up, so whoever is sent to it next may step in before it hears another command.
  tower.at(a, 6, :open, now: 5s, mark: 2)
  tower.lose_contact([b], 5s)
  expect tower.said().ends_with("1: A, A to 6 up #2") and tower.car(a).drop_offs == [9]
}

test "a car with marks keeps its way when it may have taken on callers for either" {
  var tower = tower_with([4, 7])
  tower.key_in(5, 9)
  tower.at(a, 5, :closed, now: 4s, mark: 1)

  // It opens showing up, and hears none of this.
  tower.reserve(a, 1, 5s)
  tower.release(a, 6s)
  tower.key_in(5, 1, now: 8s)
  tower.lose_contact([a], 20s)
  tower.at(a, 5, :closed, 70, now: 20s, mark: 2)
  expect tower.said().ends_with("A to 9 #2")
}

test "a car with marks that is found at one pickup after an outage hasn't made another" {
  (mark, floors) = each((some(1), "[1]"), (none, "[1, 15]"))
  var tower = tower_with([1])
  tower.key_in(7, 1)
  tower.at(a, 6, :moving(:up), now: 12s, mark: mark)
  tower.key_in(10, 15, now: 12s)
  tower.lose_contact([a], 20s)
  tower.at(a, 7, :closed, 70, now: 20s, mark: mark.map(number => number + 2))
  expect "{tower.car(a).drop_offs}" == floors
}

test "a car with marks is out of doubt once a report shows that it has heard a later command" {
  var tower = tower_with([1])
  tower.key_in(8, 9)
  tower.at(a, 1, :closed, mark: 0)
  tower.reserve(a, 8, 0s)
  tower.check_deadlines(3s)
  tower.at(a, 1, :moving(:up), now: 7s, mark: 0)
  tower.at(a, 8, :open, now: 22s, mark: 2)
  expect tower.said().ends_with("A to 8 #0, A hold")
}

test "a car that opens over 3 s after a lock serves the canceled call only if it gains a load" {
  var tower = tower_at_lock()
  if each(false, true) { tower.at(a, 3, :closed, now: 1s, mark: 2) }
  (opened_at, load, is_served) = each((3s, 0, true), (3s + 1us, 19, false), (20s, 20, true))
  tower.check_deadlines(opened_at)
  tower.at(a, 3, :open, now: opened_at, mark: 3)
  tower.at(a, 3, each(:open, :closed), load, now: opened_at, mark: 3)
  expect tower.car(a).drop_offs.has(7) == is_served
}

test "a report that was held up serves a canceled call only if no other caller explains its load" {
  (load, floors) = each((119, "[12]"), (120, "[12, 7]"))
  var tower = tower_at_lock()
  tower.key_in(3, 12)
  tower.at(a, 3, :open, load, now: 20s, mark: 2)
  expect "{tower.car(a).drop_offs}" == floors
}

test "a canceled call stays off once its car has been heard from, whatever it does later" {
  var tower = tower_at_lock()
  tower.at(a, 3, :closed, now: 4s, mark: 2)
  tower.check_deadlines(7s)
  tower.key_in(3, 1, now: 1m)
  if each(false, true) { tower.lose_contact([a], 1m) }
  tower.at(a, 3, :open, 140, now: 70s, mark: 3)
  tower.at(a, 3, :open, 140, now: 71s, mark: 3)
  expect tower.said().ends_with("A to 1 #3") and not tower.car(a).drop_offs.has(7)
}

test "a canceled call doesn't keep a car from turning for someone whose stop was replaced" {
  var tower = tower_at_lock()
  tower.at(a, 3, :closed, now: each(1s, 4s), mark: 2)
  tower.check_deadlines(7s)
  for from in [3, 20] { tower.key_in(from, 1, now: 8s) }
  for load in [0, 70] { tower.at(a, 3, :open, load, now: 9s, mark: 3) }
  expect tower.said() == "2: A, A to 3 down #2, 3: A, A to 20 down #2, A to 3 down #3, A to 1 #3"
  expect not tower.car(a).drop_offs.has(7)
}

test "nobody is sent to a car that may show their direction while it's bound the other way" {
  var tower = tower_at_lock()
  tower.at(a, 3, :closed, now: 4s, mark: 2)
  tower.check_deadlines(7s)
  tower.at(a, 3, :open, now: 8s, mark: 3)
  for (from, to) in [(2, 1), (3, 9), (5, 9)] { tower.key_in(from, to, now: 8s) }
  expect tower.said() == "2: A, A to 2 down #3, 3: wait, 4: A, A to 5 up #3"

  // It may hear only the first of those stops.
  tower.at(a, 3, :open, now: 9s, mark: 3)
  expect tower.said() == ""
  tower.at(a, 3, :closed, now: 12s, mark: 3)
  expect tower.said().starts_with("3: A")
}

test "a car that has rested for over 30 s since a withdrawal shows only what it's told next" {
  (called_at, answer) = each((30s, "3: wait"), (30s + 1us, "3: A"))
  var tower = tower_at_lock()
  tower.at(a, 3, :closed, now: 4s, mark: 2)
  tower.check_deadlines(7s)
  tower.key_in(3, 1, now: called_at)
  tower.at(a, 3, :open, now: 32s, mark: 3)
  tower.key_in(3, 9, now: 32s)
  expect tower.said() == "2: A, A to 3 down #2, A to 1 #3, {answer}"
}

test "the way that a car came doesn't count as where it's bound" {
  var tower = TestTower(1, 630)
  tower.at(a, 5, :closed, mark: 1)
  tower.key_in(3, 7)
  for floor in [5, 4] { tower.at(a, floor, :moving(:down), mark: 1) }
  tower.lock(7, 0s)
  tower.at(a, 3, :closed, now: 4s, mark: 2)
  tower.check_deadlines(7s)
  tower.at(a, 3, :open, now: 8s, mark: 3)
  _ = tower.said()
  tower.key_in(3, 9, now: 8s)
  expect tower.said() == "2: A, A to 3 up #3"
}

test "a withdrawn pickup is forgotten once the car has been elsewhere" {
  var tower = tower_at_lock()
  tower.at(a, 3, :closed, now: 4s, mark: 2)
  tower.check_deadlines(7s)
  tower.key_in(5, 3, now: 8s)
  tower.at(a, 5, :open, now: 12s, mark: 3)
  tower.at(a, 5, :moving(:down), 70, now: 12s, mark: 3)
  tower.key_in(2, 1, now: 12s)
  _ = tower.said()
  tower.at(a, 3, :open, 70, now: 16s, mark: 4)
  expect tower.said() == "A to 2 down #4"
  tower.key_in(3, 9, now: 16s)
  expect tower.said() == "4: A"
}

test "an old lock doesn't steer a later doubt" {
  var tower = TestTower(2, 630)
  tower.at(a, 1, :closed)
  tower.key_in(3, 7)
  tower.at(a, 2, :moving(:up))
  tower.lock(7, 0s)
  tower.unlock(7, 0s)
  tower.at(a, 3, :closed)
  tower.check_deadlines(3s)
  tower.at(a, 3, :closed, now: 4s)
  tower.key_in(3, 7, now: 4s)
  tower.at(b, 20, :closed, now: 4s)
  tower.reserve(a, 3, 4s)
  tower.release(a, 4s)
  _ = tower.said()
  tower.key_in(3, 1, now: 4s)
  expect tower.said() == "3: A, A to 3 down"
  tower.at(a, 3, :open, now: 4s)
  expect tower.said() == "A to 1"
}
