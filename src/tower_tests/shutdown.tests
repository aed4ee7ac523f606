// A shutdown, and the waits that it reports.
import ../tower { a, b, tower_with }

test "shutdown refuses new calls, cancels waiting ones, and delivers those who are stepping in" {
  var tower = tower_with([1])
  expect not tower.has_finished()
  tower.key_in(1, 9)
  tower.key_in(4, 9)
  tower.at(a, 1, :open, now: 2s)
  _ = tower.said()

  tower.shut_down(3s)
  expect tower.key_in(1, 9) fails :shutting_down
  expect tower.reserve(a, 4, 3s) fails :shutting_down
  expect tower.said() == "2: canceled, A to 9"
  tower.check_deadlines(6s)
  tower.at(a, 9, :closed, 70, now: 20s)
  expect not tower.has_finished()
  tower.at(a, 9, :open, 70, now: 21s)
  expect tower.has_finished() and tower.totals() == "all 1 2.0s 2.0s 1"
}

test "a wait runs from the call until the doors open on the car that is finally taken" {
  var tower = tower_with([1, 20])
  tower.key_in(3, 9, now: 10s)
  tower.at(a, 3, :open, now: 14s)
  tower.at(a, 3, :blocked, now: 15s)
  tower.at(b, 3, :open, now: 50s)
  tower.at(b, 3, :open, 70, now: 52s)
  if each(true, false) { tower.at(b, 3, :closed, 70, now: 55s) }
  tower.at(b, 9, :open, now: 70s)
  expect tower.totals() == "all 1 40.0s 40.0s 0"
}
