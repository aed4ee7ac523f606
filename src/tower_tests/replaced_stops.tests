// A car may open and show a direction for a stop that has since been replaced.
import ../tower { a, tower_with }

test "a car that is opening for a caller isn't sent off to a farther one" {
  var tower = tower_with([2])
  tower.key_in(2, 1)
  tower.key_in(3, 1)
  tower.at(a, 2, :open)
  expect tower.said() == "1: A, A to 2 down, 2: A, A to 1"
}

test "someone who boards on an invitation that was replaced too late is delivered" {
  var tower = tower_with([1])
  tower.key_in(5, 2)
  tower.at(a, 4, :moving(:up), now: 8s)
  tower.key_in(7, 1, now: 9s)
  expect tower.said() == "1: A, A to 5 down, 2: A, A to 7 down"
  if each(false, true) { tower.lose_contact([a], 9s) }
  tower.check_deadlines(12s)
  tower.at(a, 5, :open, 70, now: 12s)
  tower.shut_down(13s)
  tower.at(a, 5, :closed, 70, now: 16s)
  expect tower.said().ends_with("A to 2") and not tower.has_finished()
}

test "an invitation outlasts a replacement that is lost, or that comes too late to be obeyed" {
  var tower = tower_with([1])
  tower.key_in(5, 2)
  tower.at(a, 3, :moving(:up), now: 6s)
  if each(false, true) {
    tower.key_in(7, 1, now: 7s)
    tower.lose_contact([a], 8s)
  } else {
    tower.key_in(4, 8, now: 7s)
    tower.key_in(7, 1, now: 7s)
    tower.at(a, 4, :moving(:up), now: 10s)
  }

  tower.at(a, 5, :closed, now: 11s)
  tower.at(a, 5, :open, 70, now: 12s)
  tower.at(a, 5, :open, 70, now: 13s)
  expect tower.said().ends_with("A to 5 down, A to 2")
}

test "a replacement that may have been lost doesn't end an invitation, however long ago it was" {
  var tower = tower_with([1])
  tower.key_in(5, 2)
  tower.key_in(7, 1, now: 1s)
  tower.lose_contact([a], 1s)
  tower.at(a, 4, :moving(:up), now: 10s)
  tower.check_deadlines(13s)
  tower.at(a, 5, :open, 70, now: 13s)
  tower.at(a, 5, :open, 70, now: 14s)
  expect tower.said().ends_with("A to 5 down, A to 2")
}

test "a car that has come to rest may open for a withdrawn invitation much later" {
  var tower = tower_with([1])
  tower.key_in(5, 2)
  tower.at(a, 5, :closed, now: 8s)
  tower.key_in(7, 1, now: 9s)
  tower.check_deadlines(20s)
  tower.at(a, 5, :open, 70, now: 20s)
  expect tower.car(a).drop_offs == [2]
}

test "an invitation that was replaced in good time adds no stop" {
  var tower = tower_with([1])
  tower.key_in(5, 2)
  tower.key_in(5, 7)
  tower.at(a, 2, :moving(:up), now: 3s + 1us)
  tower.at(a, 5, :open, now: 10s)
  expect tower.car(a).drop_offs == [7]
}

test "a car keeps its way if people may have got in for both directions" {
  var tower = tower_with([1])
  tower.key_in(7, 1)
  tower.at(a, 6, :moving(:up), now: 12s)
  tower.key_in(7, 12, now: 12s)
  tower.at(a, 7, :open, 70, now: 14s)
  expect tower.said() == "1: A, A to 7 down, 2: A, A to 7 up, A to 12"
}

test "any change of mark has a stop sent again, but not idle or hold" {
  var tower = tower_with([1])
  tower.at(a, 1, :closed, mark: 5)
  tower.key_in(3, 8)
  tower.at(a, 1, :closed, mark: 0)
  tower.at(a, 1, :closed)
  tower.at(a, 1, :closed, mark: 0)
  expect tower.said() == "1: A, A to 3 up #5, A to 3 up #0, A to 3 up, A to 3 up #0"

  tower = tower_with([1])
  tower.reserve(a, 1, 0s)
  tower.at(a, 1, :open, mark: 1)
  tower.at(a, 1, :open, mark: 2)
  expect tower.said() == "A to 1, A hold"
}

test "a stop that is sent again has stood since it was first sent" {
  var tower = tower_with([1])
  tower.key_in(5, 2)
  tower.key_in(5, 7)
  tower.at(a, 1, :open, now: 2s, mark: 1)
  tower.at(a, 4, :moving(:up), now: 4s, mark: 1)
  tower.at(a, 5, :open, now: 10s, mark: 2)
  expect tower.car(a).drop_offs == [7]
}

test "a car with marks keeps an invitation whose replacement it may never have heard" {
  var tower = tower_with([1])
  tower.key_in(5, 7)
  tower.at(a, 2, :moving(:up), now: 4s, mark: 0)
  tower.key_in(4, 6, now: 4s)
  tower.check_deadlines(10s)
  tower.lose_contact([a], 20s)
  tower.at(a, 5, :closed, 70, now: 20s, mark: 2)
  expect tower.car(a).drop_offs.has(7)
}
