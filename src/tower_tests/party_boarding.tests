// Working out from a car's load whether a party got in.
import ../car { Activity }
import ../tower { a, b, tower_boarding, tower_with }

test "a party is aboard if the car gained 100 kg more than the others can have weighed" {
  var tower = tower_boarding([2, 3, 1], 100, has_rider: true)
  match each(0..4) {
    0 => {
      tower.at(a, 6, :blocked, 499)
      expect tower.sizes_left() == [2, 3, 1]
    }
    1 => {
      tower.at(a, 6, :blocked, 500)
      expect tower.sizes_left() == [2, 1]
    }
    2 => {
      tower.at(a, 6, :open, 600)
      expect tower.sizes_left() == [1]
    }
    else => {
      tower.at(a, 6, :open, 700)
      expect tower.sizes_left().is_empty()
    }
  }
}

test "a party is aboard if the car closes in service with 100 kg to spare for each place" {
  (load, activity, is_aboard) = each(
    (230, Activity.closed, true),
    (231, Activity.closed, false),
    (230, Activity.blocked, false),
  )
  var tower = tower_boarding([4], load, has_rider: true)
  tower.at(a, 6, activity, load)
  expect tower.sizes_left().is_empty() == is_aboard
}

test "a party is aboard if the guess covers it, unless the car had a rider from an earlier stop" {
  has_rider = each(false, true)
  (load, is_covered) = each((255, true), (256, false))
  var tower = tower_boarding([1, 4], 200, has_rider)
  tower.at(a, 6, :closed, load)
  expect tower.sizes_left().is_empty() == (is_covered and not has_rider)
}

test "a party's places count in its turn, whether or not it got in" {
  var tower = tower_boarding([4, 1], 0, has_rider: each(false, true))
  tower.at(a, 6, :blocked, 199)
  expect tower.sizes_left() == [4, 1]
}

test "a party that didn't get in leaves one stop on the car's list, and one that did its places" {
  var tower = tower_boarding([4], 100, has_rider: true)
  (load, floors) = each((199, "[1, 2]"), (200, "[1, 2, 2, 2, 2]"))
  tower.at(a, 6, :blocked, load)
  expect "{tower.car(a).drop_offs}" == floors
}

test "a car that is next heard of at its rider's floor had that rider when the party was boarding" {
  var tower = tower_boarding([4], 300, has_rider: true)
  tower.at(a, 2, :open, 300)
  expect tower.sizes_left() == [4]
}

test "a party that was turned away isn't its own earlier rider when the doors are free again" {
  var tower = tower_with([3], 630)
  tower.key_in(3, 9, places: 6)
  for activity in [Activity.open, :blocked, :open, :open] { tower.at(a, 3, activity, 40) }
  tower.at(a, 3, :closed, 40, now: 10s)
  expect tower.sizes_left().is_empty()
}

test "a latecomer's weight isn't taken for a party's, even if they keep their call" {
  var tower = tower_boarding([4], 200, has_rider: true)
  tower.key_in(6, 3, now: 4s)
  tower.at(a, 6, :closed, 300, now: 5s)
  expect tower.sizes_left() == [4, 1]
}

test "a party that comes late keeps its call and has its floor served, as any latecomer does" {
  var tower = tower_boarding([1], 0, has_rider: true)
  tower.key_in(6, 3, now: 4s, places: 4)
  (closed_at, floors) = each((7s, "[1, 2, 3]"), (7s + 1us, "[1, 2, 3, 3, 3, 3]"))
  tower.at(a, 6, :closed, 350, now: closed_at)
  expect "{tower.car(a).drop_offs}" == floors
  expect tower.sizes_left().is_empty() == (closed_at > 7s)
}

test "a party that comes late isn't taken to be aboard because of an earlier party's weight" {
  var tower = tower_boarding([2], 0, has_rider: true)
  tower.at(a, 6, :open, 400)
  tower.key_in(6, 3, now: 4s, places: 2)
  tower.at(a, 6, :blocked, 400, now: 5s)
  expect tower.requests().map(left => left.call.ticket).has(3)
}

test "however a car loses a party, it serves its floor if it then opens for it" {
  var tower = tower_with([2], 630)
  tower.key_in(3, 9, places: 4)
  match each(0..3) {
    0 => tower.lose_contact([a], 0s)
    1 => tower.reserve(a, 1, 0s)
    else => tower.shut_down(0s)
  }

  tower.at(a, 3, :blocked, 280, now: 1s)
  expect tower.car(a).drop_offs == [9] and not tower.has_finished()
}

test "whoever may have got in during a silence counts as a rider from an earlier stop" {
  var tower = tower_with([1, 1], 630)
  tower.at(b, 1, :blocked)
  tower.key_in(2, 9)
  tower.lose_contact([a], 0s)
  tower.at(b, 1, :closed)
  tower.key_in(5, 12, places: 6)
  tower.at(b, 1, :blocked)
  tower.at(a, 5, :open, 70, now: 20s)
  tower.at(a, 5, :closed, 70, now: 30s)
  expect tower.sizes_left() == [1, 6]
}
