// When a car has room for a party, and how the party keeps it.
import ../car { Activity }
import ../tower { a, tower_boarding, tower_with }

test "a car has a place for each 75 kg to spare, and for each of its riders" {
  (load, answer) = each((180, "1: A, A to 3 up"), (181, "1: wait"))
  var tower = tower_with([1], 630)
  tower.at(a, 1, :closed, load)
  tower.key_in(3, 9, places: 6)
  expect tower.said() == "A to 1, {answer}"

  // Its two riders get out before the party's floor.
  tower = tower_with([1], 630)
  tower.key_in(1, 2, places: 2)
  tower.at(a, 1, :open)
  tower.at(a, 1, :closed, load + 150)
  tower.key_in(3, 9, places: 6)
  expect tower.said().ends_with("2: A") == (load == 180)
}

test "light riders give a car no more than a place for each 75 kg of capacity" {
  var tower = tower_with([1], 630)
  tower.key_in(1, 9, places: 3)
  tower.at(a, 1, :open)
  tower.at(a, 1, :closed, 60)
  _ = tower.said()
  for places in [6, 5] { tower.key_in(3, 9, places: places) }
  expect tower.said() == "2: wait, 3: A, A to 3 up"
}

test "a rider is in a party's way until the car has passed its floor" {
  (from, to, way) = each((5, 9, Activity.moving(:up)), (5, 1, Activity.moving(:down)))
  step = (to - from).sign()
  var tower = tower_with([from], 630)
  tower.key_in(from, to, places: 6)
  tower.at(a, from, :open)
  tower.at(a, from + step, way, 420)
  _ = tower.said()
  tower.key_in(from + step, to, places: 3)
  expect tower.said() == "2: wait"
  tower.at(a, from + 2 * step, way, 420)
  expect tower.said() == "2: A"
}

test "a party keeps its places until it has been picked up" {
  var tower = tower_with([1], 630)
  tower.at(a, 1, :closed, 300)
  tower.key_in(3, 9, places: 4)
  tower.key_in(3, 9)
  expect tower.said() == "A to 1, 1: A, A to 3 up, 2: wait"

  // Its weight doesn't show at first. It then turns out to be light.
  tower.at(a, 3, :open, 300)
  tower.at(a, 3, :open, 450)
  expect tower.said() == "A to 9"
  tower.at(a, 3, :closed, 450)
  expect tower.said() == "2: A"
}

test "someone who is about to step in doesn't add a place to their car" {
  var tower = tower_with([1], 630)
  tower.at(a, 1, :closed, 255)
  tower.key_in(1, 9)
  tower.key_in(5, 9, places: 4)
  tower.at(a, 1, :open, 255)
  _ = tower.said()
  tower.key_in(1, 9)
  tower.key_in(7, 9, places: 2)
  expect tower.said() == "3: wait, 4: wait"
}

test "a party keeps a car that has become too heavy for it, which takes nobody in its way" {
  var tower = tower_with([1], 630)
  tower.key_in(3, 9, places: 6)
  _ = tower.said()
  tower.at(a, 1, :closed, 400)
  tower.key_in(2, 9)
  tower.key_in(4, 9)
  expect tower.said() == "2: wait, 3: A"
}

test "the stop that is kept for a party that didn't get in isn't a place for it" {
  var tower = tower_with([1], 630)
  tower.key_in(3, 9, places: 6)
  tower.at(a, 2, :moving(:up), 200)
  tower.at(a, 3, :open, 200)
  _ = tower.said()
  tower.at(a, 3, :closed, 200)
  tower.at(a, 4, :moving(:up), 200)
  tower.at(a, 9, :open, 200)
  expect tower.said() == "1: wait, A idle"
}

test "the stop that is kept for a party that didn't get in isn't in its own way" {
  var tower = tower_boarding([6], 200, has_rider: true)
  tower.at(a, 6, :blocked, 70)
  tower.at(a, 6, :closed, 70)
  tower.key_in(7, 1)
  tower.key_in(7, 1)
  expect tower.said() == "2: wait, 2: A, 3: A, 4: wait"
}

test "turning one caller away frees only their place" {
  var tower = tower_with([9], 630)
  tower.key_in(9, 1, places: 4)
  tower.at(a, 9, :open)
  tower.at(a, 9, :moving(:down), 120)
  tower.key_in(6, 1)
  for activity in [Activity.open, :blocked, :closed] { tower.at(a, 6, activity, 120) }
  _ = tower.said()
  tower.key_in(4, 1, places: 5)
  expect tower.said() == "3: wait"
}
