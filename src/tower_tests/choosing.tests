// Which car a call is given, and when it's given another.
import ../tower { a, b, tower_with }

test "the nearer idle car picks a caller up and delivers them" {
  var tower = tower_with([1, 10])
  tower.key_in(8, 2)
  expect tower.said() == "1: B, B to 8 down"
  tower.at(b, 8, :open)
  expect tower.said() == "B to 2"
  tower.at(b, 8, :closed, 70)
  expect tower.requests().is_empty()
  tower.at(b, 2, :open)
  expect tower.said() == "B idle"
}

test "a tie goes to the first car" {
  var tower = tower_with([1, 5])
  tower.key_in(3, 2)
  expect tower.said() == "1: A, A to 3 down"
}

test "a farther car is sent if the nearer one would delay its riders" {
  var tower = tower_with([1, 20])
  for _ in 0..3 { tower.key_in(1, 12) }
  tower.at(a, 1, :open, 200)
  tower.at(a, 2, :moving(:up), 200)
  expect tower.said() == "1: A, A to 1 up, 2: A, 3: A, A to 12"
  tower.key_in(4, 6)
  expect tower.said() == "4: B, B to 4 up"
}

test "a crowd that won't fit in one car is spread over two" {
  var tower = tower_with([1, 1])
  for _ in 0..5 { tower.key_in(1, 9) }
  expect tower.said() == "1: A, A to 1 up, 2: A, 3: A, 4: A, 5: B, B to 1 up"
}

test "another car's open doors don't pick a caller up" {
  var tower = tower_with([1, 9])
  tower.key_in(2, 5)
  tower.at(b, 2, :open)
  tower.at(b, 2, :closed)
  expect tower.said() == "1: A, A to 2 up"
}

test "a blocked door sends those who are waiting to another car" {
  var tower = tower_with([1, 20])
  tower.key_in(3, 8)
  tower.key_in(3, 8)
  expect tower.said() == "1: A, A to 3 up, 2: A"
  tower.at(a, 1, :blocked)
  expect tower.said() == "1: B, 2: B, A idle, B to 3 up"

  // They aren't sent back and forth when it clears.
  tower.at(a, 1, :closed)
  expect tower.said() == ""
}

test "a full car passes its callers by, and takes them again once it has room" {
  var tower = tower_with([1])
  tower.key_in(1, 9)
  tower.key_in(4, 6)
  tower.at(a, 1, :open)
  expect tower.said() == "1: A, A to 1 up, 2: A, A to 4 up"
  tower.at(a, 1, :open, 280)
  expect tower.said() == "2: wait, A to 9"
  tower.at(a, 9, :open, 0)
  expect tower.said() == "2: A, A to 4 up"
}

test "a car that goes offline loses its callers and keeps its riders" {
  var tower = tower_with([1, 30])
  tower.key_in(1, 9)
  tower.key_in(4, 9)
  tower.at(a, 1, :open)
  tower.at(a, 1, :closed, 70)
  _ = tower.said()
  tower.lose_contact([a], 0s)
  expect tower.said() == "2: B, B to 4 up"
  tower.at(a, 2, :closed, 70)
  expect tower.said() == "A to 9"
}
