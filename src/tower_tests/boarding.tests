// Working out from a car's load which of its callers got in.
import ../car { Activity, Kilograms }
import ../tower { TestTower, a, tower_with }

test "those who didn't fit are reassigned, and the car still stops at their floors" {
  var tower = tower_with([1, 30])
  for to in [9, 9, 5] { tower.key_in(1, to) }
  tower.at(a, 1, :closed, 200)  // It arrives with a load, some of which gets off.
  tower.at(a, 1, :open, 40)
  _ = tower.said()
  tower.at(a, 1, :open, 250)
  expect tower.said() == "3: B, B to 1 up"
  expect tower.car(a).drop_offs == [9, 9, 5]
}

test "a crowd isn't taken to have fit into a car that leaves with a little room" {
  var tower = tower_with([1])
  for _ in 0..5 { tower.key_in(1, 9) }
  tower.at(a, 1, :open)
  _ = tower.said()
  (load, answers) = each((210, "3: A, 4: A, 5: A"), (190, "3: A, 4: A, 5: A"), (140, "4: A, 5: A"))
  tower.at(a, 1, :closed, load, now: 8s)
  expect tower.said() == answers
  tower.at(a, 9, :open, now: 30s)
  expect tower.said() == "A to 1 up"
}

test "a car that leaves empty doesn't come back for a stuck key's calls" {
  var tower = tower_with([1])
  for _ in 0..100 { tower.key_in(1, 9) }
  tower.at(a, 1, :open)
  tower.at(a, 1, :closed, now: 8s)
  expect tower.requests().is_empty()
}

test "three heavy people aren't taken for four" {
  var tower = tower_with([1])
  for _ in 0..4 { tower.key_in(1, 9) }
  tower.at(a, 1, :open)
  _ = tower.said()
  tower.at(a, 1, :open, 300)
  expect tower.said() == "4: wait"
}

test "people who fill a car before it has said that it's open are still delivered" {
  var tower = tower_with([1])
  tower.key_in(3, 9)
  _ = tower.said()
  tower.at(a, 3, each(:open, :blocked), 250)
  expect tower.said() == "A to 9"
}

test "a person who boarded before the door was blocked isn't counted twice" {
  var tower = tower_with([1])
  for _ in 0..2 { tower.key_in(1, 9) }
  tower.at(a, 1, :open)
  _ = tower.said()
  for _ in 0..2 {
    tower.at(a, 1, :blocked, 100)
    expect tower.said() == "2: wait"
    tower.at(a, 1, :open, 100)
    expect tower.said() == "2: A, A to 1 up"
    tower.at(a, 1, :open, 100)
    expect tower.said() == "A to 9"
  }
}

test "a door that is blocked again and again doesn't fill its car with people who aren't there" {
  var tower = tower_with([1])
  for _ in 0..20 { tower.key_in(1, 9) }
  for _ in 0..6 {
    tower.at(a, 1, :blocked)
    tower.at(a, 1, :open)
    expect tower.said().ends_with("20: A, A to 1 up")
  }
}

type Load = Int where 0 <= it <= 555  // It leaves a car of 630 kg in service.
type DoorEvent = call | load(Load)
type DoorEvents = List<DoorEvent> where it.size < 100

test "a car that drops out keeps no more callers than got in since they called" (
  events: DoorEvents,
) {
  var tower = TestTower(1, 630), load: Load = 0
  var lowest_loads = List<Int>()  // since each call
  tower.at(a, 1, :open)
  for event in events {
    match event {
      :call => {
        tower.key_in(1, 9)
        lowest_loads.push(load)
      }
      :load(kg) => {
        load = kg
        tower.at(a, 1, :open, load)
        for edit lowest in lowest_loads { lowest = min(lowest, load) }
      }
    }
  }

  match each(0..4) {
    0 => tower.at(a, 1, :blocked, load)
    1 => tower.lose_contact([a], 0s)
    2 => tower.reserve(a, 1, 0s)
    else => tower.check_deadlines(30s)
  }

  kept = lowest_loads.size - tower.requests().size
  for at in 0..kept { expect (kept - at) * 100 <= load - lowest_loads[at] }
}

type LobbyEvent = call | report(Activity, Kilograms)
type LobbyEvents = List<LobbyEvent> where it.size <= 2000

test "a car counts its riders once, and keeps at most one spare stop for a floor" (
  events: LobbyEvents,
) {
  var tower = tower_with([1])
  for event in events {
    match event {
      :call => tower.key_in(1, 9)
      :report(activity, load) => tower.at(a, 1, activity, load)
    }

    outside = tower.requests().count(request => not request.is_boarding(a))
    expect tower.car(a).drop_offs.size <= tower.last_ticket() - outside + 1
  }
}
