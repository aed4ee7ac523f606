fn plan(floor: Floor, drop_offs: [Floor] = [], pickups: [Trip] = [], room: Size = 8) -> Plan {
  Plan { position: Position { floor, heading: :up }, drop_offs, pickups, room }
}

test "with an idle car, a call costs only its own journey" {
  // Two floors to the caller, one stop, and four floors more.
  expect plan(1).added_wait(Trip { from: 3, to: 7 }) == 4 + 10 + 8
}

test "each extra stop delays everyone aboard, and a shared one doesn't" {
  expect plan(1, drop_offs: [9, 9, 9]).added_wait(Trip { from: 3, to: 7 }) == 22 + 3 * 20
  expect plan(1, drop_offs: [7, 7, 7]).added_wait(Trip { from: 3, to: 7 }) == 22 + 3 * 10
}

test "an extra stop delays those who are still waiting" {
  busy = plan(1, pickups: [Trip { from: 9, to: 1 }])
  expect busy.added_wait(Trip { from: 3, to: 7 }) == 22 + 20
}

test "a caller behind the car waits for its sweep to end" {
  // Up four floors, a stop, down five, a stop, and down three.
  expect plan(5, drop_offs: [9]).added_wait(Trip { from: 4, to: 1 }) == 8 + 10 + 10 + 10 + 6
}

test "a caller who doesn't fit waits for the car to come back" {
  trip = Trip { from: 1, to: 6 }
  expect plan(1, pickups: [trip], room: 2).added_wait(trip) == 20
  expect plan(1, pickups: [trip], room: 1).added_wait(trip) == 20 + 10 + 10 + 20
}

test "an empty car that is moving away stops at the next floor and comes back" {
  var leaving = plan(5)
  leaving.position.is_underway = true
  expect leaving.added_wait(Trip { from: 5, to: 1 }) == 2 + 2 + 10 + 8
}

test "nobody is left out of the total" (work: Plan) {
  floors = work.drop_offs.sum(floor => (floor - work.position.floor).abs()) + work.pickups.sum(
    trip => (trip.from - work.position.floor).abs() + (trip.to - trip.from).abs()
  )
  expect work.total_wait() >= floors * 2
}
