fn plan(floor: Floor, drop_offs: [Floor] = [], pickups: [Trip] = [], room: Size = 8) -> Plan {
  Plan { position: Position { floor, heading: :up }, drop_offs, pickups, room }
}

test "with an idle car, a call costs only its own journey" {
  // Two floors to the caller, one stop, and four floors more.
  expect plan(1).added_wait(Trip { from: 3, to: 7 }) == 4 + 10 + 8
}

test "each extra stop delays everyone aboard, and a shared one doesn't" {
  expect plan(1, drop_offs: [9, 9, 9]).added_wait(Trip { from: 3, to: 7 }) == 22 + 3 * 20
  expect plan(1, drop_offs: [7, 7, 7]).added_wait(Trip { from: 3, to: 7 }) == 22 + 3 * 10
}

test "an extra stop delays those who are still waiting" {
  busy = plan(1, pickups: [Trip { from: 9, to: 1 }])
  expect busy.added_wait(Trip { from: 3, to: 7 }) == 22 + 20
}

test "a caller behind the car waits for its sweep to end" {
  // Up four floors, a stop, down five, a stop, and down three.
  expect plan(5, drop_offs: [9]).added_wait(Trip { from: 4, to: 1 }) == 8 + 10 + 10 + 10 + 6
}

test "a caller who doesn't fit waits for the car to come back" {
  trip = Trip { from: 1, to: 6 }
  expect plan(1, pickups: [trip], room: 2).added_wait(trip) == 20
  expect plan(1, pickups: [trip], room: 1).added_wait(trip) == 20 + 10 + 10 + 20
}

test "an empty car that is moving away stops at the next floor and comes back" {
  var leaving = plan(5)
  leaving.position.is_underway = true
  expect leaving.added_wait(Trip { from: 5, to: 1 }) == 2 + 2 + 10 + 8
}

test "a party's wait counts once for each of its places" {
  party = Trip { from: 2, to: 10, places: 5 }
  expect plan(1).added_wait(party) == 5 * (2 + 10 + 16)
  expect plan(1, pickups: [party]).added_wait(Trip { from: 3, to: 10, places: 2 }) == 126
}

test "a party boards only when all of it fits" {
  party = Trip { from: 3, to: 7, places: 3 }
  expect plan(1, drop_offs: [7], room: 3).added_wait(party) == 3 * 22 + 10

  // The car passes it by, lets its rider out, and comes back.
  expect plan(1, drop_offs: [7], room: 2).added_wait(party) == 3 * (12 + 10 + 8 + 10 + 8)
}

test "a party whose car has become too heavy for it boards last" {
  heavy = plan(1, pickups: [Trip { from: 1, to: 2, places: 3 }], room: 2)
  expect heavy.added_wait(Trip { from: 1, to: 2 }) == 12 + 3 * (12 + 10 + 2)
}

test "nobody is left out of the total" (drawn: Plan) {
  var work = copy drawn
  for edit trip in work.pickups { trip.places = min(trip.places, 100) }  // No car is given more.
  floors = work.drop_offs.sum(floor => (floor - work.position.floor).abs()) + work.pickups.sum(
    trip => trip.places * ((trip.from - work.position.floor).abs() + (trip.to - trip.from).abs())
  )
  expect work.total_wait() >= floors * 2
}

// A plain model, which moves a car one floor at a time. It shares no code with route.stet.
data PlainCar { floor: Int, way: Int, riders: List<Int>, callers: List<Trip>, room: Int }

fn PlainCar.has_work_ahead(self) -> Bool {
  @riders.any(to => (to - @floor) * @way > 0)
    or @callers.any(trip => trip.places <= @room and (trip.from - @floor) * @way > 0)
}

fn PlainCar.next_boarder(self) -> Int? {
  @callers.find_where(
    trip => trip.places <= @room and trip.from == @floor and (trip.to - @floor) * @way > 0
  )
}

// Once it has nobody else to serve, it sheds the load that keeps out its oldest party.
fn PlainCar.make_room(edit self) {
  if @riders.is_empty() and not @callers.any(trip => trip.places <= @room) {
    @room = @callers.first()?.places else @room
  }
}

fn plain_total(work: Plan, callers: [Trip]) -> Int {
  var clock = 0, total = 0
  var car = PlainCar {
    floor: work.position.floor,
    way: if work.position.heading is :up { 1 } else { -1 },
    riders: work.drop_offs.map(floor => Int(floor)),
    callers,
    room: work.room,
  }

  car.make_room()
  if work.position.is_underway {
    must_turn = not car.has_work_ahead()
    car.floor += car.way
    clock += 2
    if must_turn { car.way = -car.way }
  }

  while not car.riders.is_empty() or not car.callers.is_empty() {
    var has_stopped = false
    while car.riders.find(car.floor) is some(at) {
      _ = car.riders.remove(at)
      car.room += 1
      total += clock
      has_stopped = true
    }

    car.make_room()
    if car.next_boarder() is none and not car.has_work_ahead() { car.way = -car.way }
    while car.next_boarder() is some(at) {
      trip = car.callers.remove(at)
      for _ in 0..trip.places { car.riders.push(trip.to) }
      car.room -= trip.places
      has_stopped = true
    }

    car.floor += car.way
    clock += if has_stopped { 12 } else { 2 }
  }

  total
}

// With so few floors, people often share one.
type Level = Int where -1 <= it <= 4
type Few = Int where 0 <= it <= 3

test "an estimate is what a car that moves floor by floor would add" (
  floor: Level,
  heading: floors.Direction,
  riders: List<Level>,
  calls: List<(Level, Level, Few)>,
  places: Few,
) {
  var work = Plan {
    position: Position { floor, heading, is_underway: each(false, true) },
    drop_offs: riders.map(to => Floor(to)),
    pickups: [],
    room: if riders.is_empty() { places + 1 } else { places },
  }

  has_parties = each(false, true)
  for (from, to, companions) in calls {
    if from == to { continue }
    trip = Trip { from, to, places: if has_parties { 1 + companions } else { 1 } }
    expect work.added_wait(trip)
      == plain_total(work, work.pickups + [trip]) - plain_total(work, work.pickups)
    work.pickups.push(trip)
  }
}
