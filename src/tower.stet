// The dispatcher's decisions. It takes events and the time, and leaves notices to be sent.
import ./car { Capacity, Car, Command, Condition, Report }
import ./floors { Floor, Trip }
import ./invitations { max_round_trip }
import ./outbox { Notice, Outbox, last_answer, last_command }
import ./rules
import ./waiting { Admission, Call, CarId, KeypadId, Request, Waiting, places_from }
import ./workload { Workload, still_sums_up, sums_up }

// These quotas are far beyond a real crowd. They keep a stuck key from using up memory, and from
// locking out other keypads.
const max_waiting = 2000
const max_waiting_per_keypad = 100

// How long a shutdown waits to hear whether anyone got into a silent car, which may be dead.
const max_shutdown_doubt = 30s

pub table Refusal    | message: Str {
  too_many_calls     | "too many calls are waiting"
  too_many_at_keypad | "too many calls are waiting at this keypad"
  shutting_down      | "shutting down"
}

// A call is refused with this if it's to or from a floor that is locked.
pub data LockedFloor { floor: Floor }

pub type Tower {
  pub readonly cars: List<Car>,
  waiting: Waiting,
  pub readonly notices: Outbox,
  pub readonly locked_floors: Set<Floor> = Set(),
  pub readonly is_shutting_down: Bool = false,
  doubts_until: Duration? = none,  // Until then, a shutdown waits for unconfirmed pickups too.
}
  // Nobody waits for a car that can't take them.
  claim every request in @waiting.requests {
    if request.car() is some(id) { id < @cars.size and @cars[id].takes_passengers() }
  }
  // Whoever is boarding has their car open in front of them, and their floor on its list.
  claim every request in @waiting.requests {
    if request.stage is :boarding(id, _) {
      id < @cars.size
        and @cars[id].report.activity is :open
        and @cars[id].report.floor == request.call.trip.from
        and @cars[id].drop_offs.has(request.call.trip.to)
    }
  }
  // The last answer to a call names the car that it belongs to, or says to wait if it's queued.
  claim every request in @waiting.requests {
    if request.car() is some(id) {
      last_answer(@notices.history, request.call.ticket) == :take_car(request.call, id)
    } else if request.stage is :queued {
      last_answer(@notices.history, request.call.ticket) == :wait(request.call)
    }
  }
  // The command that a car is taken to have is the last that was put out for it.
  claim every id, car in @cars {
    car.last_command is none or last_command(@notices.history, id) == car.last_command
  }
  // A call is canceled only by a shutdown or a lock on one of its own floors. While there's such a
  // lock, its keypad is never told to take a car.
  claim every method { @respects_locks_since(old @notices.history) }
  // Every event leaves the tower settled.
  claim every pub method {
    if (old self).is_settled() { @is_settled() }
  }
  // Until shutdown, every event also offers each call that has no car to all of the cars.
  claim every pub method except [take_notices] {
    if succeeds and not @is_shutting_down { Tower.assign_calls called }
  }
  // A call leaves the list only if its own car is to stop at the caller's floor, or its keypad is
  // told that it's canceled.
  claim every method {
    every was in old @waiting.requests {
      @waiting.lists(was.call) or @carries(was) or @has_canceled(was.call)
    }
  }
  claim every method { @cars.size == old @cars.size }
  // Only a car's report takes a rider off it, and `observe` says when.
  claim every pub method except [observe] {
    every id, was in old @cars { @keeps_riders(id, was) }
  }
  // Only the office changes a reservation or a lock, and only a signal begins a shutdown.
  claim every pub method except [reserve, release] {
    every id, was in old @cars { @cars.get(id)?.movers_floor == was.movers_floor }
  }
  claim every pub method except [lock, unlock] { @locked_floors == old @locked_floors }
  claim every pub method except [shut_down] { @is_shutting_down == old @is_shutting_down }
  // Once shutdown has begun, no ticket is issued.
  claim every method {
    if old @is_shutting_down {
      @is_shutting_down and @waiting.last_ticket == old @waiting.last_ticket
    }
  }

// Every car has a safe command, and every call has an answer. Only boarders are left in a shutdown,
// or with a floor that is locked.
pub spec fn Tower.is_settled(self) -> Bool {
  (every id, car in @cars { car.is_steered() and not @idles_with_callers(id) })
    and every request in @waiting.requests {
      if @is_shutting_down or @bars(request.call.trip) {
        request.stage is :boarding(_, _)
      } else {
        request.stage is not :unanswered
      }
    }
}

spec fn Tower.idles_with_callers(self, id: CarId) -> Bool {
  @cars.get(id) is some(car)
    and car.report.activity is not :moving(_)
    and car.last_command is not some(:stop(_, _, _))
    and any request in @waiting.requests { request.stage == :assigned(id) }
}

spec fn Tower.keeps_riders(self, id: CarId, was: Car) -> Bool {
  id < @cars.size and every floor in was.drop_offs { @cars[id].drop_offs.has(floor) }
}

spec fn Tower.bars(self, trip: Trip) -> Bool {
  @locked_floors.has(trip.from) or @locked_floors.has(trip.to)
}

// The notices that came before are still there, and each one since then is allowed.
spec fn Tower.respects_locks_since(self, before: [Notice]) -> Bool {
  before.size <= @notices.history.size and every at, notice in @notices.history {
    if at < before.size { notice == before[at] } else { @allows(notice) }
  }
}

spec fn Tower.allows(self, notice: Notice) -> Bool {
  match notice {
    :take_car(call, _) => not @bars(call.trip)
    :canceled(call) => @is_shutting_down or @bars(call.trip)
    :wait(_) | :command(_, _) => true
  }
}

spec fn Tower.keeps(self, was: Request) -> Bool {
  any request in @waiting.requests {
    request.call == was.call and (was.car() is none or request.car() == was.car())
  }
}

spec fn Tower.has_canceled(self, call: Call) -> Bool { @notices.history.has(:canceled(call)) }

spec fn Tower.carries(self, request: Request) -> Bool {
  request.car() is some(id) and id < @cars.size and @cars[id].serves(request.call.trip.to)
}

pub fn Tower.new(car_count: Size, capacity: Capacity) -> Tower {
  claim result.is_settled()

  Tower { cars: List.filled(car_count, Car(capacity)), waiting: Waiting(), notices: Outbox() }
}

// Returns what has to be sent, in order, because of the events since the last call.
pub fn Tower.take_notices(edit self) -> List<Notice> {
  claim result == old @notices.pending and @notices.pending.is_empty()

  @notices.take_all()
}

pub fn Tower.conditions(self) -> List<Condition> { @cars.map(car => car.condition()) }

pub fn Tower.wait_report(self) -> Text { @waiting.times.report() }

pub fn Tower.call(edit self, keypad: KeypadId, trip: Trip, now: Duration) {
  claim if old @is_shutting_down {
    fails Refusal.shutting_down
  } else if @locked_floors.has(trip.from) {
    fails LockedFloor { floor: trip.from }
  } else if @locked_floors.has(trip.to) {
    fails LockedFloor { floor: trip.to }
  } else if old @waiting.requests.sum(request => request.call.trip.places) + trip.places > 2000 {
    fails Refusal.too_many_calls
  } else if places_from(old @waiting.requests, keypad) + trip.places > 100 {
    fails Refusal.too_many_at_keypad
  } else {
    succeeds
  }

  claim if fails { @waiting.last_ticket == old @waiting.last_ticket }
  claim if succeeds {
    @waiting.lists(Call { ticket: @waiting.last_ticket, keypad, trip, made_at: now })
  }

  // However often one key is pressed, that alone gets no other keypad's call refused.
  claim every stuck: KeypadId {
    if stuck != keypad and old @waiting.requests.all(request => request.call.keypad == stuck) {
      fails == (old @is_shutting_down or @bars(trip) or trip.places > 100)
    }
  }

  if @is_shutting_down { fail Refusal.shutting_down }
  if @locked_floors.has(trip.from) { fail LockedFloor { floor: trip.from } }
  if @locked_floors.has(trip.to) { fail LockedFloor { floor: trip.to } }
  if @waiting.people() + trip.places > max_waiting { fail Refusal.too_many_calls }
  if @waiting.count_from(keypad) + trip.places > max_waiting_per_keypad {
    fail Refusal.too_many_at_keypad
  }

  @waiting.add(keypad, trip, now)
  @dispatch(now)
}

pub fn Tower.observe(edit self, id: CarId, report: Report, now: Duration) {
  claim @cars[id].report == report
  claim every floor in (old @cars)[id].drop_offs { @cars[id].serves(floor) }
  claim every other, was in old @cars { other == id or @keeps_riders(other, was) }

  // It may have closed its doors before it heard that it should wait.
  if not report.has_open_doors() or report.floor != @cars[id].report.floor {
    @cars[id].uncount(@waiting.recall_latecomers(id, now - max_round_trip))
  }

  // By the time a car says that it's open, its callers may have stepped in and filled it.
  if report.has_open_doors() and @cars[id].takes_passengers() { @open_doors(id, report.floor, now) }

  spec opened = self
  @change_car(id, now, (edit car) => car.observe(report, now))
  prove if report.has_open_doors() and opened.cars[id].report.floor == report.floor {
    every request: Request {
      if opened.carries(request) { @carries(request) }
    }
  }

  @dispatch(now)
}

fn Tower.open_doors(edit self, id: CarId, floor: Floor, now: Duration) {
  claim @cars[id].report.floor == floor
  claim every other in 0..@cars.size { other == id or @cars[other] == (old @cars)[other] }
  claim every rider in (old @cars)[id].drop_offs { @cars[id].serves(rider) }
  claim every was in old @waiting.requests { @waiting.lists(was.call) or @carries(was) }
  claim every request in @waiting.requests {
    request.car() is none or any was in old @waiting.requests {
      was.call == request.call and was.car() == request.car()
    }
  }

  @change_car(
    id,
    now,
    (edit car) => car.observe(Report { ..car.report, floor, activity: :open }, now),
  )
  @board(id, now, is_late: false)
}

fn Tower.board(edit self, id: CarId, now: Duration, is_late: Bool) {
  spec car = (old @cars)[id]
  claim if car.is_steered() and car.stays_open_for((old @waiting).pickups(id)) {
    @cars[id].is_steered()
  }

  claim @keeps_riders(id, car)
  claim every other in 0..@cars.size { other == id or @cars[other] == (old @cars)[other] }
  claim @waiting.requests.size == old @waiting.requests.size
  claim every at, was in old @waiting.requests {
    @waiting.requests[at] == was
      or (was.car() == id
        and @waiting.requests[at].call == was.call
        and @waiting.requests[at].stage
          == :boarding(id, Admission { since: now, is_late, turn: @waiting.last_turn }))
  }

  if @cars[id].board(@waiting.pickups(id)) is some(way) {
    @waiting.start_boarding(id, @cars[id].report.floor, way, now, is_late)
  }
}

pub fn Tower.lose_contact(edit self, ids: [CarId], now: Duration) {
  claim every id, car in @cars {
    if ids.has(id) { not car.takes_passengers() }
  }

  // They're all offline before any call is given out, so none of them is given one.
  claim before Tower.dispatch(tower, _) {
    every id, car in tower.cars {
      if ids.has(id) { car.condition() is :offline }
    }
  }

  @change_cars(now, (id, edit car) => if ids.has(id) { car.go_offline() })
  prove every id, car in @cars {
    if ids.has(id) { car.condition() is :offline }
  }

  @dispatch(now)
}

// Reserving a car again sends it on to another floor.
pub fn Tower.reserve(edit self, id: CarId, floor: Floor, now: Duration) {
  claim fails == old @is_shutting_down
  claim if succeeds { @cars[id].movers_floor == floor }

  if @is_shutting_down { fail Refusal.shutting_down }
  @change_car(id, now, (edit car) => car.reserve(floor))
  @dispatch(now)
}

pub fn Tower.release(edit self, id: CarId, now: Duration) {
  @change_car(id, now, (edit car) => car.release())
  @dispatch(now)
}

// Returns whether that's a change.
pub fn Tower.lock(edit self, floor: Floor, now: Duration) -> Bool {
  claim result == not (old @locked_floors).has(floor)
  claim every each: Floor {
    @locked_floors.has(each) == (each == floor or (old @locked_floors).has(each))
  }

  // A call between two other floors is never canceled, and keeps its car if it has one.
  claim every was in old @waiting.requests {
    if (old self).is_settled() and was.call.trip.from != floor and was.call.trip.to != floor {
      @keeps(was)
    }
  }

  // Any other is told that it's canceled, unless its caller is boarding.
  claim every was in old @waiting.requests {
    if was.call.trip.from == floor or was.call.trip.to == floor {
      if was.stage is :boarding(_, _) {
        @keeps(was)
      } else {
        @has_canceled(was.call) and not @waiting.lists(was.call)
      }
    }
  }

  is_change = not @locked_floors.has(floor)
  @locked_floors.add(floor)
  @dispatch(now)
  is_change
}

// Returns whether that's a change.
pub fn Tower.unlock(edit self, floor: Floor, now: Duration) -> Bool {
  claim result == (old @locked_floors).has(floor)
  claim every each: Floor {
    @locked_floors.has(each) == (each != floor and (old @locked_floors).has(each))
  }

  is_change = @locked_floors.swap_remove(floor)
  @dispatch(now)
  is_change
}

pub fn Tower.shut_down(edit self, now: Duration) {
  claim @is_shutting_down

  if not @is_shutting_down { @doubts_until = now + max_shutdown_doubt }
  @is_shutting_down = true
  for id in 0..@cars.size { @cars[id].withdraw(@waiting.pickups(id), :shutdown, now) }
  @dispatch(now)
}

pub fn Tower.has_finished(self) -> Bool {
  claim if result {
    every car in @cars { car.drop_offs.is_empty() }
  }

  @is_shutting_down
    and @waiting.requests.is_empty()
    and @cars.all(
      car => car.drop_offs.is_empty() and (car.is_known_empty() or @doubts_until is none)
    )
}

// Returns when `check_deadlines` next has to be called.
pub fn Tower.next_deadline(self) -> Duration? {
  var deadlines = @cars.flat_map(car => car.deadlines())
  if @doubts_until is some(due) { deadlines.push(due) }
  deadlines.min()
}

pub fn Tower.check_deadlines(edit self, now: Duration) {
  if @doubts_until is some(due) and now >= due { @doubts_until = none }
  @change_cars(now, (_, edit car) => car.check_deadlines(now))
  @dispatch(now)
}

fn Tower.change_cars(edit self, now: Duration, change: fn(CarId, edit Car)) {
  claim every id, was in old @cars { @keeps_riders(id, was) }

  for id in 0..@cars.size {
    invariant every was in old @waiting.requests {
      if was.car() is some(car) and car < id {
        @waiting.lists(was.call) or @carries(was)
      } else {
        @waiting.requests.has(was)
      }
    }

    @change_car(id, now, (edit car) => change(id, edit car))
  }
}

// Anything that may change a car's condition goes through here, so that its callers are settled.
fn Tower.change_car(edit self, id: CarId, now: Duration, change: fn(edit Car)) {
  claim every was in old @waiting.requests { @waiting.lists(was.call) or @carries(was) }
  claim every was in old @waiting.requests { was.is_boarding(id) or @waiting.lists(was.call) }
  claim every was in old @waiting.requests { was.car() == id or @waiting.requests.has(was) }
  claim every other in 0..@cars.size { other == id or @cars[other] == (old @cars)[other] }
  claim every request in @waiting.requests {
    request.car() is none or (old @waiting.requests).has(request)
  }

  last_floor = @cars[id].report.floor
  had_earlier_riders = @cars[id].has_earlier_riders
  change(edit @cars[id])

  // It may not have said that it left its last stop.
  if @cars[id].is_open_for_boarding() and @cars[id].report.floor == last_floor { return }

  if not @cars[id].takes_passengers() {
    @cars[id].withdraw(@waiting.pickups(id), :out_of_service, now)
    @waiting.unassign(id)
  }

  outcome = @cars[id].end_boarding(had_earlier_riders)
  @cars[id].uncount(@waiting.turn_away(id, outcome))
  @waiting.finish_boarding(id)
}

// Every event ends here.
fn Tower.dispatch(edit self, now: Duration) {
  claim @is_settled()
  claim every id, was in old @cars { @keeps_riders(id, was) }
  claim every id, was in old @cars {
    if was.condition() is :offline { @cars[id].condition() is :offline }
  }

  claim @is_shutting_down == old @is_shutting_down
    and @waiting.last_ticket == old @waiting.last_ticket
  claim every was in old @waiting.requests { @waiting.lists(was.call) or @has_canceled(was.call) }
  claim every was in old @waiting.requests {
    if was.stage is not :boarding(_, _) and (@is_shutting_down or @bars(was.call.trip)) {
      not @waiting.lists(was.call)
    } else {
      @keeps(was)
    }
  }

  claim every request: Request {
    if (old self).carries(request) { @carries(request) }
  }

  if @is_shutting_down {
    @cancel_calls()
  } else {
    @cancel_locked_calls(now)
    @assign_calls()
  }

  for id in 0..@cars.size {
    invariant every request in @waiting.requests {
      if @is_shutting_down or @bars(request.call.trip) {
        request.stage is :boarding(_, _)
      } else {
        request.stage is not :unanswered
      }
    }

    @steer(id, now)
  }
}

fn Tower.steer(edit self, id: CarId, now: Duration) {
  claim @cars[id].is_steered() and not @idles_with_callers(id)
  claim @keeps_riders(id, (old @cars)[id])
  claim every other in 0..@cars.size { other == id or @cars[other] == (old @cars)[other] }
  claim @waiting.requests.size == old @waiting.requests.size
  claim every at, was in old @waiting.requests {
    @waiting.requests[at] == was
      or (was.car() == id
        and @waiting.requests[at].call == was.call
        and @waiting.requests[at].stage
          == :boarding(id, Admission { since: now, is_late: true, turn: @waiting.last_turn }))
  }

  claim every call: Call {
    if (old self).has_canceled(call) { @has_canceled(call) }
  }

  if not @is_shutting_down { @cars[id].start_movers_trip() }
  pickups = @waiting.pickups(id)
  if @cars[id].steer(pickups, now) is some(command) { @notices.push(:command(id, command)) }

  // Someone who is sent to an open car may step in before it reports again.
  car = @cars[id]
  has_caller_here =
    car.is_open_for_boarding() and pickups.any(trip => trip.from == car.report.floor)
  if has_caller_here { @board(id, now, is_late: true) }
}

fn Tower.cancel_calls(edit self) {
  proved require @is_shutting_down
  claim @waiting.requests
    == (old @waiting.requests).filter(request => request.stage is :boarding(_, _))
  claim every was in old @waiting.requests { @waiting.lists(was.call) or @has_canceled(was.call) }

  canceled = @waiting.cancel_unless_boarding(_ => true)
  for call in canceled { @notices.push(:canceled(call)) }
}

// Any event may need this, since someone who was boarding at the lock may not have got in.
fn Tower.cancel_locked_calls(edit self, now: Duration) {
  claim @waiting.requests == (old @waiting.requests).filter(
    request => request.stage is :boarding(_, _) or not @bars(request.call.trip)
  )
  claim every was in old @waiting.requests { @waiting.lists(was.call) or @has_canceled(was.call) }
  claim every id, was in old @cars { @keeps_riders(id, was) }

  if @locked_floors.is_empty() { return }
  for id in 0..@cars.size {
    trips = @waiting.pickups(id).filter(trip => trip.touches(@locked_floors))
    @cars[id].withdraw(trips, :lock, now)
  }

  canceled = @waiting.cancel_unless_boarding(trip => trip.touches(@locked_floors))
  for call in canceled { @notices.push(:canceled(call)) }
}

fn Tower.assign_calls(edit self) {
  proved require every request in @waiting.requests {
    request.stage is :boarding(_, _) or not @bars(request.call.trip)
  }

  // A call that has a car keeps it.
  claim @waiting.requests.size == old @waiting.requests.size
  claim every at, was in old @waiting.requests {
    @waiting.requests[at].call == was.call and (was.car() is none or @waiting.requests[at] == was)
  }

  // Any other gets the best car, given all that has been assigned before it.
  claim before Waiting.assign(list, at, choice) {
    choice is none
      or (last Tower.best_car(tower, call, _) returned best
        and best == choice
        and tower.waiting.requests == list.requests
        and list.requests.get(at)?.call == call)
  }

  // It's left without one only if no car can take it.
  claim every request in @waiting.requests {
    request.car() is not none or (request.stage is :queued and @has_no_car_for(request.call))
  }

  // A party is only given a car that has room for all of it, and no call takes the places that a
  // party needs, even if its car is already short of them.
  claim every id, car in @cars {
    rules.leaves_room(car, id, old @waiting.requests, @waiting.requests)
  }

  if @waiting.requests.all(request => request.car() is not none) { return }
  var workloads = List.filled_by(@cars.size, id => @workload(id))

  // Unless a party or a car's false direction singles some calls out, only their age sets them
  // apart.
  is_by_age = not @waiting.requests.any(request => request.call.trip.is_party())
    and not @cars.any(car => car.may_mislead(:up) or car.may_mislead(:down))
  var is_out_of_cars = false
  for at in 0..@waiting.requests.size {
    invariant @is_summed_up_by(workloads)
    invariant @waiting.requests.size == old @waiting.requests.size
    invariant every id, car in @cars {
      rules.leaves_room(car, id, old @waiting.requests, @waiting.requests)
    }

    invariant if is_out_of_cars { is_by_age }
    invariant if is_by_age {
      every each in @waiting.requests { each.call.trip.places == 1 }
    }

    invariant every earlier in 0..at {
      each = @waiting.requests[earlier]
      each.car() is not none or (each.stage is :queued and @has_no_car_for(each.call))
    }

    invariant if is_out_of_cars {
      every later in at..@waiting.requests.size { @has_no_car_for(@waiting.requests[later].call) }
    }

    request = @waiting.requests[at]
    if request.car() is not none { continue }

    // In that case, if no car can take an older call, none can take this one.
    choice = if is_out_of_cars { none } else { @best_car(request.call, workloads) }
    prove if choice is none and is_by_age {
      every later in at..@waiting.requests.size { @has_no_car_for(@waiting.requests[later].call) }
    }

    spec before = self
    @waiting.assign(at, choice)
    prove rules.is_offer(before.waiting.requests, @waiting.requests, at)
    prove every id in 0..@cars.size {
      choice == id or sums_up(workloads[id], @cars[id], id, @waiting.requests)
    } by {
      if choice != id {
        still_sums_up(workloads[id], @cars[id], id, before.waiting.requests, @waiting.requests, at)
      }
    }

    prove every id, car in @cars {
      rules.leaves_room(car, id, old @waiting.requests, @waiting.requests)
    } by {
      rules.still_leaves_room(
        car,
        id,
        old @waiting.requests,
        before.waiting.requests,
        @waiting.requests,
        at,
      )
    }

    prove every call: Call {
      if (call.made_at <= request.call.made_at or choice is none) and before.has_no_car_for(call) {
        @has_no_car_for(call)
      }
    }

    prove every earlier in 0..=at {
      each = @waiting.requests[earlier]
      each.car() is not none or (each.stage is :queued and @has_no_car_for(each.call))
    }

    if choice is some(id) {
      @notices.push(:take_car(request.call, id))
      workloads[id] = @workload(id)
    } else {
      is_out_of_cars = is_by_age
      if request.stage is :unanswered { @notices.push(:wait(request.call)) }
    }
  }
}

fn Tower.workload(self, id: CarId) -> Workload? { Workload.of(id, @cars[id], @waiting) }

fn Tower.best_car(self, call: Call, workloads: [Workload?]) -> CarId? {
  proved require @is_summed_up_by(workloads)
  claim if result is some(best) {
    best < @cars.size and @cars[best].takes_passengers() and @is_free_for(best, call)
  }

  claim if result is none {
    every id in 0..@cars.size { not @is_free_for(id, call) }
  }

  // No car would add less to everyone's wait, and a tie goes to the first.
  claim every id in 0..@cars.size {
    if @added_wait(id, call, workloads[id]) is some(seconds) {
      result is some(best)
        and @added_wait(best, call, workloads[best]) is some(least)
        and (least < seconds or (least == seconds and best <= id))
    }
  }

  cheapest(List.filled_by(@cars.size, id => @added_wait(id, call, workloads[id])))
}

// Returns the position of the smallest estimate.
fn cheapest(estimates: [Int?]) -> CarId? {
  claim if result is some(best) { best < estimates.size and estimates[best] is not none }
  claim every id, estimate in estimates {
    if estimate is some(seconds) {
      result is some(best)
        and estimates[best] is some(least)
        and (least < seconds or (least == seconds and best <= id))
    }
  }

  least = try estimates.filter_map(estimate => estimate).min()
  estimates.find(least)
}

// Returns none if this car can't take the call.
fn Tower.added_wait(self, id: CarId, call: Call, workload: Workload?) -> Int? {
  proved require id < @cars.size and sums_up(workload, @cars[id], id, @waiting.requests)
  claim (result is not none) == @is_free_for(id, call)
  claim if result is some(seconds) {
    seconds == @cars[id].plan(@waiting.pickups(id)).added_wait(call.trip)
  }

  work = try workload
  if not work.can_take(call) { return none }
  if @waiting.requests.any(other => work.holds_back(call, other)) { return none }
  @cars[id].plan(work.pickups).added_wait(call.trip)
}

spec fn Tower.is_free_for(self, id: CarId, call: Call) -> Bool {
  id < @cars.size and rules.may_take(@cars[id], id, @waiting.requests, call)
}

spec fn Tower.is_summed_up_by(self, workloads: [Workload?]) -> Bool {
  workloads.size == @cars.size
    and every id, workload in workloads { sums_up(workload, @cars[id], id, @waiting.requests) }
}

spec fn Tower.has_no_car_for(self, call: Call) -> Bool {
  every id in 0..@cars.size { not @is_free_for(id, call) }
}
