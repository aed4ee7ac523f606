// The requests of people who aren't aboard yet, oldest first, and the car that each belongs to.
import ./boarding { Outcome }
import ./floors { Direction, Floor, Trip, count_places }
import ./wait_times { WaitTimes }

pub type CarId = Size  // a position in the tower's list of cars
pub type KeypadId = Int

// Times are measured from when the dispatcher started.
pub data Call { ticket: Int, keypad: KeypadId, trip: Trip, made_at: Duration }

// When a car's doors were opened to a caller.
pub data Admission {
  since: Duration,
  is_late: Bool,  // whether they were invited to a car that already stood open
  turn: Int,      // Those with a lower one were invited sooner, even within one instant.
}

pub type Stage =
  | unanswered  // It needs a car, and its keypad hasn't been told.
  | queued      // It needs a car, and its keypad has been told to wait.
  | assigned(CarId)
  | boarding(CarId, Admission)

// A request names its car, and no car lists its requests, so two cars can't share one.
pub data Request {
  call: Call,
  stage: Stage,
  is_displaced: Bool = false,  // whether it has lost a car, perhaps because of other callers
}

pub fn Request.car(self) -> CarId? {
  claim every id: CarId {
    (result == id) == (@stage == :assigned(id) or (@stage is :boarding(car, _) and car == id))
  }

  match @stage {
    :assigned(car) | :boarding(car, _) => car
    :unanswered | :queued => none
  }
}

pub fn Request.is_boarding(self, car: CarId) -> Bool { @stage is :boarding(id, _) and id == car }

// Someone who is boarding may be aboard already.
pub fn Request.is_waiting(self) -> Bool { @stage is not :boarding(_, _) }

pub type Waiting {
  pub readonly requests: List<Request> = [],
  pub readonly last_ticket: Int = 0,
  pub readonly last_turn: Int = 0,
  pub readonly times: WaitTimes,
}
  // No call is listed twice.
  claim every later in 0..@requests.size {
    every earlier in 0..later {
      @requests[earlier].call.ticket < @requests[later].call.ticket
    }
  }
  // The oldest come first.
  claim every later in 0..@requests.size {
    every earlier in 0..later {
      @requests[earlier].call.made_at <= @requests[later].call.made_at
    }
  }
  claim every request in @requests { request.call.ticket <= @last_ticket }
  // No keypad has more than its share.
  claim every keypad: KeypadId { places_from(@requests, keypad) <= 100 }
  // No call is forgotten.
  claim every method except [finish_boarding, cancel_unless_boarding] {
    @requests.size >= old @requests.size
      and every at, request in old @requests { @requests[at].call == request.call }
  }

pub spec fn Waiting.lists(self, call: Call) -> Bool {
  any request in @requests { request.call == call }
}

pub spec fn places_from(requests: [Request], keypad: KeypadId) -> Int {
  requests.sum(request => if request.call.keypad == keypad { request.call.trip.places } else { 0 })
}

pub fn Waiting.new() -> Waiting { Waiting { times: WaitTimes() } }

pub fn Waiting.people(self) -> Int { @requests.sum(request => request.call.trip.places) }

// Returns how many of the people called from this keypad.
pub fn Waiting.count_from(self, keypad: KeypadId) -> Int {
  claim result == places_from(@requests, keypad)

  @requests.sum(request => if request.call.keypad == keypad { request.call.trip.places } else { 0 })
}

// Returns the trips that this car still has to pick up.
pub fn Waiting.pickups(self, car: CarId) -> List<Trip> {
  claim every request in @requests {
    if request.stage == :assigned(car) { result.has(request.call.trip) }
  }

  claim result.size == @requests.count(request => request.stage == :assigned(car))

  @requests.filter(request => request.stage == :assigned(car)).map(request => request.call.trip)
}

// Returns when the oldest of those trips was asked for.
pub fn Waiting.oldest_call(self, car: CarId) -> Duration? {
  claim every request in @requests {
    if request.stage == :assigned(car) { result is some(oldest) and oldest <= request.call.made_at }
  }

  @requests.first_where(request => request.stage == :assigned(car))?.call.made_at
}

// Returns the parties that this car has yet to pick up, including any that are boarding.
pub fn Waiting.parties(self, car: CarId) -> List<Call> {
  @requests
    .filter(request => request.call.trip.is_party() and request.car() == car)
    .map(request => request.call)
}

pub fn Waiting.add(edit self, keypad: KeypadId, trip: Trip, now: Duration) {
  require (@requests.last()?.call.made_at else now) <= now
  proved require places_from(@requests, keypad) + trip.places <= 100
  claim @requests.size == old @requests.size + 1
  claim @requests.last()?.call == Call { ticket: @last_ticket, keypad, trip, made_at: now }

  @last_ticket += 1
  call = Call { ticket: @last_ticket, keypad, trip, made_at: now }
  @requests.push(Request { call, stage: :unanswered })
}

// Gives the request at this position to a car, or queues it if there's none.
pub fn Waiting.assign(edit self, at: Size, car: CarId?) {
  require at < @requests.size

  @requests[at].stage = if car is some(id) { :assigned(id) } else { :queued }
}

// The car has opened its doors to its callers at this floor who are going this way.
pub fn Waiting.start_boarding(
  edit self,
  car: CarId,
  floor: Floor,
  way: Direction,
  now: Duration,
  is_late: Bool,
) {
  claim @requests.size == old @requests.size
  claim every at, request in @requests { request.car() == (old @requests)[at].car() }

  // It marks all of them, and nobody else.
  claim every at, was in old @requests {
    if was.stage == :assigned(car)
        and was.call.trip.from == floor
        and (was.call.trip.to > floor) == (way is :up) {
      @requests[at].stage == :boarding(car, Admission { since: now, is_late, turn: @last_turn })
    } else {
      @requests[at] == was
    }
  }

  @last_turn += 1
  for edit request in @requests {
    if request.stage == :assigned(car) and request.call.trip.starts(floor, way) {
      request.stage = :boarding(car, Admission { since: now, is_late, turn: @last_turn })
    }
  }
}

// This car's latecomers go back to waiting for it, if they were invited at this time or later.
// Returns their trips.
pub fn Waiting.recall_latecomers(edit self, car: CarId, earliest: Duration) -> List<Trip> {
  claim @requests.size == old @requests.size
  claim every at, request in @requests { request.car() == (old @requests)[at].car() }
  claim every at, was in old @requests {
    if was.stage is :boarding(id, Admission { since, is_late: true, .. })
        and id == car
        and since >= earliest {
      @requests[at].stage == :assigned(car)
    } else {
      @requests[at] == was
    }
  }

  var trips = List<Trip>()
  for edit request in @requests {
    if request.stage is :boarding(id, Admission { since, is_late: true, .. })
        and id == car
        and since >= earliest {
      request.stage = :assigned(car)
      trips.push(request.call.trip)
    }
  }

  trips
}

// Removes those who were boarding this car, since they're now aboard.
pub fn Waiting.finish_boarding(edit self, car: CarId) {
  claim @requests == (old @requests).filter(request => not request.is_boarding(car))

  for request in @requests {
    if request.stage is :boarding(id, Admission { since, .. }) and id == car {
      trip = request.call.trip
      @times.count_pickup(trip.from, since - request.call.made_at, trip.places)
    }
  }

  @requests.retain(request => not request.is_boarding(car))
}

// Takes this car's requests away from it, apart from those who are boarding.
pub fn Waiting.unassign(edit self, car: CarId) {
  claim @requests.size == old @requests.size
  claim every at, request in @requests {
    request.car() is none
      or (request == (old @requests)[at] and (request.car() != car or request.is_boarding(car)))
  }

  // Other cars keep their calls, and a call that loses its car is owed a new answer.
  claim every at, was in old @requests {
    @requests[at] == was or (was.car() == car and @requests[at].stage is :unanswered)
  }

  claim every at, was in old @requests {
    if was.stage == :assigned(car) { @requests[at].is_displaced }
  }

  for edit request in @requests {
    if request.stage == :assigned(car) {
      request.stage = :unanswered
      request.is_displaced = true
    }
  }
}

// Those who were boarding this car need a car again, unless they count as picked up.
// Returns their trips.
pub fn Waiting.turn_away(edit self, car: CarId, outcome: Outcome) -> List<Trip> {
  claim @requests.size == old @requests.size
  claim every at, was in old @requests {
    @requests[at] == was or (was.is_boarding(car) and @requests[at].stage is :unanswered)
  }

  kept = @picked_up(car, outcome)
  trips = @requests
    .filter(request => request.is_boarding(car) and not kept.has(request.call.ticket))
    .map(request => request.call.trip)

  // If the car has nobody else, holding others back won't help, and could halt the building.
  has_others = outcome.places_held > count_places(trips)
  for edit request in @requests {
    if request.is_boarding(car) and not kept.has(request.call.ticket) {
      request.stage = :unanswered
      request.is_displaced = has_others
    }
  }

  trips
}

// Returns their tickets. They take their turns in the order that the doors were opened to them.
fn Waiting.picked_up(self, car: CarId, outcome: Outcome) -> List<Int> {
  boarders = @requests.filter_map(request => match request.stage {
    :boarding(id, admission) if id == car => (admission.turn, request.call)
    else => none
  })

  var tickets = List<Int>(), places_ahead = 0
  for (_, call) in boarders.sorted_by(((turn, _)) => turn) {
    if outcome.has_picked_up(call.trip, places_ahead) { tickets.push(call.ticket) }
    places_ahead += call.trip.places
  }

  tickets
}

// Cancels the calls for these trips, and returns them, oldest first.
pub fn Waiting.cancel_unless_boarding(edit self, is_off: fn(Trip) -> Bool) -> List<Call> {
  claim @requests
    == (old @requests).filter(request => not request.is_waiting() or not is_off(request.call.trip))
  claim every request in old @requests { @requests.has(request) or result.has(request.call) }
  claim every call in result { is_off(call.trip) }
  claim every call in result {
    every request in @requests { request.call.ticket != call.ticket }
  }

  canceled = @requests
    .filter(request => request.is_waiting() and is_off(request.call.trip))
    .map(request => request.call)
  for call in canceled { @times.count_canceled(call.trip.from, call.trip.places) }
  @requests.retain(request => not request.is_waiting() or not is_off(request.call.trip))
  canceled
}
