// When a car may take a call, in the words of the requirements. Only claims use this.
import ./car { Car }
import ./floors { Trip }
import ./waiting { Call, CarId, Request }

// They go in its direction, and their ride starts at or before its floor and ends beyond it.
pub spec fn is_in_way(from: Int, to: Int, party: Trip) -> Bool {
  if party.to > party.from { from <= party.from < to } else { to < party.from <= from }
}

pub spec fn callers_of(id: CarId, requests: [Request]) -> Int {
  requests.sum(request => if request.stage == :assigned(id) { request.call.trip.places } else { 0 })
}

pub spec fn callers_in_way(id: CarId, requests: [Request], party: Trip) -> Int {
  requests.sum(request => {
    trip = request.call.trip
    if request.stage == :assigned(id) and is_in_way(trip.from, trip.to, party) {
      trip.places
    } else {
      0
    }
  })
}

// The car's places, less those of its riders and callers who are in the party's way. Once the party
// is its own, it's one of those, so it has room for as long as this isn't negative.
pub spec fn places_left(car: Car, id: CarId, requests: [Request], party: Trip) -> Int {
  car.place_count()
    - car.places_held.count(to => is_in_way(car.report.floor, to, party))
    - callers_in_way(id, requests, party)
}

// The car is in service, would have at most 100 people to serve, and has no pickup that's over 3
// minutes older.
pub spec fn has_time_for(car: Car, id: CarId, requests: [Request], call: Call) -> Bool {
  car.takes_passengers()
    and car.drop_offs.size + callers_of(id, requests) + call.trip.places <= 100
    and every request in requests {
      if request.stage == :assigned(id) { call.made_at - request.call.made_at <= 3m }
    }
}

// It has room for the call if that's a party. Any party of its own whose way the call is in keeps
// its room, and isn't over 3 minutes older if the car came with riders.
pub spec fn has_room_for(car: Car, id: CarId, requests: [Request], call: Call) -> Bool {
  (call.trip.places == 1 or places_left(car, id, requests, call.trip) >= call.trip.places)
    and every own in requests {
      if own.call.trip.places > 1
          and own.car() == id
          and is_in_way(call.trip.from, call.trip.to, own.call.trip) {
        places_left(car, id, requests, own.call.trip) >= call.trip.places
          and not (car.has_earlier_riders and call.made_at - own.call.made_at > 3m)
      }
    }
}

// The call waits for any that is over 3 minutes older and has been displaced. It also waits for a
// party that's over 15 minutes older, or over 3 if that has no car and the call is in its way. A
// car is excused if it stands closed and empty, and is still too small for the party.
pub spec fn yields_to(car: Car, call: Call, other: Request) -> Bool {
  trip = other.call.trip
  newer_by = call.made_at - other.call.made_at
  if trip.places == 1 { return newer_by > 3m and other.is_displaced }
  not (car.report.activity is :closed
      and car.drop_offs.is_empty()
      and car.place_count() < trip.places)
    and (newer_by > 15m
      or (newer_by > 3m and other.is_displaced)
      or (newer_by > 3m and other.car() is none and is_in_way(call.trip.from, call.trip.to, trip)))
}

// The car may be showing the caller's direction at their floor, though it's bound the other way.
pub spec fn would_mislead(car: Car, call: Call) -> Bool {
  call.trip.from == car.report.floor and car.may_mislead(call.trip.direction())
}

pub spec fn may_take(car: Car, id: CarId, requests: [Request], call: Call) -> Bool {
  opaque
  has_time_for(car, id, requests, call)
    and has_room_for(car, id, requests, call)
    and not would_mislead(car, call)
    and every other in requests { not yields_to(car, call, other) }
}

// After calls have been given out, each of the car's parties has room. If one was already its own
// and short of room, nobody has been put in its way.
pub spec fn leaves_room(car: Car, id: CarId, before: [Request], after: [Request]) -> Bool {
  opaque
  after.size == before.size and every at, own in after {
    party = own.call.trip
    if party.places > 1 and own.car() == id {
      places_left(car, id, after, party) >= 0
        or (before[at] == own
          and places_left(car, id, after, party) == places_left(car, id, before, party))
    }
  }
}

// The request at this position had no car, and nothing but its stage has changed.
pub spec fn is_offer(before: [Request], after: [Request], at: Int) -> Bool {
  opaque
  0 <= at < before.size
    and after.size == before.size
    and after == before.with_item_at(at, after[at])
    and after[at].call == before[at].call
    and after[at].is_displaced == before[at].is_displaced
    and before[at].car() is none
}

// A call that a car couldn't take is no better off once a newer one has been offered, or once any
// has been left without a car.
pub proof fn frees_nothing(
  car: Car,
  id: CarId,
  before: [Request],
  after: [Request],
  at: Int,
  call: Call,
) {
  about may_take(car, id, after, call), is_offer(before, after, at)

  require is_offer(before, after, at)
  require call.made_at <= before[at].call.made_at or after[at].car() is none

  claim if may_take(car, id, after, call) { may_take(car, id, before, call) }
}

pub proof fn still_leaves_room(
  car: Car,
  id: CarId,
  first: [Request],
  before: [Request],
  after: [Request],
  at: Int,
) {
  require is_offer(before, after, at), leaves_room(car, id, first, before)
  require after[at].car() != id
    or (after[at].stage == :assigned(id) and may_take(car, id, before, after[at].call))
  claim leaves_room(car, id, first, after)
}
