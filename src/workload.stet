// What one car in service has taken on, and whether it can take another call beside that.
import ./car { Car }
import ./floors { Direction, Floor, Trip, count_places }
import ./rules
import ./waiting { Call, CarId, Request, Waiting }

const max_people = 100  // This keeps estimates from becoming so slow that cars miss their stops.

// A car takes no call that is this much newer than one it still has to pick up. Otherwise a rush
// above someone's floor could fill every car before it reached them, for as long as the rush
// lasted. Once they have lost a car, any car may be their next, so that holds for all of them.
const max_overtaking = 3m

// No car takes a call that is this much newer than a party that is still waiting. A party needs an
// emptier car than others do, so even calls that aren't in its way could keep costing it its turn.
const max_overtaking_of_party = 15m

// One event may offer a car 2,000 calls, so this is gathered once for all of them.
pub data Workload {
  people: Int,  // all whom it has to serve
  oldest_call: Duration?,
  places: Int,
  floor: Floor,
  stands_empty: Bool,
  has_earlier_riders: Bool,
  // those that it may be showing here, though it's bound the other way
  false_ways: List<Direction>,
  places_held: List<Floor>,
  pickups: List<Trip>,
  parties: List<Call>,  // those that it has yet to pick up, even if they're boarding
}

pub spec fn sums_up(workload: Workload?, car: Car, id: CarId, requests: [Request]) -> Bool {
  opaque
  work = workload else return not car.takes_passengers()
  car.takes_passengers()
    and work.people == car.drop_offs.size + rules.callers_of(id, requests)
    and work.oldest_call
      == requests.first_where(request => request.stage == :assigned(id))?.call.made_at
    and (every request in requests {
      if request.stage == :assigned(id) {
        work.oldest_call is some(oldest) and oldest <= request.call.made_at
      }
    })
    and work.places == car.place_count()
    and work.floor == car.report.floor
    and work.stands_empty == (car.report.activity is :closed and car.drop_offs.is_empty())
    and work.has_earlier_riders == car.has_earlier_riders
    and (every way: Direction { work.false_ways.has(way) == car.may_mislead(way) })
    and work.places_held == car.places_held
    and work.pickups == requests
      .filter(request => request.stage == :assigned(id))
      .map(request => request.call.trip)
    and work.parties
      == requests
        .filter(request => request.call.trip.is_party() and request.car() == id)
        .map(request => request.call)
}

// A call that isn't given to this car leaves its workload as it was.
pub proof fn still_sums_up(
  workload: Workload?,
  car: Car,
  id: CarId,
  before: [Request],
  after: [Request],
  at: Int,
) {
  require rules.is_offer(before, after, at), after[at].car() != id
  claim if sums_up(workload, car, id, before) { sums_up(workload, car, id, after) }

  prove before.filter(request => request.stage == :assigned(id))
    == after.filter(request => request.stage == :assigned(id))
  prove before.filter(request => request.call.trip.is_party() and request.car() == id)
    == after.filter(request => request.call.trip.is_party() and request.car() == id)
}

// Returns none if the car isn't in service.
pub fn Workload.of(id: CarId, car: Car, waiting: Waiting) -> Workload? {
  claim sums_up(result, car, id, waiting.requests)

  if not car.takes_passengers() { return none }
  pickups = waiting.pickups(id)
  Workload {
    people: car.drop_offs.size + count_places(pickups),
    oldest_call: waiting.oldest_call(id),
    places: car.places(),
    floor: car.report.floor,
    stands_empty: car.report.activity is :closed and car.drop_offs.is_empty(),
    has_earlier_riders: car.has_earlier_riders,
    false_ways: Direction.all.filter(way => car.may_mislead(way)),
    places_held: car.places_held,
    pickups,
    parties: waiting.parties(id),
  }
}

pub fn Workload.can_take(self, call: Call) -> Bool {
  claim every car: Car, id: CarId, requests: List<Request> {
    if sums_up(self, car, id, requests) {
      result
        == (rules.has_time_for(car, id, requests, call)
          and rules.has_room_for(car, id, requests, call)
          and not rules.would_mislead(car, call))
    }
  }

  trip = call.trip
  if trip.from == @floor and @false_ways.has(trip.direction()) { return false }
  if @people + trip.places > max_people { return false }
  if @oldest_call is some(made_at) and call.made_at - made_at > max_overtaking { return false }
  if trip.is_party() and @places_left_at(trip) < trip.places { return false }
  not @parties.any(party => @crowds_out(call, party))
}

// Returns whether this call could cost one of its own parties its places.
fn Workload.crowds_out(self, call: Call, party: Call) -> Bool {
  if not party.trip.is_hindered_by(call.trip.from, call.trip.to) { return false }

  // A party that is boarding beside riders may not fit, and would then find this caller aboard the
  // next time.
  @places_left_at(party.trip) < call.trip.places
    or (@has_earlier_riders and call.made_at - party.made_at > max_overtaking)
}

// Returns whether it has to leave this call waiting, so that an older one gets its turn.
pub fn Workload.holds_back(self, call: Call, other: Request) -> Bool {
  newer_by = call.made_at - other.call.made_at
  if newer_by <= max_overtaking { return false }
  older = other.call.trip
  if not older.is_party() { return other.is_displaced }

  // This car can't be of use to that party, however long it waits.
  if @stands_empty and @places < older.places { return false }

  other.is_displaced
    or newer_by > max_overtaking_of_party
    or (other.car() is none and older.is_hindered_by(call.trip.from, call.trip.to))
}

// Returns how many places are free as it leaves this party's floor. If the party is its own, it's
// among those who are in the way.
fn Workload.places_left_at(self, party: Trip) -> Int {
  claim every car: Car, id: CarId, requests: List<Request> {
    if sums_up(self, car, id, requests) { result == rules.places_left(car, id, requests, party) }
  }

  @places
    - @places_held.count(to => party.is_hindered_by(@floor, to))
    - @pickups.sum(trip => if party.is_hindered_by(trip.from, trip.to) { trip.places } else { 0 })
}
