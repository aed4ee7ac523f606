// What one car in service has taken on, and whether it can take another call beside that.
import ./car { Car }
import ./floors { Floor, Trip, count_places }
import ./waiting { Call, CarId, Request, Waiting }

const max_people = 100  // This keeps estimates from becoming so slow that cars miss their stops.

// A car takes no call that is this much newer than one it still has to pick up. Otherwise a rush
// above someone's floor could fill every car before it reached them, for as long as the rush
// lasted.
const max_overtaking = 3m

// One event may offer a car 2,000 calls, so this is gathered once for all of them.
pub data Workload {
  people: Int,  // all whom it has to serve
  oldest_call: Duration?,
  places: Int,
  floor: Floor,
  stands_empty: Bool,
  riders: List<Floor>,  // the floor of each place that is held
  pickups: List<Trip>,
  parties: List<Trip>,  // those that it has yet to pick up, even if they're boarding
}

// Returns none if the car isn't in service.
pub fn Workload.of(id: CarId, car: Car, waiting: Waiting) -> Workload? {
  if not car.takes_passengers() { return none }
  pickups = waiting.pickups(id)
  Workload {
    people: car.drop_offs.size + count_places(pickups),
    oldest_call: waiting.oldest_call(id),
    places: car.places(),
    floor: car.report.floor,
    stands_empty: car.report.activity is :closed and car.drop_offs.is_empty(),
    riders: car.places_held,
    pickups,
    parties: waiting.parties(id),
  }
}

pub fn Workload.can_take(self, call: Call) -> Bool {
  trip = call.trip
  if @people + trip.places > max_people { return false }
  if @oldest_call is some(made_at) and call.made_at - made_at > max_overtaking { return false }
  if trip.is_party() and @places_left_at(trip) < trip.places { return false }
  @parties.all(
    party => not party.is_hindered_by(trip.from, trip.to) or @places_left_at(party) >= trip.places
  )
}

// Returns whether it has to leave this call waiting, so that an older party gets its turn.
pub fn Workload.holds_back(self, call: Call, other: Request) -> Bool {
  party = other.call.trip
  if not party.is_party() { return false }

  // This car can't be of use to that party, however long it waits.
  if @stands_empty and @places < party.places { return false }

  other.car() is none
    and call.made_at - other.call.made_at > max_overtaking
    and party.is_hindered_by(call.trip.from, call.trip.to)
}

// Returns how many places are free as it leaves this party's floor. If the party is its own, it's
// among those who are in the way.
fn Workload.places_left_at(self, party: Trip) -> Int {
  @places
    - @riders.count(to => party.is_hindered_by(@floor, to))
    - @pickups.sum(trip => if party.is_hindered_by(trip.from, trip.to) { trip.places } else { 0 })
}
