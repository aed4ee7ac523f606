// Estimates what a request would cost everyone, by playing a car's route forward.
import ./floors { Floor, Trip }
import ./route { Position }

// These only rank the cars, so it's their ratio that matters.
const seconds_per_floor = 2
const seconds_per_stop = 10

// The work that a car has ahead of it. `room` is how many more people fit in it now.
pub data Plan { position: Position, drop_offs: List<Floor>, pickups: List<Trip>, room: Size }
  where room > 0 or not drop_offs.is_empty()

// Returns how many seconds this trip would add to everyone's wait, including its own callers'.
pub fn Plan.added_wait(self, trip: Trip) -> Int {
  Plan { ..self, pickups: @pickups + [trip] }.total_wait() - @total_wait()
}

// Adds up the seconds until each person, aboard or not, reaches their floor.
fn Plan.total_wait(self) -> Int {
  var position = @position, drop_offs = copy @drop_offs, pickups = copy @pickups, room: Int = @room
  var clock = 0, total = 0
  largest = pickups.map(trip => trip.places).max() else 0  // With room for that, all of them fit.
  if drop_offs.is_empty() { room = room_when_empty(pickups, room) }

  while not drop_offs.is_empty() or not pickups.is_empty() {
    callers: [Trip] = if room >= largest { pickups } else { fitting(pickups, room) }
    stop = route.next_stop(position, drop_offs, callers) else {
      // All of its work is behind it, so it comes to rest at the next floor and returns.
      clock += 2 * seconds_per_floor
      position = Position { floor: position.floor, heading: position.heading.opposite() }
      continue
    }

    clock += (stop - position.floor).abs() * seconds_per_floor
    position = position.stopped_at(stop)

    arrivals = drop_offs.count(floor => floor == stop)
    drop_offs.retain(floor => floor != stop)
    total += arrivals * clock
    room += arrivals
    if drop_offs.is_empty() { room = room_when_empty(pickups, room) }

    boarders: [Trip] = if room >= largest { pickups } else { fitting(pickups, room) }
    if route.boarding_direction(position, drop_offs, boarders) is some(way) {
      position.heading = way
      while room > 0
          and pickups.find_where(trip => trip.starts(stop, way) and trip.places <= room)
            is some(at) {
        trip = pickups.remove(at)
        drop_offs.grow_by(trip.places, trip.to)
        room -= trip.places
      }
    }

    clock += seconds_per_stop
  }

  total
}

// A car passes by those for whom it has no room.
fn fitting(pickups: [Trip], room: Int) -> List<Trip> { pickups.filter(trip => trip.places <= room) }

// A party keeps a car that has become too heavy for it. That load is taken to be the last to leave.
fn room_when_empty(pickups: [Trip], room: Int) -> Int {
  if pickups.first() is some(oldest) and pickups.all(trip => trip.places > room) {
    oldest.places
  } else {
    room
  }
}
