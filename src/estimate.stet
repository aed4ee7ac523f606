// Estimates what a request would cost everyone, by playing a car's route forward.
import ./floors { Floor, Trip }
import ./route { Position }

// These only rank the cars, so it's their ratio that matters.
const seconds_per_floor = 2
const seconds_per_stop = 10

// The work that a car has ahead of it. `room` is how many more people fit in it now.
pub data Plan { position: Position, drop_offs: List<Floor>, pickups: List<Trip>, room: Size }
  where room > 0 or not drop_offs.is_empty()

// Returns how many seconds this trip would add to everyone's wait, including its own caller's.
pub fn Plan.added_wait(self, trip: Trip) -> Int {
  Plan { ..self, pickups: @pickups + [trip] }.total_wait() - @total_wait()
}

// Adds up the seconds until each person, aboard or not, reaches their floor.
fn Plan.total_wait(self) -> Int {
  var position = @position, drop_offs = copy @drop_offs, pickups = copy @pickups, room: Int = @room
  var clock = 0, total = 0

  while not drop_offs.is_empty() or not pickups.is_empty() {
    callers: [Trip] = if room > 0 { pickups } else { [] }  // A car with no room passes them by.
    stop = route.next_stop(position, drop_offs, callers) else {
      // All of its work is behind it, so it comes to rest at the next floor and returns.
      clock += 2 * seconds_per_floor
      position = Position { floor: position.floor, heading: position.heading.opposite() }
      continue
    }

    clock += (stop - position.floor).abs() * seconds_per_floor
    position = position.stopped_at(stop)

    arrivals = drop_offs.count(floor => floor == stop)
    drop_offs.retain(floor => floor != stop)
    total += arrivals * clock
    room += arrivals

    if route.boarding_direction(position, drop_offs, pickups) is some(way) {
      position.heading = way
      while room > 0 and pickups.find_where(trip => trip.starts(stop, way)) is some(at) {
        drop_offs.push(pickups.remove(at).to)
        room -= 1
      }
    }

    clock += seconds_per_stop
  }

  total
}
