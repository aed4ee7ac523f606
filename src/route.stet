// The order in which one car makes its stops. It sweeps in one direction for as long as there's
// work that way, and picks up only people who are going the same way.
//
// `drop_offs` has the floors at which someone may have to get out, and `pickups` the trip of each
// call that is waiting for the car.
import ./floors { Direction, Floor, Trip }

// A car that is underway can no longer stop at `floor`, and can't turn until it has come to rest.
pub data Position { floor: Floor, heading: Direction, is_underway: Bool = false }

pub fn Position.distance_to(self, floor: Floor) -> Int { @heading.distance(@floor, floor) }

pub fn Position.has_any_ahead(self, floors: [Floor]) -> Bool {
  floors.any(floor => @distance_to(floor) > 0)
}

// Returns whether the car can stop at this floor without turning.
pub fn Position.can_reach(self, floor: Floor) -> Bool {
  @distance_to(floor) > 0 or (floor == @floor and not @is_underway)
}

pub fn Position.stopped_at(self, floor: Floor) -> Position {
  Position { floor, heading: @heading.after_move(@floor, floor) }
}

// Returns where the car stops next. It's none if there's no work, or if the car has to come to rest
// before it can turn toward its work.
pub fn next_stop(position: Position, drop_offs: [Floor], pickups: [Trip]) -> Floor? {
  // While someone's floor is ahead, the car goes on, and no further than that floor.
  claim every floor in drop_offs {
    if position.can_reach(floor) {
      result is some(stop) and 0 <= position.distance_to(stop) <= position.distance_to(floor)
    }
  }

  claim if position.is_underway and result is some(stop) { position.can_reach(stop) }
  claim if result is some(stop) {
    drop_offs.has(stop) or pickups.any(trip => trip.from == stop)
  }

  claim if result is none {
    position.is_underway or (drop_offs.is_empty() and pickups.is_empty())
  }

  ahead = next_stop_ahead(position, drop_offs, pickups)
  if ahead is not none or position.is_underway { return ahead }
  next_stop_ahead(Position { ..position, heading: position.heading.opposite() }, drop_offs, pickups)
}

fn next_stop_ahead(position: Position, drop_offs: [Floor], pickups: [Trip]) -> Floor? {
  reachable = pickups.filter(trip => position.can_reach(trip.from))
  on_the_way = drop_offs.filter(floor => position.can_reach(floor))
    + reachable.filter(trip => trip.direction() == position.heading).map(trip => trip.from)
  if on_the_way.min_by(floor => position.distance_to(floor)) is some(nearest) { return nearest }

  // Everyone who is left wants to go the other way, so the next sweep starts at the farthest.
  reachable.max_by(trip => position.distance_to(trip.from))?.from
}

// Returns which way the people who board at the car's floor are going, or none if nobody boards.
pub fn boarding_direction(position: Position, drop_offs: [Floor], pickups: [Trip]) -> Direction? {
  claim if position.has_any_ahead(drop_offs) { result != position.heading.opposite() }
  claim if result is some(way) { pickups.any(trip => trip.starts(position.floor, way)) }

  if pickups.any(trip => trip.starts(position.floor, position.heading)) { return position.heading }
  if position.has_any_ahead(drop_offs) { return none }
  if pickups.any(trip => position.distance_to(trip.from) > 0) { return none }

  back = position.heading.opposite()
  if pickups.any(trip => trip.starts(position.floor, back)) { back } else { none }
}
