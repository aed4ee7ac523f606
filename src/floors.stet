// Floors, directions and the trips that residents make.

// A basement's number may be 0 or negative. 32 bits keep sums of distances from overflowing.
pub type Floor = Int where -2_147_483_648 <= it <= 2_147_483_647

pub type Direction = up | down

pub fn Direction.opposite(self) -> Direction {
  match self {
    :up => :down
    :down => :up
  }
}

// Returns how many floors `to` lies ahead of `from` in this direction. It's negative if it's
// behind.
pub fn Direction.distance(self, from: Floor, to: Floor) -> Int {
  claim (result > 0) == if self is :up { to > from } else { to < from }
  claim result.abs() == (to - from).abs()

  match self {
    :up => to - from
    :down => from - to
  }
}

// Returns which way a car that had this heading is going after it has moved between two floors.
pub fn Direction.after_move(self, from: Floor, to: Floor) -> Direction {
  if @distance(from, to) < 0 { @opposite() } else { self }
}

// How many people a call counts as. It's bounded as a capacity is, so that sums don't overflow.
pub type Places = Int where 1 <= it <= 2_147_483_647

pub data Trip { from: Floor, to: Floor, places: Places = 1 } where from != to

pub fn Trip.is_party(self) -> Bool { @places > 1 }

pub fn count_places(trips: [Trip]) -> Int { trips.sum(trip => trip.places) }

// Returns the floor of each person who makes these trips.
pub fn destinations(trips: [Trip]) -> List<Floor> {
  claim result.size == trips.sum(trip => trip.places)

  trips.flat_map(trip => List.filled(trip.places, trip.to))
}

pub fn Trip.direction(self) -> Direction {
  if @to > @from { :up } else { :down }
}

pub fn Trip.starts(self, floor: Floor, direction: Direction) -> Bool {
  claim result == (@from == floor and direction.distance(@from, @to) > 0)

  @from == floor and @direction() == direction
}

pub fn Trip.touches(self, floors: Set<Floor>) -> Bool { floors.has(@from) or floors.has(@to) }

// Returns whether someone who rides between these floors is in this party's way.
pub fn Trip.is_hindered_by(self, from: Floor, to: Floor) -> Bool {
  claim result == if @to > @from { from <= @from < to } else { to < @from <= from }

  @direction().distance(from, @from) >= 0 and @direction().distance(@from, to) > 0
}
