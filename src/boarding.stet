// Who got in, as far as a car's load can show once its boarding is over.
import ./floors { Trip }

pub const heavy_person_kg = 100

pub data Outcome {
  places_invited: Int,    // of everyone who was boarding, latecomers included
  places_offered: Size?,  // how many of those got in or could have, or none if they all could
  places_held: Size,      // by those who were boarding, and by earlier riders
  gained_kg: Int,
  spare_kg: Int?,  // if the car closed in service
  had_earlier_riders: Bool,
}

// Returns whether this call counts as picked up, if the doors were opened to that many before it.
pub fn Outcome.has_picked_up(self, trip: Trip, places_ahead: Int) -> Bool {
  spec is_guessed =
    @places_offered is none or (@places_offered is some(n) and places_ahead + trip.places <= n)
  claim result
    == if trip.places == 1 {
      is_guessed
    } else {
      @gained_kg >= 100 + 100 * (@places_invited - trip.places)
        or (@spare_kg is some(kg) and kg >= 100 * trip.places)
        or (is_guessed and not @had_earlier_riders)
    }

  is_covered = not (@places_offered is some(offered) and places_ahead + trip.places > offered)
  if not trip.is_party() { return is_covered }

  // A party gets in whole or not at all, so one person more than the others shows that it did.
  others = @places_invited - trip.places
  @gained_kg >= (others + 1) * heavy_person_kg
    or (@spare_kg is some(spare) and spare >= trip.places * heavy_person_kg)
    or (is_covered and not @had_earlier_riders)
}
