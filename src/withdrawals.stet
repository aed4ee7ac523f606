// What becomes of a pickup that is taken away from a car.
part of car

fn Car.doubts(self) -> List<Trip> { @unconfirmed + @lapsed }

// These callers are about to be told not to take it. Those whom it has invited may get in before
// they hear that, and its report of that takes as long again.
pub fn Car.withdraw(edit self, pickups: [Trip], now: Duration, is_for_lock: Bool = false) {
  claim every trip in pickups {
    if @invitations.has(trip.from, trip.direction()) {
      @unconfirmed.has(trip) and @withdrawals.has((trip, now))
    }
  }

  claim every trip in @doubts() {
    (old self).doubts().has(trip)
      or (pickups.has(trip) and @invitations.has(trip.from, trip.direction()))
  }

  claim every was in old @withdrawals { @withdrawals.has(was) or @withdrawals.has((was.0, now)) }

  // They stay in doubt for 3 s, which don't begin while a report is overdue or on its way.
  claim if pickups.any(trip => @invitations.has(trip.from, trip.direction())) {
    if @is_online and not @is_stalled and @report.activity is :closed | :open | :blocked {
      @confirmed_by == now + 3s
    } else {
      @confirmed_by is none
    }
  } else {
    @confirmed_by == old @confirmed_by
  }

  invited = pickups.filter(trip => @has_invited(trip))
  if invited.is_empty() { return }
  @withdrawals.retain(((trip, _)) => not invited.has(trip))
  @withdrawals += invited.map(trip => (trip, now))
  @unconfirmed += invited.filter(trip => not @unconfirmed.has(trip))
  if is_for_lock {
    @locked_out += invited.filter(trip => not @locked_out.has(trip))
  }

  // If it owes a report, the time runs from that, in case its connection is dead.
  owes_report = @is_silent() or @report.activity is :moving(_)
  @confirmed_by = if owes_report { none } else { now + max_round_trip }
}

// A lock has canceled these calls. Until their callers hear that, they may still take an invitation
// that's meant for others, if the car is at their floor or about to stop there.
pub fn Car.note_canceled(edit self, pickups: [Trip], now: Duration) {
  @unaware.retain(((_, heard_by)) => now <= heard_by)
  for trip in pickups {
    is_near = @report.floor == trip.from or @is_told_to_stop_at(trip.from)
    if is_near and not @has_invited(trip) { @unaware.push((trip, now + max_line_delay)) }
  }
}

pub fn Car.unaware_callers(self, now: Duration) -> List<Trip> {
  @unaware.filter_map(((trip, heard_by)) => if now <= heard_by { trip } else { none })
}

fn Car.was_just_withdrawn(self, trip: Trip, now: Duration) -> Bool {
  claim result
    == any withdrawal in @withdrawals { withdrawal.0 == trip and now - withdrawal.1 <= 3s }

  @withdrawals.any(((each, at)) => each == trip and now - at <= max_round_trip)
}

// Returns whether it has yet to report from after this caller heard of the withdrawal.
fn Car.is_unheard_since(self, trip: Trip) -> Bool { @withdrawals.any(((each, _)) => each == trip) }

// Returns whether this caller in doubt may have got in, if the car's next report is this one.
fn Car.may_have_picked_up(self, trip: Trip, next: Report, now: Duration) -> Bool {
  floor = trip.from
  if next.is_open_at(floor) and (@was_just_withdrawn(trip, now) or @drop_offs.has(floor)) {
    return true
  }

  // While it was silent, it may have made the whole stop. A rider who got out there can hide a
  // gain.
  if @is_silent() {
    return @is_unheard_since(trip)
      and (next.load != @report.load or @drop_offs.has(floor))
      and (next.floor == floor or (next.floor != @report.floor and not @has_skipped(floor, next)))
  }

  // Otherwise they have heard and gone, unless its reports were held up. The load would show that.
  next.floor == floor
    and (next.has_open_doors() or @report.is_open_at(floor))
    and next.load - @boarding_base() >= @places_invited * heavy_person_kg + least_rider_kg
}

// A car with marks can't set off from a stop without a new command. So if it's found at one of its
// stops after a silence, it has made no other, apart from one that it was finishing.
fn Car.has_skipped(self, floor: Floor, next: Report) -> Bool {
  @report.mark is not none
    and (@drop_offs.has(next.floor) or @doubts().any(trip => trip.from == next.floor))
    and not @report.is_open_at(floor)
}

// Returns whether it stands open at this withdrawn pickup, and no other stop explains that.
fn Car.may_be_open_for(self, trip: Trip) -> Bool {
  @report.is_open_at(trip.from)
    and not @is_told_to_stop_at(trip.from)
    and not @may_show(trip.direction().opposite())
}

// Returns whether it may stand open showing this direction, for a pickup that was withdrawn, while
// it's bound the other way. Someone who was sent to it could step in before it heard of them.
pub fn Car.may_mislead(self, way: Direction) -> Bool {
  @report.has_open_doors()
    and (@unconfirmed.any(trip => trip.starts(@report.floor, way))
      or @abandoned.any(trip => trip.starts(@report.floor, way)))
    and (@ways_sent.has(way.opposite())
      or (@heading != way and @position().has_any_ahead(@drop_offs)))
}

// Returns whether it came here going this way, and may open for one of these pickups that goes
// further. It mustn't be turned by a command that it may never hear, if it gives marks, or by one
// that follows a lock at once.
fn Car.may_be_bound(self, way: Direction, withdrawn: [Trip]) -> Bool {
  @last_motion == way
    and withdrawn.any(
      trip => trip.starts(@report.floor, way)
        and (@report.mark is not none or @locked_out.has(trip))
    )
}
