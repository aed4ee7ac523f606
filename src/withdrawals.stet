// A pickup is withdrawn when its call is canceled or loses its car. The car may open for it all the
// same, and the caller may get in. This file has all that happens to one, in order:
//
// 1. `withdraw` puts its caller in doubt, if the car has invited them. After a lock, so does
//    `doubt_unaware_callers`, if the car is told to show their direction before they have heard.
// 2. `take_on_doubtful` ends it, if a report shows that they may have got in.
// 3. `time_out_doubts` stops waiting for such a report, after a round trip.
// 4. `review_withdrawals` drops it, once it's settled and the car can no longer open for it.
//
// The last functions say how it bears on the car's direction until then.
part of car

pub type Cause = out_of_service | shutdown | lock

// Where the question of whether the caller got in stands.
type Doubt =
  | fresh      // The round trip isn't over. The movers wait for that, and so does a shutdown.
  | lingering  // It's over, but the car gives marks and may be cut off. Nothing waits for this.
  | renewed    // It's both, since the same trip was withdrawn again while it lingered.
  | settled    // They're taken not to have got in.

// Callers who make the same trip can't be told apart, so what happens to one happens to all.
data Withdrawal {
  trip: Trip,
  doubt: Doubt = :fresh,
  // This is kept until the car reports from after the caller heard.
  made_at: Duration?,
  // A lock leaves the car in service, so it may be sent the other way at once. This is kept until
  // the car reports with the doubt settled.
  is_from_lock: Bool,
  // After the round trip, a car with marks may still open for it, for as long as the invitation
  // lasts. Even if the caller has gone, others would see that direction.
  may_open_late: Bool = false,
}

// A lock has canceled their call before the car invited them, and they may not know that yet.
data UnawareCaller { trip: Trip, hears_by: Duration }

fn Withdrawal.is_unconfirmed(self) -> Bool { @doubt is :fresh | :renewed }
fn Withdrawal.is_in_doubt(self) -> Bool { @doubt is not :settled }
spec fn Withdrawal.lingers(self) -> Bool { @doubt is :lingering | :renewed }

fn Withdrawal.was_just_made(self, now: Duration) -> Bool {
  claim result == (@made_at is some(at) and now - at <= 3s)

  @made_at is some(at) and now - at <= max_round_trip
}

// Returns the withdrawn pickups whose round trip isn't over.
pub fn Car.unconfirmed(self) -> List<Trip> {
  @withdrawals.filter(each => each.is_unconfirmed()).map(each => each.trip)
}

pub fn Car.has_unconfirmed(self) -> Bool { @withdrawals.any(each => each.is_unconfirmed()) }

spec fn Car.doubts(self, trip: Trip) -> Bool {
  any each in @withdrawals { each.trip == trip and each.is_in_doubt() }
}

spec fn Car.is_unconfirmed(self, trip: Trip) -> Bool {
  any each in @withdrawals { each.trip == trip and each.is_unconfirmed() }
}

spec fn Car.lingers(self, trip: Trip) -> Bool {
  any each in @withdrawals { each.trip == trip and each.lingers() }
}

// These callers are about to be told not to take it.
pub fn Car.withdraw(edit self, pickups: [Trip], cause: Cause, now: Duration) {
  // Whatever the cause, the claims of `doubt_invited` hold for these pickups.
  claim Car.doubt_invited.calls.size == 1 and Car.doubt_invited(_, pickups, cause, now) called

  @doubt_invited(pickups, cause, now)
  if cause is :lock { @note_unaware_callers(pickups, now) }
}

// Those whom it has invited may get in before they hear, and its report of that takes as long
// again.
fn Car.doubt_invited(edit self, pickups: [Trip], cause: Cause, now: Duration) {
  claim every trip in pickups {
    if @invitations.has(trip.from, trip.direction()) {
      any each in @withdrawals {
        each.trip == trip and each.is_unconfirmed() and each.made_at == now
      }
    }
  }

  claim every each in @withdrawals {
    (old @withdrawals).has(each)
      or (pickups.has(each.trip)
        and @invitations.has(each.trip.from, each.trip.direction())
        and each.made_at == now)
  }

  // They stay in doubt for 3 s, which don't begin while a report is overdue or on its way.
  claim if pickups.any(trip => @invitations.has(trip.from, trip.direction())) {
    if @is_online and not @is_stalled and @report.activity is :closed | :open | :blocked {
      @confirmed_by == now + 3s
    } else {
      @confirmed_by is none
    }
  } else {
    @confirmed_by == old @confirmed_by
  }

  invited = pickups.filter(trip => @has_invited(trip))
  if invited.is_empty() { return }
  added = invited
    .filter(trip => not @withdrawals.any(each => each.trip == trip))
    .map(trip => Withdrawal { trip, made_at: now, is_from_lock: cause is :lock })
  @withdrawals =
    @withdrawals.map(each => if invited.has(each.trip) { each.repeated(cause, now) } else { each })

  @withdrawals += added

  // If it owes a report, the time runs from that, in case its connection is dead.
  owes_report = @is_silent() or @report.activity is :moving(_)
  @confirmed_by = if owes_report { none } else { now + max_round_trip }
}

fn Withdrawal.repeated(self, cause: Cause, now: Duration) -> Withdrawal {
  doubt: Doubt = match @doubt {
    :fresh | :settled => :fresh
    :lingering | :renewed => :renewed
  }

  Withdrawal { ..self, doubt, made_at: now, is_from_lock: @is_from_lock or cause is :lock }
}

// Until these callers hear, they may still take an invitation that's meant for others, if the car
// is at their floor or about to stop there.
fn Car.note_unaware_callers(edit self, pickups: [Trip], now: Duration) {
  @unaware_callers.retain(caller => now <= caller.hears_by)
  for trip in pickups {
    is_near = @report.floor == trip.from or @is_told_to_stop_at(trip.from)
    if is_near and not @has_invited(trip) {
      @unaware_callers.push(UnawareCaller { trip, hears_by: now + max_line_delay })
    }
  }
}

// The car has just been given a command, which may be such an invitation.
fn Car.doubt_unaware_callers(edit self, now: Duration) {
  trips = @unaware_callers.filter(caller => now <= caller.hears_by).map(caller => caller.trip)
  @doubt_invited(trips, :lock, now)
}

spec fn Car.invites_unaware(self, trip: Trip, now: Duration) -> Bool {
  @invitations.has(trip.from, trip.direction())
    and any caller in @unaware_callers { caller.trip == trip and now <= caller.hears_by }
}

// Returns the trips of those in doubt who may have got in, if the car's next report is this one.
fn Car.doubtful_boarders(self, next: Report, now: Duration) -> List<Trip> {
  @withdrawals
    .filter(each => each.is_in_doubt() and @may_have_picked_up(each, next, now))
    .map(each => each.trip)
}

// Returns whether this caller in doubt may have got in, if the car's next report is this one.
fn Car.may_have_picked_up(self, withdrawal: Withdrawal, next: Report, now: Duration) -> Bool {
  floor = withdrawal.trip.from
  if next.is_open_at(floor) and (withdrawal.was_just_made(now) or @drop_offs.has(floor)) {
    return true
  }

  // While it was silent, it may have made the whole stop. A rider who got out there can hide a
  // gain.
  if @is_silent() {
    return withdrawal.made_at is not none
      and (next.load != @report.load or @drop_offs.has(floor))
      and (next.floor == floor or (next.floor != @report.floor and not @has_skipped(floor, next)))
  }

  // Otherwise they have heard and gone, unless its reports were held up. The load would show that.
  next.floor == floor
    and (next.has_open_doors() or @report.is_open_at(floor))
    and next.load - @boarding_base() >= @places_invited * heavy_person_kg + least_rider_kg
}

// A car with marks can't set off from a stop without a new command. So if it's found at one of its
// stops after a silence, it has made no other, apart from one that it was finishing.
fn Car.has_skipped(self, floor: Floor, next: Report) -> Bool {
  @report.mark is not none
    and (@drop_offs.has(next.floor)
      or @withdrawals.any(each => each.is_in_doubt() and each.trip.from == next.floor))
    and not @report.is_open_at(floor)
}

// From now on, their floors are served as any rider's is.
fn Car.take_on_doubtful(edit self, boarders: [Trip]) {
  proved require every trip in boarders { @doubts(trip) }

  if boarders.is_empty() { return }
  @presume_aboard(boarders)
  @withdrawals.retain(each => not boarders.has(each.trip))
}

fn Car.time_out_doubts(edit self) {
  @withdrawals = @withdrawals.map(each => each.timed_out(has_marks: @report.mark is not none))
  @confirmed_by = none
}

// Time is enough to settle it, unless the car gives marks and has yet to report.
fn Withdrawal.timed_out(self, has_marks: Bool) -> Withdrawal {
  doubt: Doubt = match @doubt {
    :fresh => if has_marks and @made_at is not none { :lingering } else { :settled }
    :renewed => :lingering
    :lingering | :settled => return self
  }

  Withdrawal { ..self, doubt, may_open_late: @may_open_late or has_marks }
}

// The car has just reported, with no sign that these callers got in.
fn Car.review_withdrawals(edit self, now: Duration) {
  proved require @is_online

  for at in 0..@withdrawals.size {
    invariant @withdrawals.size == old @withdrawals.size
    invariant every other, was in old @withdrawals {
      @withdrawals[other] == if other < at { (old self).reviewed(was, now) } else { was }
    }

    @withdrawals[at] = @reviewed(@withdrawals[at], now)
  }

  @withdrawals.retain(each => each.is_in_doubt() or each.may_open_late)
  if @confirmed_by is none and @has_unconfirmed() { @confirmed_by = now + max_round_trip }
}

fn Car.reviewed(self, was: Withdrawal, now: Duration) -> Withdrawal {
  doubt: Doubt = match was.doubt {
    :lingering if not @may_be_open_for(was.trip) => :settled
    :renewed if not @may_be_open_for(was.trip) => :fresh
    else => was.doubt
  }

  Withdrawal {
    trip: was.trip,
    doubt,
    made_at: if was.was_just_made(now) { was.made_at } else { none },
    is_from_lock: was.is_from_lock and doubt is not :settled,
    may_open_late: was.may_open_late and @has_invited(was.trip),
  }
}

// Returns whether it stands open at this withdrawn pickup, and no other stop explains that.
fn Car.may_be_open_for(self, trip: Trip) -> Bool {
  @report.is_open_at(trip.from)
    and not @is_told_to_stop_at(trip.from)
    and not @may_show(trip.direction().opposite())
}

// If it has rested this long without opening for a withdrawn pickup, and is now to show a direction
// here, it opens for that instead.
fn Car.rule_out_late_openings(edit self, command: Command, now: Duration) {
  if command.invitation()?.floor == @report.floor
      and @report.activity is :closed
      and @invitations.commanded_at is some(sent_at)
      and now - sent_at > max_opening_delay {
    @withdrawals = @withdrawals.map(each => Withdrawal { ..each, may_open_late: false })
  }
}

// Returns whether it may stand open showing this direction, for a pickup that was withdrawn, while
// it's bound the other way. Someone who was sent to it could step in before it heard of them.
pub fn Car.may_mislead(self, way: Direction) -> Bool {
  @report.has_open_doors()
    and @withdrawals.any(
      each => each.trip.starts(@report.floor, way) and (each.is_unconfirmed() or each.may_open_late)
    )
    and (@ways_sent.has(way.opposite())
      or (@heading != way and @position(@heading).has_any_ahead(@drop_offs)))
}

// Returns whether it came here going this way, and may open for a withdrawn pickup that goes
// further, among those that `counts` accepts. It mustn't be turned by a command that it may never
// hear, if it gives marks, or by one that follows a lock at once.
fn Car.may_be_bound(self, way: Direction, counts: fn(Withdrawal) -> Bool) -> Bool {
  @last_motion == way
    and @withdrawals.any(
      each => counts(each)
        and each.trip.starts(@report.floor, way)
        and (@report.mark is not none or each.is_from_lock)
    )
}
