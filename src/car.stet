// What the dispatcher knows of one car, and what it tells that car to do.
part withdrawals

import ./boarding { Outcome, heavy_person_kg }
import ./estimate { Plan }
import ./floors { Direction, Floor, Trip, count_places, destinations }
import ./invitations { Invitation, Invitations, max_line_delay, max_round_trip }
import ./route { Position }

pub const person_kg = 75   // This is the standard passenger by which elevators are rated.
const least_rider_kg = 20  // A lighter load is taken for a scale that has drifted.

// A car with something to do counts as stalled once it has stayed at one floor for this long.
const max_time_at_floor = 30s

// A car that rests closed for longer than this is no longer expected to open for an earlier stop.
const max_opening_delay = 30s

pub type Kilograms = Int where 0 <= it <= 2_147_483_647
pub type Capacity = Int where person_kg <= it <= 2_147_483_647

// A car that gives marks changes its mark whenever it comes to rest or its doors open. At rest, it
// sets off only for a stop that bears its current one.
pub type Mark = Int where 0 <= it <= 2_147_483_647

// A car that isn't moving is described by its doors. Blocked doors are open, and can't close.
pub type Activity = moving(Direction) | closed | open | blocked

pub data Report { floor: Floor, load: Kilograms, activity: Activity, mark: Mark? = none }

pub fn Report.has_open_doors(self) -> Bool { @activity is :open | :blocked }

fn Report.is_open_at(self, floor: Floor) -> Bool { @floor == floor and @has_open_doors() }

// Returns whether a car that has gone on to report `next` has moved against this heading.
fn Report.turns(self, next: Report, heading: Direction) -> Bool {
  if next.activity is :moving(way) {
    way != heading
  } else {
    heading.distance(@floor, next.floor) < 0
  }
}

// Returns whether the car has started or stopped, or its doors have opened or closed.
fn Report.stirs(self, next: Report) -> Bool {
  @activity != next.activity and not (@has_open_doors() and next.has_open_doors())
}

// Each command replaces the one before it.
pub type Command =
  | stop(Floor, boarding: Direction?, mark: Mark?)  // Go there and open the doors.
  | idle                                            // Come to rest, with the doors closed.
  | hold                                            // Stay here, with the doors open.

fn Command.invitation(self) -> Invitation? {
  if self is :stop(floor, some(way), _) { Invitation { floor, way } } else { none }
}

// A stalled car has spent too long at one floor: its doors are held, it's stuck, or it's silent.
// A reserved car becomes ready once it's standing open at the movers' floor, with nobody to
// deliver.
pub type Condition = in_service | full | reserved | ready | blocked | stalled | offline

pub type Car {
  capacity: Capacity,
  is_online: Bool = false,
  pub readonly report: Report = Report { floor: 0, load: 0, activity: :closed },
  pub readonly heading: Direction = :up,
  // Its heading may turn sooner, when it's told to show the other way.
  last_motion: Direction = :up,
  // The destination of each person who counts as aboard. These decide whether a party has room.
  pub readonly places_held: List<Floor> = [],
  // Where it has to open to let people out. That's once for each place that is held, and also
  // floors that hold no place: those that are served in case someone got in, and the movers'.
  pub readonly drop_offs: List<Floor> = [],
  has_opened_here: Bool = false,
  has_ever_opened: Bool = false,                  // since the dispatcher started
  pub readonly has_earlier_riders: Bool = false,  // whether anyone may have stayed in as it opened
  load_before_boarding: Kilograms = 0,
  places_invited: Size = 0,  // in the boarding that's going on
  pub readonly last_command: Command? = none,
  invitations: Invitations,
  ways_sent: List<Direction> = [],  // in which it has been told to leave, since its doors opened
  withdrawals: List<Withdrawal> = [],
  confirmed_by: Duration? = none,  // when their round trip ends, if it's running
  unaware_callers: List<UnawareCaller> = [],
  deadline: Duration? = none,  // when it will count as stalled
  is_stalled: Bool = false,
  pub readonly movers_floor: Floor? = none,  // where the movers want it, if it's reserved
}
  // Only the car's own reports can take a rider off it, or turn it away from one's floor.
  claim every method except [observe, follow_motion, make_stop] {
    @report == old @report and every floor in old @drop_offs {
      @drop_offs.has(floor) and if (old self).is_ahead(floor) { @heading == old @heading }
    }
  }
  // Places are only taken by boarding, and given up by getting out or being turned away.
  claim every method except [board, observe, make_stop, uncount] {
    @places_held == old @places_held
  }
  // A reserved car serves only those who may be aboard already, and then the movers.
  claim every method {
    if old @movers_floor is some(wanted) {
      (every floor in @drop_offs {
        (old @drop_offs).has(floor)
          or any was in old @withdrawals { was.is_in_doubt() and was.trip.to == floor }
      }) or ((old self).is_known_empty() and @drop_offs == [wanted])
    }
  }
  // It gains at most one rider for each caller who stops being in doubt, or else the movers.
  claim every pub method {
    if old @movers_floor is some(wanted) {
      @drop_offs.size - old @drop_offs.size
          <= (old @withdrawals).count(was => was.is_in_doubt() and not @doubts(was.trip))
        or ((old self).is_known_empty() and @drop_offs == [wanted])
    }
  }
  // Only a withdrawal puts anyone in doubt, at once or as `steer` says.
  claim every method except [withdraw, doubt_invited, steer, doubt_unaware_callers] {
    every each in @withdrawals {
      if each.is_in_doubt() { (old self).doubts(each.trip) }
    }
  }
  claim every method except [withdraw, note_unaware_callers] {
    @unaware_callers == old @unaware_callers
  }
  // Only time or a report can settle whether someone got in.
  claim every method except [
    observe,
    take_on_doubtful,
    review_withdrawals,
    check_deadlines,
    time_out_doubts,
  ] {
    (every trip: Trip { @lingers(trip) == (old self).lingers(trip) })
      and every was in old @withdrawals {
        if was.is_unconfirmed() { @is_unconfirmed(was.trip) }
      }
  }
  // Only a report or a withdrawal changes which pickups are listed, or when they were withdrawn.
  claim every method except [
    observe,
    take_on_doubtful,
    review_withdrawals,
    withdraw,
    doubt_invited,
    steer,
    doubt_unaware_callers,
  ] {
    @withdrawals.size == old @withdrawals.size and every at, was in old @withdrawals {
      @withdrawals[at].trip == was.trip and @withdrawals[at].made_at == was.made_at
    }
  }
  // No round trip runs while it's offline, and only a report or a withdrawal starts one.
  claim @is_online or @confirmed_by is none
  claim every method except [
    observe,
    review_withdrawals,
    withdraw,
    doubt_invited,
    steer,
    doubt_unaware_callers,
  ] { @confirmed_by is none or @confirmed_by == old @confirmed_by }
  // Nor is a command that may have been lost taken to have replaced an invitation.
  claim @is_online or @invitations.commanded_at is none
  claim every method except [steer, note_sent] {
    @last_command is none or @last_command == old @last_command
  }
  claim every method except [reserve, release] { @movers_floor == old @movers_floor }
  claim every method except [observe, make_stop] { @has_ever_opened == old @has_ever_opened }
  claim every pub method except [observe, go_offline, check_deadlines, reserve] {
    if (old self).takes_passengers() { @takes_passengers() }
  }

spec fn Car.is_ahead(self, floor: Floor) -> Bool {
  if @heading is :up { floor > @report.floor } else { floor < @report.floor }
}

// This floor is on its list, or it has just opened there.
pub spec fn Car.serves(self, floor: Floor) -> Bool {
  @drop_offs.has(floor) or (@report.floor == floor and @report.activity is :open | :blocked)
}

// If it's online it has a command, which is a stop if it's at rest with riders. That stop is
// neither behind it nor beyond a rider's floor, while that floor is ahead. It isn't one that a
// moving car would ignore, and a car that has come to rest at a rider's floor is to open there.
// A stop bears the mark of the latest report, or none if that had none. Nor is it left closed on
// people who got in before the dispatcher started.
pub spec fn Car.is_steered(self) -> Bool {
  if not @is_online { return true }
  if @last_command is some(:stop(_, _, mark)) and mark != @report.mark { return false }
  if @report.activity is :closed and @report.load >= 20 and not @has_ever_opened {
    if @last_command is not some(:stop(_, _, _)) { return false }
  }

  match @last_command {
    none => false
    some(:stop(stop, _, _)) => every floor in @drop_offs {
      if @is_ahead(floor) {
        (@report.floor <= stop <= floor or floor <= stop <= @report.floor)
          and (stop != @report.floor or @report.activity is not :moving(_))
      } else if floor == @report.floor and @report.activity is :closed and not @has_opened_here {
        stop == floor
      }
    }
    some(:idle) | some(:hold) => every floor in @drop_offs {
      @report.activity is :moving(_) and not @is_ahead(floor)
    }
  }
}

// It's told to stop where it is, if it stands open and any of these callers could board.
pub spec fn Car.stays_open_for(self, pickups: [Trip]) -> Bool {
  if not @is_open_for_boarding() or pickups.is_empty() { return true }
  some(:stop(stop, _, _)) = @last_command else return false
  goes_on = (any floor in @drop_offs { @is_ahead(floor) })
    or any trip in pickups { @is_ahead(trip.from) }
  stop == @report.floor or every trip in pickups {
    trip.from != @report.floor or (trip.direction() != @heading and goes_on)
  }
}

// A new car is offline until its first report.
pub fn Car.new(capacity: Capacity) -> Car {
  claim not result.has_ever_opened

  Car { capacity, invitations: Invitations() }
}

pub fn Car.condition(self) -> Condition {
  if not @is_online { return :offline }
  if @report.activity is :blocked { return :blocked }
  if @is_stalled { return :stalled }
  if @is_ready_for_movers() { return :ready }
  if @movers_floor is not none { return :reserved }
  if @room_by_load() <= 0 { :full } else { :in_service }
}

pub fn Car.takes_passengers(self) -> Bool {
  claim result
    == (@is_online
      and not @is_stalled
      and @movers_floor is none
      and @report.activity is not :blocked
      and @report.load + 75 <= @capacity)

  @condition() is :in_service
}

pub fn Car.is_open_for_boarding(self) -> Bool { @takes_passengers() and @report.activity is :open }

pub fn Car.is_known_empty(self) -> Bool { @drop_offs.is_empty() and not @has_unconfirmed() }

fn Car.is_silent(self) -> Bool { not @is_online or @is_stalled }

fn Car.is_ready_for_movers(self) -> Bool {
  @movers_floor == @report.floor and @report.has_open_doors() and @drop_offs.is_empty()
}

fn Car.room_by_load(self) -> Int { (@capacity - @report.load) / person_kg }

// It has a place for each whole 75 kg of capacity, but no more than its riders' places plus one for
// each whole 75 kg to spare, now or before those who are boarding were invited.
pub spec fn Car.place_count(self) -> Int {
  now = @places_held.size + (@capacity - @report.load) / 75
  before = @places_held.size - @places_invited + (@capacity - @load_before_boarding) / 75
  min(@capacity / 75, min(now, before))
}

// Returns how many places it has in all, counting those that are held.
pub fn Car.places(self) -> Int {
  claim result == @place_count()

  by_load = @places_held.size + @room_by_load()

  // Those who are boarding may not weigh on it yet, so they can't add to what it had without them.
  before_boarding =
    @places_held.size - @places_invited + (@capacity - @load_before_boarding) / person_kg
  min(@capacity / person_kg, min(by_load, before_boarding))
}

// It may have opened at another floor by now, so it has to be told who was in it at the last.
pub fn Car.end_boarding(edit self, had_earlier_riders: Bool) -> Outcome {
  // Nobody is left standing at a car that has dropped out, unless it gained at least 100 kg.
  claim every trip: Trip, ahead: Size {
    if trip.places <= result.places_invited and result.has_picked_up(trip, ahead) {
      @takes_passengers() or @report.load >= @load_before_boarding + 100
    }
  }

  Outcome {
    places_invited: replace(edit @places_invited, 0),
    places_offered: @places_offered(),
    places_held: @places_held.size,
    gained_kg: @report.load - @load_before_boarding,
    spare_kg: if @takes_passengers() { @capacity - @report.load } else { none },
    had_earlier_riders,
  }
}

// Once boarding is over, returns how many people got in or could have, or none if they all could.
// It errs low, since sending another car for nobody is better than leaving someone behind.
fn Car.places_offered(self) -> Size? {
  taken = (@report.load - @load_before_boarding) / heavy_person_kg
  if not @takes_passengers() { return taken }
  if @report.load == 0 { return none }  // Nobody came, as after a stuck key.

  is_crowded = @report.load + heavy_person_kg > @capacity
  if is_crowded { taken } else { taken + @room_by_load() }
}

fn Car.position(self, heading: Direction) -> Position {
  at_rest = Position { floor: @report.floor, heading }

  // Doors don't reopen for latecomers, or a steady trickle of calls would hold up those aboard.
  is_leaving =
    @report.activity is :closed and @has_opened_here and at_rest.has_any_ahead(@drop_offs)
  Position { ..at_rest, is_underway: is_leaving or @report.activity is :moving(_) }
}

pub fn Car.plan(self, take pickups: List<Trip>) -> Plan {
  require @takes_passengers()
  claim result.position.floor == @report.floor and result.position.heading == @heading
  claim result.drop_offs == @drop_offs and result.pickups == pickups

  // The load leaves out people who are about to step in, and the count leaves out their luggage.
  room_by_count = max(@capacity / person_kg - @drop_offs.size, 0)
  room = min(room_by_count, @room_by_load())
  Plan { position: @position(@heading), drop_offs: @drop_offs, pickups, room }
}

pub fn Car.observe(edit self, report: Report, now: Duration) {
  claim @report == report
  claim @has_ever_opened == (old @has_ever_opened or report.activity is :open | :blocked)

  // A rider is only taken to have arrived when the doors are open at their floor.
  claim every floor in old @drop_offs {
    @drop_offs.has(floor) != (floor == report.floor and report.activity is :open | :blocked)
  }

  // Their places are held until then.
  claim @places_held
    == if report.has_open_doors() {
      (old @places_held).filter(floor => floor != report.floor)
    } else {
      old @places_held
    }

  claim if @heading != old @heading {
    report.activity == :moving(@heading)
      or (old @heading).distance(old @report.floor, report.floor) < 0
  }

  // Until it has stalled, only reaching another floor buys it more time.
  claim if report.floor == old @report.floor and not old @is_stalled { @deadline == old @deadline }

  // Whoever may have got in stays in doubt, or else has their floor served, as they do if it opens
  // for them within 3 s of the withdrawal.
  claim every was in old @withdrawals {
    if was.is_unconfirmed() {
      @serves(was.trip.to)
        or (@is_unconfirmed(was.trip)
          and not (report.is_open_at(was.trip.from) and was.was_just_made(now)))
    }
  }

  // A later opening counts if the load shows someone more than it has invited, or could hide them.
  claim every was in old @withdrawals {
    if was.is_in_doubt() and report.is_open_at(was.trip.from) and not (old self).is_silent() {
      @serves(was.trip.to)
        or (report.load < (old self).boarding_base() + 100 * @places_invited + 20
          and not (old @drop_offs).has(was.trip.from))
    }
  }

  // It gains no stop for a caller who has had 3 s to hear, unless someone may have got in or out.
  claim every floor in @drop_offs {
    (old @drop_offs).has(floor) or any was in old @withdrawals {
      was.is_in_doubt()
        and was.trip.to == floor
        and (was.was_just_made(now)
          or report.load != old @report.load
          or report.load >= (old self).boarding_base() + 20
          or (old @drop_offs).has(was.trip.from))
    }
  }

  // A doubt whose time has run out ends here, unless it stands open there for no other stop.
  claim every was in old @withdrawals {
    trip = was.trip
    if report.is_open_at(trip.from)
        and not (old self).is_told_to_stop_at(trip.from)
        and not @may_show(trip.direction().opposite()) {
      if was.lingers() { @lingers(trip) or @serves(trip.to) }
    } else {
      not @lingers(trip)
    }
  }

  // A silent car may have made a whole stop, unless it stayed at another floor, or its load is the
  // same and nobody was to get out there, or it gives marks and is found at another of its stops.
  // That only matters if it hasn't reported since the caller heard.
  claim every was in old @withdrawals {
    trip = was.trip
    if was.is_in_doubt() and was.made_at is not none {
      (old @is_online and not old @is_stalled)
        or (report.floor == old @report.floor and report.floor != trip.from)
        or (report.load == old @report.load and not (old @drop_offs).has(trip.from))
        or (report.floor != trip.from and (old self).has_skipped(trip.from, report))
        or @serves(trip.to)
    }
  }

  claim @confirmed_by == old @confirmed_by or @confirmed_by == now + 3s

  // The time of a withdrawal is kept until a report comes over 3 s later.
  claim every each in @withdrawals {
    any was in old @withdrawals {
      each.trip == was.trip
        and each.made_at == if was.was_just_made(now) { was.made_at } else { none }
    }
  }

  // These steps compare the new report with the one before, which is still in `@report`.
  picked_up = @doubtful_boarders(report, now)
  @note_earlier_riders(report, picked_up)
  @take_on_doubtful(picked_up)
  @follow_motion(report)
  if @makes_progress(report) { @reset_deadline() }
  @weigh(report)

  @report = report
  @is_online = true

  // These go by the new report alone. Making a stop forgets its command, so that has to be last.
  if report.mark is not none { @expire_invitations(now) }
  @review_withdrawals(now)
  if report.has_open_doors() { @make_stop() }

  prove every trip in picked_up { @serves(trip.to) }
  prove every trip in picked_up { not @doubts(trip) }
  prove picked_up.size
    <= (old @withdrawals).count(was => was.is_in_doubt() and not @doubts(was.trip))
}

// As its doors open, notes whether anyone from an earlier stop may be staying in.
fn Car.note_earlier_riders(edit self, next: Report, picked_up: [Trip]) {
  if next.has_open_doors() and not @report.is_open_at(next.floor) {
    @has_earlier_riders =
      @drop_offs.any(floor => floor != next.floor) or picked_up.any(trip => trip.from != next.floor)
  }
}

fn Car.follow_motion(edit self, next: Report) {
  if @report.turns(next, @heading) { @heading = @heading.opposite() }
  if @report.turns(next, @last_motion) { @last_motion = @last_motion.opposite() }
  if next.floor != @report.floor { @has_opened_here = false }
  if not @report.is_open_at(next.floor) { @ways_sent.clear() }
}

// Reaching another floor always counts. For a stalled car, so does any sign that it works.
fn Car.makes_progress(self, next: Report) -> Bool {
  next.floor != @report.floor or (@is_stalled and @report.stirs(next))
}

// People get off before others get on, so boarding starts from the lowest load.
fn Car.weigh(edit self, next: Report) { @load_before_boarding = min(@boarding_base(), next.load) }

// Returns the load to which anyone who steps in now would add.
fn Car.boarding_base(self) -> Kilograms {
  if @is_open_for_boarding() { @load_before_boarding } else { @report.load }
}

// Its doors are open, so its riders for this floor get out.
fn Car.make_stop(edit self) {
  here = @report.floor
  @has_opened_here = true
  @has_ever_opened = true
  @drop_offs.retain(floor => floor != here)
  @places_held.retain(floor => floor != here)

  // Another stop here has to be sent again.
  if @is_told_to_stop_at(here) { @last_command = none }
}

fn Car.has_invited(self, trip: Trip) -> Bool { @invitations.has(trip.from, trip.direction()) }

fn Car.is_told_to_stop_at(self, floor: Floor) -> Bool {
  @last_command is some(:stop(stop, _, _)) and stop == floor
}

// A dead connection may go unnoticed, so for a car that gives marks, only a report shows that it
// has heard its latest command. For any other, time is enough.
fn Car.expire_invitations(edit self, now: Duration) {
  // One lasts until another command has stood for over 3 s, and while the car is at rest there.
  claim every trip: Trip {
    if (old self).has_invited(trip) and not @has_invited(trip) {
      @invitations.commanded_at is some(sent_at)
        and now - sent_at > 3s
        and @invitations.current != Invitation { floor: trip.from, way: trip.direction() }
        and (@report.floor != trip.from or @report.activity is :moving(_))
    }
  }

  resting_at = if @report.activity is :moving(_) { none } else { @report.floor }
  @invitations.expire(now, resting_at)
}

// Its riders' floors are kept for when it's back.
pub fn Car.go_offline(edit self) {
  @is_online = false
  @invitations.note_lost_connection()
  @last_command = none
  @confirmed_by = none
  @reset_deadline()
}

// Sees that the car stops at these people's floors, though they may not have got in.
fn Car.presume_aboard(edit self, trips: [Trip]) {
  proved require @movers_floor is none or every trip in trips { @doubts(trip) }
  claim every floor in @drop_offs {
    (old @drop_offs).has(floor) or any trip in trips { trip.to == floor }
  }

  claim every trip in trips { @drop_offs.has(trip.to) }
  claim @drop_offs.size <= old @drop_offs.size + trips.size

  for trip in trips { _ = @drop_offs.push_unique(trip.to) }
}

// These people aren't aboard after all. Each floor keeps an entry, in case that's wrong.
pub fn Car.uncount(edit self, trips: [Trip]) {
  claim every floor: Floor { @drop_offs.has(floor) == (old @drop_offs).has(floor) }

  for floor in destinations(trips) {
    if @places_held.find(floor) is some(at) { _ = @places_held.remove(at) }
    if @drop_offs.find(floor) is some(first) and @drop_offs[first + 1..].has(floor) {
      _ = @drop_offs.remove(first)
    }
  }
}

// Returns the times at which `check_deadlines` has to be called.
pub fn Car.deadlines(self) -> List<Duration> { [@deadline, @confirmed_by].filter_map(due => due) }

pub fn Car.check_deadlines(edit self, now: Duration) {
  // No doubt runs out early, or once the car has stalled and is yet to report.
  claim @withdrawals == old @withdrawals or (old @confirmed_by is some(due) and due <= now)
  claim if @is_stalled and not old @is_stalled { @confirmed_by is none }

  // A car that gives marks keeps even those that have, unless it has reported since their callers
  // had time to hear.
  claim every at, was in old @withdrawals {
    each = @withdrawals[at]
    if was.lingers() {
      each.lingers()
    } else if was.is_unconfirmed() and @report.mark is not none and was.made_at is not none {
      each.is_in_doubt()
    } else {
      not each.lingers()
    }
  }

  if @confirmed_by is some(due) and now >= due { @time_out_doubts() }
  if @deadline is some(due) and now >= due {
    @is_stalled = true
    @deadline = none
    @confirmed_by = none
  }
}

fn Car.reset_deadline(edit self) {
  @is_stalled = false
  @deadline = none
}

pub fn Car.reserve(edit self, floor: Floor) { @movers_floor = floor }
pub fn Car.release(edit self) { @movers_floor = none }

// The movers may be riding in it, so their floor is served as any rider's is.
pub fn Car.start_movers_trip(edit self) {
  if @movers_floor is some(floor) and @condition() is :reserved and @is_known_empty() {
    @drop_offs.push(floor)
  }
}

// Takes on the callers who can board here, and returns which way they're going.
pub fn Car.board(edit self, pickups: [Trip]) -> Direction? {
  claim if result is some(way) {
    every trip in pickups {
      if trip.starts(@report.floor, way) { @drop_offs.has(trip.to) }
    }
  }

  // Each of them holds all of their places.
  claim @places_held.size
    == old @places_held.size
      + pickups.sum(trip => if result is some(way) and trip.starts(@report.floor, way) {
        trip.places
      } else {
        0
      })

  // Nobody boards unless the doors are open and the car has been told to show their direction.
  claim if result is some(way) {
    @report.activity is :open and @is_told_to_show(way) and @heading == way
  }

  claim if (old self).is_steered() and (old self).stays_open_for(pickups) { @is_steered() }
  claim if not (old self).takes_passengers() { result is none and @drop_offs == old @drop_offs }

  if not @is_open_for_boarding() { return none }
  here = pickups.filter(trip => trip.from == @report.floor)
  planned = route.boarding_direction(@position(@heading), @drop_offs, pickups)
  prove if @stays_open_for(pickups) and planned is not none {
    @last_command is some(:stop(stop, _, _)) and stop == @report.floor
  }

  boarding = if planned is some(way) and @is_told_to_show(way) { planned } else { none }
  if boarding is some(way) {
    @heading = way
    boarders = here.filter(trip => trip.direction() == way)
    @drop_offs += destinations(boarders)
    @places_held += destinations(boarders)
    @attribute_load()
    @places_invited += count_places(boarders)
  }

  // Those who only may get in keep their calls, but their floors are served too.
  @presume_aboard(here.filter(trip => trip.direction() == planned or @may_show(trip.direction())))
  boarding
}

// More callers are being invited. What came aboard before that can only be the earlier ones.
fn Car.attribute_load(edit self) {
  if @places_invited <= (@report.load - @load_before_boarding) / heavy_person_kg {
    @load_before_boarding = @report.load - @places_invited * heavy_person_kg
  }
}

// Returns whether its latest command is to show this direction, at the floor where it is.
pub fn Car.is_told_to_show(self, way: Direction) -> Bool {
  @invitations.current == Invitation { floor: @report.floor, way }
}

// Returns whether it may be showing this direction, at the floor where it is.
fn Car.may_show(self, way: Direction) -> Bool { @invitations.has(@report.floor, way) }

// Returns the command to send to the car, or none if it already has the right one.
pub fn Car.steer(edit self, pickups: [Trip], now: Duration) -> Command? {
  // While a rider's floor is ahead, the car is never sent back, nor beyond that floor.
  claim every floor in @drop_offs {
    if @is_online and @is_ahead(floor) {
      @last_command is some(:stop(stop, _, _))
        and (@report.floor <= stop <= floor or floor <= stop <= @report.floor)
    }
  }

  claim @is_steered() and @stays_open_for(pickups)

  // A car that is at rest isn't left idle while it has callers.
  claim if @is_online and @report.activity is not :moving(_) and not pickups.is_empty() {
    @last_command is some(:stop(_, _, _))
  }

  claim @last_command == if result is none { old @last_command } else { result }

  // No stop, whether it's new or sent again, buys more time before it counts as stalled.
  claim if result is some(:stop(_, _, _)) {
    @is_stalled == old @is_stalled and (old @deadline is none or @deadline == old @deadline)
  }

  // It settles no doubt, and raises one only for an unaware caller whom it has invited.
  claim every each in @withdrawals {
    @invites_unaware(each.trip, now) or any was in old @withdrawals {
      each.trip == was.trip and each.doubt == was.doubt and each.made_at == was.made_at
    }
  }

  claim @confirmed_by == old @confirmed_by
    or any caller in @unaware_callers { @invites_unaware(caller.trip, now) }

  if not @is_online { return none }
  if @report.mark is none { @expire_invitations(now) }
  if @has_closed_too_soon(pickups) { @has_opened_here = false }

  way = if @has_to_turn(pickups) { @heading.opposite() } else { @heading }
  command = @next_command(way, pickups)
  @run_stall_clock(command, now)
  @rule_out_late_openings(command, now)  // This may free it to turn.
  @heading = @way_promised(command) else way

  if @last_command == command { return none }
  @note_sent(command, now)
  @doubt_unaware_callers(now)
  command
}

// The clock runs unless it's told to stay as it is.
fn Car.run_stall_clock(edit self, command: Command, now: Duration) {
  if command is :hold or (command is :idle and @report.activity is :closed) {
    @reset_deadline()
  } else if @deadline is none and not @is_stalled {
    @deadline = now + max_time_at_floor
  }
}

// Returns the direction that this command has it show where it is, unless it may be bound the other
// way. People here may already be acting on that, so a later call mustn't change it.
fn Car.way_promised(self, command: Command) -> Direction? {
  :stop(floor, some(way), _) = command else return none
  if floor != @report.floor { return none }
  is_bound = @may_be_bound(way.opposite(), each => each.is_in_doubt() or each.may_open_late)
  if is_bound { none } else { way }
}

fn Car.note_sent(edit self, command: Command, now: Duration) {
  proved require @is_online

  if command is :stop(floor, _, _) and floor != @report.floor {
    _ = @ways_sent.push_unique(if floor > @report.floor { :up } else { :down })
  }

  // A stop that only gets a new mark has stood since it was first sent.
  is_repeat = @last_command is some(:stop(floor, way, _)) and command == @stop_at(floor, way)
  if not is_repeat { @invitations.note_command(command.invitation(), now) }
  @last_command = command
}

// Returns whether all who may have got in here are going against its heading. It may have shown
// their direction for a stop that was replaced too late.
fn Car.has_to_turn(self, pickups: [Trip]) -> Bool {
  back = @heading.opposite()
  @report.activity is not :moving(_)
    and @may_show(back)
    and @may_carry(back, pickups)
    and not @may_carry(@heading, pickups)
    and (@report.has_open_doors() or not @may_be_bound(@heading, each => each.is_in_doubt()))
}

// Returns whether someone who is going this way may be aboard, or stepping in.
fn Car.may_carry(self, way: Direction, pickups: [Trip]) -> Bool {
  Position { floor: @report.floor, heading: way }.has_any_ahead(@drop_offs)
    or (@report.has_open_doors()
      and @may_show(way)
      and pickups.any(trip => trip.starts(@report.floor, way)))
}

// An empty car that closed before it heard of a latecomer holds nobody up by opening again.
fn Car.has_closed_too_soon(self, pickups: [Trip]) -> Bool {
  @report.activity is :closed
    and @report.load == 0
    and @is_told_to_show(@heading)
    and @drop_offs.all(
      floor => pickups.any(trip => trip.from == @report.floor and trip.to == floor)
    )
}

fn Car.next_command(self, heading: Direction, pickups: [Trip]) -> Command {
  // An open car keeps an invitation until its next report, so that it has time to act on it.
  invitation = @stop_at(@report.floor, heading)
  if @is_open_for_boarding() and @last_command == invitation { return invitation }

  position = @position(heading)
  stop = route.next_stop(position, @drop_offs, pickups) else return @command_without_work()
  @stop_at(stop, route.boarding_direction(position.stopped_at(stop), @drop_offs, pickups))
}

fn Car.stop_at(self, floor: Floor, boarding: Direction?) -> Command {
  :stop(floor, boarding, @report.mark)
}

fn Car.command_without_work(self) -> Command {
  if @is_ready_for_movers() { return :hold }

  // A car that has ignored a stop keeps it, so that it can show when it's working again.
  if @is_stalled and @report.activity is :closed and @last_command is some(:stop(floor, _, _)) {
    return @stop_at(floor, none)
  }

  if @may_hold_strangers() { @stop_at(@report.floor, none) } else { :idle }
}

// Returns whether it rests closed on people who got in before the dispatcher started.
fn Car.may_hold_strangers(self) -> Bool {
  @report.activity is :closed and @report.load >= least_rider_kg and not @has_ever_opened
}
