// Runs the tower against the model building, through generated calls and mishaps.
import random
import ./building { Building }
import ./floors { Floor, Trip }
import ./protocol
import ./tower { LockedFloor, Tower }
import ./wire { Beats, Wire }
import ./world { Cab, Person, World }

// These count from a building's first floor and first car, and wrap around in a smaller one.
type Level = Int where 0 <= it < 24
type Shaft = Int where 0 <= it < 5

type Few = Int where 1 <= it <= 6
type Ticks = Int where 1 <= it <= 25

type Step =
  | call(from: Level, to: Level, people: Few)
  | pass(Few)
  | hold_doors(Shaft, Ticks, is_blocked: Bool)
  | reopen(Shaft)
  | get_stuck(Shaft, Ticks)
  | reconnect(Shaft)
  | reserve(Shaft, Level)
  | release(Shaft)
  | lock(Level)
  | unlock(Level)
  | lag(Shaft, commands: Beats, reports: Beats)

type Steps = List<Step> where it.size <= 40

type Basements = Int where 0 <= it <= 3
type Height = Int where 2 <= it <= 24
type Rating = Int where 75 <= it <= 700
type Starts = List<Level> where 1 <= it.size <= 5  // where each car is at first

data Shape { basements: Basements, height: Height, capacity_kg: Rating, starts: Starts }

// In this building, people and cars get in each other's way all the time.
const small_block = Shape { basements: 0, height: 8, capacity_kg: 300, starts: [0, 0] }

fn with_one_car(height: Height) -> Shape { Shape { ..small_block, height, starts: [0] } }

fn Shape.floor(self, level: Level) -> Floor { 1 - @basements + level % @height }

fn Shape.trip(self, from: Level, to: Level) -> Trip? {
  if @floor(from) == @floor(to) { none } else { Trip { from: @floor(from), to: @floor(to) } }
}

fn Shape.car(self, shaft: Shaft) -> Size { shaft % @starts.size }

// The tower learns of it at the start, or else only when the car reconnects.
data Outage { start: Duration, end: Duration, is_noticed: Bool }

data Connection {
  commands: Wire = Wire {},
  reports: Wire = Wire {},
  lead: Beats = 0,         // how long before the end of each tick its car acts
  is_terse: Bool = false,  // whether its car reports only when it has to
  last_report: Text = "",
  outage: Outage? = none,
}

fn Connection.is_down(self, now: Duration) -> Bool {
  @outage is some(outage) and now >= outage.start
}

fn Connection.lose_lines(edit self) {
  @commands.in_flight.clear()
  @reports.in_flight.clear()
  @last_report = ""
}

fn Connection.hold_up(edit self, is_held_up: Bool) {
  @commands.is_held_up = is_held_up
  @reports.is_held_up = is_held_up
}

type Run {
  shape: Shape,
  layout: Building,
  tower: Tower,
  model: World,
  connections: List<Connection>,
  keypads: Wire = Wire {},  // what the residents have yet to hear
  last_keypad: Int = 0,     // Each call comes from a keypad of its own, so that none is refused.
  has_lag: Bool = false,
  has_parties: Bool = false,  // whether people who come together make one call
  locked: Set<Floor> = Set(),
  // whether a silent car has come back with someone, who may be anyone
  has_unseen_rider: Bool = false,
}

fn Run.new(shape: Shape, is_jostled: Bool = false) -> Run {
  lowest_floor = shape.floor(0)
  top_floor = shape.floor(shape.height - 1)
  cabs = List.filled_by(shape.starts.size, id => Cab {
    name: ["A", "B", "C", "D", "E"][id],
    capacity_kg: shape.capacity_kg,
    floor: shape.floor(shape.starts[id]),
    is_jostled,
  })

  var run = Run {
    shape,
    layout: Building {
      lowest_floor,
      top_floor,
      car_names: cabs.map(cab => cab.name),
      capacity: shape.capacity_kg,
    },
    tower: Tower(cabs.size, shape.capacity_kg),
    model: World { lowest_floor, top_floor, cabs },
    connections: List.filled(shape.starts.size, Connection {}),
  }

  run.tick()
  run
}

// Generated lists of steps are mostly short and full of mishaps. This is a long, busy day.
fn busy_steps(seed: u32) -> List<Step> {
  var rng = random.new(seed)
  levels = rng.between(2, 24)
  List.filled_by(rng.between(1, 80), _ => match rng.below(20) {
    0..=10 => Step.call(rng.below(levels), rng.below(levels), rng.between(1, rng.between(1, 3)))
    11 => :hold_doors(rng.below(5), rng.between(1, 25), rng.chance(0.5))
    12 if rng.chance(0.3) => :get_stuck(rng.below(5), rng.between(1, 25))
    13 => :reconnect(rng.below(5))
    14 if rng.chance(0.5) => :reserve(rng.below(5), rng.below(levels))
    15 => :release(rng.below(5))
    16 => :lag(rng.below(5), rng.below(4), rng.below(4))
    17 => :reopen(rng.below(5))
    else => :pass(rng.between(1, 6))
  })
}

// Returns the generator for a test's own choices. `busy_steps` and `vary_connections` start from
// the seed itself, so this starts from another, or those choices would follow the same numbers.
fn scene_rng(seed: u32) -> random.Rng { random.new(seed ^ 1) }

data Day { shape: Shape, steps: Steps, seed: u32 }

// Plays both kinds of steps, in the day's building and the small block, with and without pushing,
// lag and parties.
fn Run.after(day: Day) -> Run {
  var run = Run(each(small_block, day.shape), is_jostled: each(false, true))
  if each(false, true) { run.vary_connections(day.seed) }
  run.has_parties = each(false, true)
  steps: List<Step> = if each(false, true) { busy_steps(day.seed) } else { day.steps }
  for step in steps { run.play(step) }
  run
}

fn Run.vary_connections(edit self, seed: u32) {
  @has_lag = true
  for edit cab in @model.cabs { cab.finishes_stops = true }
  var rng = random.new(seed)
  for edit connection in @connections {
    connection.commands.lag = rng.below(4)
    connection.reports.lag = rng.below(4)
    connection.lead = rng.below(4)
    connection.is_terse = rng.chance(0.5)
  }

  @keypads.lag = rng.below(4)
  for edit cab in @model.cabs { cab.is_brisk = rng.chance(0.5) }
}

// The cars start to give marks, on connections that vary, and the tower has time to hear that.
fn Run.give_marks(edit self, seed: u32) {
  for edit cab in @model.cabs { cab.mark = 0 }
  @vary_connections(seed)
  @play(:pass(2))
}

// Passes on what the tower has said, and the lines that have arrived by now.
fn Run.deliver(edit self) {
  for notice in @tower.take_notices() {
    line = protocol.notice_line(@layout, notice)
    if notice is :take_car(call, _) { expect not @is_locked(call.trip) }
    if notice is :canceled(call) { expect @is_locked(call.trip) or @tower.is_shutting_down }
    if notice is :command(id, :stop(floor, some(way), _)) {
      _ = @model.cabs[id].unshown.push_unique((floor, way.name))
    }

    if notice is :command(id, _) {
      @connections[id].commands.send(line, @model.now)
    } else {
      @keypads.send(line, @model.now)
    }
  }

  while @keypads.receive(@model.now) is some(line) { @model.hear(line) }
  for edit connection in @connections {
    if connection.is_down(@model.now) { connection.lose_lines() }
    while connection.commands.receive(@model.now) is some(line) { @model.hear(line) }
  }

  for edit cab in @model.cabs { cab.line_up(@model.waiting) }
}

fn Run.is_locked(self, trip: Trip) -> Bool { @locked.has(trip.from) or @locked.has(trip.to) }

fn Run.tick(edit self) {
  for beats_left in reverse 0..4 {
    @model.now += wire.beat
    for shaft in 0..@model.cabs.size {
      if @connections[shaft].lead == beats_left { @move_car(shaft) }
      @play_outage(shaft)
      @receive_reports(shaft)
    }
  }
}

// The car is to lose its connection after this many beats, unless it's already due to.
fn Run.cut_off(edit self, shaft: Shaft, beats: Few, ticks: Ticks, is_noticed: Bool) {
  edit connection = @connections[@shape.car(shaft)]
  start = @model.now + wire.beat * beats
  end = start + world.tick_length * ticks
  if connection.outage is none { connection.outage = Outage { start, end, is_noticed } }
}

fn Run.cut_off_briefly(edit self, shaft: Shaft, edit rng: random.Rng, chance_noticed: F64) {
  @cut_off(shaft, rng.between(1, 6), rng.between(1, 10), rng.chance(chance_noticed))
}

fn Run.play_outage(edit self, shaft: Shaft) {
  edit connection = @connections[shaft]
  outage = connection.outage else return
  if not connection.is_down(@model.now) { return }
  connection.lose_lines()
  @model.cabs[shaft].was_cut_off = true
  noticed_at = if outage.is_noticed { outage.start } else { outage.end }
  if @model.now == outage.end { connection.outage = none }
  if @model.now != noticed_at { return }
  @tower.lose_contact([shaft], @model.now)
  @deliver()

  // If it never heard that it should show their direction, they may have lost their place to
  // someone who got in for the other.
  cab = @model.cabs[shaft]
  @call_again(
    @model.waiting.filter(
      person => person.car == cab.name and not @has_news_for(person) and cab.has_mistaken(person)
    )
  )
}

fn Run.move_car(edit self, shaft: Shaft) {
  line = @model.tick(shaft)
  owes_answer = replace(edit @model.cabs[shaft].owes_answer, false)
  edit connection = @connections[shaft]
  if connection.is_terse and line == connection.last_report and not owes_answer { return }
  connection.reports.send(line, @model.now)
  connection.last_report = line
}

fn Run.receive_reports(edit self, shaft: Shaft) {
  while @connections[shaft].reports.receive(@model.now) is some(line) {
    (id, report) = protocol.parse_report(@layout, line) catch _ { panic("refused: {line}") }
    if @tower.cars[id].condition() is :offline | :stalled and report.load > 0 {
      @has_unseen_rider = true
    }

    @tower.observe(id, report, @model.now)
  }

  @tower.check_deadlines(@model.now)
  @deliver()

  // The tower can't act on a full or blocked car until it has heard.
  connection = @connections[shaft]
  is_known = connection.reports.in_flight.is_empty()
    and connection.last_report == @model.cabs[shaft].report()
  if not is_known { return }
  @check_crowded_out(shaft)
  @check_left_behind(shaft)

  // No car is left standing for want of a stop with its latest mark.
  if @connections[shaft].commands.in_flight.is_empty() {
    expect not @model.cabs[shaft].has_stale_stop()
  }
}

fn Run.has_news_for(self, person: Person) -> Bool {
  @keypads.in_flight.any(((_, line)) => line.starts_with("ticket {person.ticket} "))
}

// A party that found no room is given a car again, except in the cases that README.md gives.
fn Run.check_crowded_out(edit self, shaft: Shaft) {
  cab = @model.cabs[shaft]
  if cab.open_ticks > 0 and cab.takes_passengers() { return }

  // A latecomer keeps its call without a word, so it just waits for the car to come back.
  if cab.open_ticks == 0 and not @has_lag {
    now = @model.now
    for edit party in @model.waiting {
      if party.car == cab.name and now - party.answered_at <= 3s { party.was_crowded_out = false }
    }
  }

  forgotten = @model.waiting.filter(
    party => party.was_crowded_out and party.car == cab.name and not @has_news_for(party)
  )
  for party in forgotten {
    expect cab.is_jostled or @has_lag or party.kg() > 75 * party.places
  }

  @call_again(forgotten)
}

fn Run.check_left_behind(edit self, shaft: Shaft) {
  cab = @model.cabs[shaft]
  if cab.takes_passengers() { return }
  left_behind =
    @model.waiting.filter(person => person.car == cab.name and not @has_news_for(person))

  // A load can't show who pushed in, and a late report can't show who reached the doors first. So
  // someone may have to call again, but only if another person has taken their place.
  // A party that pushes in may count as picked up, and have its weight taken for theirs too.
  pushers = cab.riders.filter(
    rider => (rider.is_unnoticed or @has_news_for(rider) or rider.places > 1)
      and rider.from == cab.floor
  )
  expect left_behind.size <= pushers.sum(rider => rider.places)
  expect cab.is_jostled or @has_lag or left_behind.is_empty()
  @call_again(left_behind)
}

fn Run.call_again(edit self, people: [Person]) {
  @model.waiting.retain(person => not people.has(person))
  if @tower.is_shutting_down { return }
  for person in people { @key_in(person.from, person.to, person.places) }
  @deliver()
}

fn Run.call(edit self, from: Floor, to: Floor, people: Int) {
  if from == to { return }
  if @has_parties and people > 1 {
    with_luggage = people + @last_keypad % 4
    return @key_in(from, to, min(with_luggage, max(@shape.capacity_kg / 100, 1)))
  }

  for _ in 0..people { @key_in(from, to, places: 1) }
}

fn Run.key_in(edit self, from: Floor, to: Floor, places: Int) {
  @last_keypad += 1
  trip = Trip { from, to, places }
  if @is_locked(trip) {
    expect @tower.call(@last_keypad, trip, @model.now) fails LockedFloor { .. }
  } else {
    @tower.call(@last_keypad, trip, @model.now)
  }
}

fn Run.lock(edit self, floor: Floor) {
  @locked.add(floor)
  _ = @tower.lock(floor, @model.now)
}

fn Run.play(edit self, step: Step) {
  match step {
    :call(from, to, people) => @call(@shape.floor(from), @shape.floor(to), people)
    :pass(ticks) => for _ in 0..ticks { @tick() }
    :hold_doors(shaft, ticks, is_blocked) => {
      edit cab = @model.cabs[@shape.car(shaft)]
      if cab.open_ticks > 0 {
        cab.open_ticks += ticks
        cab.is_blocked = is_blocked
      }
    }
    :reopen(shaft) => @model.cabs[@shape.car(shaft)].is_reopened = true
    :get_stuck(shaft, ticks) => @model.cabs[@shape.car(shaft)].stuck_ticks = ticks
    :reconnect(shaft) => {
      @connections[@shape.car(shaft)].lose_lines()
      @tower.lose_contact([@shape.car(shaft)], @model.now)
    }
    :lag(shaft, commands, reports) => if @has_lag {
      edit connection = @connections[@shape.car(shaft)]
      connection.commands.lag = commands
      connection.reports.lag = reports
    }
    :reserve(shaft, level) => {
      edit cab = @model.cabs[@shape.car(shaft)]
      cab.reserved_at = cab.reserved_at else (@model.now + wire.beat * @keypads.lag)
      @tower.reserve(@shape.car(shaft), @shape.floor(level), @model.now)
    }
    :release(shaft) => {
      @model.cabs[@shape.car(shaft)].reserved_at = none
      @tower.release(@shape.car(shaft), @model.now)
    }
    :lock(level) => @lock(@shape.floor(level))
    :unlock(level) => {
      _ = @locked.swap_remove(@shape.floor(level))
      _ = @tower.unlock(@shape.floor(level), @model.now)
    }
  }

  @deliver()
  @tick()
}

fn Run.tick_until(edit self, is_done: fn(Run) -> Bool) {
  limit = @model.now + 2h
  while not is_done(self) {
    expect @model.now < limit
    @tick()
  }
}

fn Run.serve_everyone(edit self) { @tick_until(now => now.model.is_empty()) }

test "whatever happens, everyone gets to their floor" (day: Day, released: Shaft) {
  set_time_limit(120s)
  var run = Run.after(day)
  run.play(:release(released))
  run.serve_everyone()
}

test "everyone gets to their floor even if they won't overload a car" (shape: Shape, seed: u32) {
  set_time_limit(120s)
  var run = Run(each(small_block, shape))
  for edit cab in run.model.cabs { cab.is_cautious = true }
  run.has_parties = each(false, true)
  for step in busy_steps(seed) { run.play(step) }
  run.play(:release(0))
  run.serve_everyone()
}

test "whenever it shuts down, nobody is left aboard and each call is counted once" (day: Day) {
  set_time_limit(120s)
  var run = Run.after(day)
  run.tower.shut_down(run.model.now)
  run.deliver()
  run.tick_until(now => now.tower.has_finished())
  expect run.model.cabs.all(cab => cab.riders.is_empty())
  run.tick_until(now => now.keypads.in_flight.is_empty())
  expect run.model.is_empty()

  report = run.tower.wait_report()
  expect report.words().list().last_items(5) is ["all", picked_up, _, _, canceled]
    and picked_up.to_int() is some(served)
    and canceled.to_int() == run.model.people - served
}

test "a reserved car reaches the movers empty" (day: Day, shaft: Shaft, level: Level) {
  set_time_limit(120s)
  var run = Run.after(day)
  run.play(:reserve(shaft, level))
  id = run.shape.car(shaft)
  run.tick_until(now => now.tower.conditions()[id] is :ready)
  cab = run.model.cabs[id]
  expect cab.riders.is_empty() and cab.floor == run.shape.floor(level)

  // If it closes before it hears that it should hold, it has to open again.
  if run.has_lag { run.play(:pass(6)) }
  expect run.model.cabs[id].is_held and run.model.cabs[id].open_ticks > 0
}

// Its first car gets the calls from low floors, and the other is slow to take them over.
fn Run.with_cars_far_apart(seed: u32) -> Run {
  var run = Run(Shape { ..small_block, height: 24, starts: [0, 23] })
  run.vary_connections(seed)
  run
}

// Either its connection is lost, or its lines pile up.
fn Run.silence_first_car(edit self, is_lost: Bool) {
  @connections[0].hold_up(true)
  if is_lost { @play(:reconnect(0)) }
}

fn Run.end_silence(edit self, is_lost: Bool) {
  if is_lost { @connections[0].lose_lines() }
  @connections[0].hold_up(false)
}

test "whoever gets into a silent car is delivered once it's heard from again" (
  levels: [Few; 3],
  before_silence: Ticks,
  seed: u32,
) {
  set_time_limit(120s)
  var run = Run.with_cars_far_apart(seed)

  // The second caller gets in where the first gets out.
  run.play(:call(levels[0], levels[1], 1))
  run.play(:call(levels[1], levels[2], 1))
  for _ in 1..before_silence { run.tick() }

  // It's silent for so long that it counts as stalled, even if it keeps its connection.
  is_lost = each(false, true)
  run.silence_first_car(is_lost)
  for _ in 0..16 { run.tick() }
  match each(0..3) {
    0 => run.play(:reserve(0, 0))
    1 => run.tower.shut_down(run.model.now)
    else => {}
  }

  run.end_silence(is_lost)
  run.tick_until(now => now.model.is_empty() or now.tower.has_finished())
  expect run.model.cabs.all(cab => cab.riders.is_empty())
}

test "whoever gets in as their pickup is withdrawn is delivered, if the car then falls silent" (
  levels: [Few; 4],
  before_silence: Ticks,
  seed: u32,
) {
  set_time_limit(120s)
  var run = Run.with_cars_far_apart(seed)

  // Earlier callers may be aboard, and get out during the silence.
  for _ in 0..each(0..3) { run.play(:call(levels[0], levels[1], 1)) }
  run.play(:call(levels[2], levels[3], 1))
  for _ in 1..before_silence { run.tick() }

  // Lines that pile up only show if it owes a report.
  is_lost = run.tower.cars[0].report.activity is not :moving(_) or each(false, true)
  if each(false, true) {
    run.tower.shut_down(run.model.now)
  } else {
    run.tower.reserve(0, 1, run.model.now)
  }

  run.silence_first_car(is_lost)
  for _ in 0..8 { run.tick() }
  run.end_silence(is_lost)
  run.tick_until(now => now.model.is_empty() or now.tower.has_finished())
  expect run.model.cabs.all(cab => cab.riders.is_empty())
}

// Stops go stale when a moving car is called to a floor that it's just passing.
test "a car that gives marks never turns around for a stale stop" (seed: u32) {
  var run = Run(Shape { ..small_block, height: 24, capacity_kg: 700, starts: [0] })
  var rng = random.new(seed)
  run.give_marks(seed)
  run.play(:lag(0, rng.between(2, 3), rng.between(2, 3)))
  for _ in 0..60 {
    cab = run.model.cabs[0]
    level = (cab.floor - 1 + cab.motion * rng.below(4)).floor_mod(24)
    run.play(
      if rng.chance(0.4) {
        :call(level, if cab.motion < 0 { 0 } else { 23 }, 1)
      } else {
        :pass(1)
      }
    )
  }
}

test "cars that give marks deliver everyone, whenever they're cut off" (shape: Shape, seed: u32) {
  set_time_limit(120s)
  var run = Run(each(small_block, shape)), rng = scene_rng(seed)
  run.give_marks(seed)
  run.has_parties = each(false, true)
  for step in busy_steps(seed) {
    if rng.chance(0.3) {
      ticks = rng.between(1, rng.between(1, 25))
      run.cut_off(rng.below(5), rng.between(1, 6), ticks, is_noticed: rng.chance(0.5))
    }

    run.play(step)
  }

  run.play(:release(0))
  run.serve_everyone()
}

// On a busy day a car is seldom free to turn. Here there are few callers, and they keep losing it.
test "a car with marks keeps its way while the office toys with it" (seed: u32) {
  var run = Run(Shape { ..small_block, height: 3, starts: [0, 2] }), rng = scene_rng(seed)
  run.give_marks(seed)
  for _ in 0..20 {
    run.play(:call(1, 2 * rng.below(2), 1))
    run.play(:pass(rng.between(1, 3)))
    shaft: Shaft = rng.below(2)
    run.cut_off_briefly(shaft, edit rng, chance_noticed: 0.2)
    run.play(:reserve(shaft, rng.below(3)))
    run.play(:release(shaft))
    run.play(:call(1, 2 * rng.below(2), 1))
    run.serve_everyone()
  }
}

// The model checks which way it leaves. A second call often replaces its stop at the last moment.
test "a car with marks leaves in the direction that it showed" (seed: u32) {
  var run = Run(with_one_car(height: 8)), rng = scene_rng(seed)
  run.give_marks(seed)
  for _ in 0..20 {
    run.play(:call(rng.below(8), rng.below(8), 1))
    run.play(:pass(rng.between(1, 6)))
    if rng.chance(0.5) { run.cut_off_briefly(0, edit rng, chance_noticed: 0.5) }

    run.play(:call(rng.below(8), rng.below(8), 1))
    run.serve_everyone()
  }
}

test "everyone is delivered or canceled on a busy day when floors keep being locked" (
  shape: Shape,
  seed: u32,
) {
  set_time_limit(120s)
  var run = Run(each(small_block, shape)), rng = scene_rng(seed)
  match each(0..3) {
    0 => run.vary_connections(seed)
    1 => run.give_marks(seed)
    else => {}
  }

  run.has_parties = each(false, true)
  for step in busy_steps(seed) {
    run.play(step)
    if step is :call(from, to, _) and rng.chance(0.3) {
      level = if rng.chance(0.5) { from } else { to }
      for _ in 0..rng.below(4) { run.tick() }
      run.play(:lock(level))
      if rng.chance(0.8) { run.play(:unlock(level)) }
    }
  }

  run.play(:release(0))
  run.serve_everyone()
}

// A lock can leave a car with callers for the other direction only, just as it opens for the first.
test "a car keeps its way when a lock takes its callers at the last moment" (seed: u32) {
  set_time_limit(120s)
  var run = Run(with_one_car(height: 5)), rng = scene_rng(seed)
  has_marks = each(false, true)
  if has_marks { run.give_marks(seed) } else { run.vary_connections(seed) }
  for _ in 0..20 {
    for _ in 0..rng.between(1, 3) { run.call(rng.between(2, 4), rng.between(1, 5), 1) }
    run.play(:pass(rng.between(1, 4)))
    if has_marks and rng.chance(0.5) { run.cut_off_briefly(0, edit rng, chance_noticed: 0.2) }

    level: Level = rng.below(5)
    run.play(:lock(level))
    run.play(:unlock(level))
    run.serve_everyone()

    // Without marks, the next calls could race the stale stop's direction, as NOTES.md explains.
    if not has_marks { run.tick_until(now => now.model.cabs[0].has_no_stop_left()) }
  }
}

fn Run.is_open_at(self, floor: Floor) -> Bool {
  @model.cabs.any(cab => cab.floor == floor and cab.open_ticks > 0)
}

// Nobody but the canceled caller ever asks for the top floor.
test "a canceled call sends no car to its floor, unless the doors were open for it in time" (
  seed: u32,
) {
  set_time_limit(120s)
  var run = Run(with_one_car(height: 6)), rng = scene_rng(seed)
  has_marks = each(false, true)
  if has_marks { run.give_marks(seed) } else { run.vary_connections(seed) }
  for _ in 0..10 {
    from = rng.between(1, 5)
    run.call(from, 6, people: 1)
    run.deliver()
    var was_open = run.is_open_at(from)
    for _ in 0..rng.below(5) {
      run.tick()
      was_open = was_open or run.is_open_at(from)
    }

    // The car may be stuck or cut off just then, for long enough to count as stalled. Without
    // marks, an outage that goes unnoticed can cost it a rider, as NOTES.md explains.
    run.lock(6)
    run.has_unseen_rider = false
    is_noticed = not has_marks or rng.chance(0.5)
    match rng.below(4) {
      0 => run.cut_off(0, rng.between(1, 6), rng.between(1, 25), is_noticed)
      1 => run.model.cabs[0].stuck_ticks = rng.between(1, 25)
      else => {}
    }

    // Someone else then calls from the same floor.
    next_call = rng.between(2, rng.between(2, 40))
    for ticks in 0..70 {
      if ticks == next_call { run.call(from, rng.between(1, 5), people: 1) }
      run.deliver()
      run.tick()
      if ticks < 2 { was_open = was_open or run.is_open_at(from) }
      expect was_open or run.has_unseen_rider or run.model.cabs[0].stop != 6
    }

    run.tick_until(now => now.model.is_empty() and now.model.cabs[0].has_no_stop_left())
    run.play(:unlock(5))
  }
}

// It shows the canceled caller's direction to whoever is sent to it next.
test "a car with marks keeps its way when it opens late for a canceled call" (seed: u32) {
  var run = Run(with_one_car(height: 5)), rng = scene_rng(seed)
  run.give_marks(seed)
  for _ in 0..20 {
    run.play(:call(2, 4, 1))
    run.tick_until(now => now.model.cabs[0].floor == 3)
    run.lock(5)
    run.play(:get_stuck(0, rng.between(1, 4)))
    run.play(:unlock(4))
    for _ in 0..4 {
      if rng.chance(0.3) { run.cut_off_briefly(0, edit rng, chance_noticed: 0.2) }

      for _ in 0..rng.below(3) { run.call(rng.between(2, 4), rng.between(1, 4), 1) }
      run.deliver()
      run.tick()
    }

    run.serve_everyone()
  }
}

test "a caller on a low floor isn't passed by for as long as a rush above lasts" {
  var run = Run(small_block)
  run.play(:call(7, 0, 6))
  run.play(:call(1, 0, 1))
  while run.model.waiting.any(person => person.from == 2) {
    expect run.model.now < 3m + 140s  // The calls of the first 3 minutes still have to be served.
    run.play(:call(7, 0, 3))
    run.play(:pass(6))
  }
}

// Lets a tick pass. Each time that a car opens where the rush starts, this many more people call.
fn Run.rush(edit self, trip: Trip, people: Int) {
  were_open = @model.cabs.map(cab => cab.open_ticks > 0)
  @tick()
  for shaft, was_open in were_open {
    cab = @model.cabs[shaft]
    if cab.floor == trip.from and cab.open_ticks > 0 and not was_open {
      @call(trip.from, trip.to, people)
    }
  }

  @deliver()
}

fn Run.is_waiting(self, ticket: Int) -> Bool {
  @model.waiting.any(person => person.ticket == ticket)
}

test "a caller on a low floor isn't passed by when two cars take turns to fill up above them" {
  shape = Shape { basements: 0, height: 10, capacity_kg: 630, starts: [0, 0] }
  var run = Run(shape)
  run.model.kg_each = 100
  for edit cab in run.model.cabs { cab.is_prompt = true }  // 2 s a floor, and 4 s a stop

  // B joins in once A has all of the first calls.
  run.tower.lose_contact([1], run.model.now)
  run.call(10, 1, people: 6)
  run.call(2, 1, people: 1)
  run.deliver()
  expect run.model.waiting[6].car == "A"

  deadline = run.model.now + 6m
  while run.is_waiting(7) {
    expect run.model.now < deadline
    run.rush(Trip { from: 10, to: 1 }, people: 6)
  }

  run.serve_everyone()
}

// Each car leaves full, or with just too little room for a heavier caller.
test "no rush keeps a caller on its way waiting for ever, however many cars there are" (seed: u32) {
  set_time_limit(120s)
  var rng = random.new(seed)
  height = rng.between(3, 14)
  people = rng.between(3, 6)
  (kg, spare_kg) = each((100, 30), (90, 80), (70, 40))
  starts: List<Level> = List.filled_by(rng.between(1, 5), _ => rng.below(height))
  shape = Shape { basements: 0, height, capacity_kg: people * kg + spare_kg, starts }
  var run = Run(shape)
  is_prompt = rng.chance(0.7)
  for edit cab in run.model.cabs {
    cab.is_prompt = is_prompt
    cab.is_cautious = true
  }

  crowd = if rng.chance(0.5) { Trip { from: height, to: 1 } } else { Trip { from: 1, to: height } }
  run.model.kg_each = kg
  run.call(crowd.from, crowd.to, people)
  run.call(rng.between(2, height - 1), crowd.to, people: 1)
  run.deliver()
  run.model.waiting[people].kg_each = 100

  deadline = run.model.now + 8m
  while run.is_waiting(people + 1) {
    expect run.model.now < deadline
    run.rush(crowd, people)
  }

  run.serve_everyone()
}

// Repeats these trips whenever under `crowd` people are waiting, and lets a tick pass.
fn Run.feed(edit self, stream: [Trip], crowd: Int) {
  while @model.waiting.size < crowd {
    for trip in stream { @key_in(trip.from, trip.to, places: 1) }
    @deliver()
  }

  @tick()
}

// Calls a party into a stream of other calls, and checks that it has got in within the limit.
fn outlast_stream(cars: Size, party: Trip, stream: [Trip], crowd: Int, limit: Duration) {
  shape = Shape { ..small_block, capacity_kg: 630, starts: List.filled(cars, 0) }
  var run = Run(shape)
  for _ in 0..10 { run.feed(stream, crowd) }
  run.key_in(party.from, party.to, party.places)
  run.deliver()
  deadline = run.model.now + limit
  while run.model.waiting.any(person => person.places > 1) {
    expect run.model.now < deadline
    run.feed(stream, crowd)
  }
}

type Stream = List<(Level, Level)> where 1 <= it.size <= 8
type Crowd = Int where 1 <= it <= 120

test "no stream of smaller calls keeps a party waiting for ever" (
  from: Level,
  to: Level,
  pairs: Stream,
  crowd: Crowd,
) {
  set_time_limit(120s)
  party = small_block.trip(from, to) else return
  stream = pairs.filter_map(((first, second)) => small_block.trip(first, second))
  if stream.is_empty() { return }
  outlast_stream(each(1, 2), Trip { ..party, places: 6 }, stream, crowd, limit: 30m)
}

// Someone in its way could be given the car each time that the party is at its doors and won't fit.
test "a trickle of calls can't keep crowding a heavy party out" {
  stream =
    [(1, 2), (4, 2), (1, 2), (1, 2), (3, 1), (1, 2), (1, 2)].map(((from, to)) => Trip { from, to })
  outlast_stream(1, Trip { from: 2, to: 1, places: 6 }, stream, crowd: 3, limit: 5m)
}

test "a backlog of calls that are over 3 minutes newer can't keep crowding a heavy party out" {
  stream =
    [(1, 2), (2, 4), (1, 2), (3, 5), (4, 1), (1, 2), (3, 1)].map(((from, to)) => Trip { from, to })
  outlast_stream(1, Trip { from: 2, to: 1, places: 6 }, stream, crowd: 52, limit: 15m)
}

test "callers who are sent to an open car in one instant line up in the order that they hear" {
  stream = [(3, 1), (1, 3), (2, 3)].map(((from, to)) => Trip { from, to })
  outlast_stream(2, Trip { from: 2, to: 1, places: 6 }, stream, crowd: 93, limit: 30m)
}
