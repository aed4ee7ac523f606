// Runs the tower against the model building, through generated calls and mishaps.
import random
import ./building { Building }
import ./floors { Floor, Trip }
import ./protocol
import ./tower { Tower }
import ./world { Cab, World }

// These count from a building's first floor and first car, and wrap around in a smaller one.
type Level = Int where 0 <= it < 24
type Shaft = Int where 0 <= it < 5

type Few = Int where 1 <= it <= 6
type Ticks = Int where 1 <= it <= 25

type Step =
  | call(from: Level, to: Level, people: Few)
  | pass(Few)
  | hold_doors(Shaft, Ticks, is_blocked: Bool)
  | get_stuck(Shaft, Ticks)
  | reconnect(Shaft)
  | reserve(Shaft, Level)
  | release(Shaft)

type Steps = List<Step> where it.size <= 40

type Basements = Int where 0 <= it <= 3
type Height = Int where 2 <= it <= 24
type Rating = Int where 75 <= it <= 700
type Starts = List<Level> where 1 <= it.size <= 5  // where each car is at first

data Shape { basements: Basements, height: Height, capacity_kg: Rating, starts: Starts }

// In this building, people and cars get in each other's way all the time.
const small_block = Shape { basements: 0, height: 8, capacity_kg: 300, starts: [0, 0] }

fn Shape.floor(self, level: Level) -> Floor { 1 - @basements + level % @height }
fn Shape.car(self, shaft: Shaft) -> Size { shaft % @starts.size }

type Run { shape: Shape, layout: Building, tower: Tower, model: World }

fn Run.new(shape: Shape, is_jostled: Bool) -> Run {
  lowest_floor = shape.floor(0)
  top_floor = shape.floor(shape.height - 1)
  cabs = List.filled_by(shape.starts.size, id => Cab {
    name: ["A", "B", "C", "D", "E"][id],
    capacity_kg: shape.capacity_kg,
    floor: shape.floor(shape.starts[id]),
    is_jostled,
  })

  var run = Run {
    shape,
    layout: Building { lowest_floor, top_floor, car_names: cabs.map(cab => cab.name) },
    tower: Tower(cabs.size, shape.capacity_kg),
    model: World { lowest_floor, top_floor, cabs },
  }

  run.tick()
  run
}

// Generated lists of steps are mostly short and full of mishaps. This is a long, busy day.
fn busy_steps(seed: u32) -> List<Step> {
  var rng = random.new(seed)
  levels = rng.between(2, 24)
  List.filled_by(rng.between(1, 80), _ => match rng.below(20) {
    0..=10 => Step.call(rng.below(levels), rng.below(levels), rng.between(1, rng.between(1, 3)))
    11 => :hold_doors(rng.below(5), rng.between(1, 25), rng.chance(0.5))
    12 if rng.chance(0.3) => :get_stuck(rng.below(5), rng.between(1, 25))
    13 => :reconnect(rng.below(5))
    14 if rng.chance(0.5) => :reserve(rng.below(5), rng.below(levels))
    15 => :release(rng.below(5))
    else => :pass(rng.between(1, 6))
  })
}

data Day { shape: Shape, steps: Steps, seed: u32 }

// Plays both kinds of steps, in the day's building and the small block, with and without pushing.
fn Run.after(day: Day) -> Run {
  var run = Run(each(small_block, day.shape), is_jostled: each(false, true))
  steps: List<Step> = if each(false, true) { busy_steps(day.seed) } else { day.steps }
  for step in steps { run.play(step) }
  run
}

fn Run.deliver(edit self) {
  for notice in @tower.take_notices() { @model.hear(protocol.notice_line(@layout, notice)) }
}

fn Run.tick(edit self) {
  @model.now += world.tick_length
  for shaft in 0..@model.cabs.size {
    line = @model.tick(shaft)
    (id, report) = protocol.parse_report(@layout, line) catch _ { panic("refused: {line}") }
    @tower.observe(id, report, @model.now)
    @tower.check_deadlines(@model.now)
    @deliver()
    @check_left_behind(shaft)
  }
}

fn Run.check_left_behind(edit self, shaft: Shaft) {
  cab = @model.cabs[shaft]
  if not (cab.is_blocked or cab.is_reserved or cab.is_full()) { return }
  left_behind = @model.waiting.filter(person => person.car == cab.name)

  // A load can't show who pushed in, so whoever lost their place that way has to call again.
  expect cab.is_jostled or left_behind.is_empty()
  @model.waiting.retain(person => person.car != cab.name)
  if @tower.is_shutting_down { return }
  for person in left_behind {
    @tower.call(0, Trip { from: person.from, to: person.to }, @model.now)
  }

  @deliver()
}

fn Run.call(edit self, from: Floor, to: Floor, people: Int) {
  if from == to { return }
  for _ in 0..people { @tower.call(0, Trip { from, to }, @model.now) }
}

fn Run.play(edit self, step: Step) {
  match step {
    :call(from, to, people) => @call(@shape.floor(from), @shape.floor(to), people)
    :pass(ticks) => for _ in 0..ticks { @tick() }
    :hold_doors(shaft, ticks, is_blocked) => {
      edit cab = @model.cabs[@shape.car(shaft)]
      if cab.open_ticks > 0 {
        cab.open_ticks += ticks
        cab.is_blocked = is_blocked
      }
    }
    :get_stuck(shaft, ticks) => @model.cabs[@shape.car(shaft)].stuck_ticks = ticks
    :reconnect(shaft) => @tower.lose_contact(@shape.car(shaft), @model.now)
    :reserve(shaft, level) => {
      @model.cabs[@shape.car(shaft)].is_reserved = true
      @tower.reserve(@shape.car(shaft), @shape.floor(level), @model.now)
    }
    :release(shaft) => {
      @model.cabs[@shape.car(shaft)].is_reserved = false
      @tower.release(@shape.car(shaft), @model.now)
    }
  }

  @deliver()
  @tick()
}

fn Run.tick_until(edit self, is_done: fn(Run) -> Bool) {
  limit = @model.now + 2h
  while not is_done(self) {
    expect @model.now < limit
    @tick()
  }
}

test "whatever happens, everyone gets to their floor" (day: Day, released: Shaft) {
  set_time_limit(120s)
  var run = Run.after(day)
  run.play(:release(released))
  run.tick_until(now => now.model.is_empty())
}

test "whenever it shuts down, nobody is left aboard and each call is counted once" (day: Day) {
  set_time_limit(120s)
  var run = Run.after(day)
  run.tower.shut_down(run.model.now)
  run.deliver()
  run.tick_until(now => now.tower.has_finished())
  expect run.model.is_empty()

  report = run.tower.wait_report()
  expect report.words().list().last_items(5) is ["all", picked_up, _, _, canceled]
    and picked_up.to_int() is some(served)
    and canceled.to_int() == run.model.tickets - served
}

test "a reserved car reaches the movers empty" (day: Day, shaft: Shaft, level: Level) {
  set_time_limit(120s)
  var run = Run.after(day)
  run.play(:reserve(shaft, level))
  id = run.shape.car(shaft)
  run.tick_until(now => now.tower.conditions()[id] is :ready)
  cab = run.model.cabs[id]
  expect cab.riders.is_empty() and cab.floor == run.shape.floor(level) and cab.is_held
}

test "a caller on a low floor isn't passed by for as long as a rush above lasts" {
  var run = Run(small_block, is_jostled: false)
  run.play(:call(7, 0, 6))
  run.play(:call(1, 0, 1))
  while run.model.waiting.any(person => person.from == 2) {
    expect run.model.now < 3m + 140s  // The calls of the first 3 minutes still have to be served.
    run.play(:call(7, 0, 3))
    run.play(:pass(6))
  }
}
