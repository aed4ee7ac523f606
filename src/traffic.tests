// Runs the tower against the model building, through generated calls and mishaps.
import ./building { Building }
import ./floors { Trip }
import ./protocol
import ./tower { Tower }
import ./world { World }

type Level = Int where 1 <= it <= world.top_floor
type Shaft = Int where 0 <= it <= 1
type Few = Int where 1 <= it <= 6
type Ticks = Int where 1 <= it <= 25

type Step =
  | call(from: Level, to: Level, people: Few)
  | pass(Few)
  | hold_doors(Shaft, Ticks, is_blocked: Bool)
  | get_stuck(Shaft, Ticks)
  | reconnect(Shaft)
  | reserve(Shaft, Level)
  | release(Shaft)

type Steps = List<Step> where it.size <= 40

const layout = Building { lowest_floor: 1, top_floor: world.top_floor, car_names: ["A", "B"] }

type Run { tower: Tower, model: World, now: Duration = 0s }

fn Run.new(is_jostled: Bool) -> Run {
  var run = Run { tower: Tower(2, world.capacity_kg), model: World() }
  for edit cab in run.model.cabs { cab.is_jostled = is_jostled }
  run.tick()
  run
}

fn Run.deliver(edit self) {
  for notice in @tower.take_notices() { @model.hear(protocol.notice_line(layout, notice)) }
}

fn Run.tick(edit self) {
  @now += world.tick_length
  for shaft in 0..2 {
    line = @model.tick(shaft)
    (id, report) = protocol.parse_report(layout, line) catch _ { panic("refused: {line}") }
    @tower.observe(id, report, @now)
    @tower.check_deadlines(@now)
    @deliver()
    @check_left_behind(shaft)
  }
}

fn Run.check_left_behind(edit self, shaft: Shaft) {
  cab = @model.cabs[shaft]
  if not (cab.is_blocked or cab.is_reserved or cab.is_full()) { return }
  left_behind = @model.waiting.filter(person => person.car == cab.name)

  // A load can't show who pushed in, so whoever lost their place that way has to call again.
  expect cab.is_jostled or left_behind.is_empty()
  @model.waiting.retain(person => person.car != cab.name)
  if @tower.is_shutting_down { return }
  for person in left_behind {
    @tower.call(0, Trip { from: person.from, to: person.to }, @now)
  }

  @deliver()
}

fn Run.play(edit self, step: Step) {
  match step {
    :call(from, to, people) => if from != to {
      for _ in 0..people { @tower.call(0, Trip { from, to }, @now) }
    }
    :pass(ticks) => for _ in 0..ticks { @tick() }
    :hold_doors(shaft, ticks, is_blocked) => if @model.cabs[shaft].open_ticks > 0 {
      @model.cabs[shaft].open_ticks += ticks
      @model.cabs[shaft].is_blocked = is_blocked
    }
    :get_stuck(shaft, ticks) => @model.cabs[shaft].stuck_ticks = ticks
    :reconnect(shaft) => @tower.lose_contact(shaft, @now)
    :reserve(shaft, floor) => {
      @model.cabs[shaft].is_reserved = true
      @tower.reserve(shaft, floor, @now)
    }
    :release(shaft) => {
      @model.cabs[shaft].is_reserved = false
      @tower.release(shaft, @now)
    }
  }

  @deliver()
  @tick()
}

fn Run.tick_until(edit self, is_done: fn(Run) -> Bool) {
  limit = @now + 2h
  while not is_done(self) {
    expect @now < limit
    @tick()
  }
}

test "whatever happens, everyone gets to their floor" (steps: Steps, released: Shaft) {
  var run = Run(is_jostled: each(false, true))
  for step in steps { run.play(step) }
  run.play(:release(released))
  run.tick_until(now => now.model.is_empty())
}

test "whenever it shuts down, nobody is left aboard and each call is counted once" (steps: Steps) {
  var run = Run(is_jostled: each(false, true))
  for step in steps { run.play(step) }
  run.tower.shut_down(run.now)
  run.deliver()
  run.tick_until(now => now.tower.has_finished())
  expect run.model.is_empty()

  report = run.tower.wait_report()
  expect report.words().list().last_items(5) is ["all", picked_up, _, _, canceled]
    and picked_up.to_int() is some(served)
    and canceled.to_int() == run.model.tickets - served
}

test "a reserved car reaches the movers empty" (steps: Steps, shaft: Shaft, floor: Level) {
  var run = Run(is_jostled: each(false, true))
  for step in steps { run.play(step) }
  run.play(:reserve(shaft, floor))
  run.tick_until(now => now.tower.conditions()[shaft] is :ready)
  cab = run.model.cabs[shaft]
  expect cab.riders.is_empty() and cab.floor == floor and cab.is_held
}

test "a caller on a low floor isn't passed by for as long as a rush above lasts" {
  var run = Run(is_jostled: false)
  run.play(:call(8, 1, 6))
  run.play(:call(2, 1, 1))
  while run.model.waiting.any(person => person.from == 2) {
    expect run.now < 3m + 140s  // The calls of the first 3 minutes still have to be served.
    run.play(:call(8, 1, 3))
    run.play(:pass(6))
  }
}
