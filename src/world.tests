// A model of a building's cars and residents, written from README.md. It shares no code with the
// dispatcher and hears only its lines, but it knows who is really aboard, so it can check the
// rules.

pub const tick_length = 2s

// It may be a party, which moves as one.
pub data Person {
  ticket: Int,
  from: Int,
  to: Int,
  places: Int,
  called_at: Duration,
  kg_each: Int? = none,  // if it doesn't go by their ticket
  car: Text? = none,
  answered_at: Duration = 0s,
  is_unnoticed: Bool = false,     // whether the dispatcher has treated them as waiting while aboard
  was_crowded_out: Bool = false,  // whether a party has found no room since its last answer
}

pub fn Person.kg(self) -> Int {
  if @kg_each is some(kg) { return @places * kg }
  if @places > 1 { return @places * [75, 100, 60, 75, 20, 85, 70][@ticket % 7] }
  [100, 100, 100, 45, 70, 85, 60][@ticket % 7]
}

fn Person.way(self) -> Str {
  if @to > @from { "up" } else { "down" }
}

pub data Cab {
  name: Text,
  capacity_kg: Int,
  floor: Int,
  motion: Int = 0,  // floors per tick
  last_motion: Int = 0,
  open_ticks: Int = 0,  // how much longer its doors stay open
  is_blocked: Bool = false,
  is_reopened: Bool = false,  // whether someone has just pressed its door button
  stuck_ticks: Int = 0,
  reserved_at: Duration? = none,  // when its callers hear that it's reserved
  is_held: Bool = false,
  mark: Int? = none,  // if it gives marks
  stop: Int? = none,
  stop_mark: Int? = none,
  was_cut_off: Bool = false,     // whether it has been out of touch since its mark last changed
  finishes_stops: Bool = false,  // whether it opens on arrival even if it gets a new command first
  owed_lantern: Text? = none,    // what it will show at that stop
  next_lantern: Text = "",
  lantern: Text = "",
  shown_here: Set<Text> = Set(),    // the directions that it has shown since it came to this floor
  unshown: List<(Int, Text)> = [],  // those that it has been sent for each floor, and not shown
  came_from: Int? = none,
  left_unshown: List<(Int, Text)> = [],  // those for that floor, as it left
  riders: List<Person> = [],
  line: List<Int> = [],       // the tickets of those who are at its open doors
  owes_answer: Bool = false,  // whether it has to say again that it's open
  is_jostled: Bool = false,   // whether the last of them push in first
  is_brisk: Bool = false,     // whether they step in as soon as the doors open
  is_cautious: Bool = false,  // whether they stop at someone who would overload it
  is_prompt: Bool = false,    // whether it opens as it arrives, and they step in as it leaves
}

fn Cab.load(self) -> Int { @riders.sum(rider => rider.kg()) }
fn Cab.is_full(self) -> Bool { @load() + 75 > @capacity_kg }

pub fn Cab.takes_passengers(self) -> Bool {
  not @is_blocked and @reserved_at is none and not @is_full()
}

pub fn Cab.report(self) -> Text {
  doors = if @is_blocked { "blocked" } else if @open_ticks > 0 { "open" } else { "closed" }
  line = "{@name} at {@floor} load {@load()} {["down", doors, "up"][@motion + 1]}"
  if @mark is some(mark) { "{line} mark {mark}" } else { line }
}

// Its marks aren't in order, since only a change means anything.
fn Cab.change_mark(edit self) {
  if @mark is some(mark) { @mark = (mark + 1_000_000_007) % (1 << 31) }
  @was_cut_off = false
}

pub fn Cab.has_stale_stop(self) -> Bool {
  @motion == 0 and @stop is some(floor) and floor != @floor and @stop_mark != @mark
}

pub fn Cab.has_no_stop_left(self) -> Bool {
  @motion == 0 and @open_ticks == 0 and @stop is none and @owed_lantern is none
}

fn Cab.obey(edit self, words: [Str]) {
  mark = if words.last_items(2) is ["mark", word] { number(word) } else { none }
  command = if mark is none { words } else { words[..words.size - 2] }
  expect (mark is not none) == (@mark is not none and command[0] == "stop")
  stop = command.get(1).map(word => number(word))
  if stop is some(floor) and @motion != 0 and (floor - @floor) * @motion <= 0 { return }
  if @finishes_stops and @stop == @floor and @motion == 0 { @owed_lantern = @next_lantern }
  if stop == @floor { @owed_lantern = none }
  @stop = stop
  @stop_mark = mark
  @next_lantern = command.get(2) else ""
  @is_held = command[0] == "hold"
  if @stop == @floor and @open_ticks > 0 {
    @open()
    @owes_answer = true
  }
}

fn Cab.tick(edit self, edit waiting: List<Person>) {
  is_reopened = replace(edit @is_reopened, false)
  if @stuck_ticks > 0 {
    @stuck_ticks -= 1
  } else if @motion != 0 {
    @move()
    if @is_prompt and @stop == @floor { @open() }
  } else if @stop == @floor {
    @open()
    if @is_brisk and not @is_blocked { @let_in(edit waiting) }
  } else if @open_ticks > 0 {
    if not @is_blocked and (@open_ticks == 1 or not @is_prompt) { @let_in(edit waiting) }
    if @open_ticks > 1 or not @is_held { @open_ticks -= 1 }
    if @open_ticks <= 1 { @is_blocked = false }
    if @is_prompt and @open_ticks == 0 { @set_off() }
  } else if @owed_lantern.take() is some(lantern) {
    @open_before_leaving(lantern, ticks: 2)
  } else if is_reopened {
    @open_before_leaving("", ticks: 3)
  } else {
    @set_off()
  }
}

fn Cab.set_off(edit self) {
  floor = @stop else return
  if @has_stale_stop() { return }
  @motion = (floor - @floor).sign()
  if @mark is not none { @check_direction() }
  @shown_here.clear()
  @came_from = @floor
  @left_unshown = @unshown.filter(((at, _)) => at == @floor)
  @unshown.retain(((at, _)) => at != @floor)
}

// If it has shown just one direction, it takes those who got in that way. It needn't if it has
// missed a command to show the other, here or at its last stop, since people may have got in for
// both.
fn Cab.check_direction(self) {
  if @shown_here.size != 1 or @riders.any(rider => rider.from != @floor) { return }
  for rider in @riders {
    may_have_both = (@unshown + @left_unshown).any(
      ((floor, way)) => way != rider.way() and (floor == @floor or floor == @came_from)
    )
    expect may_have_both or (rider.to - @floor) * @motion > 0
  }
}

// Checks what it would do if it never heard another command.
fn Cab.try_alone(self) {
  var alone = Cab { ..self, was_cut_off: true }, nobody = List<Person>()
  while alone.motion != 0 or (alone.stop is not none and not alone.has_stale_stop()) {
    alone.tick(edit nobody)
  }
}

fn Cab.move(edit self) {
  for rider in @riders {
    expect rider.to != @floor or @was_cut_off  // A latecomer's stop may never have reached it.
    if (rider.to - @floor) * @last_motion > 0 { expect @motion == @last_motion }
  }

  @floor += @motion
  @last_motion = @motion
  if @stop is none or @stop == @floor {
    @motion = 0
    @change_mark()
  }
}

fn Cab.open(edit self) {
  @stop = none
  if not @next_lantern.is_empty() or @open_ticks == 0 { @show(@next_lantern) }
  if @open_ticks == 0 { @change_mark() }
  @open_ticks = max(@open_ticks, 2)
  @riders.retain(rider => rider.to != @floor)
}

fn Cab.open_before_leaving(edit self, lantern: Str, ticks: Int) {
  @show(lantern)
  @change_mark()
  @open_ticks = ticks
  @riders.retain(rider => rider.to != @floor)
}

fn Cab.show(edit self, lantern: Str) {
  @lantern = lantern
  if not lantern.is_empty() { @shown_here.add(lantern) }
  @unshown.retain(((floor, way)) => floor != @floor or way != lantern)
}

pub fn Cab.line_up(edit self, waiting: [Person]) {
  invited = waiting.filter(person => @invites(person)).map(person => person.ticket)
  @line.retain(ticket => invited.has(ticket))
  for ticket in invited { _ = @line.push_unique(ticket) }
}

fn Cab.let_in(edit self, edit waiting: List<Person>) {
  @line_up(waiting)
  for ticket in if @is_jostled { @line.reversed() } else { @line } {
    if @is_full() { return }
    edit next = waiting.first_where(person => person.ticket == ticket) else panic("they're in line")
    if next.places > 1 and @load() + next.kg() > @capacity_kg {
      next.was_crowded_out = true
      continue
    }

    if @is_cautious and not @riders.is_empty() and @load() + next.kg() > @capacity_kg { return }
    @riders.push(next)
    waiting.retain(person => person.ticket != ticket)
  }
}

// Returns whether it never showed this caller's direction, and has someone who got in there for the
// other.
pub fn Cab.has_mistaken(self, caller: Person) -> Bool {
  (@unshown + @left_unshown).any(((floor, way)) => floor == caller.from and way == caller.way())
    and @riders.any(rider => rider.from == caller.from and rider.way() != caller.way())
}

fn Cab.invites(self, person: Person) -> Bool {
  @open_ticks > 0 and person.car == @name and person.from == @floor and person.way() == @lantern
}

pub data World {
  lowest_floor: Int,
  top_floor: Int,
  cabs: List<Cab>,
  waiting: List<Person> = [],
  kg_each: Int? = none,  // if everyone weighs the same
  tickets: Int = 0,
  people: Int = 0,
  now: Duration = 0s,
}

// Lets one car and the people at its doors act, and returns the car's report.
pub fn World.tick(edit self, car: Size) -> Text {
  callers = @waiting.size
  @cabs[car].tick(edit @waiting)
  if @cabs[car].reserved_at is some(time) and @now > time { expect @waiting.size == callers }
  @cabs[car].line_up(@waiting)
  expect @lowest_floor <= @cabs[car].floor <= @top_floor
  @cabs[car].report()
}

pub fn World.hear(edit self, line: Str) {
  words = line.words().list()
  if words is ["ticket", ticket, "from", from, "to", to, ..] {
    places = if words[6..] is ["for", size, ..] { number(size) } else { 1 }
    caller = Person {
      ticket: number(ticket),
      from: number(from),
      to: number(to),
      places,
      called_at: @now,
      kg_each: @kg_each,
    }

    @answer(caller, words[if places > 1 { 8 } else { 6 }..])
  } else {
    edit cab = @cabs.first_where(each => each.name == words[0]) else panic("unexpected: {line}")
    cab.obey(words[1..])
    if cab.mark is not none { cab.try_alone() }
  }
}

fn World.answer(edit self, caller: Person, answer: [Str]) {
  if caller.ticket > @tickets {
    @tickets = caller.ticket
    @people += caller.places
    @waiting.push(caller)
  }

  // Someone who is already aboard doesn't see the keypad.
  for edit cab in @cabs {
    for edit rider in cab.riders {
      if rider.ticket == caller.ticket { rider.is_unnoticed = true }
    }
  }

  at = @waiting.find_where(person => person.ticket == caller.ticket) else return
  expect @waiting[at].places == caller.places
  @waiting[at].was_crowded_out = false
  @waiting[at].answered_at = @now
  match answer {
    ["take", car] => {
      expect not @is_overtaking(@waiting[at], car)
      @waiting[at].car = car
    }
    ["wait"] => @waiting[at].car = none
    ["canceled"] => _ = @waiting.remove(at)
    else => panic("unexpected: {answer}")
  }
}

// Returns whether this car has yet to reach someone who called over 3 minutes earlier.
fn World.is_overtaking(self, caller: Person, car: Str) -> Bool {
  cab = @cabs.first_where(each => each.name == car) else panic("no such car: {car}")
  @waiting.any(
    other => other.car == car
      and other.from != cab.floor
      and caller.called_at - other.called_at > 3m
  )
}

pub fn World.is_empty(self) -> Bool {
  @waiting.is_empty() and @cabs.all(cab => cab.riders.is_empty())
}

fn number(word: Str) -> Int { word.to_int() else panic("not a number: {word}") }
