// The lines that the dispatcher reads and writes. README.md describes them.
import ./boarding { heavy_person_kg }
import ./building { Building }
import ./car { Activity, Command, Condition, Kilograms, Mark, Report }
import ./floors { Floor, Places, Trip }
import ./outbox { Notice }
import ./waiting { Call, CarId }

const min_load = -2_147_483_647  // An empty car's scale may drift below zero.

pub table BadLine | message: Str {
  not_a_call      | "expected: call FROM TO"
  not_a_report    | "expected: CAR at FLOOR load KG up|down|closed|open|blocked"
  not_an_order    | "expected: reserve CAR FLOOR, release CAR, lock FLOOR, unlock FLOOR or status"
  no_such_floor   | "no such floor"
  no_such_car     | "no such car"
  same_floor      | "you are already on that floor"
  bad_load        | "the load has to be a whole number of kilograms"
  bad_mark        | "the mark has to be a whole number"
}

pub data BadPartySize { max_places: Int }

// What the building's office can ask for.
pub type Order = reserve(CarId, Floor) | release(CarId) | lock(Floor) | unlock(Floor) | status

pub fn parse_call(building: Building, line: Str) -> Trip {
  words = line.words().list()
  ["call", first, second, ..] = words else fail BadLine.not_a_call
  size: Str = match words[3..] {
    [] => "1"
    ["for", word] => word
    else => fail BadLine.not_a_call
  }

  from = parse_floor(building, first)
  to = parse_floor(building, second)
  if from == to { fail BadLine.same_floor }
  Trip { from, to, places: parse_places(building, size) }
}

pub fn parse_report(building: Building, line: Str) -> (CarId, Report) {
  words = line.words().list()
  [name, "at", floor, "load", load, activity, ..] = words else fail BadLine.not_a_report
  mark = match words[6..] {
    [] => none
    ["mark", word] => parse_mark(word)
    else => fail BadLine.not_a_report
  }

  report = Report {
    floor: parse_floor(building, floor),
    load: parse_load(load) else fail BadLine.bad_load,
    activity: parse_activity(activity) else fail BadLine.not_a_report,
    mark,
  }

  (parse_car(building, name), report)
}

pub fn parse_order(building: Building, line: Str) -> Order {
  match line.words().list() {
    ["reserve", name, floor] => :reserve(parse_car(building, name), parse_floor(building, floor))
    ["release", name] => :release(parse_car(building, name))
    ["lock", floor] => :lock(parse_floor(building, floor))
    ["unlock", floor] => :unlock(parse_floor(building, floor))
    ["status"] => :status
    else => fail BadLine.not_an_order
  }
}

fn parse_floor(building: Building, word: Str) -> Floor {
  claim if succeeds { building.lowest_floor <= result <= building.top_floor }

  floor = word.to_int() else fail BadLine.no_such_floor
  if floor < building.lowest_floor or floor > building.top_floor { fail BadLine.no_such_floor }
  floor
}

fn parse_places(building: Building, word: Str) -> Places {
  // One place is always allowed, and otherwise there's one for each whole 100 kg of capacity.
  claim match word.to_int() {
    some(n) if n == 1 or 100 <= n * 100 <= building.capacity => succeeds and result == n
    else => fails
  }

  max_places = max(building.capacity / heavy_person_kg, 1)
  places = word.to_int() else fail BadPartySize { max_places }
  if places < 1 or places > max_places { fail BadPartySize { max_places } }
  places
}

fn parse_car(building: Building, word: Str) -> CarId {
  building.car_names.find_where(name => name == word) else fail BadLine.no_such_car
}

fn parse_load(word: Str) -> Kilograms? {
  // Every reading within the limit is accepted, and one below zero counts as 0 kg.
  claim match word.to_int() {
    some(kg) if 0 <= kg <= 2_147_483_647 => result == kg
    some(kg) if -2_147_483_647 <= kg < 0 => result == 0
    else => result is none
  }

  kg = try word.to_int()
  if min_load <= kg < 0 { 0 } else { Kilograms.of(kg) }
}

fn parse_mark(word: Str) -> Mark {
  number = word.to_int() else fail BadLine.bad_mark
  Mark.of(number) else fail BadLine.bad_mark
}

table parse_activity(word: Str) -> Activity? {
  "up"      => :moving(:up)
  "down"    => :moving(:down)
  "closed"  => :closed
  "open"    => :open
  "blocked" => :blocked
  else      => none
}

pub fn notice_line(building: Building, notice: Notice) -> Text {
  match notice {
    :take_car(call, id) => "{call_text(call)} take {building.car_names[id]}"
    :wait(call) => "{call_text(call)} wait"
    :canceled(call) => "{call_text(call)} canceled"
    :command(id, command) => "{building.car_names[id]} {command_text(command)}"
  }
}

pub fn condition_line(building: Building, id: CarId, condition: Condition) -> Text {
  "{building.car_names[id]} is {condition.name.replace("_", " ")}"
}

pub fn locked_line(floor: Floor) -> Text { "floor {floor} is locked" }
pub fn unlocked_line(floor: Floor) -> Text { "floor {floor} is unlocked" }

fn call_text(call: Call) -> Text {
  var text = "ticket {call.ticket} from {call.trip.from} to {call.trip.to}"
  if call.trip.is_party() { text.add(" for {call.trip.places}") }
  text
}

fn command_text(command: Command) -> Text {
  match command {
    :stop(floor, boarding, mark) => {
      var text = "stop {floor}"
      if boarding is some(way) { text.add(" {way.name}") }
      if mark is some(number) { text.add(" mark {number}") }
      text
    }
    :idle => "idle"
    :hold => "hold"
  }
}
