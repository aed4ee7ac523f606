// What the tower's tests share. The tests are in tower_tests/, with a file for each subject.
import ./car { Activity, Kilograms, Mark }
import ./floors { Floor, Places }

pub const a = 0
pub const b = 1
pub const stuck_keypad = -1

// It wraps a Tower, since methods that are added to that here can't be shared with other files.
pub type TestTower { real: Tower }

// Its cars are offline until they report.
pub fn TestTower.new(car_count: Size, capacity: Capacity) -> TestTower {
  TestTower { real: Tower(car_count, capacity) }
}

pub fn TestTower.at(
  edit self,
  id: CarId,
  floor: Floor,
  activity: Activity,
  load: Kilograms = 0,
  now: Duration = 0s,
  mark: Mark? = none,
) {
  @real.observe(id, Report { floor, load, activity, mark }, now)
}

// Each call comes from a keypad of its own.
pub fn TestTower.key_in(edit self, from: Floor, to: Floor, now: Duration = 0s, places: Places = 1) {
  @real.call(@real.waiting.last_ticket, Trip { from, to, places }, now)
}

pub fn TestTower.press_stuck_key(edit self, to: Floor = 9) {
  @real.call(stuck_keypad, Trip { from: 3, to }, 0s)
}

// Returns the new notices in short, such as "1: A" if ticket 1 is to take the first car.
pub fn TestTower.said(edit self) -> Text {
  names = ["A", "B"]
  @real.take_notices()
    .map(notice => match notice {
      :take_car(call, id) => "{call.ticket}: {names[id]}"
      :wait(call) => "{call.ticket}: wait"
      :canceled(call) => "{call.ticket}: canceled"
      :command(id, :stop(floor, some(way), mark)) => "{names[id]} to {floor} {way.name}{tag(mark)}"
      :command(id, :stop(floor, none, mark)) => "{names[id]} to {floor}{tag(mark)}"
      :command(id, :idle) => "{names[id]} idle"
      :command(id, :hold) => "{names[id]} hold"
    })
    .join(", ")
}

pub fn tag(mark: Mark?) -> Text {
  if mark is some(number) { " #{number}" } else { "" }
}

// Returns the last row of the report, such as "all 1 2.0s 2.0s 0".
pub fn TestTower.totals(self) -> Text {
  report = @real.wait_report()
  (report.lines().last() else panic("it ends with its totals")).words().list().join(" ")
}

// Returns the size of each call that is still on the list.
pub fn TestTower.sizes_left(self) -> List<Places> {
  @real.waiting.requests.map(left => left.call.trip.places)
}

pub fn TestTower.car(self, id: CarId) -> Car { @real.cars[id] }
pub fn TestTower.requests(self) -> [Request] { @real.waiting.requests }
pub fn TestTower.last_ticket(self) -> Int { @real.waiting.last_ticket }

// These are the tower's own.
pub fn TestTower.lose_contact(edit self, ids: [CarId], now: Duration) {
  @real.lose_contact(ids, now)
}

pub fn TestTower.reserve(edit self, id: CarId, floor: Floor, now: Duration) {
  @real.reserve(id, floor, now)
}

pub fn TestTower.release(edit self, id: CarId, now: Duration) { @real.release(id, now) }
pub fn TestTower.lock(edit self, floor: Floor, now: Duration) { _ = @real.lock(floor, now) }
pub fn TestTower.unlock(edit self, floor: Floor, now: Duration) { _ = @real.unlock(floor, now) }
pub fn TestTower.shut_down(edit self, now: Duration) { @real.shut_down(now) }
pub fn TestTower.check_deadlines(edit self, now: Duration) { @real.check_deadlines(now) }
pub fn TestTower.next_deadline(self) -> Duration? { @real.next_deadline() }
pub fn TestTower.conditions(self) -> List<Condition> { @real.conditions() }
pub fn TestTower.has_finished(self) -> Bool { @real.has_finished() }

// Returns a tower that has a car resting at each of these floors. By default, each is for four.
pub fn tower_with(floors: [Floor], capacity: Capacity = 300) -> TestTower {
  var tower = TestTower(floors.size, capacity)
  for id, floor in floors { tower.at(id, floor, :closed) }
  _ = tower.said()
  tower
}

// Returns a tower whose car stands open at floor 3 with a rider for 9, and has just been asked to
// wait for a latecomer who is going to 6.
pub fn tower_with_latecomer() -> TestTower {
  var tower = tower_with([3])
  tower.key_in(3, 9)
  tower.at(a, 3, :open, 70)
  tower.key_in(3, 6, now: 4s)
  tower.check_deadlines(4s)
  expect tower.said() == "1: A, A to 3 up, A to 9, 2: A, A to 3 up"
  tower
}

// Returns a tower whose car for eight stands open at floor 6, where it has invited calls of these
// sizes for floor 2. It came with this load, and a rider for floor 1 if it has one.
pub fn tower_boarding(sizes: [Places], load: Kilograms, has_rider: Bool) -> TestTower {
  var tower = tower_with([9], 630)
  tower.key_in(9, if has_rider { 1 } else { 6 })
  for places in sizes { tower.key_in(6, 2, places: places) }
  tower.at(a, 9, :open)
  tower.at(a, 9, :moving(:down), load)
  tower.at(a, 6, :open, load)
  expect tower.requests().count(request => request.is_boarding(a)) == sizes.size
  _ = tower.said()
  tower
}

test "doors that are held for 30 seconds count as blocked until they close" {
  var tower = tower_with([1])
  tower.at(a, 1, :open)
  tower.key_in(3, 8, now: 5s)
  tower.at(a, 1, :open, 70, now: 20s)
  tower.check_deadlines(29s)
  expect tower.said() == "1: A, A to 3 up"
  tower.check_deadlines(30s)
  expect tower.said() == "1: wait, A idle"

  tower.at(a, 1, :blocked, now: 40s)
  tower.at(a, 1, :open, now: 41s)
  tower.check_deadlines(43s)
  expect tower.said() == "" and tower.next_deadline() is none
  tower.at(a, 1, :closed, now: 50s)
  expect tower.said() == "1: A, A to 3 up" and tower.next_deadline() == 80s
}

test "reopening the doors doesn't buy more time" {
  var tower = tower_with([1])
  tower.key_in(3, 8)
  tower.at(a, 1, :open, now: 5s)
  tower.at(a, 1, :closed, now: 15s)
  tower.at(a, 1, :open, now: 16s)
  expect tower.next_deadline() == 30s
}

test "a car that ignores a stop gets no calls until it moves" {
  var tower = tower_with([1, 20])
  tower.key_in(3, 8)
  tower.check_deadlines(30s)
  expect tower.said() == "1: A, A to 3 up, 1: B, A to 3, B to 3 up"
  tower.key_in(1, 8, now: 31s)
  expect tower.said() == "2: B, B to 1 up"
  tower.at(a, 1, :moving(:up), now: 32s)
  tower.key_in(2, 4, now: 32s)
  expect tower.said() == "A idle, 3: A, A to 2 up"
}

test "a new mark buys no more time, and a stalled car's stop gets one too" {
  var tower = tower_with([1])
  tower.key_in(3, 8)
  tower.at(a, 1, :open, now: 10s, mark: 1)
  tower.at(a, 1, :closed, now: 20s, mark: 2)
  tower.check_deadlines(30s)
  expect tower.said() == "1: A, A to 3 up, A to 3 up #1, A to 3 up #2, 1: wait, A to 3 #2"
  tower.at(a, 1, :closed, now: 31s, mark: 3)
  expect tower.said() == "A to 3 #3" and tower.conditions() == [:stalled]
}

test "a car doesn't stall while it's idle, or on a long run" {
  var tower = tower_with([1])
  tower.check_deadlines(24h)
  tower.key_in(90, 1, now: 24h)
  for floor in 2..90 {
    tower.check_deadlines(24h + 2s * floor)
    tower.at(a, floor, :moving(:up), now: 24h + 2s * floor)
  }

  expect tower.said() == "1: A, A to 90 down"
}

test "a reserved car delivers its riders, takes nobody else, and then waits for the movers" {
  var tower = tower_with([1])
  tower.key_in(1, 9)
  tower.key_in(9, 12)
  tower.at(a, 1, :open)
  tower.at(a, 1, :moving(:up), 70)
  _ = tower.said()

  tower.reserve(a, 4, 0s)
  tower.key_in(5, 9)
  expect tower.said() == "2: wait, A to 9, 3: wait"  // The stop at 9 is no longer for boarding.
  tower.at(a, 2, :moving(:up), 70, now: 2s)
  tower.check_deadlines(5s)
  tower.at(a, 9, :open, now: 16s)
  expect tower.said() == "A to 4" and tower.conditions() == [:reserved]
  tower.at(a, 4, :open, now: 30s)
  tower.check_deadlines(3h)
  expect tower.said() == "A hold" and tower.conditions() == [:ready]

  tower.release(a, 3h)
  expect tower.said() == "2: A, 3: A, A to 5 up"
}

test "someone who is stepping in as the car is reserved is served, whether or not they got in" {
  var tower = tower_with([1, 20])
  tower.key_in(1, 9)
  tower.at(a, 1, :open)
  _ = tower.said()
  tower.reserve(a, 1, 0s)
  expect tower.said() == "1: B, B to 1 up"
  expect tower.car(a).drop_offs == [9] and tower.conditions()[a] == :reserved
}

test "someone who got in just before the car was reserved is delivered before the movers' trip" {
  var tower = tower_with([3, 20])
  tower.key_in(3, 9)
  tower.reserve(a, 5, 1s)
  tower.at(a, 3, :open, 70, now: 2s)
  expect tower.said().ends_with("A to 9")
  tower.check_deadlines(10s)
  tower.at(a, 9, :open, now: 20s)
  expect tower.said() == "A to 5"
}

test "a car that is reserved again isn't turned around with the movers" {
  var tower = tower_with([4])
  tower.reserve(a, 9, 0s)
  tower.at(a, 5, :moving(:up), 290)
  tower.reserve(a, 1, 0s)
  expect tower.said() == "A to 9"
  tower.at(a, 9, :open)
  expect tower.said() == "A to 1"
}

test "a wait runs from the call until the doors open on the car that is finally taken" {
  var tower = tower_with([1, 20])
  tower.key_in(3, 9, now: 10s)
  tower.at(a, 3, :open, now: 14s)
  tower.at(a, 3, :blocked, now: 15s)
  tower.at(b, 3, :open, now: 50s)
  tower.at(b, 3, :open, 70, now: 52s)
  if each(true, false) { tower.at(b, 3, :closed, 70, now: 55s) }
  tower.at(b, 9, :open, now: 70s)
  expect tower.totals() == "all 1 40.0s 40.0s 0"
}

test "shutdown refuses new calls, cancels waiting ones, and delivers those who are stepping in" {
  var tower = tower_with([1])
  expect not tower.has_finished()
  tower.key_in(1, 9)
  tower.key_in(4, 9)
  tower.at(a, 1, :open, now: 2s)
  _ = tower.said()

  tower.shut_down(3s)
  expect tower.key_in(1, 9) fails :shutting_down
  expect tower.reserve(a, 4, 3s) fails :shutting_down
  expect tower.said() == "2: canceled, A to 9"
  tower.check_deadlines(6s)
  tower.at(a, 9, :closed, 70, now: 20s)
  expect not tower.has_finished()
  tower.at(a, 9, :open, 70, now: 21s)
  expect tower.has_finished() and tower.totals() == "all 1 2.0s 2.0s 1"
}

test "a party is aboard if the car gained 100 kg more than the others can have weighed" {
  var tower = tower_boarding([2, 3, 1], 100, has_rider: true)
  match each(0..4) {
    0 => {
      tower.at(a, 6, :blocked, 499)
      expect tower.sizes_left() == [2, 3, 1]
    }
    1 => {
      tower.at(a, 6, :blocked, 500)
      expect tower.sizes_left() == [2, 1]
    }
    2 => {
      tower.at(a, 6, :open, 600)
      expect tower.sizes_left() == [1]
    }
    else => {
      tower.at(a, 6, :open, 700)
      expect tower.sizes_left().is_empty()
    }
  }
}

test "a party is aboard if the car closes in service with 100 kg to spare for each place" {
  (load, activity, is_aboard) = each(
    (230, Activity.closed, true),
    (231, Activity.closed, false),
    (230, Activity.blocked, false),
  )
  var tower = tower_boarding([4], load, has_rider: true)
  tower.at(a, 6, activity, load)
  expect tower.sizes_left().is_empty() == is_aboard
}

test "a party is aboard if the guess covers it, unless the car had a rider from an earlier stop" {
  has_rider = each(false, true)
  (load, is_covered) = each((255, true), (256, false))
  var tower = tower_boarding([1, 4], 200, has_rider)
  tower.at(a, 6, :closed, load)
  expect tower.sizes_left().is_empty() == (is_covered and not has_rider)
}

test "a party's places count in its turn, whether or not it got in" {
  var tower = tower_boarding([4, 1], 0, has_rider: each(false, true))
  tower.at(a, 6, :blocked, 199)
  expect tower.sizes_left() == [4, 1]
}

test "a party that didn't get in leaves one stop on the car's list, and one that did its places" {
  var tower = tower_boarding([4], 100, has_rider: true)
  (load, floors) = each((199, "[1, 2]"), (200, "[1, 2, 2, 2, 2]"))
  tower.at(a, 6, :blocked, load)
  expect "{tower.car(a).drop_offs}" == floors
}

test "a car that is next heard of at its rider's floor had that rider when the party was boarding" {
  var tower = tower_boarding([4], 300, has_rider: true)
  tower.at(a, 2, :open, 300)
  expect tower.sizes_left() == [4]
}

test "a party that was turned away isn't its own earlier rider when the doors are free again" {
  var tower = tower_with([3], 630)
  tower.key_in(3, 9, places: 6)
  for activity in [Activity.open, :blocked, :open, :open] { tower.at(a, 3, activity, 40) }
  tower.at(a, 3, :closed, 40, now: 10s)
  expect tower.sizes_left().is_empty()
}

test "a latecomer's weight isn't taken for a party's, even if they keep their call" {
  var tower = tower_boarding([4], 200, has_rider: true)
  tower.key_in(6, 3, now: 4s)
  tower.at(a, 6, :closed, 300, now: 5s)
  expect tower.sizes_left() == [4, 1]
}

test "a party that comes late keeps its call and has its floor served, as any latecomer does" {
  var tower = tower_boarding([1], 0, has_rider: true)
  tower.key_in(6, 3, now: 4s, places: 4)
  (closed_at, floors) = each((7s, "[1, 2, 3]"), (7s + 1us, "[1, 2, 3, 3, 3, 3]"))
  tower.at(a, 6, :closed, 350, now: closed_at)
  expect "{tower.car(a).drop_offs}" == floors
  expect tower.sizes_left().is_empty() == (closed_at > 7s)
}

test "a party that comes late isn't taken to be aboard because of an earlier party's weight" {
  var tower = tower_boarding([2], 0, has_rider: true)
  tower.at(a, 6, :open, 400)
  tower.key_in(6, 3, now: 4s, places: 2)
  tower.at(a, 6, :blocked, 400, now: 5s)
  expect tower.requests().map(left => left.call.ticket).has(3)
}

test "however a car loses a party, it serves its floor if it then opens for it" {
  var tower = tower_with([2], 630)
  tower.key_in(3, 9, places: 4)
  match each(0..3) {
    0 => tower.lose_contact([a], 0s)
    1 => tower.reserve(a, 1, 0s)
    else => tower.shut_down(0s)
  }

  tower.at(a, 3, :blocked, 280, now: 1s)
  expect tower.car(a).drop_offs == [9] and not tower.has_finished()
}

test "a car has a place for each 75 kg to spare, and for each of its riders" {
  (load, answer) = each((180, "1: A, A to 3 up"), (181, "1: wait"))
  var tower = tower_with([1], 630)
  tower.at(a, 1, :closed, load)
  tower.key_in(3, 9, places: 6)
  expect tower.said() == "A to 1, {answer}"

  // Its two riders get out before the party's floor.
  tower = tower_with([1], 630)
  tower.key_in(1, 2, places: 2)
  tower.at(a, 1, :open)
  tower.at(a, 1, :closed, load + 150)
  tower.key_in(3, 9, places: 6)
  expect tower.said().ends_with("2: A") == (load == 180)
}

test "light riders give a car no more than a place for each 75 kg of capacity" {
  var tower = tower_with([1], 630)
  tower.key_in(1, 9, places: 3)
  tower.at(a, 1, :open)
  tower.at(a, 1, :closed, 60)
  _ = tower.said()
  for places in [6, 5] { tower.key_in(3, 9, places: places) }
  expect tower.said() == "2: wait, 3: A, A to 3 up"
}

test "a rider is in a party's way until the car has passed its floor" {
  (from, to, way) = each((5, 9, Activity.moving(:up)), (5, 1, Activity.moving(:down)))
  step = (to - from).sign()
  var tower = tower_with([from], 630)
  tower.key_in(from, to, places: 6)
  tower.at(a, from, :open)
  tower.at(a, from + step, way, 420)
  _ = tower.said()
  tower.key_in(from + step, to, places: 3)
  expect tower.said() == "2: wait"
  tower.at(a, from + 2 * step, way, 420)
  expect tower.said() == "2: A"
}

test "a party keeps its places until it has been picked up" {
  var tower = tower_with([1], 630)
  tower.at(a, 1, :closed, 300)
  tower.key_in(3, 9, places: 4)
  tower.key_in(3, 9)
  expect tower.said() == "A to 1, 1: A, A to 3 up, 2: wait"

  // Its weight doesn't show at first. It then turns out to be light.
  tower.at(a, 3, :open, 300)
  tower.at(a, 3, :open, 450)
  expect tower.said() == "A to 9"
  tower.at(a, 3, :closed, 450)
  expect tower.said() == "2: A"
}

test "someone who is about to step in doesn't add a place to their car" {
  var tower = tower_with([1], 630)
  tower.at(a, 1, :closed, 255)
  tower.key_in(1, 9)
  tower.key_in(5, 9, places: 4)
  tower.at(a, 1, :open, 255)
  _ = tower.said()
  tower.key_in(1, 9)
  tower.key_in(7, 9, places: 2)
  expect tower.said() == "3: wait, 4: wait"
}

test "a party keeps a car that has become too heavy for it, which takes nobody in its way" {
  var tower = tower_with([1], 630)
  tower.key_in(3, 9, places: 6)
  _ = tower.said()
  tower.at(a, 1, :closed, 400)
  tower.key_in(2, 9)
  tower.key_in(4, 9)
  expect tower.said() == "2: wait, 3: A"
}

test "the stop that is kept for a party that didn't get in isn't a place for it" {
  var tower = tower_with([1], 630)
  tower.key_in(3, 9, places: 6)
  tower.at(a, 2, :moving(:up), 200)
  tower.at(a, 3, :open, 200)
  _ = tower.said()
  tower.at(a, 3, :closed, 200)
  tower.at(a, 4, :moving(:up), 200)
  tower.at(a, 9, :open, 200)
  expect tower.said() == "1: wait, A idle"
}

test "the stop that is kept for a party that didn't get in isn't in its own way" {
  var tower = tower_boarding([6], 200, has_rider: true)
  tower.at(a, 6, :blocked, 70)
  tower.at(a, 6, :closed, 70)
  tower.key_in(7, 1)
  tower.key_in(7, 1)
  expect tower.said() == "2: wait, 2: A, 3: A, 4: wait"
}

test "turning one caller away frees only their place" {
  var tower = tower_with([9], 630)
  tower.key_in(9, 1, places: 4)
  tower.at(a, 9, :open)
  tower.at(a, 9, :moving(:down), 120)
  tower.key_in(6, 1)
  for activity in [Activity.open, :blocked, :closed] { tower.at(a, 6, activity, 120) }
  _ = tower.said()
  tower.key_in(4, 1, places: 5)
  expect tower.said() == "3: wait"
}

test "whoever may have got in during a silence counts as a rider from an earlier stop" {
  var tower = tower_with([1, 1], 630)
  tower.at(b, 1, :blocked)
  tower.key_in(2, 9)
  tower.lose_contact([a], 0s)
  tower.at(b, 1, :closed)
  tower.key_in(5, 12, places: 6)
  tower.at(b, 1, :blocked)
  tower.at(a, 5, :open, 70, now: 20s)
  tower.at(a, 5, :closed, 70, now: 30s)
  expect tower.sizes_left() == [1, 6]
}
