// What the tower's tests share. The tests are in tower_tests/, with a file for each subject.
import ./car { Activity, Kilograms, Mark }
import ./floors { Floor, Places }

pub const a = 0
pub const b = 1
pub const stuck_keypad = -1

// It wraps a Tower, since methods that are added to that here can't be shared with other files.
pub type TestTower { real: Tower }

// Its cars are offline until they report.
pub fn TestTower.new(car_count: Size, capacity: Capacity) -> TestTower {
  TestTower { real: Tower(car_count, capacity) }
}

pub fn TestTower.at(
  edit self,
  id: CarId,
  floor: Floor,
  activity: Activity,
  load: Kilograms = 0,
  now: Duration = 0s,
  mark: Mark? = none,
) {
  @real.observe(id, Report { floor, load, activity, mark }, now)
}

// Each call comes from a keypad of its own.
pub fn TestTower.key_in(edit self, from: Floor, to: Floor, now: Duration = 0s, places: Places = 1) {
  @real.call(@real.waiting.last_ticket, Trip { from, to, places }, now)
}

pub fn TestTower.press_stuck_key(edit self, to: Floor = 9) {
  @real.call(stuck_keypad, Trip { from: 3, to }, 0s)
}

// Returns the new notices in short, such as "1: A" if ticket 1 is to take the first car.
pub fn TestTower.said(edit self) -> Text {
  names = ["A", "B"]
  @real.take_notices()
    .map(notice => match notice {
      :take_car(call, id) => "{call.ticket}: {names[id]}"
      :wait(call) => "{call.ticket}: wait"
      :canceled(call) => "{call.ticket}: canceled"
      :command(id, :stop(floor, some(way), mark)) => "{names[id]} to {floor} {way.name}{tag(mark)}"
      :command(id, :stop(floor, none, mark)) => "{names[id]} to {floor}{tag(mark)}"
      :command(id, :idle) => "{names[id]} idle"
      :command(id, :hold) => "{names[id]} hold"
    })
    .join(", ")
}

pub fn tag(mark: Mark?) -> Text {
  if mark is some(number) { " #{number}" } else { "" }
}

// Returns the last row of the report, such as "all 1 2.0s 2.0s 0".
pub fn TestTower.totals(self) -> Text {
  report = @real.wait_report()
  (report.lines().last() else panic("it ends with its totals")).words().list().join(" ")
}

// Returns the size of each call that is still on the list.
pub fn TestTower.sizes_left(self) -> List<Places> {
  @real.waiting.requests.map(left => left.call.trip.places)
}

pub fn TestTower.car(self, id: CarId) -> Car { @real.cars[id] }
pub fn TestTower.requests(self) -> [Request] { @real.waiting.requests }
pub fn TestTower.last_ticket(self) -> Int { @real.waiting.last_ticket }

// These are the tower's own.
pub fn TestTower.lose_contact(edit self, ids: [CarId], now: Duration) {
  @real.lose_contact(ids, now)
}

pub fn TestTower.reserve(edit self, id: CarId, floor: Floor, now: Duration) {
  @real.reserve(id, floor, now)
}

pub fn TestTower.release(edit self, id: CarId, now: Duration) { @real.release(id, now) }
pub fn TestTower.lock(edit self, floor: Floor, now: Duration) { _ = @real.lock(floor, now) }
pub fn TestTower.unlock(edit self, floor: Floor, now: Duration) { _ = @real.unlock(floor, now) }
pub fn TestTower.shut_down(edit self, now: Duration) { @real.shut_down(now) }
pub fn TestTower.check_deadlines(edit self, now: Duration) { @real.check_deadlines(now) }
pub fn TestTower.next_deadline(self) -> Duration? { @real.next_deadline() }
pub fn TestTower.conditions(self) -> List<Condition> { @real.conditions() }
pub fn TestTower.has_finished(self) -> Bool { @real.has_finished() }

// Returns a tower that has a car resting at each of these floors. By default, each is for four.
pub fn tower_with(floors: [Floor], capacity: Capacity = 300) -> TestTower {
  var tower = TestTower(floors.size, capacity)
  for id, floor in floors { tower.at(id, floor, :closed) }
  _ = tower.said()
  tower
}

// Returns a tower whose car stands open at floor 3 with a rider for 9, and has just been asked to
// wait for a latecomer who is going to 6.
pub fn tower_with_latecomer() -> TestTower {
  var tower = tower_with([3])
  tower.key_in(3, 9)
  tower.at(a, 3, :open, 70)
  tower.key_in(3, 6, now: 4s)
  tower.check_deadlines(4s)
  expect tower.said() == "1: A, A to 3 up, A to 9, 2: A, A to 3 up"
  tower
}

// Returns a tower whose car for eight stands open at floor 6, where it has invited calls of these
// sizes for floor 2. It came with this load, and a rider for floor 1 if it has one.
pub fn tower_boarding(sizes: [Places], load: Kilograms, has_rider: Bool) -> TestTower {
  var tower = tower_with([9], 630)
  tower.key_in(9, if has_rider { 1 } else { 6 })
  for places in sizes { tower.key_in(6, 2, places: places) }
  tower.at(a, 9, :open)
  tower.at(a, 9, :moving(:down), load)
  tower.at(a, 6, :open, load)
  expect tower.requests().count(request => request.is_boarding(a)) == sizes.size
  _ = tower.said()
  tower
}
