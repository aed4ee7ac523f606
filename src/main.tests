// These tests run the real main on a simulated machine, and connect to it as its devices do.
import net
import streams
import tasks
import unix
import server/scenarios { HostProcess, run_command, start_command, wait }
import ./world { Cab, World }

const small_car_kg = 300  // A few callers are enough to crowd it.
const keypad_port = 7001
const car_port = 7002
const office_port = 7003
const addresses = "--keypads 127.0.0.1:7001 --cars 127.0.0.1:7002 --office 127.0.0.1:7003"

// Starts the program with floors 1 to 20. Its cars take 630 kg, unless the options say otherwise.
fn with_dispatcher(options: Str, scene: fn(HostProcess)) {
  scenarios.run(main, autostart: false, () => {
    process = start_command("--top-floor 20 {addresses} {options}")
    wait(1s)
    scene(process)
    process.signal(:kill)
  })
}

type Device { socket: net.Conn, reader: streams.LineReader }

fn Device.new(port: net.Port) -> Device {
  socket = net.connect("127.0.0.1", port) catch e { panic("can't connect: {e}") }
  Device { socket, reader: streams.LineReader.new(1024) }
}

fn Device.write(self, bytes: [u8]) { expect @socket.add(bytes) succeeds }

// Returns the next line, or none if there's none in that time.
fn Device.hear(edit self, within: Duration = 1s) -> Text? {
  has_line = tasks.limit_waits(within, () => @socket.next_line(edit @reader)) catch _ { false }
  if has_line { @reader.line().utf8_lossy() } else { none }
}

fn Device.ask(edit self, line: Str) -> Text? {
  @write("{line}\n")
  @hear()
}

// Checks that it hears these lines, and no more.
fn Device.expect_lines(edit self, lines: [Str]) {
  for line in lines { expect @hear() == line }
  expect @hear() is none
}

fn Device.expect_reply(edit self, line: Str, reply: [Str]) {
  @write("{line}\n")
  @expect_lines(reply)
}

// Makes each call, and checks how its answer ends.
fn Device.expect_answers(edit self, calls: [(Str, Str)]) {
  for (call, ending) in calls {
    expect @ask("call {call}") is some(answer) and answer.ends_with(" {ending}")
  }
}

// Sends these lines, and returns the last that it hears within a moment.
fn Device.last_reply(edit self, lines: [Text]) -> Text? {
  var last: Text? = none
  for line in lines { @write("{line}\n") }
  while @hear(within: 10ms) is some(line) { last = line }
  last
}

fn resting_car(name: Str, floor: Int) -> Device {
  var device = Device(car_port)
  expect device.ask("{name} at {floor} load 0 closed") == "{name} idle"
  device
}

fn lock_floor(floor: Int) {
  var office = Device(office_port)
  expect office.ask("lock {floor}") == "ok" and office.hear() == "floor {floor} is locked"
}

// Shuts the dispatcher down, and returns the words in the first floor's row of its report.
fn first_row(process: HostProcess) -> List<Text> {
  process.signal(:term)
  expect process.wait_for_exit(5s) == 0
  report = process.stdout()
  report.lines()[1].words().map(word => "{word}")
}

test "a resident is told which car to take, and again when its door is blocked" with scenarios {
  with_dispatcher("A B", _ => {
    var a = resting_car("A", 1), b = resting_car("B", 20), keypad = Device(keypad_port)
    var bystander = Device(keypad_port)
    expect keypad.ask("call 3 12") == "ticket 1 from 3 to 12 take A"
    expect a.hear() == "A stop 3 up"

    expect a.ask("A at 1 load 0 blocked") == "A idle"
    expect keypad.hear() == "ticket 1 from 3 to 12 take B"
    expect b.hear() == "B stop 3 up"
    expect b.ask("B at 3 load 0 open") == "B stop 12"
    expect b.ask("B at 12 load 70 open") == "B idle"
    expect bystander.hear() is none
  })
}

test "each of five cars and keypads hears its own lines, and no others" with scenarios {
  names = ["A", "B", "C", "D", "E"]
  with_dispatcher(names.join(" "), _ => {
    var cars = List<Device>(), keypads = List<Device>()
    for id, name in names {
      cars.push(resting_car(name, 4 * id + 1))
      keypads.push(Device(keypad_port))
    }

    for id, name in names {
      from = 4 * id + 2
      expect keypads[id].ask("call {from} {from + 1}")
        == "ticket {id + 1} from {from} to {from + 1} take {name}"
      expect cars[id].hear() == "{name} stop {from} up"
    }

    for id in 0..names.size {
      expect cars[id].hear() is none and keypads[id].hear() is none
    }
  })
}

test "a car that falls silent loses its callers" with scenarios {
  with_dispatcher("A B", _ => {
    var a = resting_car("A", 1), b = resting_car("B", 20), keypad = Device(keypad_port)
    expect keypad.ask("call 3 12") == "ticket 1 from 3 to 12 take A"
    expect keypad.hear(within: 29s) is none
    expect keypad.hear(within: 2s) == "ticket 1 from 3 to 12 take B"
    expect a.hear() == "A stop 3 up" and b.hear() == "B stop 3 up"
  })
}

test "a call waits while its only car is disconnected" with scenarios {
  with_dispatcher("A B", _ => {
    var a = resting_car("A", 1), keypad = Device(keypad_port)
    expect keypad.ask("call 3 12") == "ticket 1 from 3 to 12 take A"
    a = Device(car_port)
    expect keypad.hear() == "ticket 1 from 3 to 12 wait"
    expect a.ask("A at 2 load 0 closed") == "A stop 3 up"
    expect keypad.hear() == "ticket 1 from 3 to 12 take A"
  })
}

test "cars can share a connection, and go offline together" with scenarios {
  with_dispatcher("A B", _ => {
    var gateway = resting_car("A", 1), keypad = Device(keypad_port)
    expect gateway.ask("B at 20 load 0 closed") == "B idle"
    expect keypad.ask("call 3 12") == "ticket 1 from 3 to 12 take A"
    Net.close(gateway.socket)
    keypad.expect_lines(["ticket 1 from 3 to 12 wait"])
  })
}

test "a car that drops out with another gains no rider, so a shutdown ends" with scenarios {
  is_back = each(false, true)
  with_dispatcher("A B", process => {
    var cars = Device(car_port), keypad = Device(keypad_port)
    expect cars.ask("A at 9 load 0 closed mark 1") == "A idle"
    keypad.expect_answers([("1 5", "take A")])
    expect cars.last_reply(["A at 9 load 0 down mark 1", "B at 1 load 0 open mark 1"]) == "B idle"
    cars = Device(car_port)
    keypad.expect_lines(["ticket 1 from 1 to 5 wait"])

    process.signal(:term)
    expect keypad.hear() == "ticket 1 from 1 to 5 canceled"
    if is_back { expect cars.ask("B at 1 load 0 closed mark 1") == "B idle" }
    expect process.wait_for_exit(29s) is none
    expect process.wait_for_exit(5s) == 1
  })
}

type Gateway = Int where 0 <= it < 3
type Landing = Int where 1 <= it <= 4

data Berth { gateway: Gateway, floor: Landing }

type Berths = List<Berth> where 2 <= it.size <= 5
type Landings = List<Landing> where 1 <= it.size <= 6

test "no call is given to a car whose connection has closed, whichever cars go with it" (
  berths: Berths,
  callers: Landings,
  is_lost: [Bool; 3],
  is_half_closed: Bool,
) with scenarios {
  names = ["A", "B", "C", "D", "E"].first_items(berths.size)
  with_dispatcher("--capacity {small_car_kg} {names.join(" ")}", _ => {
    var gateways = List.filled_by(3, _ => Device(car_port)), keypad = Device(keypad_port)
    for id, berth in berths {
      _ = gateways[berth.gateway].last_reply(["{names[id]} at {berth.floor} load 0 open"])
    }

    _ = keypad.last_reply(callers.map(floor => "call {floor} 9"))
    for gateway, device in gateways {
      if not is_lost[gateway] { continue }
      if is_half_closed { Net.shutdown(device.socket) } else { Net.close(device.socket) }
    }

    wait(1ms)
    keypad.write("call 1 12\n")
    while keypad.hear() is some(answer) {
      for id, berth in berths {
        expect not (is_lost[berth.gateway] and answer.ends_with("take {names[id]}"))
      }
    }
  })
}

test "a car's new connection replaces one that is still open" with scenarios {
  with_dispatcher("A B", _ => {
    var stale = resting_car("A", 1), fresh = Device(car_port), keypad = Device(keypad_port)
    expect keypad.ask("call 3 12") == "ticket 1 from 3 to 12 take A"
    expect stale.hear() == "A stop 3 up"
    expect fresh.ask("A at 1 load 0 closed") == "A stop 3 up"
    expect stale.ask("A at 9 load 0 closed") == "refused: that car has a newer connection"
    Net.close(stale.socket)
    expect fresh.ask("A at 3 load 0 open") == "A stop 12"
  })
}

test "the office reserves a car, hears when it's ready, and releases it" with scenarios {
  with_dispatcher("A B", _ => {
    var a = resting_car("A", 1), keypad = Device(keypad_port), office = Device(office_port)
    expect office.ask("status") == "A is in service"
    expect office.hear() == "B is offline" and office.hear() == "ok"

    expect office.ask("reserve A 7") == "ok" and office.hear() == "A is reserved"
    expect a.hear() == "A stop 7"
    expect keypad.ask("call 3 12") == "ticket 1 from 3 to 12 wait"
    expect a.ask("A at 7 load 0 open") == "A hold" and office.hear() == "A is ready"

    expect office.ask("release A") == "ok" and office.hear() == "A is in service"
    expect keypad.hear() == "ticket 1 from 3 to 12 take A" and a.hear() == "A stop 3 up"
  })
}

test "a stop that a car has passed bears its old mark, and can't turn it around" with scenarios {
  with_dispatcher("A", _ => {
    var a = Device(car_port), keypad = Device(keypad_port)
    expect a.ask("A at 1 load 0 closed mark 0") == "A idle"
    keypad.write("call 1 12\n")
    expect a.hear() == "A stop 1 up mark 0"
    expect a.ask("A at 1 load 0 open mark 1") == "A stop 12 mark 1"
    expect a.ask("A at 1 load 70 up mark 1") is none
    keypad.write("call 6 9\n")
    expect a.hear() == "A stop 6 up mark 1"
    expect a.ask("A at 4 load 70 up mark 1") is none
    keypad.write("call 5 8\n")
    expect a.hear() == "A stop 5 up mark 1"

    // It hears that at rest at 6, where its mark is 2.
    a = Device(car_port)
    wait(10s)
    expect a.ask("A at 6 load 70 closed mark 2") == "A stop 6 up mark 2"
  })
}

test "a car whose connection died unnoticed doesn't turn around with a caller" with scenarios {
  silence = each(10s, 1h)
  with_dispatcher("A", _ => {
    var dead = Device(car_port), keypad = Device(keypad_port), office = Device(office_port)
    expect dead.ask("A at 2 load 0 closed mark 0") == "A idle"
    keypad.write("call 3 9\n")
    expect dead.hear() == "A stop 3 up mark 0"

    // It hears nothing more, and makes that pickup.
    office.write("reserve A 1\n")
    wait(silence)
    var a = Device(car_port)
    expect a.ask("A at 3 load 70 closed mark 2") == "A stop 9 mark 2"
    Net.close(dead.socket)
  })
}

test "a stop is sent again when the mark changes" with scenarios {
  with_dispatcher("A", _ => {
    var a = Device(car_port), keypad = Device(keypad_port)
    expect a.ask("A at 1 load 0 closed mark 7") == "A idle"
    keypad.write("call 5 9\n")
    expect a.hear() == "A stop 5 up mark 7"
    expect a.ask("A at 1 load 0 open mark 8") == "A stop 5 up mark 8"
    expect a.ask("A at 1 load 0 closed mark 8") is none
  })
}

test "a bad mark is refused, and a car that gives none is sent none" with scenarios {
  with_dispatcher("A", _ => {
    var a = Device(car_port), keypad = Device(keypad_port), office = Device(office_port)
    for mark in ["x", "-1"] {
      expect a.ask("A at 1 load 0 closed mark {mark}")
        == "refused: the mark has to be a whole number"
    }

    expect office.ask("status") == "A is offline"
    expect a.ask("A at 1 load 0 closed") == "A idle"
    keypad.write("call 5 9\n")
    expect a.hear() == "A stop 5 up"
  })
}

test "a car whose scale reads below zero stays in service" with scenarios {
  with_dispatcher("A", _ => {
    var a = Device(car_port), keypad = Device(keypad_port), office = Device(office_port)
    expect office.ask("status") == "A is offline" and office.hear() == "ok"
    expect a.ask("A at 9 load -3 closed") == "A idle" and office.hear() == "A is in service"
    expect keypad.ask("call 4 1") == "ticket 1 from 4 to 1 take A" and a.hear() == "A stop 4 down"
    expect a.ask("A at 9 load -3 down") is none
    expect a.ask("A at 4 load -3 open") == "A stop 1"
  })
}

test "a stuck key is refused after 100 calls, and other keypads aren't" with scenarios {
  with_dispatcher("--capacity {small_car_kg} A", _ => {
    var stuck = Device(keypad_port), other = Device(keypad_port), a = Device(car_port)
    for ticket in 1..=100 {
      expect stuck.ask("call 3 9") == "ticket {ticket} from 3 to 9 wait"
    }

    expect stuck.ask("call 3 9") == "refused: too many calls are waiting at this keypad"
    expect stuck.ask("call 3 3") == "refused: you are already on that floor"
    expect other.ask("call 5 1") == "ticket 101 from 5 to 1 wait"

    a.write("A at 3 load 0 closed\nA at 3 load 0 open\nA at 3 load 0 closed\n")
    for ticket in 1..=100 { expect stuck.hear() == "ticket {ticket} from 3 to 9 take A" }

    // It's accepted, though the car has 100 people to serve until it reaches floor 9.
    expect stuck.ask("call 3 9") == "ticket 102 from 3 to 9 wait"
  })
}

test "a keypad that reconnects starts from no calls" with scenarios {
  with_dispatcher("A B", _ => {
    var keypad = Device(keypad_port)
    for _ in 0..100 { _ = keypad.ask("call 3 9") }
    keypad = Device(keypad_port)
    expect keypad.ask("call 3 9") == "ticket 101 from 3 to 9 wait"
  })
}

test "a party has one ticket and one car, and the report counts its places" with scenarios {
  with_dispatcher("A B", process => {
    var a = resting_car("A", 1), keypad = Device(keypad_port)
    expect keypad.ask("call 3 12 for 4") == "ticket 1 from 3 to 12 for 4 take A"
    expect a.hear() == "A stop 3 up"
    expect a.ask("A at 3 load 0 open") == "A stop 12"
    expect a.ask("A at 3 load 280 closed") is none and keypad.hear() is none
    expect a.ask("A at 12 load 280 open") == "A idle"
    expect first_row(process) is ["3", "4", _, _, "0"]
  })
}

test "a party's size is limited by the capacity, and one place is a plain call" with scenarios {
  with_dispatcher("A B", _ => {
    var keypad = Device(keypad_port)
    for size in ["7", "0", "x"] {
      expect keypad.ask("call 3 12 for {size}") == "refused: a party can have 1 to 6 places"
    }

    expect keypad.ask("call 3 3 for 7") == "refused: you are already on that floor"
    expect keypad.ask("call 3 12 for 1") == "ticket 1 from 3 to 12 wait"
  })
}

test "a building with larger cars takes larger parties" with scenarios {
  with_dispatcher("--capacity 1000 A B", _ => {
    var keypad = Device(keypad_port)
    expect keypad.ask("call 3 12 for 10") == "ticket 1 from 3 to 12 for 10 wait"
    expect keypad.ask("call 3 12 for 11") == "refused: a party can have 1 to 10 places"
  })
}

test "a keypad's quota counts a party's places, and so does a shutdown" with scenarios {
  with_dispatcher("A B", process => {
    var keypad = Device(keypad_port)
    for ticket in 1..=16 {
      expect keypad.ask("call 3 9 for 6") == "ticket {ticket} from 3 to 9 for 6 wait"
    }

    refusal = "refused: too many calls are waiting at this keypad"
    expect keypad.ask("call 3 9 for 6") == refusal
    expect keypad.ask("call 3 9 for 4") == "ticket 17 from 3 to 9 for 4 wait"
    expect keypad.ask("call 3 9") == refusal

    expect first_row(process) == ["3", "0", "-", "-", "100"]
    for ticket in 1..=16 {
      expect keypad.hear() == "ticket {ticket} from 3 to 9 for 6 canceled"
    }

    expect keypad.hear() == "ticket 17 from 3 to 9 for 4 canceled"
  })
}

test "a party's car takes no call in its way that would leave it without room" with scenarios {
  with_dispatcher("A B", _ => {
    _a = resting_car("A", 1)
    var keypad = Device(keypad_port)
    keypad.expect_answers([("3 12 for 6", "take A"), ("2 9", "take A"), ("3 4", "take A")])
    expect keypad.ask("call 1 5") == "ticket 4 from 1 to 5 wait"
    keypad.expect_answers([("2 3", "take A"), ("4 9", "take A"), ("3 1", "take A")])
  })
}

test "a party is given the best of the cars that have room for it" with scenarios {
  with_dispatcher("A B", _ => {
    _cars = [resting_car("A", 1), resting_car("B", 20)]
    var keypad = Device(keypad_port)
    keypad.expect_answers([
      ("2 10 for 5", "take A"),
      ("3 10 for 4", "take B"),
      ("3 10 for 2", "take B"),
      ("3 10 for 3", "take A"),
      ("3 10 for 3", "wait"),
      ("15 1", "take A"),
    ])
  })
}

test "a party waits until those in its way have got out" with scenarios {
  with_dispatcher("A B", _ => {
    var a = resting_car("A", 1), keypad = Device(keypad_port)
    keypad.expect_answers([("1 5 for 6", "take A")])
    expect a.hear() == "A stop 1 up" and a.ask("A at 1 load 0 open") == "A stop 5"
    expect a.ask("A at 1 load 420 up") is none
    expect keypad.ask("call 4 9 for 3") == "ticket 2 from 4 to 9 for 3 wait"
    expect a.ask("A at 5 load 420 open") == "A idle" and keypad.hear() is none
    expect a.ask("A at 5 load 0 open") == "A stop 4 up"
    expect keypad.hear() == "ticket 2 from 4 to 9 for 3 take A"
  })
}

test "a call in the way of a waiting party is held back if it's over 3 minutes newer"
    with scenarios {
  (delay, tickets) = each((181s, "1 4"), (179s, "1 3 4"))
  with_dispatcher("A B", _ => {
    var keypad = Device(keypad_port), a = Device(car_port), given = List<Text>()
    keypad.expect_answers([("1 12 for 6", "wait"), ("3 12 for 4", "wait")])
    wait(delay)
    keypad.expect_answers([("2 12", "wait"), ("9 2", "wait")])
    a.write("A at 1 load 0 closed\nA at 1 load 0 open\nA at 1 load 420 closed\n")
    while keypad.hear() is some(answer) {
      expect answer.ends_with(" take A")
      given.push(answer.words().list()[1])
    }

    expect given.join(" ") == tickets
  })
}

test "a party that didn't get in is given a car again" with scenarios {
  (load, answer) = each((320, "ticket 2 from 6 to 1 for 4 take B"), (600, "nothing"))
  with_dispatcher("A B", _ => {
    var a = resting_car("A", 9), keypad = Device(keypad_port)
    expect keypad.ask("call 9 1 for 4") == "ticket 1 from 9 to 1 for 4 take A"
    a.write("A at 9 load 0 open\nA at 9 load 320 down\n")
    wait(1s)
    expect keypad.ask("call 6 1 for 4") == "ticket 2 from 6 to 1 for 4 take A"
    _b = resting_car("B", 7)
    a.write("A at 6 load 320 open\nA at 6 load {load} closed\n")
    expect (keypad.hear() else "nothing") == answer
  })
}

test "every office connection hears of each change to a lock, and status lists them"
    with scenarios {
  with_dispatcher("A B", _ => {
    var office = Device(office_port), other = Device(office_port), keypad = Device(keypad_port)
    office.expect_reply("lock 9", ["ok", "floor 9 is locked"])
    for order in ["lock 9", "unlock 4"] { office.expect_reply(order, ["ok"]) }
    for order in ["lock 21", "unlock x"] { office.expect_reply(order, ["refused: no such floor"]) }
    other.expect_lines(["floor 9 is locked"])

    office.expect_reply("lock 7", ["ok", "floor 7 is locked"])
    office.expect_reply("status", [
      "A is offline", "B is offline", "floor 7 is locked", "floor 9 is locked", "ok",
    ])
    office.expect_reply("unlock 9", ["ok", "floor 9 is unlocked"])
    office.expect_reply("status", ["A is offline", "B is offline", "floor 7 is locked", "ok"])
    other.expect_lines(["floor 7 is locked", "floor 9 is unlocked"])
    keypad.expect_lines([])
    expect office.ask("paint 7")
      == "refused: expected: reserve CAR FLOOR, release CAR, lock FLOOR, unlock FLOOR or status"
  })
}

test "a call to or from a locked floor is refused, once its line has been checked" with scenarios {
  with_dispatcher("A B", _ => {
    var keypad = Device(keypad_port)
    for floor in [7, 9] { lock_floor(floor) }
    for call in ["7 3", "3 7 for 2", "7 9"] {
      expect keypad.ask("call {call}") == "refused: floor 7 is locked"
    }

    expect keypad.ask("call 9 7") == "refused: floor 9 is locked"
    expect keypad.ask("call 7 7") == "refused: you are already on that floor"
    expect keypad.ask("call 3 7 for 9") == "refused: a party can have 1 to 6 places"
    expect keypad.ask("call 3 12") == "ticket 1 from 3 to 12 wait"
  })
}

test "a lock cancels the calls to and from its floor, and their car goes on to the rest"
    with scenarios {
  with_dispatcher("A B", _ => {
    var a = resting_car("A", 1), keypad = Device(keypad_port)
    keypad.expect_answers([("7 12", "take A"), ("9 15", "take A"), ("3 7", "take A")])
    a.expect_lines(["A stop 7 up", "A stop 3 up"])
    lock_floor(7)
    keypad.expect_lines(["ticket 1 from 7 to 12 canceled", "ticket 3 from 3 to 7 canceled"])
    expect a.hear() == "A stop 9 up"
    expect a.ask("A at 9 load 0 open") == "A stop 15"
  })
}

test "a call without a car may have the room that a lock frees" with scenarios {
  with_dispatcher("A B", _ => {
    _a = resting_car("A", 1)
    var keypad = Device(keypad_port)
    keypad.expect_answers([("3 7 for 6", "take A"), ("3 12 for 4", "wait")])
    lock_floor(7)
    keypad.expect_lines([
      "ticket 1 from 3 to 7 for 6 canceled",
      "ticket 2 from 3 to 12 for 4 take A",
    ])
  })
}

test "canceled calls leave the quota, stay canceled and are in the report" with scenarios {
  with_dispatcher("A B", process => {
    var keypad = Device(keypad_port)
    for _ in 0..100 { keypad.expect_answers([("3 7", "wait")]) }
    expect keypad.ask("call 3 9") == "refused: too many calls are waiting at this keypad"
    lock_floor(7)
    for ticket in 1..=100 {
      expect keypad.hear() == "ticket {ticket} from 3 to 7 canceled"
    }

    expect keypad.ask("call 3 9") == "ticket 101 from 3 to 9 wait"

    var office = Device(office_port)
    expect office.ask("unlock 7") == "ok" and keypad.hear() is none
    expect keypad.ask("call 3 7") == "ticket 102 from 3 to 7 wait"
    expect first_row(process) == ["3", "0", "-", "-", "102"]
  })
}

test "a moving car passes a floor that has been locked" with scenarios {
  with_dispatcher("A B", _ => {
    var a = resting_car("A", 1), keypad = Device(keypad_port)
    keypad.expect_answers([("1 12", "take A")])
    expect a.hear() == "A stop 1 up" and a.ask("A at 1 load 0 open") == "A stop 12"
    expect a.ask("A at 1 load 70 up") is none
    expect keypad.ask("call 7 9") == "ticket 2 from 7 to 9 take A" and a.hear() == "A stop 7 up"
    expect a.ask("A at 3 load 70 up") is none
    lock_floor(7)
    expect keypad.hear() == "ticket 2 from 7 to 9 canceled" and a.hear() == "A stop 12"
  })
}

test "a car can be reserved for a locked floor" with scenarios {
  with_dispatcher("A B", _ => {
    var a = resting_car("A", 1), office = Device(office_port)
    office.expect_reply("lock 7", ["ok", "floor 7 is locked"])
    office.expect_reply("reserve A 7", ["ok", "A is reserved"])
    expect a.hear() == "A stop 7"
    expect a.ask("A at 7 load 0 open") == "A hold" and office.hear() == "A is ready"
  })
}

test "a car that has riders at a restart lets them out where it comes to rest" with scenarios {
  with_dispatcher("A B", _ => {
    var cars = Device(car_port)
    cars.expect_reply("A at 5 load 140 up mark 3", ["A idle"])
    cars.expect_reply("A at 6 load 140 closed mark 4", ["A stop 6 mark 4"])
    cars.expect_reply("A at 6 load 140 open mark 5", ["A idle"])
    cars.expect_reply("A at 6 load 140 closed mark 5", [])
    cars.expect_reply("B at 9 load 19 closed", ["B idle"])
  })
}

test "a loaded car opens even at a locked floor after a restart, and no shutdown waits for it"
    with scenarios {
  with_dispatcher("A B", process => {
    var b = Device(car_port)
    lock_floor(9)
    b.expect_reply("B at 9 load 20 closed", ["B stop 9"])
    process.signal(:term)
    expect process.wait_for_exit(5s) == 0
  })
}

test "a car that is full at a restart lets its riders out, and then takes calls" with scenarios {
  with_dispatcher("A", _ => {
    var a = Device(car_port), keypad = Device(keypad_port), office = Device(office_port)
    office.expect_reply("status", ["A is offline", "ok"])
    a.expect_reply("A at 6 load 600 closed mark 4", ["A stop 6 mark 4"])
    office.expect_lines(["A is full"])
    keypad.expect_reply("call 12 1", ["ticket 1 from 12 to 1 wait"])
    a.expect_reply("A at 6 load 600 open mark 5", ["A idle"])
    a.expect_reply("A at 6 load 0 open mark 5", ["A stop 12 down mark 5"])
    keypad.expect_lines(["ticket 1 from 12 to 1 take A"])
  })
}

test "a reserved car lets riders from before a restart out at the movers' floor" with scenarios {
  with_dispatcher("A", _ => {
    var a = Device(car_port), office = Device(office_port)
    office.expect_reply("reserve A 9", ["ok"])
    a.expect_reply("A at 6 load 140 closed mark 4", ["A stop 9 mark 4"])
    a.expect_reply("A at 6 load 140 up mark 4", [])
    a.expect_reply("A at 9 load 140 open mark 5", ["A hold"])
    office.expect_lines(["A is reserved", "A is ready"])
  })
}

fn marked(line: Str, mark: Int, has_marks: Bool) -> Text {
  if has_marks { "{line} mark {mark}" } else { line }
}

// Returns car A, about to stop at floor 7 for someone who is going down to 1.
fn car_arriving(edit keypad: Device, has_marks: Bool) -> Device {
  var a = Device(car_port)
  expect a.ask(marked("A at 1 load 0 closed", 1, has_marks)) == "A idle"
  keypad.expect_answers([("7 1", "take A")])
  expect a.last_reply([1, 6].map(floor => marked("A at {floor} load 0 up", 1, has_marks)))
    == marked("A stop 7 down", 1, has_marks)
  a
}

test "someone who gets in under down is taken down, before a caller above is fetched"
    with scenarios {
  has_marks = each(true, false)
  with_dispatcher("A", _ => {
    var keypad = Device(keypad_port), a = car_arriving(edit keypad, has_marks)
    keypad.expect_answers([("20 1", "take A")])
    expect a.last_reply([0, 70].map(load => marked("A at 7 load {load} open", 2, has_marks)))
      == marked("A stop 1", 2, has_marks)
    wait(4s)
    expect a.ask(marked("A at 7 load 70 closed", 2, has_marks)) is none
    expect a.ask(marked("A at 1 load 0 open", 3, has_marks))
      == marked("A stop 20 down", 3, has_marks)
  })
}

test "someone who gets in under down is taken down, even if the car is cut off at their stop"
    with scenarios {
  with_dispatcher("A", _ => {
    var keypad = Device(keypad_port), a = car_arriving(edit keypad, has_marks: true)
    a = Device(car_port)
    expect keypad.hear() == "ticket 1 from 7 to 1 wait"
    keypad.expect_answers([("20 1", "wait")])
    wait(6s)
    expect a.ask("A at 7 load 70 closed mark 3") == "A stop 7 down mark 3"
    expect a.ask("A at 7 load 70 open mark 4") == "A stop 1 mark 4"
  })
}

// Returns car A, which was about to stop at floor 3 when a lock canceled a call from there to 7.
fn car_at_lock() -> Device {
  var a = Device(car_port), keypad = Device(keypad_port)
  expect a.ask("A at 1 load 0 closed mark 1") == "A idle"
  keypad.expect_answers([("3 7", "take A")])
  expect a.last_reply(["A at 1 load 0 up mark 1", "A at 2 load 0 up mark 1"])
    == "A stop 3 up mark 1"
  lock_floor(7)
  expect a.hear() == "A idle"
  a
}

test "a car that rests at a canceled pickup doesn't take the next caller to the locked floor"
    with scenarios {
  (to, way) = each((1, "down"), (12, "up"))
  with_dispatcher("A", _ => {
    var a = car_at_lock(), keypad = Device(keypad_port)
    wait(4s)
    a.write("A at 3 load 0 closed mark 2\n")
    wait(60s)
    keypad.expect_answers([("3 {to}", "take A")])
    expect a.hear() == "A stop 3 {way} mark 2"
    expect a.ask("A at 3 load 0 open mark 3") == "A stop {to} mark 3"
    expect a.ask("A at 3 load 70 closed mark 3") is none
    expect a.ask("A at {to} load 0 open mark 4") == "A idle"
  })
}

test "a car that later comes to a canceled pickup doesn't take its caller to the locked floor"
    with scenarios {
  with_dispatcher("A", _ => {
    var a = Device(car_port), keypad = Device(keypad_port)
    expect a.ask("A at 2 load 0 open mark 1") == "A idle"
    keypad.expect_answers([("3 7", "take A")])
    lock_floor(7)
    wait(2s)
    a.write("A at 2 load 0 closed mark 1\n")
    wait(60s)
    expect keypad.hear() == "ticket 1 from 3 to 7 canceled"
    keypad.expect_answers([("3 1", "take A")])
    expect a.last_reply(["A at 2 load 0 up mark 1"]) == "A stop 3 down mark 1"
    wait(4s)
    expect a.ask("A at 3 load 0 open mark 2") == "A stop 1 mark 2"
  })
}

test "a canceled caller is delivered if their car opens at once, or is cut off" with scenarios {
  is_cut_off = each(false, true)
  with_dispatcher("A", _ => {
    var a = car_at_lock()
    if is_cut_off {
      a = Device(car_port)
      wait(60s)
      expect a.ask("A at 3 load 70 closed mark 3") == "A stop 7 mark 3"
    } else {
      wait(1s)
      expect a.ask("A at 3 load 0 open mark 2") == "A stop 7 mark 2"
    }
  })
}

test "a web page can't reserve a car" with scenarios {
  with_dispatcher("A B", _ => {
    var a = resting_car("A", 1)
    browser = Device(office_port)
    browser.write("POST / HTTP/1.1\r\nHost: localhost\r\n\r\nreserve A 7\n")
    expect a.hear() is none
  })
}

test "a bad line is refused, and the next one is read" with scenarios {
  with_dispatcher("A B", _ => {
    var keypad = Device(keypad_port)
    expect keypad.ask("A at 1 load 0 closed") == "refused: expected: call FROM TO"
    expect keypad.ask("x".repeat(5000)) == "refused: the line is too long"
    keypad.write(concat(["call 3 ", [0xff]]))
    expect keypad.ask("") == "refused: no such floor"
    keypad.write("call 3 1")
    expect keypad.hear() is none
    expect keypad.ask("2\r") == "ticket 1 from 3 to 12 wait"
  })
}

test "a call outlasts its keypad's connection, but half a call is dropped" with scenarios {
  with_dispatcher("A B", _ => {
    var a = resting_car("A", 1)
    Device(keypad_port).write("call 3 12\ncall 13 1")
    expect a.hear() == "A stop 3 up"
    wait(5s)
    expect a.ask("A at 3 load 0 open") == "A stop 12"
    expect a.ask("A at 12 load 0 open") == "A idle"
  })
}

test "it doesn't start with wrong options, or on an address that is taken" with scenarios {
  with_dispatcher("A B", _ => {
    for (arguments, message) in [
      ("--top-floor 1 A", "--top-floor has to be above --lowest-floor"),
      ("--top-floor 9", "name at least one car"),
      ("--top-floor 9 A A", "two cars have the same name"),
      ("--top-floor 9 A,B", "letters and digits"),
      ("--top-floor 9 --capacity 74 A", "--capacity"),
      ("--top-floor 9 A", "7001"),
    ] {
      result = run_command("{arguments} {addresses}")
      expect result.exit_code == 2 and result.stderr.contains(message)
    }
  })
}

// Returns car A, on its way to floor 12 with someone who waited for 4 seconds at floor 3.
fn car_with_rider() -> Device {
  var a = resting_car("A", 1), keypad = Device(keypad_port)
  expect keypad.ask("call 3 12") == "ticket 1 from 3 to 12 take A" and a.hear() == "A stop 3 up"
  wait(4s)
  expect a.ask("A at 3 load 0 open") == "A stop 12"
  a.write("A at 3 load 70 up\n")
  a
}

test "at a signal it refuses calls, delivers its riders and reports the waits" with scenarios {
  signal: unix.SignalKind = each(:term, :int, :hup)
  with_dispatcher("A B", process => {
    var a = car_with_rider(), keypad = Device(keypad_port)
    expect keypad.ask("call 15 1") == "ticket 2 from 15 to 1 take A"
    process.signal(signal)
    expect keypad.hear() == "ticket 2 from 15 to 1 canceled"
    expect keypad.ask("call 15 1") == "refused: shutting down"

    // It outlasts another signal, and a car that is away for a long time.
    process.signal(:term)
    a = Device(car_port)
    expect process.wait_for_exit(5m) is none
    expect a.ask("A at 8 load 70 closed") == "A stop 12"
    expect a.ask("A at 12 load 70 open") == "A idle"
    expect process.wait_for_exit(5s) == 0
    expect process.stdout() == """
      floor  picked up  mean wait  longest wait  canceled
          3          1       4.0s          4.0s         0
         15          0          -             -         1
        all          1       4.0s          4.0s         1

      """
  })
}

test "floors can be locked during a shutdown, which is still the reason for a refusal"
    with scenarios {
  with_dispatcher("A B", process => {
    var a = car_with_rider(), keypad = Device(keypad_port), office = Device(office_port)
    process.signal(:term)
    wait(1s)
    office.expect_reply("lock 12", ["ok", "floor 12 is locked"])
    expect keypad.ask("call 12 1") == "refused: shutting down"
    office.expect_reply("unlock 12", ["ok", "floor 12 is unlocked"])
    a.expect_lines([])
  })
}

test "someone who got in just before the signal is delivered" with scenarios {
  with_dispatcher("A B", process => {
    var a = resting_car("A", 3), keypad = Device(keypad_port)
    expect keypad.ask("call 3 12") == "ticket 1 from 3 to 12 take A" and a.hear() == "A stop 3 up"
    process.signal(:term)
    expect a.hear() == "A idle"
    wait(1s)
    expect a.ask("A at 3 load 70 open") == "A stop 12"
    expect process.wait_for_exit(20s) is none
    expect a.ask("A at 12 load 70 open") == "A idle"
    expect process.wait_for_exit(5s) == 0
  })
}

test "a shutdown waits 30 seconds for a car that dropped out before a pickup" with scenarios {
  is_back = each(true, false)
  with_dispatcher("A B", process => {
    var a = resting_car("A", 1), keypad = Device(keypad_port)
    expect keypad.ask("call 3 12") == "ticket 1 from 3 to 12 take A" and a.hear() == "A stop 3 up"
    a = Device(car_port)
    wait(5s)
    process.signal(:term)
    expect process.wait_for_exit(29s) is none
    if is_back {
      expect a.ask("A at 3 load 70 closed") == "A stop 12"
      expect process.wait_for_exit(20s) is none
      expect a.ask("A at 12 load 70 open") == "A idle"
      expect process.wait_for_exit(5s) == 0
    } else {
      expect process.wait_for_exit(5s) == 1
      expect process.stderr().contains("car A may have picked someone up at [3]")
    }
  })
}

test "Ctrl-C gives up on a shutdown, and says who may be aboard" with scenarios {
  with_dispatcher("A B", process => {
    _a = car_with_rider()
    process.signal(:term)
    expect process.wait_for_exit(5s) is none
    process.signal(:int)
    expect process.wait_for_exit(5s) == 1
    expect process.stderr().contains("car A has yet to stop at [12]")
    expect process.stdout().contains("4.0s")
  })
}

test "a report that can't be written is a failure" with scenarios {
  with_dispatcher("A B", process => {
    process.close_output()
    process.signal(:term)
    expect process.wait_for_exit(5s) == 3
  })
}

shared port Model = World { tick, hear, is_empty }

fn model_building() -> World {
  cabs = ["A", "B"].map(name => Cab { name, capacity_kg: small_car_kg, floor: 1 })
  World { lowest_floor: 1, top_floor: 8, cabs }
}

// Passes what this device hears to the model building, for this long.
fn Device.relay(edit self, time: Duration) {
  end = Clock.monotonic() + time
  while @hear(within: end - Clock.monotonic()) is some(line) { Model.hear(line) }
}

fn drive_car(shaft: Size, ticks: Int) {
  var device = Device(car_port)
  for _ in 0..ticks {
    device.write("{Model.tick(shaft)}\n")
    device.relay(world.tick_length)
  }
}

fn use_keypad(floor: Int, ticks: Int) {
  var device = Device(keypad_port)
  for to in [1, 1, 8] {
    device.write("call {floor} {to}\n")
    device.relay(world.tick_length)
  }

  device.relay(world.tick_length * (ticks - 3))
}

test "everyone is delivered when keypads and cars all talk at once"
    with scenarios, Model = model_building() {
  set_time_limit(120s)
  with_dispatcher("--capacity {small_car_kg} A B", process => {
    simulate(only: [], () => {
      _ = tasks.all(
        () => tasks.map_index(2, shaft => drive_car(shaft, ticks: 80)),
        () => tasks.map([2, 5, 7], floor => use_keypad(floor, ticks: 80)),
      )
    })

    expect Model.is_empty()
    process.signal(:term)
    expect process.wait_for_exit(5s) == 0
    report = process.stdout()
    expect report.words().list().last_items(5) is ["all", "9", _, _, "0"]
  })
}
