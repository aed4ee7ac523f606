const tall = Building { lowest_floor: -2, top_floor: 20, car_names: ["A", "B"], capacity: 630 }

test "a call names two different floors of the building" {
  expect parse_call(tall, "call 3 20") == Trip { from: 3, to: 20 }
  expect parse_call(tall, " call  0\t-2 ") == Trip { from: 0, to: -2 }
  expect parse_call(tall, "call 3 3") fails :same_floor
  expect parse_call(tall, each("", "call 3", "call 3 4 5", "go 3 4")) fails :not_a_call
  floor = each("21", "-3", "x", "99999999999999999999")
  expect parse_call(tall, "call 3 {floor}") fails :no_such_floor
}

test "a call may ask for a place for each 100 kg of capacity, and always for one" {
  (capacity, max_places) = each((75, 1), (199, 1), (200, 2), (630, 6), (1000, 10))
  building = Building { ..tall, capacity }
  places = each(1, max_places)
  expect parse_call(building, "call 3 12 for {places}") == Trip { from: 3, to: 12, places }
  size = each("{max_places + 1}", "0", "-1", "x", "1.5", "99999999999999999999")
  expect parse_call(building, "call 3 12 for {size}") fails BadPartySize { max_places }
}

test "a party's size is checked after the rest of its line" {
  expect parse_call(tall, "call 3 3 for 7") fails :same_floor
  expect parse_call(tall, "call 3 21 for x") fails :no_such_floor
  expect parse_call(tall, "call 3 12 {each("for", "for 7 8", "with 2")}") fails :not_a_call
}

test "a report has a car, its floor, its load and what it's doing" {
  expect parse_report(tall, "B at 7 load 150 down")
    == (1, Report { floor: 7, load: 150, activity: :moving(:down) })
  expect parse_report(tall, "A at -1 load 0 blocked")
    == (0, Report { floor: -1, load: 0, activity: :blocked })
  expect parse_report(tall, "C at 7 load 0 open") fails :no_such_car
  expect parse_report(tall, "A at 21 load 0 open") fails :no_such_floor
  expect parse_report(tall, each("A at 7", "A at 7 load 0 ajar")) fails :not_a_report
  load = each("-2147483648", "1.5", "2147483648")
  expect parse_report(tall, "A at 7 load {load} open") fails :bad_load
}

test "a load below zero counts as 0 kg" {
  expect parse_report(tall, "A at 7 load {each("-1", "-2147483647")} open")
    == (0, Report { floor: 7, load: 0, activity: :open })
}

test "a report may end in a mark" {
  mark: Mark = each(0, 7, 2_147_483_647)
  expect parse_report(tall, "A at 7 load 0 up mark {mark}")
    == (0, Report { floor: 7, load: 0, activity: :moving(:up), mark })
  number = each("x", "-1", "1.5", "2147483648", "99999999999999999999")
  expect parse_report(tall, "A at 7 load 0 up mark {number}") fails :bad_mark
  ending = each("mark", "1", "tag 1", "mark 1 2")
  expect parse_report(tall, "A at 7 load 0 up {ending}") fails :not_a_report
}

test "the office can reserve a car, release it, and ask about them all" {
  expect parse_order(tall, "reserve B 7") == :reserve(1, 7)
  expect parse_order(tall, "release A") == :release(0)
  expect parse_order(tall, "status") == :status
  expect parse_order(tall, "reserve B") fails :not_an_order
  expect parse_order(tall, "reserve B 21") fails :no_such_floor
  expect parse_order(tall, "release C") fails :no_such_car
}

test "the office can lock and unlock any floor of the building" {
  expect parse_order(tall, "lock -2") == :lock(-2)
  expect parse_order(tall, "unlock 20") == :unlock(20)
  verb = each("lock", "unlock")
  expect parse_order(tall, "{verb} {each("21", "-3", "x")}") fails :no_such_floor
  expect parse_order(tall, "{verb}{each("", " 7 9")}") fails :not_an_order
}

test "each notice is one line" {
  call = Call { ticket: 4, keypad: 0, trip: Trip { from: 3, to: -1 }, made_at: 0s }
  expect notice_line(tall, :take_car(call, 1)) == "ticket 4 from 3 to -1 take B"
  expect notice_line(tall, :wait(call)) == "ticket 4 from 3 to -1 wait"
  expect notice_line(tall, :canceled(call)) == "ticket 4 from 3 to -1 canceled"
  expect notice_line(tall, :command(0, :stop(3, :down, none))) == "A stop 3 down"
  expect notice_line(tall, :command(0, :stop(3, none, none))) == "A stop 3"
  expect notice_line(tall, :command(0, :stop(3, :up, 1))) == "A stop 3 up mark 1"
  expect notice_line(tall, :command(0, :stop(3, none, 0))) == "A stop 3 mark 0"
  expect notice_line(tall, :command(1, :idle)) == "B idle"
  expect notice_line(tall, :command(1, :hold)) == "B hold"
}
