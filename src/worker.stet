// The event loop. It owns the tower, and handles one event at a time from all of the connections.
import sockets
import tasks
import ./building { Building }
import ./car { Condition }
import ./links { Event, LinkId, Links, Role }
import ./outbox { Notice }
import ./protocol { BadLine, BadPartySize, Order }
import ./tower { LockedFloor, Refusal, Tower }
import ./waiting { CarId }

pub type Ending = delivered | abandoned

type Superseded {}

pub type Worker {
  building: Building,
  pub readonly tower: Tower,
  links: Links,
  started: MonotonicTime,
  car_links: Map<CarId, LinkId> = Map(),
  announced: List<Condition>,  // what the office was last told of each car
}

pub fn Worker.new(take building: Building, take tower: Tower, take links: Links) -> Worker {
  announced = tower.conditions()
  Worker { building, tower, links, announced, started: Clock.monotonic() }
}

// Runs until a signal has come and everyone aboard is delivered, or that has been given up on.
pub fn Worker.run(edit self, signals: sockets.SignalQueue) -> Ending {
  claim if result is :delivered {
    every car in @tower.cars { car.drop_offs.is_empty() and not car.has_unconfirmed() }
  }

  claim @tower.is_shutting_down

  // It neither waits nor ends with a notice unsent.
  claim if (old @tower.notices.pending).is_empty() { @tower.notices.pending.is_empty() }

  while not @tower.has_finished() {
    // This is the part of that claim about waiting.
    invariant if (old @tower.notices.pending).is_empty() { @tower.notices.pending.is_empty() }

    time_left = if @tower.next_deadline() is some(due) { due - @now() } else { forever }
    (_, signal) = tasks.race(() => @links.wait(), () => signals.next(wait: time_left))

    // Only Ctrl-C abandons the riders, since a service manager may send several signals.
    if signal is some(:int) and @tower.is_shutting_down { return :abandoned }
    if signal is not none { @begin_shutdown() }

    while @links.next() is some(event) {
      @handle(event)
      @send_notices()
    }

    @tower.check_deadlines(@now())
    @send_notices()
  }

  if @tower.cars.all(car => car.is_known_empty()) { :delivered } else { :abandoned }
}

pub fn Worker.log_undelivered(self) {
  for id, car in @tower.cars {
    name = @building.car_names[id]
    stops = Set.of(car.drop_offs).keys().sorted()
    if not stops.is_empty() { Log.line("car {name} has yet to stop at {stops}") }
    pickups = Set.of(car.unconfirmed().map(trip => trip.from)).keys().sorted()
    if not pickups.is_empty() {
      Log.line("car {name} may have picked someone up at {pickups}")
    }
  }
}

pub fn Worker.disconnect(edit self) { @links.close() }

fn Worker.begin_shutdown(edit self) {
  @tower.shut_down(@now())
  @send_notices()
  Log.line("shutting down once everyone aboard is delivered (Ctrl-C gives up)")
  @log_undelivered()
}

fn Worker.now(self) -> Duration { Clock.monotonic() - @started }

fn Worker.handle(edit self, event: Event) {
  match event {
    :line(link, role, line) => @handle_line(link, role, line) catch e {
      @refuse(link, match e {
        BadLine(problem) => problem.message
        BadPartySize(size) => "a party can have 1 to {size.max_places} places"
        Refusal(refusal) => refusal.message
        LockedFloor(locked) => protocol.locked_line(locked.floor)
        Superseded(_) => "that car has a newer connection"
      })
    }
    :line_too_long(link) => @refuse(link, "the line is too long")
    :closed(links) => {
      lost = @car_links.filter_map((id, link) => if links.has(link) { id } else { none })
      if not lost.is_empty() { @tower.lose_contact(lost, @now()) }
      @car_links.retain((_, link) => not links.has(link))
    }
  }
}

fn Worker.handle_line(edit self, link: LinkId, role: Role, line: Str) {
  match role {
    :keypad => @tower.call(link, protocol.parse_call(@building, line), @now())
    :office => @handle_order(link, protocol.parse_order(@building, line))
    :car => {
      (id, report) = protocol.parse_report(@building, line)
      @attach_car(id, link)
      @tower.observe(id, report, @now())
    }
  }
}

fn Worker.handle_order(edit self, link: LinkId, order: Order) {
  var news: Text? = none
  match order {
    :reserve(id, floor) => @tower.reserve(id, floor, @now())
    :release(id) => @tower.release(id, @now())
    :lock(floor) => if @tower.lock(floor, @now()) { news = protocol.locked_line(floor) }
    :unlock(floor) => if @tower.unlock(floor, @now()) { news = protocol.unlocked_line(floor) }
    :status => @send_status(link)
  }

  @links.send(link, "ok")
  if news is some(line) { @tell_office(line) }
}

fn Worker.send_status(edit self, link: LinkId) {
  for id, condition in @tower.conditions() {
    @links.send(link, protocol.condition_line(@building, id, condition))
  }

  for floor in @tower.locked_floors.keys().sorted() {
    @links.send(link, protocol.locked_line(floor))
  }
}

fn Worker.tell_office(edit self, line: Str) {
  for link in @links.with_role(:office) { @links.send(link, line) }
}

// A car that restarts may reconnect before its old connection is known to be dead.
fn Worker.attach_car(edit self, id: CarId, link: LinkId) {
  if @car_links.get(id) is some(current) and current != link {
    if link < current { fail Superseded {} }
    @tower.lose_contact([id], @now())
  }

  @car_links[id] = link
}

fn Worker.refuse(edit self, link: LinkId, reason: Str) { @links.send(link, "refused: {reason}") }

fn Worker.send_notices(edit self) {
  // Each is sent once, and in order.
  claim @tower.notices.pending.is_empty()
  claim Worker.send_notice.calls.size == old @tower.notices.pending.size
  claim before Worker.send_notice(_, notice) {
    (old @tower.notices.pending).get(Worker.send_notice.calls.size) == notice
  }

  for notice in @tower.take_notices() { @send_notice(notice) }

  for id, condition in @tower.conditions() {
    if replace(edit @announced[id], condition) == condition { continue }
    @tell_office(protocol.condition_line(@building, id, condition))
  }
}

fn Worker.send_notice(edit self, notice: Notice) {
  // Its line goes to the caller's keypad, or to the car if that's connected, and to nobody else.
  spec recipient = (old self).addressee(notice)
  claim Links.send.calls.size == if recipient is none { 0 } else { 1 }
  claim before Links.send(_, link, line) {
    link == recipient and line == protocol.notice_line(old @building, notice)
  }

  line = protocol.notice_line(@building, notice)
  for link in @recipients(notice) { @links.send(link, line) }
}

spec fn Worker.addressee(self, notice: Notice) -> LinkId? {
  match notice {
    :take_car(call, _) | :wait(call) | :canceled(call) => call.keypad
    :command(id, _) => @car_links.get(id)
  }
}

fn Worker.recipients(self, notice: Notice) -> List<LinkId> {
  match notice {
    :take_car(call, _) | :wait(call) | :canceled(call) => [call.keypad]
    :command(id, _) => if @car_links.get(id) is some(link) { [link] } else { [] }
  }
}
