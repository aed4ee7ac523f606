// Connections that carry lines of text. Sending never waits, so a slow peer can't hold up the rest.
import conns { Conns }
import net
import streams
import tasks

const max_line_bytes = 1024

// Each role has its own quota, so that a faulty keypad can't keep a car from reconnecting.
const max_links_per_role = 4096

const link_limits = conns.Limits {
  max_unsent_bytes: 1 << 20,
  max_connections: max_links_per_role * Role.all.size,
  idle_timeout: forever,  // A keypad may have nothing to say all night.
  write_timeout: 30s,
}

// Ids aren't reused, and a later connection has a greater one.
pub type LinkId = Int

// Each role has its own address, so that a keypad can't speak for a car or reserve one.
pub type Role = keypad | car | office

// Links that end together are in one event, as soon as that's known. They may be named again later.
pub type Event = line(LinkId, Role, Text) | line_too_long(LinkId) | closed(List<LinkId>)

type Listener { role: Role, socket: net.Conn }
type Link { role: Role, reader: streams.LineReader }

pub type Links {
  listeners: List<Listener> = [],
  sockets: Conns<LinkId>,
  open: Map<LinkId, Link> = Map(),
  last_id: LinkId = 0,
  events: Deque<Event> = Deque(),
}

pub fn Links.new() -> Links { Links { sockets: Conns<LinkId>.new(link_limits) } }

pub fn Links.listen(edit self, role: Role, address: net.Address) {
  @listeners.push(Listener { role, socket: net.listen(address.host, address.port) })
}

// Sends and receives until there may be an event. Canceling it loses nothing.
pub fn Links.wait(edit self) {
  @sockets.wait_and_accept(@listeners.map(listener => listener.socket.id()))
}

pub fn Links.next(edit self) -> Event? {
  while @events.last() is none | some(:closed(_)) {
    event = @sockets.next() else break
    match take event {
      :accepted(socket, listener) => @accept(socket, listener)
      :data(id, bytes) => @split_lines(id, bytes)
      // An unfinished line is dropped, since "call 3 1" may be the start of "call 3 12".
      :read_closed(id) => {
        @sockets.close(id)
        @note_closed(id)
      }
      :closed(id, _) => {
        _ = @open.swap_remove(id)
        @note_closed(id)
      }
      :writable(_) => {}
    }
  }

  @events.pop_front()
}

pub fn Links.with_role(self, role: Role) -> List<LinkId> {
  @open.filter_map((id, link) => if link.role == role { id } else { none })
}

// A peer that has stopped reading is disconnected, so that it can't carry on with a line missing.
pub fn Links.send(edit self, id: LinkId, line: Str) {
  if @sockets.send(id, "{line}\n") is :full { @abort(id) }
}

// Closes every connection, after a short wait for what hasn't been sent yet.
pub fn Links.close(edit self) {
  @listeners.clear()
  for id, _ in @open { @sockets.close(id) }
  tasks.limit_waits(
    2s,
    () => while not @sockets.is_empty() and not tasks.is_canceled() {
      @sockets.wait()
      while @sockets.next() is not none {}
    },
  )
}

fn Links.abort(edit self, id: LinkId) {
  @sockets.abort(id)
  @note_closed(id)
}

fn Links.note_closed(edit self, id: LinkId) {
  if edit @events.last() is some(:closed(ids)) { return ids.push(id) }
  @events.push_back(:closed([id]))
}

fn Links.accept(edit self, take socket: net.Conn, through: net.ConnId) {
  role = @listeners.first_where(listener => listener.socket.id() == through)?.role
    else panic("connections only come from these listeners")
  if @with_role(role).size >= max_links_per_role { return }
  @last_id += 1
  if @sockets.add(@last_id, socket) {
    @open[@last_id] = Link { role, reader: streams.LineReader.new(max_line_bytes) }
  }
}

fn Links.split_lines(edit self, id: LinkId, take bytes: List<u8>) {
  edit link = @open.get(id) else panic("a link is kept until its last event")
  loop {
    has_line = link.reader.next_from_buffer(edit bytes, ended: false) catch _ {
      @events.push_back(:line_too_long(id))
      continue
    }

    if not has_line { return }

    // Any web page can make a browser post lines of its choosing here, after an HTTP header.
    if link.reader.line().lower_ascii().starts_with("host:") { return @abort(id) }
    @events.push_back(:line(id, link.role, link.reader.line().utf8_lossy()))
  }
}
