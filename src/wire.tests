// One direction of a car's connection, on which lines may be late but stay in order.

pub const beat = 500ms

// The limit is README.md's 1.5 s. A tick of the model building is four beats.
pub type Beats = Int where 0 <= it <= 3

pub data Wire {
  lag: Beats = 0,
  is_held_up: Bool = false,
  in_flight: Deque<(Duration, Text)> = Deque(),
}

pub fn Wire.send(edit self, line: Str, now: Duration) {
  @in_flight.push_back((now + beat * @lag, line))
}

pub fn Wire.receive(edit self, now: Duration) -> Text? {
  if @is_held_up or (try @in_flight.first()).0 > now { return none }
  (try @in_flight.pop_front()).1
}
