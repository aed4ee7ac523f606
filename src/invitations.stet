// The commands to show a direction at a floor that a car may still act on. A command can be
// replaced just as the car opens its doors for it, and people then board all the same.
import ./floors { Direction, Floor }

pub const max_line_delay = 1500ms  // what a line is allowed, to or from a keypad or a car

// For this long after a command is sent, reports may still come from before the car heard it.
pub const max_round_trip = max_line_delay * 2

pub data Invitation { floor: Floor, way: Direction }

pub type Invitations {
  pub readonly current: Invitation? = none,  // the one in the latest command
  recent: List<Invitation> = [],
  // when the latest command was sent, unless it may be lost
  pub readonly commanded_at: Duration? = none,
}

pub fn Invitations.new() -> Invitations { Invitations {} }

pub fn Invitations.has(self, floor: Floor, way: Direction) -> Bool {
  @recent.has(Invitation { floor, way })
}

pub fn Invitations.note_command(edit self, invitation: Invitation?, now: Duration) {
  @current = invitation
  @commanded_at = now
  if invitation is some(sent) { _ = @recent.push_unique(sent) }
}

pub fn Invitations.note_lost_connection(edit self) { @commanded_at = none }

// A moving car ignores a stop that it has passed, so only a command that has stood for a whole
// round trip is known to have replaced the others. A car that has come to rest finishes that stop
// whatever it hears, and shows its direction until it closes.
pub fn Invitations.expire(edit self, now: Duration, resting_at: Floor?) {
  if @commanded_at is some(sent_at) and now - sent_at > max_round_trip {
    @recent.retain(each => each == @current or each.floor == resting_at)
  }
}
