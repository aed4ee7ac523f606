// The commands to show a direction at a floor that a car may still act on. A command can be
// replaced just as the car opens its doors for it, and people then board all the same.
import ./floors { Direction, Floor }

// For this long after a command is sent, reports may still come from before the car heard it.
pub const max_round_trip = 3s

data Invitation { floor: Floor, way: Direction, replaced_at: Duration? = none }

pub type Invitations { sent: List<Invitation> = [] }

pub fn Invitations.new() -> Invitations { Invitations {} }

pub fn Invitations.has(self, floor: Floor, way: Direction) -> Bool {
  @sent.any(each => each.floor == floor and each.way == way)
}

pub fn Invitations.is_current(self, floor: Floor, way: Direction) -> Bool {
  @sent.has(Invitation { floor, way })
}

pub fn Invitations.add(edit self, floor: Floor, way: Direction) {
  claim @is_current(floor, way)

  @sent.retain(each => each.floor != floor or each.way != way)
  @sent.push(Invitation { floor, way })
}

pub fn Invitations.mark_replaced(edit self, now: Duration) {
  for edit each in @sent { each.replaced_at = each.replaced_at else now }
}

// A car that is open at a floor goes on showing its direction there until it closes.
pub fn Invitations.expire(edit self, now: Duration, open_at: Floor?) {
  @sent.retain(each => each.floor == open_at or now - (each.replaced_at else now) <= max_round_trip)
}
