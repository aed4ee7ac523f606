// What has to be sent to keypads and cars. For proofs, it also remembers all that it has held.
import ./car { Command }
import ./waiting { Call, CarId }

pub type Notice = take_car(Call, CarId) | wait(Call) | canceled(Call) | command(CarId, Command)

pub type Outbox {
  pub readonly pending: List<Notice> = [],
  taken: ProofOnly<List<Notice>> = proof_only([]),
  pub readonly history: ProofOnly<List<Notice>> = proof_only([]),
}
  // Each notice is handed over once, and in order.
  claim @history == @taken + @pending

pub fn Outbox.new() -> Outbox { Outbox {} }

pub fn Outbox.push(edit self, notice: Notice) {
  claim @history == old @history + [notice]
  claim every ticket: Int {
    last_answer(@history, ticket)
      == if notice.ticket() == ticket { notice } else { last_answer(old @history, ticket) }
  }

  claim every id: CarId {
    last_command(@history, id) == (notice.command_for(id) else last_command(old @history, id))
  }

  @pending.push(notice)
  @history = proof_only(@history + [notice])
}

pub fn Outbox.take_all(edit self) -> List<Notice> {
  claim @history == old @history and @taken == old @taken + result and @pending.is_empty()

  @taken = proof_only(@taken + @pending)
  replace(edit @pending, [])
}

spec fn Notice.ticket(self) -> Int? {
  match self {
    :take_car(call, _) | :wait(call) | :canceled(call) => call.ticket
    :command(_, _) => none
  }
}

spec fn Notice.command_for(self, id: CarId) -> Command? {
  if self is :command(car, command) and car == id { command } else { none }
}

pub spec fn last_answer(notices: [Notice], ticket: Int) -> Notice? {
  latest = try notices.last()
  if latest.ticket() == ticket { latest } else { last_answer(notices[..notices.size - 1], ticket) }
}

pub spec fn last_command(notices: [Notice], id: CarId) -> Command? {
  latest = try notices.last()
  latest.command_for(id) else last_command(notices[..notices.size - 1], id)
}
