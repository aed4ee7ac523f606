// How long people waited on each floor. Only totals are kept, so it doesn't grow with the calls.
import unicode
import ./floors { Floor, Places }

data Tally { picked_up: Int = 0, canceled: Int = 0, total: Duration = 0s, longest: Duration = 0s }

fn Tally.add(edit self, other: Tally) {
  @picked_up += other.picked_up
  @canceled += other.canceled
  @total += other.total
  @longest = max(@longest, other.longest)
}

fn Tally.row(self, label: Str) -> List<Text> {
  mean = if @picked_up > 0 { in_seconds(@total / @picked_up) } else { "-" }
  longest = if @picked_up > 0 { in_seconds(@longest) } else { "-" }
  [label, "{@picked_up}", mean, longest, "{@canceled}"]
}

fn in_seconds(time: Duration) -> Text { "{time.float_seconds().to_fixed(1)}s" }

pub type WaitTimes { by_floor: Map<Floor, Tally> = Map() }

pub fn WaitTimes.new() -> WaitTimes { WaitTimes {} }

pub fn WaitTimes.count_pickup(edit self, floor: Floor, waited: Duration, people: Places) {
  @by_floor.get_or_insert(floor, Tally {})
    .add(Tally { picked_up: people, total: waited * people, longest: waited })
}

pub fn WaitTimes.count_canceled(edit self, floor: Floor, people: Places) {
  @by_floor.get_or_insert(floor, Tally {}).add(Tally { canceled: people })
}

pub fn WaitTimes.report(self) -> Text {
  var rows: List<List<Text>> = [["floor", "picked up", "mean wait", "longest wait", "canceled"]]
  var overall = Tally {}
  for entry in @by_floor.entry_list().sorted_by(entry => entry.key) {
    rows.push(entry.value.row("{entry.key}"))
    overall.add(entry.value)
  }

  rows.push(overall.row("all"))
  unicode.format_table(rows, [:right, :right, :right, :right, :right])
}
