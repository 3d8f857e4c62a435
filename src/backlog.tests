import ./tick { Tick }
import ./update { Totals }

// Empties the backlog, and describes each message by its symbol and its volume or kind.
fn Backlog.drain(edit self) -> Text {
  var parts = List<Text>()
  while @take_turn() is some(message) {
    what = match message.update {
      :single(:trade(_, volume)) => "{volume}"
      :single(other) => "{other}"
      :merged(summary) => "merged {summary.volume}"
      :snapshot(totals) => "snapshot {totals.volume}"
      :empty_snapshot => "empty snapshot"
      :unsubscribed => "unsubscribed"
    }

    parts.push("{message.symbol} {what}")
  }

  parts.join(", ")
}

test "a symbol's waiting ticks become one update" {
  var backlog = Backlog()
  for _ in 0..1000 { backlog.add("A", :single(:trade(1, 2))) }
  expect backlog.size == 1
  expect backlog.drain() == "A merged 2000"
  expect backlog.size == 0 and backlog.lanes.is_empty()
}

test "a halt and a resume each divide a symbol's ticks" {
  var backlog = Backlog()
  for tick in [Tick.trade(1, 1), :trade(1, 2), :halt, :trade(1, 4), :resume, :trade(1, 8)] {
    backlog.add("A", :single(tick))
  }

  expect backlog.size == 5
  expect backlog.drain() == "A merged 3, A halt, A 4, A resume, A 8"
}

test "nothing merges into or across the start or the end of a subscription" {
  var backlog = Backlog()
  trade = Update.single(:trade(1, 1))
  snapshot = Update.snapshot(Box.of(Totals { volume: 7 }))
  for update in [snapshot, trade, trade, :unsubscribed, trade, snapshot, trade] {
    backlog.add("A", update)
  }

  expect backlog.size == 6
  expect backlog.drain() == "A snapshot 7, A merged 2, A unsubscribed, A 1, A snapshot 7, A 1"
}

test "a symbol keeps its place as more of its ticks arrive" {
  var backlog = Backlog()
  for symbol in ["A", "B", "A", "C", "B"] { backlog.add(symbol, :single(:trade(1, 1))) }
  expect backlog.drain() == "A merged 2, B merged 2, C 1"
}

test "a symbol with several updates sends one on each turn" {
  var backlog = Backlog()
  for tick in [Tick.halt, :resume, :halt] { backlog.add("BUSY", :single(tick)) }
  backlog.add("QUIET", :single(:trade(1, 1)))
  expect backlog.drain() == "BUSY halt, QUIET 1, BUSY resume, BUSY halt"
}

test "a symbol that ticks right after its turn goes to the back" {
  var backlog = Backlog()
  backlog.add("BUSY", :single(:trade(1, 1)))
  backlog.add("QUIET", :single(:trade(1, 2)))
  expect backlog.take_turn()?.symbol == "BUSY"
  backlog.add("BUSY", :single(:trade(1, 3)))
  expect backlog.drain() == "QUIET 2, BUSY 3"
}
