// Empties the backlog, and describes each message by its symbol and its volume or kind.
fn Backlog.drain(edit self) -> Text {
  var parts = List<Text>()
  while @take_turn() is some(message) {
    what = match message.update {
      :single(:trade(_, volume)) => "{volume}"
      :single(other) => "{other}"
      :merged(summary) => "merged {summary.volume}"
    }

    parts.push("{message.symbol} {what}")
  }

  parts.join(", ")
}

test "a symbol's waiting ticks become one update" {
  var backlog = Backlog()
  for _ in 0..1000 { backlog.add("A", :trade(1, 2)) }
  expect backlog.size == 1
  expect backlog.drain() == "A merged 2000"
  expect backlog.size == 0 and backlog.lanes.is_empty()
}

test "a halt and a resume each divide a symbol's ticks" {
  var backlog = Backlog()
  for tick in [Tick.trade(1, 1), :trade(1, 2), :halt, :trade(1, 4), :resume, :trade(1, 8)] {
    backlog.add("A", tick)
  }

  expect backlog.size == 5
  expect backlog.drain() == "A merged 3, A halt, A 4, A resume, A 8"
}

test "a symbol keeps its place as more of its ticks arrive" {
  var backlog = Backlog()
  for symbol in ["A", "B", "A", "C", "B"] { backlog.add(symbol, :trade(1, 1)) }
  expect backlog.drain() == "A merged 2, B merged 2, C 1"
}

test "a symbol with several updates sends one on each turn" {
  var backlog = Backlog()
  for tick in [Tick.halt, :resume, :halt] { backlog.add("BUSY", tick) }
  backlog.add("QUIET", :trade(1, 1))
  expect backlog.drain() == "BUSY halt, QUIET 1, BUSY resume, BUSY halt"
}

test "a symbol that ticks right after its turn goes to the back" {
  var backlog = Backlog()
  backlog.add("BUSY", :trade(1, 1))
  backlog.add("QUIET", :trade(1, 2))
  expect backlog.take_turn()?.symbol == "BUSY"
  backlog.add("BUSY", :trade(1, 3))
  expect backlog.drain() == "QUIET 2, BUSY 3"
}
