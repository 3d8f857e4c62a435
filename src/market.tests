import ./update { Range }

test "a symbol's totals cover all of its quotes and trades, across halts" {
  var market = Market(max_halted: 10)
  for tick in [Tick.trade(10, 5), :quote(1, 4), :halt, :trade(14, 5), :resume, :quote(2, 3)] {
    market.record("A", tick)
    market.record("B", :trade(99, 1))
  }

  expect market.totals("A") == Totals {
    volume: 10,
    trades: Range { last: 14, high: 14, low: 10 },
    bids: Range { last: 2, high: 2, low: 1 },
    asks: Range { last: 3, high: 4, low: 3 },
  }

  expect market.totals("C") == Totals {} and not market.knows("C")
}

test "a total volume can pass the largest Int" {
  var market = Market(max_halted: 10)
  for _ in 0..3 { market.record("A", :trade(1, Int.max_value())) }
  expect "{market.totals("A").volume}" == "27670116110564327421"
}

test "a new day clears all of its own symbol's totals, and no other's" {
  var market = Market(max_halted: 10)
  for symbol in ["A", "B"] {
    for tick in [Tick.trade(10, 5), :quote(1, 4)] { market.record(symbol, tick) }
  }

  before = market.totals("B")
  for symbol in ["A", "C"] {
    market.record(symbol, :new_day)
    expect market.totals(symbol) == Totals {} and market.knows(symbol)
  }

  expect market.totals("B") == before
}
