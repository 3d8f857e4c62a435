test "a halt over the limit is refused, and no reader hears of it" {
  var state = new(Limits { halted: 1 })
  id = state.join()
  state.grant(id, 100)
  state.publish("A", :halt)
  expect state.publish("B", :halt) fails TooManyHalts {}
  state.publish("A", :halt)
  state.publish("A", :resume)
  state.publish("C", :halt)
  expect state.take_output(id).map(message => message.symbol) == ["A", "A", "A", "C"]
}

test "ticks that merge never get a reader dropped, but too many halts do" {
  var state = new(Limits { lag: 2 })
  (slow, fast) = (state.join(), state.join())
  state.grant(fast, 1000)
  for tick in List.filled(100, Tick.trade(1, 1)) + [:halt, :resume] {
    expect not state.has_output(slow)
    state.publish("A", tick)
    expect state.take_output(fast).size == 1
  }

  expect state.has_output(slow)
  expect state.take_output(slow) fails Dropped {}
  expect state.grant(slow, 1) fails Dropped {}
}

test "the slowest reader is dropped first, and one that has caught up never is" {
  var state = new()
  (fast, slowest, slow) = (state.join(), state.join(), state.join())
  state.grant(fast, 3)
  state.grant(slow, 1)
  for symbol in ["A", "B", "C"] { state.publish(symbol, :trade(1, 1)) }
  for id in [fast, slow] { _ = state.take_output(id) }
  expect state.total_lag() == 5
  expect state.drop_slowest() and not state.readers.has(slowest)
  expect state.drop_slowest() and not state.readers.has(slow)
  expect not state.drop_slowest() and state.readers.has(fast)
}

test "an outbox holds 20,000 updates, and ticks merge only beyond that" {
  var state = new()
  id = state.join()
  state.grant(id, 1_000_000)
  for _ in 0..20_002 { state.publish("A", :trade(1, 1)) }
  expect state.take_output(id).map(message => message.update)
    == List.filled(20_000, :single(:trade(1, 1)))
  expect state.take_output(id) is [only] and only.update is :merged(summary) and summary.volume == 2
}
