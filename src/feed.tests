test "a halt over the limit is refused, and no reader hears of it" {
  var state = new(Limits { halted: 1 })
  id = state.join()
  state.grant(id, 100)
  state.publish("A", :halt)
  expect state.publish("B", :halt) fails TooManyHalts {}
  state.publish("A", :halt)
  state.publish("A", :resume)
  state.publish("C", :halt)
  expect state.take_output(id).map(message => message.symbol) == ["A", "A", "A", "C"]
}
