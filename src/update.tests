fn merge_all(ticks: [Tick]) -> Update? {
  var update: Update = :single(ticks[0])
  for tick in ticks[1..] { update = try merge(update, tick) }
  update
}

test "trades merge into their last price, high, low and volume" {
  expect merge_all([:trade(10, 1), :trade(12, 20), :trade(9, 300), :trade(11, 4000)])
    == :merged(Summary { volume: 4321, trades: Range { last: 11, high: 12, low: 9 } })
}

test "bids, asks and trades each have their own range" {
  expect merge_all([:quote(1, 9), :trade(5, 7), :quote(3, 6), :quote(2, 8)]) == :merged(Summary {
    volume: 7,
    trades: Range { last: 5, high: 5, low: 5 },
    bids: Range { last: 2, high: 3, low: 1 },
    asks: Range { last: 8, high: 9, low: 6 },
  })
}

test "the high of negative prices isn't zero" {
  expect merge_all([:trade(-2, 1), :trade(-37.63, 1)])
    == :merged(Summary { volume: 2, trades: Range { last: -37.63, high: -2, low: -37.63 } })
}

test "nothing merges with a halt or a resume" {
  status = each(Tick.halt, Tick.resume)
  other = each(Tick.halt, Tick.resume, Tick.quote(1, 2), Tick.trade(1, 2))
  expect merge_all([status, other]) is none
  expect merge_all([other, status]) is none
  expect merge_all([:trade(1, 1), :quote(1, 2), status]) is none
}

test "volumes merge up to the largest Int, and then stay apart" {
  almost = Tick.trade(1, Int.max_value() - 1)
  expect merge_all([almost, :trade(1, 1)]) is some(:merged(sum)) and sum.volume == Int.max_value()
  expect merge_all([almost, :trade(1, 2)]) is none
}
