// What a list of one symbol's updates tells a reader, for claims to compare. Merging is right if it
// leaves this unchanged. None of it runs, and it mustn't call the code that it judges.
import ./tick { Price, Symbol, Tick }
import ./update { Message, Range, Totals, Update }

// All the trading between one boundary and the next. Its volume can't overflow.
pub spec data Period { volume: Int, trades: Range?, bids: Range?, asks: Range? }

// Each boundary, with the period that it ended, and then the period since the last of them.
pub spec data Digest { ended: List<(Period, Update)>, current: Period }

pub spec fn digest(updates: [Update]) -> Digest {
  last = updates.last() else return Digest { ended: [], current: no_trading() }
  before = digest(updates[..updates.size - 1])
  if is_boundary(last) {
    Digest { ended: before.ended + [(before.current, last)], current: no_trading() }
  } else {
    Digest { ended: before.ended, current: joined(before.current, period_of(last)) }
  }
}

// What a tick says. A new day says that its symbol's totals start again from nothing.
pub spec fn meaning_of(tick: Tick) -> Update {
  if tick is :new_day { :empty_snapshot } else { :single(tick) }
}

// Nothing may merge into a boundary, or across one.
pub spec fn is_boundary(update: Update) -> Bool {
  update is :single(:halt | :resume) | :snapshot(_) | :empty_snapshot | :unsubscribed
}

pub spec fn no_trading() -> Period { Period { volume: 0, trades: none, bids: none, asks: none } }

pub spec fn period_of(update: Update) -> Period {
  match update {
    :single(:trade(price, volume)) => Period { volume, trades: only(price), bids: none, asks: none }
    :single(:quote(bid, ask)) => Period {
      volume: 0,
      trades: none,
      bids: only(bid),
      asks: only(ask),
    }
    :single(:halt | :resume | :new_day) | :snapshot(_) | :empty_snapshot | :unsubscribed =>
      no_trading()
    :merged(all) => Period {
      volume: all.volume,
      trades: all.trades,
      bids: all.bids,
      asks: all.asks,
    }
  }
}

pub spec fn period_in(totals: Totals) -> Period {
  Period { volume: totals.volume, trades: totals.trades, bids: totals.bids, asks: totals.asks }
}

// What a screen shows if it starts again at each snapshot, and adds every other update.
pub spec fn running_total(updates: [Update]) -> Period {
  last = updates.last() else return no_trading()
  if last is :snapshot(totals) { return period_in(totals.value) }
  if last is :empty_snapshot { return no_trading() }
  joined(running_total(updates[..updates.size - 1]), period_of(last))
}

pub spec fn only(price: Price) -> Range { Range { last: price, high: price, low: price } }

pub spec fn joined(first: Period, second: Period) -> Period {
  Period {
    volume: first.volume + second.volume,
    trades: spanning(first.trades, second.trades),
    bids: spanning(first.bids, second.bids),
    asks: spanning(first.asks, second.asks),
  }
}

pub spec fn spanning(first: Range?, second: Range?) -> Range? {
  earlier = first else return second
  later = second else return first
  Range {
    last: later.last,
    high: if later.high > earlier.high { later.high } else { earlier.high },
    low: if later.low < earlier.low { later.low } else { earlier.low },
  }
}

// Whether `whole` says all that the other two do, and no more.
pub spec fn stands_for(whole: Update, first: Update, second: Update) -> Bool {
  not is_boundary(whole)
    and not is_boundary(first)
    and not is_boundary(second)
    and period_of(whole) == joined(period_of(first), period_of(second))
}

// Whether `after` is `before` with `added` at its end, either alone or merged into the last update.
pub spec fn has_gained(before: [Update], added: Update, after: [Update]) -> Bool {
  last = before.size - 1
  after == before + [added]
    or (last >= 0
      and after.size == before.size
      and after[..last] == before[..last]
      and stands_for(after[last], before[last], added))
}

pub spec fn updates_for(symbol: Symbol, messages: [Message]) -> [Update] {
  messages.filter(message => message.symbol == symbol).map(message => message.update)
}

pub spec fn symbols_of(messages: [Message]) -> [Symbol] { messages.map(message => message.symbol) }

pub spec fn total_volume(updates: [Update]) -> Int {
  updates.sum(update => period_of(update).volume)
}

pub spec fn boundaries(updates: [Update]) -> [Update] {
  updates.filter(update => is_boundary(update))
}

// Whether the symbol has had a halt with no resume after it, in any trading day.
pub spec fn is_halted(symbol: Symbol, published: [Message]) -> Bool {
  updates_for(symbol, published).filter(update => update is :single(:halt | :resume)).last()
    is some(:single(:halt))
}

// Whether a screen has had a halt with no resume, snapshot or other boundary after it.
pub spec fn shows_a_halt(symbol: Symbol, messages: [Message]) -> Bool {
  boundaries(updates_for(symbol, messages)).last() is some(:single(:halt))
}

// Whether both give the same volume, highs, lows and last prices, and agree on whether it's halted.
pub spec fn shows_the_same(symbol: Symbol, screen: [Message], published: [Message]) -> Bool {
  opaque
  running_total(updates_for(symbol, screen)) == running_total(updates_for(symbol, published))
    and shows_a_halt(symbol, screen) == is_halted(symbol, published)
}

pub spec fn traded_above(updates: [Update], level: Price) -> Bool {
  updates.any(update => is_above(period_of(update), level))
}

pub spec fn traded_below(updates: [Update], level: Price) -> Bool {
  updates.any(update => is_below(period_of(update), level))
}

pub spec fn is_above(period: Period, level: Price) -> Bool {
  period.trades is some(range) and range.high > level
}

pub spec fn is_below(period: Period, level: Price) -> Bool {
  period.trades is some(range) and range.low < level
}

// The volume, the halts, the high and the low can all be read back from a digest.
pub proof fn digest_is_faithful(updates: [Update], level: Price) {
  spec ended = digest(updates).ended
  spec current = digest(updates).current
  claim total_volume(updates) == ended.sum(entry => entry.0.volume) + current.volume
  claim boundaries(updates) == ended.map(entry => entry.1)
  claim traded_above(updates, level)
    == (is_above(current, level) or ended.any(entry => is_above(entry.0, level)))
  claim traded_below(updates, level)
    == (is_below(current, level) or ended.any(entry => is_below(entry.0, level)))

  if updates.last() is some(last) {
    prove updates == updates[..updates.size - 1] + [last]
    digest_is_faithful(updates[..updates.size - 1], level)
  }
}

spec fn total_of_ended(ended: [(Period, Update)]) -> Period {
  last = ended.last() else return no_trading()
  if last.1 is :snapshot(totals) { return period_in(totals.value) }
  if last.1 is :empty_snapshot { return no_trading() }
  joined(total_of_ended(ended[..ended.size - 1]), last.0)
}

// So can the running total.
proof fn digest_gives_the_total(updates: [Update]) {
  claim running_total(updates)
    == joined(total_of_ended(digest(updates).ended), digest(updates).current)

  if updates.last() is some(last) {
    spec before = digest(updates[..updates.size - 1])
    digest_gives_the_total(updates[..updates.size - 1])
    joining_is_associative(total_of_ended(before.ended), before.current, period_of(last))
  }
}

pub proof fn equal_digests_show_the_same(
  symbol: Symbol,
  a: [Message],
  b: [Message],
  published: [Message],
) {
  require digest(updates_for(symbol, a)) == digest(updates_for(symbol, b))
  claim shows_the_same(symbol, a, published) == shows_the_same(symbol, b, published)

  digest_gives_the_total(updates_for(symbol, a))
  digest_gives_the_total(updates_for(symbol, b))  // Both totals come from the one digest.
  digest_is_faithful(updates_for(symbol, a), 0)
  digest_is_faithful(updates_for(symbol, b), 0)
}

// Whatever came before a new day, a running total has just the volume, the high and the low of
// the trades since, and is what it would be if the server had started then.
pub proof fn a_total_covers_only_its_own_day(earlier: [Update], today: [Update], level: Price) {
  require every update in today { update is :single(_) }

  spec total = running_total(earlier + [meaning_of(:new_day)] + today)
  claim total == running_total(today)
  claim total.volume == total_volume(today)
  claim is_above(total, level) == traded_above(today, level)
  claim is_below(total, level) == traded_below(today, level)

  if today.last() is some(last) {
    a_total_covers_only_its_own_day(earlier, today[..today.size - 1], level)
  }
}

// What one more message does to what a screen shows for a symbol.
proof fn after_one_more(symbol: Symbol, messages: [Message], next: Message) {
  spec total = running_total(updates_for(symbol, messages))
  claim running_total(updates_for(symbol, messages + [next]))
    == if next.symbol != symbol {
      total
    } else if next.update is :snapshot(totals) {
      period_in(totals.value)
    } else if next.update is :empty_snapshot {
      no_trading()
    } else {
      joined(total, period_of(next.update))
    }

  claim shows_a_halt(symbol, messages + [next])
    == if next.symbol == symbol and is_boundary(next.update) {
      next.update is :single(:halt)
    } else {
      shows_a_halt(symbol, messages)
    }

  claim is_halted(symbol, messages + [next])
    == if next.symbol == symbol and next.update is :single(:halt | :resume) {
      next.update is :single(:halt)
    } else {
      is_halted(symbol, messages)
    }
}

proof fn joining_is_associative(a: Period, b: Period, c: Period) {
  claim joined(joined(a, b), c) == joined(a, joined(b, c))
}

proof fn merging_keeps_the_digest(start: [Update], whole: Update, first: Update, second: Update) {
  require stands_for(whole, first, second)
  claim digest(start + [whole]) == digest(start + [first] + [second])

  joining_is_associative(digest(start).current, period_of(first), period_of(second))
}

pub proof fn digests_stay_equal(
  published: [Update],
  sent: [Update],
  before: [Update],
  added: Update,
  after: [Update],
) {
  require digest(sent + before) == digest(published), has_gained(before, added, after)
  claim digest(sent + after) == digest(published + [added])

  if after != before + [added] {
    last = before.size - 1
    merging_keeps_the_digest(sent + before[..last], after[last], before[last], added)
  }
}

// What a subscriber gets for a tick.
pub spec fn for_a_subscriber(tick: Message, has_halt: Bool) -> [Message] {
  if tick.update is :empty_snapshot and has_halt {
    [tick, Message { symbol: tick.symbol, update: :single(:halt) }]
  } else {
    [tick]
  }
}

pub proof fn a_tick_keeps_them_the_same(
  symbol: Symbol,
  before: [Message],
  after: [Message],
  published: [Message],
  tick: Message,
) {
  require shows_the_same(symbol, before, published), tick.update is :single(_) | :empty_snapshot
  require after == before + for_a_subscriber(tick, is_halted(tick.symbol, published))
    or (after == before and tick.symbol != symbol)
  claim shows_the_same(symbol, after, published + [tick])

  after_one_more(symbol, before, tick)
  after_one_more(symbol, before + [tick], Message { symbol: tick.symbol, update: :single(:halt) })
  after_one_more(symbol, published, tick)
}

spec fn snapshot_of(totals: Totals) -> Update {
  if period_in(totals) == no_trading() { :empty_snapshot } else { :snapshot(Box.of(totals)) }
}

// What a subscription starts with.
pub spec fn opening(symbol: Symbol, totals: Totals, has_halt: Bool) -> [Message] {
  [Message { symbol, update: snapshot_of(totals) }]
    + if has_halt { [Message { symbol, update: :single(:halt) }] } else { [] }
}

pub proof fn an_opening_catches_up(
  symbol: Symbol,
  totals: Totals,
  before: [Message],
  published: [Message],
  each: Symbol,
) {
  require period_in(totals) == running_total(updates_for(symbol, published))
  require each == symbol or shows_the_same(each, before, published)
  claim shows_the_same(
    each,
    before + opening(symbol, totals, is_halted(symbol, published)),
    published,
  )

  spec snapshot = Message { symbol, update: snapshot_of(totals) }
  after_one_more(each, before, snapshot)
  after_one_more(each, before + [snapshot], Message { symbol, update: :single(:halt) })
}
