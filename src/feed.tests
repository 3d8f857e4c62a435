import sim
import ./plain_reader { Model, small_outbox, sum_up }
import ./tick { Price }
import ./update { Summary, Totals }

test "a halt over the limit is refused, and no reader hears of it" {
  var state = new(Limits { halted: 1 })
  id = state.join(:every_symbol)
  state.grant(id, 100)
  state.publish("A", :halt)
  expect state.publish("B", :halt) fails TooManyHalts {}
  state.publish("A", :halt)
  state.publish("A", :resume)
  state.publish("C", :halt)
  expect state.take_output(id).map(message => message.symbol) == ["A", "A", "A", "C"]
}

test "a tick for one symbol too many is refused, and known symbols carry on" {
  tick = each(Tick.trade(1, 1), Tick.quote(1, 2), Tick.halt, Tick.resume, Tick.new_day)
  var state = new(Limits { symbols: 1 })
  id = state.join(:every_symbol)
  state.grant(id, 100)
  state.publish("A", tick)
  expect state.publish("B", tick) fails TooManySymbols {}
  state.publish("A", tick)
  expect state.take_output(id).map(message => message.symbol)
    == if tick is :new_day { [] } else { ["A", "A"] }
  expect not state.market.is_halted("B")
}

test "ticks that merge never get a reader dropped, but too many halts do" {
  var state = new(Limits { lag: 2 })
  (slow, fast) = (state.join(:every_symbol), state.join(:every_symbol))
  state.grant(fast, 1000)
  for tick in List.filled(100, Tick.trade(1, 1)) + [:halt, :resume] {
    expect not state.has_output(slow)
    state.publish("A", tick)
    expect state.take_output(fast).size == 1
  }

  expect state.has_output(slow)
  expect state.take_output(slow) fails Dropped {}
  expect state.grant(slow, 1) fails Dropped {}
}

test "the slowest reader is dropped first, and one that has caught up never is" {
  var state = new()
  (fast, slowest, slow) =
    (state.join(:every_symbol), state.join(:every_symbol), state.join(:every_symbol))
  state.grant(fast, 3)
  state.grant(slow, 1)
  for symbol in ["A", "B", "C"] { state.publish(symbol, :trade(1, 1)) }
  for id in [fast, slow] { _ = state.take_output(id) }
  expect state.total_lag() == 5
  expect state.drop_slowest() and not state.readers.has(slowest)
  expect state.total_lag() == 2
  expect state.drop_slowest() and not state.readers.has(slow)
  expect not state.drop_slowest() and state.readers.has(fast)
}

test "an outbox holds 20,000 updates, and ticks merge only beyond that" {
  var state = new()
  id = state.join(:every_symbol)
  state.grant(id, 1_000_000)
  for _ in 0..20_002 { state.publish("A", :trade(1, 1)) }
  expect state.take_output(id).map(message => message.update)
    == List.filled(20_000, :single(:trade(1, 1)))
  expect state.take_output(id) is [only] and only.update is :merged(summary) and summary.volume == 2
}

test "a subscription over the limit is refused, but not one that the reader already has" {
  var state = new(Limits { subscriptions: 2, symbols: 1 })
  id = state.join(:subscribed)
  for symbol in ["A", "B", "A"] { state.subscribe(id, symbol) }
  expect state.subscribe(id, "C") fails TooManySubscriptions {}
  state.unsubscribe(id, "A")
  expect state.subscribe(id, "C") succeeds

  // None of those symbols has become known.
  expect state.publish("D", :halt) succeeds
}

test "a snapshot, its halt and an unsubscribed line each count toward being too far behind" {
  lag = each(0..=3)
  var state = new(Limits { lag })
  state.publish("A", :halt)
  id = state.join(:subscribed)
  state.subscribe(id, "A")
  expect state.readers.has(id) == (lag >= 2)
  if lag >= 2 { state.unsubscribe(id, "A") }
  expect state.readers.has(id) == (lag == 3)
}

test "a new day's snapshot and its halt count toward being too far behind, for subscribers only" {
  lag = each(2..=4)
  var state = new(Limits { lag, halted: 1 })
  state.publish("A", :halt)
  (subscriber, other) = (state.join(:subscribed), state.join(:every_symbol))
  state.subscribe(subscriber, "A")
  state.publish("A", :new_day)
  expect state.readers.has(subscriber) == (lag == 4)
  expect state.readers[other].lag() == 1
}

test "a new day is refused once the feed has closed, and clears nothing" {
  var state = new()
  state.publish("A", :trade(1, 5))
  state.close()
  expect state.publish("A", :new_day) fails Closed {}
  expect state.market.totals("A").volume == 5
}

test "a departed subscriber's symbols go on to the others while they're freed" {
  var state = new()
  (leaves, stays) = (state.join(:subscribed), state.join(:subscribed))
  for id in [leaves, stays] {
    for symbol in ["A", "B"] { state.subscribe(id, symbol) }
  }

  state.leave(leaves)
  for _ in 0..4 {
    state.publish("A", :halt)
    expect state.has_leftovers() and state.free_some_leftovers(1) == 1
  }

  expect not state.has_leftovers() and state.total_lag() == 2 + 4
}

type Count = Int where 1 <= it <= 30

// The ways in which updates can pile up for a reader.
type Pile = symbols | halts | outbox

fn State.add_to(edit self, pile: Pile, i: Int) {
  if pile is :halts { @publish("A", :halt) } else { @publish("S{i}", :trade(1, 1)) }
}

// A reader's memory is only given back once it has caught up, so it has to answer for it till then.
test "a reader that keeps up outlasts one that fell further behind and hasn't caught up" (
  pile: Pile,
  burst: Count,
  extra: Count,
  left: Count,
  joined_first: Bool,
) {
  var state = new()
  (first, second) = (state.join(:every_symbol), state.join(:every_symbol))
  (fast, laggard) = if joined_first { (first, second) } else { (second, first) }
  state.grant(fast, 1000)
  size = burst + extra + left
  if pile is :outbox { state.grant(laggard, size) }
  for i in 0..size { state.add_to(pile, i) }

  // Both were just as far behind. Then one catches up, and the other only comes close.
  _ = state.take_output(fast)
  if pile is not :outbox { state.grant(laggard, size - left) }
  _ = state.take_output(laggard, size - left)
  for _ in 0..burst { state.publish("B", :trade(1, 1)) }
  expect state.drop_slowest()
  expect state.readers.keys() == [fast]
}

// Growing a table copies all of it while the whole feed waits, so this stands for the longest
// pause.
fn most_bytes_for_one_tick(pile: Pile, reader_count: Size) -> Int {
  var state = new(), most = 0
  for _ in 0..reader_count {
    state.grant(state.join(:every_symbol), if pile is :outbox { 10_000 } else { 0 })
  }

  for i in 0..2500 {
    most = max(most, sim.bytes_allocated(() => state.add_to(pile, i)))
  }

  most
}

test "one tick never does the growing for all stalled readers" {
  pile = each(Pile.all)
  expect most_bytes_for_one_tick(pile, 64) <= 8 * most_bytes_for_one_tick(pile, 1)
}

// Such a tick can't be refused for memory, so it mustn't take any that dropping readers can't free.
test "a known symbol's tick takes no memory of its own" (
  symbol_count: Count,
  max_halted: Count,
  ticks: List<(u8, Tick)>,
) {
  var state = new(Limits { halted: max_halted })
  symbols = List.filled_by(symbol_count, i => Symbol.of("{i.zero_pad(32)}") else panic("it fits"))
  for symbol in symbols { state.publish(symbol, :resume) }
  every_halt = List.filled_by(symbol_count, i => (u8(i), Tick.halt))
  for (number, tick) in ticks + every_halt {
    symbol = symbols[number % symbol_count]
    expect sim.bytes_allocated(() => state.publish(symbol, tick) catch TooManyHalts(_) {}) == 0
  }
}

// A plain version of the feed. It keeps every tick, and works each snapshot out from them.
type PlainFeed { ticks: List<(Symbol, Tick)> = [], screens: List<Screen> = [] }

// `id` is that of the same reader in the real feed.
type Screen { id: ReaderId, scope: Scope, symbols: List<Symbol> = [], model: Model = Model {} }

fn PlainFeed.publish(edit self, symbol: Symbol, tick: Tick) {
  @ticks.push((symbol, tick))
  update: Update = if tick is :new_day { :empty_snapshot } else { :single(tick) }
  repeats_halt = tick is :new_day and @has_halt(symbol)
  for edit screen in @screens {
    if (screen.scope is :every_symbol and tick is not :new_day) or screen.symbols.has(symbol) {
      screen.model.offer(symbol, update)
      if repeats_halt { screen.model.offer(symbol, :single(:halt)) }
    }
  }
}

fn PlainFeed.history(self, symbol: Symbol) -> List<Tick> {
  @ticks.filter(entry => entry.0 == symbol).map(entry => entry.1)
}

fn PlainFeed.has_halt(self, symbol: Symbol) -> Bool {
  @history(symbol).last_where(tick => tick is :halt | :resume) is some(:halt)
}

fn PlainFeed.subscribe(edit self, at: Int, symbol: Symbol) {
  if @screens[at].symbols.has(symbol) { return }
  var today = List<Update>()
  for tick in @history(symbol) {
    if tick is :new_day { today.clear() } else { today.push(:single(tick)) }
  }

  Summary { volume, trades, bids, asks } = sum_up(today)
  edit screen = @screens[at]
  screen.symbols.push(symbol)
  has_prices = today.any(update => update is :single(:trade(_, _) | :quote(_, _)))
  totals = Box.of(Totals { volume, trades, bids, asks })
  screen.model.offer(symbol, if has_prices { :snapshot(totals) } else { :empty_snapshot })
  if @has_halt(symbol) { @screens[at].model.offer(symbol, :single(:halt)) }
}

fn Screen.unsubscribe(edit self, symbol: Symbol) {
  at = @symbols.find(symbol) else return
  @symbols.remove(at)
  @model.offer(symbol, :unsubscribed)
}

type Name = a | b
type SmallTick = quote(Price, Price) | trade(Price, u16) | halt | resume | new_day
type Few = Int where 0 <= it <= 4

// The first two screens are subscribers, and the third gets every symbol.
type Subscriber = Int where 0 <= it <= 1
type AnyScreen = Int where 0 <= it <= 2

type Step =
  | publish(Name, List<SmallTick>)
  | subscribe(Subscriber, Name)
  | unsubscribe(Subscriber, Name)
  | grant(AnyScreen, Few)
  | read(AnyScreen)
  | reconnect(Subscriber)
  | free(Few)

fn SmallTick.to_tick(self) -> Tick {
  match self {
    :quote(bid, ask) => :quote(bid, ask)
    :trade(price, volume) => :trade(price, Int(volume) + 1)
    :halt => :halt
    :resume => :resume
    :new_day => :new_day
  }
}

fn take_step(edit state: State, edit plain: PlainFeed, step: Step) {
  match step {
    :publish(name, ticks) => {
      for tick in ticks {
        state.publish(name.name, tick.to_tick())
        plain.publish(name.name, tick.to_tick())
        for edit screen in plain.screens { screen.model.send_what_it_can() }
      }
    }
    :subscribe(at, name) => {
      state.subscribe(plain.screens[at].id, name.name)
      plain.subscribe(at, name.name)
    }
    :unsubscribe(at, name) => {
      state.unsubscribe(plain.screens[at].id, name.name)
      plain.screens[at].unsubscribe(name.name)
    }
    :grant(at, credit) => {
      state.grant(plain.screens[at].id, credit)
      plain.screens[at].model.credit += credit
    }
    :read(at) => {
      edit screen = plain.screens[at]
      expect state.take_output(screen.id) == replace(edit screen.model.outbox, [])
    }
    :reconnect(at) => {
      state.leave(plain.screens[at].id)
      plain.screens[at] = Screen { id: state.join(:subscribed), scope: :subscribed }
    }
    :free(count) => _ = state.free_some_leftovers(count)
  }

  for edit screen in plain.screens { screen.model.send_what_it_can() }
}

test "the feed agrees with the plain version" (steps: List<Step>) {
  var state = new(Limits { outbox: small_outbox }), plain = PlainFeed {}
  for scope in [Scope.subscribed, :subscribed, :every_symbol] {
    plain.screens.push(Screen { id: state.join(scope), scope })
  }

  for step in steps { take_step(edit state, edit plain, step) }

  while state.total_lag() > 0 {
    for at in 0..=2 {
      for step in [Step.grant(at, 3), :read(at)] { take_step(edit state, edit plain, step) }
    }
  }

  expect plain.screens.all(
    screen => screen.model.waiting.is_empty() and screen.model.outbox.is_empty()
  )
}
