// The state that all connections share. It hands each tick to the readers that want it, and never
// waits.
import tasks
import ./digest {
  a_tick_keeps_them_the_same, an_opening_catches_up, digest, equal_digests_show_the_same,
  for_a_subscriber, is_halted, meaning_of, opening, period_in, running_total, shows_the_same,
  updates_for,
}
import ./doubling { Doubling }
import ./leftovers { Leftovers }
import ./market { Market }
import ./reader { Credit, Reader, TooMuchCredit, keeps_order }
import ./subscriptions { Subscriptions }
import ./tick { Symbol, Tick }
import ./time_sharing
import ./update { Message, Update }

pub data Limits {
  outbox: Size = time_sharing.outbox_size,
  lag: Size = 1_000_000,          // updates that wait for one reader, before it's dropped
  halted: Size = 100_000,         // symbols that are halted at once
  symbols: Size = 2_000_000,      // symbols that have ever been published
  subscriptions: Size = 100_000,  // that one reader has at once
}

// Freeing this many updates or subscriptions takes a few milliseconds, during which nobody is
// served.
const max_freed_at_once = 4000

// A tick may edit every reader, so the state is edited in place. In shared_state, each tick would
// copy them all.
pub shared port Feed = State {
  publish,
  close,
  is_closed,
  join,
  subscribe,
  unsubscribe,
  leave,
  grant,
  releasable_count,
  has_output,
  output_count,
  take_fresh_count,
  take_output,
  set_socket_full,
  has_taken_all,
  reader_count,
  audience_size,
  total_lag,
  halted_count,
  bytes_to_add_symbol,
  bytes_to_subscribe,
  is_any_behind,
  drop_slowest,
  has_leftovers,
  free_some_leftovers,
}

pub type ReaderId = Int

// Which symbols a reader gets.
pub type Scope = every_symbol | subscribed

pub data TooManyHalts {}

pub data TooManySymbols {}

pub data TooManySubscriptions {}

pub data GetsEverySymbol {}

// The server is shutting down.
pub data Closed {}

// The reader fell too far behind. It's disconnected, since the alternative is to lose its updates.
pub data Dropped {}

pub type State {
  limits: Limits,
  readers: Map<ReaderId, Reader> = Map(),
  unfiltered: Set<ReaderId> = Set(),  // the readers that get every symbol
  subscriptions: Subscriptions = Subscriptions(),
  lag_sum: Size = 0,  // Every tick needs this, and mustn't visit every reader for it.
  leftovers: Leftovers = Leftovers(),
  next_id: ReaderId = 0,
  market: Market,
  is_open: Bool = true,
  published: ProofOnly<List<Message>> = proof_only([]),  // every tick that was accepted
}
  claim every symbol: Symbol { @market.is_halted(symbol) == is_halted(symbol, @published) }
  claim every symbol: Symbol {
    period_in(@market.totals(symbol)) == running_total(updates_for(symbol, @published))
  }
  claim every symbol: Symbol {
    @market.knows(symbol) == (updates_for(symbol, @published).size > 0)
  }
  claim @market.size() <= @limits.symbols
  claim every id, reader in @readers { id < @next_id and reader.max_outbox_size == @limits.outbox }
  claim @lag_sum == lag_of(@readers)
  claim every id in @unfiltered { @readers.has(id) }
  claim every id in @subscriptions.departed { id < @next_id and not @readers.has(id) }
  claim every id: ReaderId {
    every symbol: Symbol {
      if @subscriptions.has(id, symbol) { id < @next_id and not @unfiltered.has(id) }
    }
  }

  // Whenever a reader subscribed, its latest snapshot and the ticks after it tell the whole story.
  claim every id, reader in @readers {
    every symbol: Symbol {
      if @subscriptions.has(id, symbol) { shows_the_same(symbol, reader.offered, @published) }
    }
  }

  claim every method { @limits == old @limits }

  // No id is used twice, so a reader that has gone can't come back with a gap in its updates.
  claim every method {
    @next_id >= old @next_id
      and every id, _ in @readers { (old @readers).has(id) or id >= old @next_id }
  }

  // No call takes back an update, or changes whose turn is next.
  claim every method {
    every id, before in old @readers {
      if @readers.get(id) is some(after) { keeps_order(before, after) }
    }
  }

  // Once a reader has joined, it's only offered what ticks bring it, and the starts and ends of its
  // subscriptions.
  claim every method except [publish] { @published == old @published }
  claim every method except [publish, subscribe, unsubscribe] {
    every id, before in old @readers {
      if @readers.get(id) is some(after) { after.offered == before.offered }
    }
  }

  // Nothing else changes which symbols a reader gets.
  claim every method except [subscribe, unsubscribe] {
    every id, _ in old @readers {
      every symbol: Symbol {
        not @readers.has(id) or @wants(id, symbol) == (old self).wants(id, symbol)
      }
    }
  }

  // A reader that keeps up stays until `leave` is called for it. The four methods after that one
  // have claims of their own, by which they only drop a reader that's over the limit on waiting
  // updates.
  claim every method except [leave, publish, subscribe, unsubscribe, drop_all_over_limit] {
    every id, reader in old @readers { reader.is_behind() or @readers.has(id) }
  }

  // Once the feed has closed, it stays closed, and accepts no tick.
  claim every method {
    old @is_open or (not @is_open and @published == old @published)
  }

  // However many readers go, and for whatever reason, no call has much to free.
  claim every method except [take_output] { @held() >= (old self).held() - max_freed_at_once }

spec fn lag_of(readers: Map<ReaderId, Reader>) -> Int {
  readers.values().sum(reader => reader.lag())
}

// How many updates and subscriptions are in memory.
spec fn State.held(self) -> Int { lag_of(@readers) + @leftovers.size() + @subscriptions.size() }

spec fn State.wants(self, id: ReaderId, symbol: Symbol) -> Bool {
  @unfiltered.has(id) or @subscriptions.has(id, symbol)
}

// What this reader gets if the tick is accepted now.
spec fn State.owed(self, id: ReaderId, tick: Message) -> [Message] {
  if @subscriptions.has(id, tick.symbol) {
    for_a_subscriber(tick, is_halted(tick.symbol, @published))
  } else if @unfiltered.has(id) and tick.update is not :empty_snapshot {
    [tick]
  } else {
    []
  }
}

// Whether all the other readers are just as they were, with none added or removed.
spec fn changes_only(id: ReaderId, before: State, after: State) -> Bool {
  every other: ReaderId {
    other == id or identical(after.readers.get(other), before.readers.get(other))
  }
}

// Whether every reader gets the same symbols as it did, apart from this reader and this symbol.
spec fn wants_no_other_change(id: ReaderId, symbol: Symbol, before: State, after: State) -> Bool {
  every reader: ReaderId {
    every each: Symbol {
      (reader == id and each == symbol) or after.wants(reader, each) == before.wants(reader, each)
    }
  }
}

// Whether this reader has been offered these messages, and nothing else has happened to it.
spec fn was_offered(messages: [Message], before: Reader, after: Reader) -> Bool {
  after.offered == before.offered + messages
    and after.grants == before.grants
    and after.taken == before.taken
    and after.max_outbox_size == before.max_outbox_size
    and before.lag() <= after.lag() <= before.lag() + messages.size
    and keeps_order(before, after)
}

pub fn new(limits: Limits = Limits {}) -> State { State { limits, market: Market(limits.halted) } }

const output_added = tasks.Notify.new()

// Is woken when `has_output` becomes true for this reader, and at its first fresh update.
pub fn output_signal(id: ReaderId) -> tasks.Notify { output_added.derive(id) }

// Is woken when `has_leftovers` becomes true.
pub const reader_left = tasks.Notify.new()

// Is woken when `is_closed` becomes true.
pub const closing = tasks.Notify.new()

fn State.close(edit self) {
  claim not @is_open and identical(@readers, old @readers)

  @is_open = false
  closing.wake_all()
}

fn State.is_closed(self) -> Bool { not @is_open }

fn State.publish(edit self, symbol: Symbol, tick: Tick)
    fails Closed | TooManyHalts | TooManySymbols {
  spec message = Message { symbol, update: meaning_of(tick) }
  claim fails
    == (not old @is_open
      or (tick is :halt
        and (old @market).halted_count() >= @limits.halted
        and not (old @market).is_halted(symbol))
      or ((old @market).size() >= @limits.symbols and not (old @market).knows(symbol)))
  claim if fails { identical(self, old self) }
  claim if succeeds { @published == old @published + [message] }

  // No tick changes another symbol's totals, and a new day halts or resumes nothing.
  claim every other: Symbol {
    other == symbol or @market.totals(other) == (old @market).totals(other)
  }

  claim if tick is :new_day {
    every each: Symbol { @market.is_halted(each) == (old @market).is_halted(each) }
  }

  // Every reader that wants the tick is offered it once, and only one that it could take over the
  // limit can be dropped.
  claim if succeeds {
    every id, before in old @readers {
      if @readers.get(id) is some(after) and (old self).owed(id, message).size == 0 {
        identical(after, before)
      } else if @readers.get(id) is some(after) {
        after.offered == before.offered + (old self).owed(id, message)
          and after.grants == before.grants
          and after.taken == before.taken
      } else {
        before.lag() + (old self).owed(id, message).size > @limits.lag
      }
    }
  }

  @check_symbol(symbol)
  if tick is :halt and @market.halted_count() >= @limits.halted and not @market.is_halted(symbol) {
    fail TooManyHalts {}
  }

  @market.record(symbol, tick)
  @published = proof_only(@published + [Message { symbol, update: meaning_of(tick) }])
  var max_lag = 0
  if tick is not :new_day {
    max_lag = offer_to_group(edit @readers, edit @lag_sum, @unfiltered, symbol, :single(tick))
  }

  if @subscriptions.readers_of(symbol) is some(ids) {
    update: Update = if tick is :new_day { :empty_snapshot } else { :single(tick) }
    max_lag = max(max_lag, offer_to_group(edit @readers, edit @lag_sum, ids, symbol, update))

    // A screen starts again at a snapshot, so without this it would show the symbol as trading.
    if tick is :new_day and @market.is_halted(symbol) {
      max_lag = offer_to_group(edit @readers, edit @lag_sum, ids, symbol, :single(:halt))
    }
  }

  prove every id, before in old @readers {
    @readers.get(id) is some(after)
      and if (old self).owed(id, message).size > 0 {
        was_offered((old self).owed(id, message), before, after)
      } else {
        identical(after, before)
      }
  }

  prove every id, _ in @readers { (old @readers).has(id) }
  prove every id, reader in @readers {
    every each: Symbol {
      if @subscriptions.has(id, each) { shows_the_same(each, reader.offered, @published) }
    }
  } by {
    a_tick_keeps_them_the_same(
      each,
      (old @readers)[id].offered,
      reader.offered,
      old @published,
      message,
    )
  }

  if max_lag > @limits.lag { @drop_all_over_limit() }
}

// Fails if any tick of this symbol would be refused.
inline fn State.check_symbol(self, symbol: Symbol) fails Closed | TooManySymbols {
  if not @is_open { fail Closed {} }
  if @market.size() >= @limits.symbols and not @market.knows(symbol) { fail TooManySymbols {} }
}

// Offers the update to each reader in `ids` that hasn't departed, and returns their largest lag.
fn offer_to_group(
  edit readers: Map<ReaderId, Reader>,
  edit lag_sum: Size,
  ids: Set<ReaderId>,
  symbol: Symbol,
  update: Update,
) -> Int {
  proved require lag_sum == lag_of(readers)
  claim lag_sum == lag_of(readers) and lag_sum >= old lag_sum
  claim every id: ReaderId {
    is_offered_if(ids.has(id), Message { symbol, update }, (old readers).get(id), readers.get(id))
  }

  var max_lag = 0
  for i in 0..ids.size {
    invariant lag_sum == lag_of(readers) and lag_sum >= old lag_sum
    invariant every each: ReaderId {
      is_offered_if(
        ids.keys()[..i].has(each),
        Message { symbol, update },
        (old readers).get(each),
        readers.get(each),
      )
    }

    // With no subscribers, both tables are in the same order. Looking each reader up would make a
    // tick about a fifth slower.
    id = ids.key_at(i)
    at = if i < readers.size and readers.key_at(i) == id {
      i
    } else {
      readers.position(id) else continue
    }

    edit reader = readers.value_at(at)
    offer(id, edit reader, edit lag_sum, symbol, update)
    max_lag = max(max_lag, reader.lag())
  }

  max_lag
}

spec fn is_offered_if(is_wanted: Bool, message: Message, before: Reader?, after: Reader?) -> Bool {
  if is_wanted and before is some(was) {
    after is some(now) and was_offered([message], was, now)
  } else {
    identical(after, before)
  }
}

fn offer(id: ReaderId, edit reader: Reader, edit lag_sum: Size, symbol: Symbol, update: Update) {
  claim was_offered([Message { symbol, update }], old reader, reader)
  claim lag_sum - reader.lag() == old lag_sum - (old reader).lag()

  (had_output, lag_before) = (reader.has_output(), reader.lag())
  reader.offer(symbol, update)
  adjust(edit lag_sum, reader.lag() - lag_before)
  if reader.has_output() != had_output or reader.fresh_count == 1 { output_signal(id).wake_all() }
}

// The snapshot is taken in the same call that starts the ticks, so none can fall between them.
fn State.subscribe(edit self, id: ReaderId, symbol: Symbol)
    fails Dropped | GetsEverySymbol | TooManySubscriptions {
  spec is_subscriber = (old @readers).has(id) and not (old @unfiltered).has(id)
  spec is_new = old @is_open and not (old self).wants(id, symbol)
  claim succeeds
    == (is_subscriber
      and (not is_new or (old @subscriptions).count_for(id) < @limits.subscriptions))
  claim if succeeds and is_new {
    changes_only(id, old self, self)
      and wants_no_other_change(id, symbol, old self, self)
      and if @readers.get(id) is some(after) {
        @wants(id, symbol)
          and was_offered(
            opening(symbol, @market.totals(symbol), is_halted(symbol, @published)),
            (old @readers)[id],
            after,
          )
      } else {
        (old @readers)[id].lag() + 2 > @limits.lag
      }
  } else {
    identical(self, old self)
  }

  if not @would_add_subscription(id, symbol) { return }
  edit reader = @readers[id]
  @subscriptions.add(id, symbol)
  offer(id, edit reader, edit @lag_sum, symbol, @market.totals(symbol).snapshot())
  if @market.is_halted(symbol) {
    offer(id, edit reader, edit @lag_sum, symbol, :single(:halt))
  }

  prove reader.offered
    == (old @readers)[id].offered
      + opening(symbol, @market.totals(symbol), is_halted(symbol, @published))
  prove every each: Symbol {
    if @subscriptions.has(id, each) { shows_the_same(each, reader.offered, @published) }
  } by {
    an_opening_catches_up(
      symbol,
      @market.totals(symbol),
      (old @readers)[id].offered,
      @published,
      each,
    )
  }

  if reader.lag() > @limits.lag { @leave(id) }
}

// Fails if `subscribe` would be refused, and returns false if it would do nothing.
fn State.would_add_subscription(self, id: ReaderId, symbol: Symbol) -> Bool
    fails Dropped | GetsEverySymbol | TooManySubscriptions {
  if not @readers.has(id) { fail Dropped {} }
  if @unfiltered.has(id) { fail GetsEverySymbol {} }
  if not @is_open or @subscriptions.has(id, symbol) { return false }
  if @subscriptions.count_for(id) >= @limits.subscriptions { fail TooManySubscriptions {} }
  true
}

fn State.unsubscribe(edit self, id: ReaderId, symbol: Symbol) fails Dropped | GetsEverySymbol {
  claim succeeds == ((old @readers).has(id) and not (old @unfiltered).has(id))
  claim if succeeds and old @is_open and (old self).wants(id, symbol) {
    changes_only(id, old self, self)
      and wants_no_other_change(id, symbol, old self, self)
      and if @readers.get(id) is some(after) {
        not @wants(id, symbol)
          and was_offered([Message { symbol, update: :unsubscribed }], (old @readers)[id], after)
      } else {
        (old @readers)[id].lag() >= @limits.lag
      }
  } else {
    identical(self, old self)
  }

  edit reader = @readers.get(id) else fail Dropped {}
  if @unfiltered.has(id) { fail GetsEverySymbol {} }
  if not @is_open or not @subscriptions.has(id, symbol) { return }
  @subscriptions.remove(id, symbol)
  offer(id, edit reader, edit @lag_sum, symbol, :unsubscribed)
  if reader.lag() > @limits.lag { @leave(id) }
}

fn State.drop_all_over_limit(edit self) {
  claim @held() == (old self).held() and @next_id == old @next_id
  claim @published == old @published and @limits == old @limits
  claim drops_only_over_limit(old self, self)

  for id in @readers.keys() {
    invariant drops_only_over_limit(old self, self)

    if @readers.get(id) is some(reader) and reader.lag() > @limits.lag { @leave(id) }
  }
}

spec fn drops_only_over_limit(before: State, after: State) -> Bool {
  every id: ReaderId {
    identical(after.readers.get(id), before.readers.get(id))
      or (not after.readers.has(id)
        and before.readers.get(id) is some(reader)
        and reader.lag() > before.limits.lag)
  }
}

fn State.reader_count(self) -> Size { @readers.size }

// How many readers this tick has to visit.
fn State.audience_size(self, symbol: Symbol, tick: Tick) -> Size {
  subscribers = @subscriptions.readers_of(symbol)?.size else 0
  if tick is :new_day { subscribers } else { @unfiltered.size + subscribers }
}

fn State.total_lag(self) -> Size {
  claim result == lag_of(@readers)

  @lag_sum
}

fn adjust(edit lag_sum: Size, change: Int) {
  lag_sum = Size.of(i128(lag_sum) + change) else panic("these updates are all in memory")
}

fn State.halted_count(self) -> Size { @market.halted_count() }

// How much the tables would grow, or none if a tick of this symbol wouldn't add it.
fn State.bytes_to_add_symbol(self, symbol: Symbol) -> Int? {
  if @market.knows(symbol) { return none }
  @check_symbol(symbol) catch _ { return none }
  @market.bytes_to_grow()
}

// How much the tables would grow, or none if `subscribe` wouldn't add a subscription.
fn State.bytes_to_subscribe(self, id: ReaderId, symbol: Symbol) -> Int? {
  is_added = @would_add_subscription(id, symbol) catch _ { false }
  if is_added { @subscriptions.bytes_to_grow(id, symbol) } else { none }
}

fn State.is_any_behind(self) -> Bool { has_one_behind(@readers) }

// `drop_slowest` can't ask `is_any_behind` itself, since the claims in src/memory.stet would count
// that as a call of the port's.
fn has_one_behind(readers: Map<ReaderId, Reader>) -> Bool {
  readers.any((_, reader) => reader.is_behind())
}

// Of the readers that are behind, drops the one that has been furthest behind since it last caught
// up, and so holds the most memory. Returns false if none is behind.
fn State.drop_slowest(edit self) -> Bool {
  claim result == any _, reader in old @readers { reader.is_behind() }
  claim if result {
    any id, dropped in old @readers {
      not @readers.has(id)
        and changes_only(id, old self, self)
        and dropped.is_behind()
        and dropped.lag() > 0
        and every _, reader in old @readers {
          not reader.is_behind() or reader.peak_lag <= dropped.peak_lag
        }
    }
  } else {
    identical(self, old self)
  }

  // In a lasting shortage, every tick gets here.
  if @lag_sum == 0 or not has_one_behind(@readers) { return false }
  slowest = @readers.keys().max_by(id => (@readers[id].is_behind(), @readers[id].peak_lag))
    else return false
  prove @readers[slowest].is_behind() and @readers[slowest].lag() > 0
  prove every _, reader in @readers {
    not reader.is_behind() or reader.peak_lag <= @readers[slowest].peak_lag
  }

  @leave(slowest)
  true
}

// A new reader of every symbol starts with the halts that are in force, so that it doesn't take
// them for a lull.
fn State.join(edit self, scope: Scope) -> ReaderId {
  claim not (old @readers).has(result) and changes_only(result, old self, self)
  claim @readers.get(result) is some(joined) and joined.grants == [] and joined.sent() == []
  claim every symbol: Symbol {
    updates_for(symbol, @readers[result].offered)
      == if scope is :every_symbol and is_halted(symbol, @published) {
        [:single(:halt)]
      } else {
        []
      }
  }

  claim every symbol: Symbol { @wants(result, symbol) == (scope is :every_symbol) }

  id = @next_id
  var reader = Reader(@limits.outbox, Doubling(id))
  if scope is :every_symbol {
    for i in 0..@market.halted_count() {
      invariant every each: Symbol {
        updates_for(each, reader.offered)
          == if @market.halt_number(each) is some(number) and number < i {
            [:single(:halt)]
          } else {
            []
          }
      }

      reader.offer(@market.halted_symbol(i), :single(:halt))
    }

    @unfiltered.add(id)
  }

  @next_id += 1
  adjust(edit @lag_sum, reader.lag())
  @readers[id] = reader
  id
}

fn State.leave(edit self, id: ReaderId) {
  claim not @readers.has(id) and changes_only(id, old self, self)
  claim @held() == (old self).held()
  claim every reader: ReaderId {
    every symbol: Symbol {
      (reader == id and (old @unfiltered).has(id))
        or @wants(reader, symbol) == (old self).wants(reader, symbol)
    }
  }

  reader = @readers.swap_remove(id) else return
  adjust(edit @lag_sum, -reader.lag())
  @unfiltered.swap_remove(id)
  @subscriptions.mark_departed(id)
  @leftovers.add(reader.into_unsent())
  output_signal(id).wake_all()
  reader_left.wake_all()
}

// Whether any reader that has gone still holds memory.
fn State.has_leftovers(self) -> Bool {
  not @leftovers.is_empty() or not @subscriptions.departed.is_empty()
}

// Returns how many updates or subscriptions were freed.
fn State.free_some_leftovers(edit self, max_count: Size) -> Size {
  claim result <= max_count and identical(@readers, old @readers)

  count = min(max_count, max_freed_at_once)
  if @subscriptions.departed.is_empty() {
    @leftovers.free(count)
  } else {
    @subscriptions.free_departed(count)
  }
}

fn State.grant(edit self, id: ReaderId, credit: Credit) fails Dropped | TooMuchCredit {
  claim changes_only(id, old self, self) and @readers.has(id) == (old @readers).has(id)
  claim if (old @readers).get(id) is some(before) and @readers.get(id) is some(after) {
    after.offered == before.offered
      and after.taken == before.taken
      and if before.credit + credit > Int.max_value() {
        fails TooMuchCredit and identical(after, before)
      } else {
        succeeds and after.grants == before.grants + [credit]
      }
  } else {
    fails Dropped
  }

  edit reader = @readers.get(id) else fail Dropped {}
  reader.grant(credit)
  if reader.has_output() { output_signal(id).wake_all() }
}

fn State.releasable_count(self, id: ReaderId) -> Size {
  @readers.get(id)?.releasable_count() else 0
}

fn State.output_count(self, id: ReaderId) -> Size fails Dropped {
  @readers.get(id)?.output_count() else fail Dropped {}
}

fn State.take_fresh_count(edit self, id: ReaderId) -> Size {
  claim changes_only(id, old self, self) and @readers.has(id) == (old @readers).has(id)

  if edit @readers.get(id) is some(reader) { reader.take_fresh_count() } else { 0 }
}

// This is also true for a reader that has gone, so that its connection stops waiting.
fn State.has_output(self, id: ReaderId) -> Bool { @readers.get(id)?.has_output() else true }

fn State.take_output(edit self, id: ReaderId, max_count: Size = Size.largest()) -> List<Message>
    fails Dropped {
  claim changes_only(id, old self, self) and @readers.has(id) == (old @readers).has(id)
  claim if (old @readers).get(id) is some(before) and @readers.get(id) is some(after) {
    succeeds
      and result.size == min(max_count, before.sent().size - before.taken.size)
      and (before.taken + result).is_prefix_of(before.sent())
      and after.taken == before.taken + result
      and after.offered == before.offered
      and after.grants == before.grants
  } else {
    fails Dropped
  }

  edit reader = @readers.get(id) else fail Dropped {}
  output = reader.take_output(max_count)
  adjust(edit @lag_sum, -output.size)
  output
}

fn State.set_socket_full(edit self, id: ReaderId, is_full: Bool) {
  claim changes_only(id, old self, self) and @readers.has(id) == (old @readers).has(id)

  if edit @readers.get(id) is some(reader) { reader.set_socket_full(is_full) }
}

// Whether this reader has taken every update that it will ever be owed.
fn State.has_taken_all(self, id: ReaderId) -> Bool {
  claim if result {
    not @is_open and @readers.get(id) is some(reader) and every symbol: Symbol {
      digest(updates_for(symbol, reader.taken)) == digest(updates_for(symbol, reader.offered))
    }
  }

  not @is_open and @readers.get(id) is some(reader) and reader.lag() == 0
}

// The promise from a subscriber's side, about what it has actually taken, merged or not.
pub proof fn a_subscriber_that_caught_up_has_the_true_totals(
  state: State,
  id: ReaderId,
  symbol: Symbol,
) {
  require state.readers.has(id), state.readers[id].lag() == 0, state.subscriptions.has(id, symbol)
  claim shows_the_same(symbol, state.readers[id].taken, state.published)

  equal_digests_show_the_same(
    symbol,
    state.readers[id].taken,
    state.readers[id].offered,
    state.published,
  )
}
