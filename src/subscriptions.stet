// Who has subscribed to what. It's kept both ways, so that a tick only visits its own subscribers,
// and a departure only its own symbols.
import ./doubling { Halving, slots_to_grow }
import ./feed { ReaderId }
import ./tick { Symbol }

const bytes_per_slot = 60  // in `by_symbol`, whose slots are the largest

data Watchlist { symbols: Set<Symbol> = Set(), halving: Halving = Halving() }

pub type Subscriptions {
  by_reader: Map<ReaderId, Watchlist> = Map(),
  by_symbol: Map<Symbol, Set<ReaderId>> = Map(),
  halving: Halving = Halving(),  // of `by_symbol`

  // Ending all of a reader's subscriptions takes long enough to hold up the feed, so those of
  // readers that have gone are freed a few at a time.
  pub readonly departed: Set<ReaderId> = Set(),
}
  claim every id: ReaderId {
    every symbol: Symbol {
      @has(id, symbol) == (@by_symbol.get(symbol) is some(ids) and ids.has(id))
    }
  }

pub fn Subscriptions.new() -> Subscriptions { Subscriptions {} }

pub spec fn Subscriptions.size(self) -> Int { @by_reader.values().sum(list => list.symbols.size) }

pub fn Subscriptions.has(self, id: ReaderId, symbol: Symbol) -> Bool {
  @by_reader.get(id) is some(list) and list.symbols.has(symbol)
}

pub fn Subscriptions.count_for(self, id: ReaderId) -> Size {
  @by_reader.get(id)?.symbols.size else 0
}

// What the tables take for one more subscription of this reader's.
pub fn Subscriptions.bytes_to_grow(self, id: ReaderId, symbol: Symbol) -> Int {
  shared_slots = if @by_symbol.has(symbol) { 0 } else { slots_to_grow(@by_symbol.size) }
  slots = shared_slots + slots_to_grow(@count_for(id))
  slots.checked_mul(bytes_per_slot) else panic("half of these slots are in memory")
}

// These may include readers that have departed.
pub fn Subscriptions.readers_of(self, symbol: Symbol) -> read Set<ReaderId>? {
  claim every id: ReaderId { @has(id, symbol) == (result is some(ids) and ids.has(id)) }

  @by_symbol.get(symbol)
}

// Whether every subscription but this one is as it was.
pub spec fn differ_only_in(
  id: ReaderId,
  symbol: Symbol,
  a: Subscriptions,
  b: Subscriptions,
) -> Bool {
  identical(a.departed, b.departed) and every reader: ReaderId {
    every each: Symbol {
      (reader == id and each == symbol) or a.has(reader, each) == b.has(reader, each)
    }
  }
}

pub fn Subscriptions.add(edit self, id: ReaderId, symbol: Symbol) {
  claim @has(id, symbol) and differ_only_in(id, symbol, old self, self)
  claim @size() >= (old self).size()

  @by_reader.get_or_insert(id, Watchlist {}).symbols.add(symbol)
  @by_symbol.get_or_insert(symbol, Set()).add(id)
}

pub fn Subscriptions.remove(edit self, id: ReaderId, symbol: Symbol) {
  claim not @has(id, symbol) and differ_only_in(id, symbol, old self, self)
  claim @size() >= (old self).size() - 1

  // Each of these tables outlives the subscriptions that made it grow, so it has to give their
  // memory back.
  if edit @by_reader.get(id) is some(list) {
    list.symbols.swap_remove(symbol)
    if list.halving.is_due(list.symbols.size) { list.symbols.shrink_to_fit() }
    if list.symbols.is_empty() { @by_reader.swap_remove(id) }
  }

  if edit @by_symbol.get(symbol) is some(ids) {
    ids.swap_remove(id)

    // This set has no Halving, which would take room for every symbol. It holds one number for each
    // reader at most, so it's cheap to copy even if it goes back and forth over one size.
    if ids.size.is_power_of_two() { ids.shrink_to_fit() }
    if ids.is_empty() {
      @by_symbol.swap_remove(symbol)
      if @halving.is_due(@by_symbol.size) { @by_symbol.shrink_to_fit() }
    }
  }
}

// Leaves this reader's subscriptions for `free_departed`.
pub fn Subscriptions.mark_departed(edit self, id: ReaderId) {
  if @by_reader.has(id) { @departed.add(id) }
}

// Frees up to `max_count` of one departed reader's subscriptions, and returns how many.
pub fn Subscriptions.free_departed(edit self, max_count: Size) -> Size {
  claim result <= max_count and @size() >= (old self).size() - result
  claim loses_only_departed(old self, self)

  if @departed.is_empty() { return 0 }
  id = @departed.key_at(0)
  var freed = 0
  while freed < max_count and @by_reader.get(id) is some(list) and not list.symbols.is_empty() {
    @remove(id, list.symbols.key_at(list.symbols.size - 1))
    freed += 1
  }

  if @count_for(id) == 0 { @departed.swap_remove(id) }
  freed
}

pub spec fn loses_only_departed(before: Subscriptions, after: Subscriptions) -> Bool {
  every id: ReaderId {
    before.departed.has(id)
      or (not after.departed.has(id)
        and every symbol: Symbol { after.has(id, symbol) == before.has(id, symbol) })
  }
}
