// Every symbol that has been published, with the totals that its next snapshot will show, and
// whether it's halted.
import ./digest { joined, no_trading, period_in, period_of }
import ./doubling { slots_to_grow }
import ./tick { Symbol, Tick }
import ./update { Totals }

const bytes_per_slot = 40
const bytes_per_halt = 28

pub type Market {
  // The totals are boxed so that doubling the table takes little time, and little memory at once.
  by_symbol: Map<Symbol, Box<Totals>> = Map(),

  // A known symbol's halt can't be refused for memory, so it mustn't take any. This holds positions
  // in `by_symbol` in place of names, and gets its room as the symbols are added.
  halted: Set<u32> = Set(),
  max_halted: Size,
}
  claim every at in @halted { at < @by_symbol.size }

pub fn Market.new(max_halted: Size) -> Market { Market { max_halted } }

pub fn Market.size(self) -> Size { @by_symbol.size }

// What its tables take for one more symbol.
pub fn Market.bytes_to_grow(self) -> Int {
  slots_to_grow(@by_symbol.size) * bytes_per_slot + @halts_to_make_room_for() * bytes_per_halt
}

// The room that `halted` has to grow to for one more symbol, or 0 if it has enough.
fn Market.halts_to_make_room_for(self) -> Size {
  if @size() >= @max_halted { return 0 }
  if @size() == 0 { 1 } else { min(slots_to_grow(@size()), @max_halted) }
}

pub fn Market.knows(self, symbol: Symbol) -> Bool { @by_symbol.has(symbol) }

pub fn Market.totals(self, symbol: Symbol) -> Totals {
  @by_symbol.get(symbol)?.value else Totals {}
}

pub fn Market.is_halted(self, symbol: Symbol) -> Bool { @halt_number(symbol) is not none }

// The halted symbols are numbered from 0.
pub fn Market.halt_number(self, symbol: Symbol) -> Int? {
  claim if result is some(number) { 0 <= number < @halted_count() }

  @halted.position(try u32.of(try @by_symbol.position(symbol)))
}

pub fn Market.halted_count(self) -> Size { @halted.size }

pub fn Market.halted_symbol(self, number: Int) -> read Symbol {
  require 0 <= number < @halted_count()
  claim every each: Symbol { (@halt_number(each) == number) == (each == result) }

  @by_symbol.key_at(@halted.key_at(number))
}

pub fn Market.record(edit self, symbol: Symbol, tick: Tick) {
  claim period_in(@totals(symbol))
    == if tick is :new_day {
      no_trading()
    } else {
      joined(period_in((old self).totals(symbol)), period_of(:single(tick)))
    }

  claim @is_halted(symbol)
    == (tick is :halt or (tick is not :resume and (old self).is_halted(symbol)))
  claim every other: Symbol {
    other == symbol
      or (@totals(other) == (old self).totals(other)
        and @is_halted(other) == (old self).is_halted(other))
  }

  claim every each: Symbol { @knows(each) == (each == symbol or (old self).knows(each)) }
  claim @size() == (old self).size() + if (old self).knows(symbol) { 0 } else { 1 }

  at = @by_symbol.position(symbol) else @add(symbol)
  @by_symbol.value_at(at).value.add(tick)
  key = u32.of(at) else panic("the limit on symbols is far below 2^32")
  match tick {
    :halt => @halted.add(key)
    :resume => @halted.swap_remove(key)
    :quote(_, _) | :trade(_, _) | :new_day => {}
  }
}

// Returns the new symbol's position.
inline fn Market.add(edit self, symbol: Symbol) -> Int {
  @halted.reserve(max(@halts_to_make_room_for() - @halted.size, 0))
  @by_symbol.position_or_insert(symbol, Box.of(Totals {}))
}
