// Every symbol that has been published, with the totals that its next snapshot will show.
import ./digest { joined, no_trading, period_in, period_of }
import ./doubling { slots_to_grow }
import ./tick { Symbol, Tick }
import ./update { Totals }

const bytes_per_slot = 40

// The totals are boxed so that doubling the table takes little time, and little memory at once.
pub type Market { by_symbol: Map<Symbol, Box<Totals>> = Map() }

pub fn Market.new() -> Market { Market {} }

pub fn Market.size(self) -> Size { @by_symbol.size }

// What its table takes for one more symbol.
pub fn Market.bytes_to_grow(self) -> Int { slots_to_grow(@by_symbol.size) * bytes_per_slot }

pub fn Market.knows(self, symbol: Symbol) -> Bool { @by_symbol.has(symbol) }

pub fn Market.totals(self, symbol: Symbol) -> Totals {
  @by_symbol.get(symbol)?.value else Totals {}
}

pub fn Market.record(edit self, symbol: Symbol, tick: Tick) {
  claim period_in(@totals(symbol))
    == if tick is :new_day {
      no_trading()
    } else {
      joined(period_in((old self).totals(symbol)), period_of(:single(tick)))
    }

  claim every other: Symbol {
    other == symbol or @totals(other) == (old self).totals(other)
  }

  claim every each: Symbol { @knows(each) == (each == symbol or (old self).knows(each)) }
  claim @size() == (old self).size() + if (old self).knows(symbol) { 0 } else { 1 }

  @by_symbol.get_or_insert_by(symbol, () => Box.of(Totals {})).value.add(tick)
}
