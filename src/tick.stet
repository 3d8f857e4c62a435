// What a publisher says about a symbol.

const max_symbol_size = 32

// Printable ASCII with no spaces, so that a symbol is always one word of a line.
pub type Symbol = Text
  where 1 <= it.size <= max_symbol_size and it.bytes.all(byte => byte is '!'..='~')

// A price may be zero or negative, as those of spreads and futures sometimes are.
pub type Price = Decimal(8)

pub type Volume = Int where it >= 1

pub type Tick =
  | quote(bid: Price, ask: Price)
  | trade(price: Price, volume: Volume)
  | halt
  | resume
  | new_day  // clears the symbol's totals, and goes to its subscribers as an empty snapshot

// A tick that readers get as it was published.
pub type RelayedTick = Tick where it is not :new_day

pub type UpdatesPerTick = Int where 1 <= it <= 2

// The most updates that one reader can get for this tick. A new day may bring a halt with it.
pub fn Tick.max_updates(self) -> UpdatesPerTick {
  if self is :new_day { 2 } else { 1 }
}
