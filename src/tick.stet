// What a publisher says about a symbol.

const max_symbol_size = 32

// Printable ASCII with no spaces, so that a symbol is always one word of a line.
pub type Symbol = Text
  where 1 <= it.size <= max_symbol_size and it.bytes.all(byte => byte is '!'..='~')

// A price may be zero or negative, as those of spreads and futures sometimes are.
pub type Price = Decimal(8)

pub type Volume = Int where it >= 1

pub type Tick =
  | quote(bid: Price, ask: Price)
  | trade(price: Price, volume: Volume)
  | halt
  | resume
  | new_day  // clears the symbol's totals, and goes to its subscribers as an empty snapshot
