// What a reader is told about a symbol, and how ticks merge.
import ./digest { is_status, period_of, stands_for }
import ./tick { Price, Symbol, Tick }

pub data Message { symbol: Symbol, update: Update }

// One tick as it was published, or several quotes and trades in one.
pub type Update = single(Tick) | merged(Summary)

// A range is none if none of the merged ticks had such a price.
pub data Summary {
  volume: Int = 0,
  trades: Range? = none,
  bids: Range? = none,
  asks: Range? = none,
}

pub data Range { last: Price, high: Price, low: Price }

// Returns one update that stands for `earlier` and then `tick`, or none if they have to stay apart.
pub fn merge(earlier: Update, tick: Tick) -> Update? {
  claim if result is some(whole) { stands_for(whole, earlier, :single(tick)) }
  claim (result is none)
    == (is_status(earlier)
      or is_status(:single(tick))
      or period_of(earlier).volume + period_of(:single(tick)).volume > Int.max_value())

  summary = match earlier {
    :single(first) => try Summary {}.including(first)
    :merged(so_far) => so_far
  }

  :merged(try summary.including(tick))
}

// Returns none for a halt or a resume, and for a trade that would make the volume overflow.
fn Summary.including(self, tick: Tick) -> Summary? {
  match tick {
    :quote(bid, ask) => Summary { ..self, bids: extended(@bids, bid), asks: extended(@asks, ask) }
    :trade(price, volume) => Summary {
      ..self,
      volume: try @volume.checked_add(volume),
      trades: extended(@trades, price),
    }
    :halt | :resume => none
  }
}

fn extended(range: Range?, price: Price) -> Range {
  before = range else return Range { last: price, high: price, low: price }
  Range { last: price, high: max(before.high, price), low: min(before.low, price) }
}
