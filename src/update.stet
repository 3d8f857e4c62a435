// What a reader is told about a symbol, and how ticks merge.
import ./digest { is_boundary, period_of, stands_for }
import ./tick { Price, RelayedTick, Symbol, Tick }

pub data Message { symbol: Symbol, update: Update }

// A snapshot is boxed, or it would make every waiting update larger. An empty one needs no box,
// which matters on a new day, when every subscriber gets one.
pub type Update =
  | single(RelayedTick)    // one tick, as it was published
  | merged(Summary)        // several quotes and trades in one
  | snapshot(Box<Totals>)  // the start of a subscription, if its day has had a quote or a trade
  | empty_snapshot         // the start of any other, or of a new day
  | unsubscribed           // the end of a subscription

// A range is none if none of the merged ticks had such a price.
pub data Summary {
  volume: Int = 0,
  trades: Range? = none,
  bids: Range? = none,
  asks: Range? = none,
}

// All of a symbol's quotes and trades in its trading day. Unlike a summary, it can't be split in
// two when its volume outgrows an Int.
pub data Totals {
  volume: i128 = 0,
  trades: Range? = none,
  bids: Range? = none,
  asks: Range? = none,
}

pub data Range { last: Price, high: Price, low: Price }

// Returns one update that stands for `earlier` and then `tick`, or none if they have to stay apart.
pub fn merge(earlier: Update, tick: RelayedTick) -> Update? {
  claim if result is some(whole) { stands_for(whole, earlier, :single(tick)) }
  claim (result is none)
    == (is_boundary(earlier)
      or is_boundary(:single(tick))
      or period_of(earlier).volume + period_of(:single(tick)).volume > Int.max_value())

  summary = match earlier {
    :single(first) => try Summary {}.including(first)
    :merged(so_far) => so_far
    :snapshot(_) | :empty_snapshot | :unsubscribed => return none
  }

  :merged(try summary.including(tick))
}

// Returns none for a tick with no prices, and for a trade that would make the volume overflow.
fn Summary.including(self, tick: Tick) -> Summary? {
  match tick {
    :quote(bid, ask) => Summary { ..self, bids: extended(@bids, bid), asks: extended(@asks, ask) }
    :trade(price, volume) => Summary {
      ..self,
      volume: try @volume.checked_add(volume),
      trades: extended(@trades, price),
    }
    :halt | :resume | :new_day => none
  }
}

pub fn Totals.snapshot(self) -> Update {
  if self == Totals {} { :empty_snapshot } else { :snapshot(Box.of(self)) }
}

pub fn Totals.add(edit self, tick: Tick) {
  match tick {
    :quote(bid, ask) => {
      @bids = extended(@bids, bid)
      @asks = extended(@asks, ask)
    }
    :trade(price, volume) => {
      @volume = @volume.checked_add(volume) else panic("this takes 2^64 trades")
      @trades = extended(@trades, price)
    }
    :halt | :resume => {}
    :new_day => self = Totals {}
  }
}

fn extended(range: Range?, price: Price) -> Range {
  before = range else return Range { last: price, high: price, low: price }
  Range { last: price, high: max(before.high, price), low: min(before.low, price) }
}
