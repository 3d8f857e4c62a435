import ./tick { Price, Symbol }
import ./update { Message, Range, Summary, Update }

// A plain version of a Reader. It keeps every waiting tick, and sums them up only as it sends them.
pub data Model {
  credit: Int = 0,
  outbox: List<Message> = [],
  waiting: List<(Symbol, List<Update>)> = [],  // in the order of their turns
}

pub const small_outbox = 3

pub fn Model.offer(edit self, symbol: Symbol, update: Update) {
  if @waiting.find_where(entry => entry.0 == symbol) is some(at) {
    @waiting[at].1.push(update)
  } else {
    @waiting.push((symbol, [update]))
  }
}

pub fn Model.send_what_it_can(edit self) {
  while @credit > 0 and @outbox.size < small_outbox and not @waiting.is_empty() {
    (symbol, updates) = @waiting.remove(0)
    boundary = updates.find_where(each => each is not :single(:trade(_, _) | :quote(_, _)))
    count = max(1, boundary else updates.size)
    update = if count == 1 { updates[0] } else { :merged(sum_up(updates[..count])) }
    @outbox.push(Message { symbol, update })
    @credit -= 1
    if count < updates.size { @waiting.push((symbol, copy updates[count..])) }
  }
}

pub fn sum_up(ticks: [Update]) -> Summary {
  var volume = 0, prices = List<Price>(), bids = List<Price>(), asks = List<Price>()
  for tick in ticks {
    if tick is :single(:trade(price, traded)) {
      prices.push(price)
      volume += traded
    } else if tick is :single(:quote(bid, ask)) {
      bids.push(bid)
      asks.push(ask)
    }
  }

  Summary { volume, trades: range_of(prices), bids: range_of(bids), asks: range_of(asks) }
}

fn range_of(prices: [Price]) -> Range? {
  Range { last: try prices.last(), high: try prices.max(), low: try prices.min() }
}
