import ./tick { Tick }
import ./update { Range, Summary }

fn single(symbol: Symbol, tick: Tick) -> Message { Message { symbol, update: :single(tick) } }

test "ticks go out one by one until the credit runs out" {
  var reader = Reader(100)
  reader.grant(2)
  for volume in 1..=4 { reader.offer("A", :single(:trade(5, volume))) }
  expect reader.take_output() == [single("A", :trade(5, 1)), single("A", :trade(5, 2))]
  expect not reader.has_output()

  reader.grant(2)
  reader.offer("A", :single(:trade(6, 1)))
  summary = Summary { volume: 7, trades: Range { last: 5, high: 5, low: 5 } }
  expect reader.take_output().map(m => m.update) == [:merged(summary), :single(:trade(6, 1))]
}

test "ticks merge behind a full outbox, whatever the credit" {
  var reader = Reader(2)
  reader.grant(Int.max_value())
  for _ in 0..1000 { reader.offer("A", :single(:trade(5, 1))) }
  expect reader.take_output().size == 2
  summary = Summary { volume: 998, trades: Range { last: 5, high: 5, low: 5 } }
  expect reader.take_output() == [Message { symbol: "A", update: :merged(summary) }]
}

test "credit that would overflow is refused" {
  var reader = Reader(2)
  reader.grant(Int.max_value())
  expect reader.grant(1) fails TooMuchCredit {}
}

// A plain version of a Reader. It keeps every waiting tick, and sums them up only as it sends them.
type Model {
  credit: Int = 0,
  outbox: List<Message> = [],
  waiting: List<(Symbol, List<Tick>)> = [],  // in the order of their turns
}

const small_outbox = 3

fn Model.offer(edit self, symbol: Symbol, tick: Tick) {
  if @waiting.find_where(entry => entry.0 == symbol) is some(at) {
    @waiting[at].1.push(tick)
  } else {
    @waiting.push((symbol, [tick]))
  }
}

fn Model.send_what_it_can(edit self) {
  while @credit > 0 and @outbox.size < small_outbox and not @waiting.is_empty() {
    (symbol, ticks) = @waiting.remove(0)
    count = max(1, ticks.find_where(tick => tick is :halt | :resume) else ticks.size)
    @outbox.push(Message { symbol, update: sum_up(ticks[..count]) })
    @credit -= 1
    if count < ticks.size { @waiting.push((symbol, copy ticks[count..])) }
  }
}

fn sum_up(ticks: [Tick]) -> Update {
  if ticks is [only] { return :single(only) }
  var volume = 0, prices = List<Price>(), bids = List<Price>(), asks = List<Price>()
  for tick in ticks {
    if tick is :trade(price, traded) {
      prices.push(price)
      volume += traded
    } else if tick is :quote(bid, ask) {
      bids.push(bid)
      asks.push(ask)
    }
  }

  :merged(Summary { volume, trades: range_of(prices), bids: range_of(bids), asks: range_of(asks) })
}

fn range_of(prices: [Price]) -> Range? {
  Range { last: try prices.last(), high: try prices.max(), low: try prices.min() }
}

// With few symbols and little credit, ticks often wait and merge.
type Name = a | b | c
type Few = Int where 0 <= it <= 5

type Step =
  | trades(Name, List<(Price, u16)>)
  | quote(Name, Price, Price)
  | halt(Name)
  | resume(Name)
  | grant(Few)
  | read
  | read_some(Few)

fn offer_both(edit reader: Reader, edit model: Model, name: Name, tick: Tick) {
  reader.offer(name.name, :single(tick))
  model.offer(name.name, tick)
  model.send_what_it_can()
}

test "a Reader agrees with the plain version" (steps: List<Step>) {
  var reader = Reader(small_outbox), model = Model {}
  catch_up = List.filled_by(2 * steps.size + 2, i => if i % 2 == 0 { Step.grant(5) } else { :read })
  for step in steps + catch_up {
    match step {
      :trades(name, trades) => {
        for (price, n) in trades {
          offer_both(edit reader, edit model, name, :trade(price, Int(n) + 1))
        }
      }
      :quote(name, bid, ask) => offer_both(edit reader, edit model, name, :quote(bid, ask))
      :halt(name) => offer_both(edit reader, edit model, name, :halt)
      :resume(name) => offer_both(edit reader, edit model, name, :resume)
      :grant(credit) => {
        reader.grant(credit)
        model.credit += credit
      }
      :read => {
        expect reader.take_output() == replace(edit model.outbox, [])
      }
      :read_some(count) => {
        expect reader.take_output(count) == model.outbox.first_items(count)
        model.outbox.remove_range(0, min(count, model.outbox.size))
      }
    }

    model.send_what_it_can()
  }

  expect model.waiting.is_empty() and reader.backlog.size == 0
}
