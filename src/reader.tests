import ./plain_reader { Model, small_outbox }
import ./tick { Tick }
import ./update { Range, Summary }

fn single(symbol: Symbol, tick: Tick) -> Message { Message { symbol, update: :single(tick) } }

test "ticks go out one by one until the credit runs out" {
  var reader = Reader(100)
  reader.grant(2)
  for volume in 1..=4 { reader.offer("A", :single(:trade(5, volume))) }
  expect reader.take_output() == [single("A", :trade(5, 1)), single("A", :trade(5, 2))]
  expect not reader.has_output()

  reader.grant(2)
  reader.offer("A", :single(:trade(6, 1)))
  summary = Summary { volume: 7, trades: Range { last: 5, high: 5, low: 5 } }
  expect reader.take_output().map(m => m.update) == [:merged(summary), :single(:trade(6, 1))]
}

test "ticks merge behind a full outbox, whatever the credit" {
  var reader = Reader(2)
  reader.grant(Int.max_value())
  for _ in 0..1000 { reader.offer("A", :single(:trade(5, 1))) }
  expect reader.take_output().size == 2
  summary = Summary { volume: 998, trades: Range { last: 5, high: 5, low: 5 } }
  expect reader.take_output() == [Message { symbol: "A", update: :merged(summary) }]
}

test "credit that would overflow is refused" {
  var reader = Reader(2)
  reader.grant(Int.max_value())
  expect reader.grant(1) fails TooMuchCredit {}
}

// With few symbols and little credit, ticks often wait and merge.
type Name = a | b | c
type Few = Int where 0 <= it <= 5

type Step =
  | trades(Name, List<(Price, u16)>)
  | quote(Name, Price, Price)
  | halt(Name)
  | resume(Name)
  | grant(Few)
  | read
  | read_some(Few)

fn offer_both(edit reader: Reader, edit model: Model, name: Name, tick: Tick) {
  reader.offer(name.name, :single(tick))
  model.offer(name.name, :single(tick))
  model.send_what_it_can()
}

test "a Reader agrees with the plain version" (steps: List<Step>) {
  var reader = Reader(small_outbox), model = Model {}
  catch_up = List.filled_by(2 * steps.size + 2, i => if i % 2 == 0 { Step.grant(5) } else { :read })
  for step in steps + catch_up {
    match step {
      :trades(name, trades) => {
        for (price, n) in trades {
          offer_both(edit reader, edit model, name, :trade(price, Int(n) + 1))
        }
      }
      :quote(name, bid, ask) => offer_both(edit reader, edit model, name, :quote(bid, ask))
      :halt(name) => offer_both(edit reader, edit model, name, :halt)
      :resume(name) => offer_both(edit reader, edit model, name, :resume)
      :grant(credit) => {
        reader.grant(credit)
        model.credit += credit
      }
      :read => {
        expect reader.take_output() == replace(edit model.outbox, [])
      }
      :read_some(count) => {
        expect reader.take_output(count) == model.outbox.first_items(count)
        model.outbox.remove_range(0, min(count, model.outbox.size))
      }
    }

    model.send_what_it_can()
  }

  expect model.waiting.is_empty() and reader.backlog.size == 0
}
