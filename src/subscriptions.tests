import sim

test "a subscription is found from its reader and from its symbol, until it's removed" {
  var all = Subscriptions()
  for (id, symbol) in [(1, "A"), (1, "B"), (2, "A"), (1, "A")] { all.add(id, symbol) }
  expect all.count_for(1) == 2 and all.readers_of("A")?.keys() == [1, 2]
  for symbol in ["A", "B", "C"] { all.remove(1, symbol) }
  expect all.count_for(1) == 0 and all.readers_of("A")?.keys() == [2]
  expect all.has(2, "A") and all.readers_of("B") is none
}

test "a departed reader's subscriptions are freed in steps, and leave no large table behind" {
  var all = Subscriptions()
  for i in 0..2500 { all.add(1, "S{i}") }
  all.add(2, "S0")
  all.mark_departed(1)
  expect List.filled_by(4, _ => all.free_departed(1000)) == [1000, 1000, 500, 0]
  expect all.departed.is_empty() and all.readers_of("S0")?.keys() == [2]

  // A copy of a Map gets a hash table of the same size.
  var copies = List<Subscriptions>()
  expect sim.bytes_allocated(() => copies.push(all)) < 2000
}

type Reader = Int where 0 <= it <= 2
type Count = Int where 0 <= it <= 600

// A reader's list becomes that many symbols, which are its own or the same as the others'.
data Change { reader: Reader, count: Count, is_shared: Bool }

fn Change.symbols(self) -> List<Symbol> {
  List.filled_by(@count, i => {
    Symbol.of(if @is_shared { "S{i}" } else { "R{@reader}.{i}" }) else panic("it's short")
  })
}

// A copy only shows the spare room in hash tables, but those are as oversized as the rest.
fn bytes_in(all: Subscriptions) -> Int {
  var copies = List<Subscriptions>()
  sim.bytes_allocated(() => copies.push(all))
}

test "subscriptions take about as much memory as if those that ended had never been made" (
  changes: List<Change>,
) {
  var all = Subscriptions(), lists = Map<Reader, Set<Symbol>>()
  for change in changes {
    wanted = Set.of(change.symbols())
    for symbol in wanted { all.add(change.reader, symbol) }
    for symbol in lists.put(change.reader, wanted) else Set() {
      if not wanted.has(symbol) { all.remove(change.reader, symbol) }
    }
  }

  var fresh = Subscriptions()
  for reader, symbols in lists {
    for symbol in symbols { fresh.add(reader, symbol) }
  }

  expect bytes_in(all) <= bytes_in(fresh) * 2
}

// A table that's shrunk keeps room in its hash index for one more entry.
test "a list that has just shrunk takes no more than a new one with one more symbol" {
  left = each(1, 128, 4096)
  var all = Subscriptions(), fresh = Subscriptions()
  for i in 0..5000 { all.add(1, "S{i}") }
  for i in left..5000 { all.remove(1, "S{i}") }
  for i in 0..=left { fresh.add(1, "S{i}") }
  expect bytes_in(all) <= bytes_in(fresh)
}

test "a list that goes back and forth over one size isn't copied each time" {
  var all = Subscriptions()
  for i in 0..4096 { all.add(1, "S{i}") }
  bytes = sim.bytes_allocated(() => {
    for _ in 0..500 {
      all.add(1, "A")
      all.remove(1, "A")
    }
  })

  expect bytes < 10 * bytes_in(all)
}
