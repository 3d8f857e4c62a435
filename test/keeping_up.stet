// Whatever has filled the built server's memory, readers that keep up have to get a whole burst.
import ./clients {
  Client, connect, ensure, join_with, publish, publishers_port, repeat_lines, try_to_join,
  with_server,
}

fn main() {
  _ = with_server("512M", () => no_more_readers_join_than_can_be_fed(fill_with_symbols))
  joined = with_server("600M", () => {
    no_more_readers_join_than_can_be_fed(() => publish_symbols(1_990_000))
  })

  ensure(joined == 1300, "a reader was refused by a server with room for it")
}

fn trades(count: Size) -> Text {
  "trade A 1 1\n" + repeat_lines(count, i => "trade {i.zero_pad(21)} 1 1")
}

fn publish_symbols(count: Size) { publish(trades(count), "accepted {count + 1}\n") }

// How many fit depends on the build. slow/most_symbols.stet has the number for an optimized one.
fn fill_with_symbols() {
  var publisher = connect(publishers_port())
  publisher.send(trades(2_000_000))
  ensure(publisher.next_line().starts_with("error too many symbols, "), "the end of the symbols")
}

fn subscribe_to_a() -> List<Client> {
  List.filled_by(20, _ => join_with("subscribe A\ncredit 100000000\n"))
}

// Each socket has room for the whole burst, so none of these readers is ever behind.
fn all_get_a_burst(edit readers: List<Client>) {
  burst = "trade A 1 1\n".repeat(2000)
  publish(burst, "accepted 2000\n")
  publish("trade A 2 2\n", "accepted 1\n")
  for edit reader in readers {
    reader.expect_lines("{burst}trade A 2 2\n", "a reader that keeps up missed a trade")
  }
}

// Returns how many of the 1,300 joined.
fn no_more_readers_join_than_can_be_fed<E>(fill: fn() fails E) -> Int {
  var readers = subscribe_to_a()
  fill()
  for edit reader in readers {
    reader.expect_lines("snapshot A volume=0\ntrade A 1 1\n", "a subscriber's first lines")
  }

  for _ in 0..1300 {
    if take try_to_join(100_000_000) is some(reader) { readers.push(reader) }
  }

  all_get_a_burst(edit readers)
  readers.size - 20
}
