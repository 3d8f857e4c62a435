// Whatever has filled the built server's memory, readers that keep up have to get a whole burst.
import ./clients {
  Client, connect, ensure, fill_with_subscribers, join_with, publish, publishers_port, repeat_lines,
  try_to_join, with_server,
}

fn main() {
  _ = with_server("512M", () => no_more_readers_join_than_can_be_fed(fill_with_symbols))
  joined = with_server("600M", () => {
    no_more_readers_join_than_can_be_fed(() => publish_symbols(1_990_000))
  })

  ensure(joined == 1300, "a reader was refused by a server with room for it")
  with_server("64M", halts_on_a_full_server_drop_nobody)
  with_server("48M", halts_on_a_full_server_drop_nobody)
}

fn trades(count: Size) -> Text {
  "trade A 1 1\n" + repeat_lines(count, i => "trade {i.zero_pad(21)} 1 1")
}

fn publish_symbols(count: Size) { publish(trades(count), "accepted {count + 1}\n") }

// How many fit depends on the build. slow/most_symbols.stet has the number for an optimized one.
fn fill_with_symbols() {
  var publisher = connect(publishers_port())
  publisher.send(trades(2_000_000))
  ensure(publisher.next_line().starts_with("error too many symbols, "), "the end of the symbols")
}

fn subscribe_to_a() -> List<Client> {
  List.filled_by(20, _ => join_with("subscribe A\ncredit 100000000\n"))
}

// Each socket has room for the whole burst, so none of these readers is ever behind.
fn all_get_a_burst(edit readers: List<Client>) {
  burst = "trade A 1 1\n".repeat(2000)
  publish(burst, "accepted 2000\n")
  publish("trade A 2 2\n", "accepted 1\n")
  for edit reader in readers {
    reader.expect_lines("{burst}trade A 2 2\n", "a reader that keeps up missed a trade")
  }
}

// Returns how many of the 1,300 joined.
fn no_more_readers_join_than_can_be_fed<E>(fill: fn() fails E) -> Int {
  var readers = subscribe_to_a()
  fill()
  for edit reader in readers {
    reader.expect_lines("snapshot A volume=0\ntrade A 1 1\n", "a subscriber's first lines")
  }

  for _ in 0..1300 {
    if take try_to_join(100_000_000) is some(reader) { readers.push(reader) }
  }

  all_get_a_burst(edit readers)
  readers.size - 20
}

fn halts_on_a_full_server_drop_nobody() {
  publish_symbols(100_000)
  var readers = subscribe_to_a(), paused = join_with("subscribe A\ncredit 1\n")
  snapshot = "snapshot A volume=1 last=1 high=1 low=1\n"
  paused.expect_lines(snapshot, "a subscriber's snapshot")
  for edit reader in readers { reader.expect_lines(snapshot, "a subscriber's snapshot") }
  var others = fill_with_subscribers("S")
  publish(repeat_lines(100_000, i => "halt {i.zero_pad(21)}"), "accepted 100000\n")

  // The memory that was spare is still there, so it's no shortage that one update waits.
  publish("quote A 1 2\nquote A 1 2\n", "accepted 2\n")
  paused.send("credit 100000000\n")
  ensure(paused.next_line().starts_with("summary A "), "a reader was dropped for the halts' memory")
  readers.push(paused)
  for i in 0..20 {
    readers[i].expect_lines("quote A 1 2\nquote A 1 2\n", "a subscriber's quotes")
  }

  all_get_a_burst(edit readers)
  for number, edit reader in others {
    reader.send("credit 1\nunsubscribe S{number}.0\n")
    reader.expect_lines("unsubscribed S{number}.0\n", "another subscriber was dropped")
  }
}
