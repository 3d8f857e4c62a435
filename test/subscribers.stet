// Tries the built server with many subscribers at once, and with the most symbols and
// subscriptions.
import tasks
import ./clients {
  Client, Totals, connect, ensure, join, join_as_subscriber, join_with, publish, publishers_port,
  repeat_lines, totals, with_server,
}

fn main() {
  with_server("1G", subscribers_get_the_same_totals_whenever_they_subscribe)
  with_server("1G", the_most_subscriptions_and_symbols_fit)
  baseline = with_server("1G", time_with_20_stalled_readers_of_every_symbol)
  took = with_server("1G", time_with_500_stalled_subscribers)
  ensure(took <= baseline, "screens slowed down ticks that they didn't want")
}

fn subscribers_get_the_same_totals_whenever_they_subscribe() {
  (received, _) = tasks.all(
    () => tasks.map_index(50, i => follow_a(i)),
    () => {
      tasks.each_index(4, _ => publish_trades_of_a())
      publish("halt A\n", "accepted 1\n")
    },
  )

  for lines in received {
    expected = Totals { volume: 1_000_000, high: 999, low: 0, last: 4999 * 7919 % 1000 }
    ensure(totals(lines)["A"] == expected, "a subscriber's totals")
  }
}

// It pauses now and then, so that readers subscribe at different points among its 250,000 trades.
fn publish_trades_of_a() {
  var publisher = connect(publishers_port())
  trades = repeat_lines(5000, i => "trade A {i * 7919 % 1000} 1")
  for _ in 0..50 {
    publisher.send(trades)
    _ = tasks.sleep(10ms)
  }

  publisher.send("sync\n")
  publisher.expect_lines("accepted 250000\n", "the reply to a publisher")
}

// Returns the latest snapshot of A, and the updates from there to its halt.
fn follow_a(number: Int) -> Text {
  _ = tasks.sleep(10ms * number)
  is_fast = number % 10 == 0
  var reader = join_with("subscribe A\ncredit {if is_fast { 2_000_000 } else { 1 }}\n")
  var received = "", restarts = number % 3
  while restarts > 0 or not received.ends_with("halt A\n") {
    line = reader.next_line()
    received.add(line)
    if not is_fast { reader.send("credit 1\n") }
    if restarts > 0 and line.starts_with("snapshot") { reader.send("unsubscribe A\nsubscribe A\n") }
    if line == "unsubscribed A\n" {
      received.clear()
      restarts -= 1
    }
  }

  received
}

fn the_most_subscriptions_and_symbols_fit() {
  var reader = join_as_subscriber(1_000_000)
  snapshots = repeat_lines(100_000, i => "snapshot Q{i.zero_pad(31)} volume=0")
  requests = repeat_lines(100_000, i => "subscribe Q{i.zero_pad(31)}")
  reader.send_and_expect(requests, snapshots, "the snapshots")

  first = "Q{0.zero_pad(31)}"
  reader.send("unsubscribe {first}\nsubscribe OTHER\n")
  reader.expect_lines("unsubscribed {first}\n", "the end of a subscription")
  reader.expect_lines("snapshot OTHER volume=0\n", "the snapshot in its place")

  trades = repeat_lines(2_000_001, i => "trade {i.zero_pad(32)} 1 1")
  publish(trades, "error too many symbols, accepted 2000000\n")
  publish("trade {7.zero_pad(32)} 1 1\n", "accepted 1\n")
  reader.send("subscribe MORE\n")
  reader.expect_lines("error too many subscriptions\n", "one subscription too many")
}

fn time_a_million_trades() -> Duration {
  trades = repeat_lines(1_000_000, i => "trade S{i % 5000} 1 1")
  start = Clock.monotonic()
  publish(trades, "accepted 1000000\n")
  Clock.monotonic() - start
}

fn time_with_20_stalled_readers_of_every_symbol() -> Duration {
  _readers = List.filled_by(20, _ => join(0))
  time_a_million_trades()
}

fn time_with_500_stalled_subscribers() -> Duration {
  var readers = List.filled_by(500, i => join_with(for_each_symbol_of(i, s => "subscribe {s}")))
  took = time_a_million_trades()
  for i, edit reader in readers {
    reader.send("credit 40\n")
    expected = for_each_symbol_of(i, s => "snapshot {s} volume=0")
      + for_each_symbol_of(i, s => "summary {s} volume=200 last=1 high=1 low=1")
    reader.expect_lines(expected, "a stalled subscriber's lines")
  }

  took
}

// Each reader has 20 symbols, and each symbol has two readers.
fn for_each_symbol_of(reader: Int, line: fn(Str) -> Text) -> Text {
  repeat_lines(20, i => line("S{(reader * 20 + i) % 5000}"))
}
