// Tries the built server with new days for the most symbols, and in long bursts.
import tasks
import ./clients {
  Client, ensure, join, join_as_subscriber, join_with, publish, publish_at_once, repeat_lines,
  with_server,
}

fn main() {
  with_server("1G", the_most_symbols_start_a_new_day_at_once)
  with_server("1G", a_fast_subscriber_gets_every_line_of_a_burst)
}

fn the_most_symbols_start_a_new_day_at_once() {
  var subscriber = join_as_subscriber(200_000), other = join(1)
  snapshots = repeat_lines(100_000, i => "snapshot {i.zero_pad(32)} volume=0")
  requests = repeat_lines(100_000, i => "subscribe {i.zero_pad(32)}")
  subscriber.send_and_expect(requests, snapshots, "the first day")

  new_days = repeat_lines(2_000_001, i => "newday {i.zero_pad(32)}")
  _ = tasks.all(
    () => subscriber.expect_lines(snapshots, "the second day"),
    () => publish(new_days, "error too many symbols, accepted 2000000\n"),
  )

  trade = "trade {7.zero_pad(32)} 1 1\n"
  publish("newday {7.zero_pad(32)}\n{trade}", "accepted 2\n")
  other.expect_lines(trade, "a reader of every symbol noticed a new day")
}

// The two trades would merge if the subscriber's outbox ever filled.
fn a_fast_subscriber_gets_every_line_of_a_burst() {
  symbol = "A".repeat(32)
  opening = "snapshot {symbol} volume=0\nhalt {symbol}\n"
  trade = "trade {symbol} 1 1\n"
  publish("halt {symbol}\n", "accepted 1\n")
  var reader = join_with("subscribe {symbol}\ncredit 1000000000\n")
  reader.expect_lines(opening, "the start of a subscription")

  burst = ("newday {symbol}\n".repeat(498) + trade.repeat(2)).repeat(250)
  _ = tasks.all(
    () => read_in_any_order(edit reader, [(opening, 8 * 250 * 498), (trade, 8 * 250 * 2)]),
    () => publish_at_once(List.filled(8, burst), "accepted 125000\n"),
  )
}

// Expects each text exactly that many times, since publishers' rounds can end anywhere.
fn read_in_any_order(edit reader: Client, take owed: List<(Text, Int)>) {
  var bytes_left = owed.sum(((text, count)) => text.size * count), unread = List<u8>()
  while bytes_left > 0 {
    chunk = reader.lines.read_exact(min(bytes_left, 60_000))
    bytes_left -= chunk.size
    unread.extend(chunk)
    var start = 0
    while owed.find_where(entry => unread[start..].starts_with(entry.0)) is some(at) {
      start += owed[at].0.size
      owed[at].1 -= 1
    }

    unread.remove_range(0, start)
    ensure(owed.any(entry => entry.0.bytes.starts_with(unread)), "a line that wasn't published")
  }

  ensure(owed.all(entry => entry.1 == 0), "the subscriber missed a line")
}
