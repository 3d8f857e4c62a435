// Has 500 slow readers catch up together on the built server, and times everyone else. They take
// about 4 GB.
import tasks
import ./clients {
  Client, connect, ensure, join, join_with, publishers_port, repeat_lines, start_server, stop,
  totals, with_server,
}

const symbol_count = 30_000

const summary_of_s1 = "summary S1 volume=5 last=10 high=10 low=10"
  + " bid_last=10.25 bid_high=10.25 bid_low=10.25 ask_last=10.5 ask_high=10.5 ask_low=10.5\n"

fn main() {
  wait = with_server("16G", () => longest_wait_as_readers_catch_up(500))
  ensure(
    wait < 1s or wait < with_server("16G", () => longest_wait_as_readers_catch_up(1)) * 3,
    "readers that caught up together held up the feed",
  )

  readers_with_little_waiting_are_served_in_a_shutdown()
}

fn quotes(from: Size, to: Size) -> Text {
  repeat_lines(max(to - from, 0), i => "quote S{from + i} 10.25 10.5")
}

// What a reader of every symbol then has waiting.
fn backlog() -> Text { quotes(0, 1) + summary_of_s1 + quotes(2, symbol_count) }

fn publish_the_backlog() -> Client {
  var publisher = connect(publishers_port())
  publisher.send("{quotes(0, symbol_count)}trade S1 10 5\nsync\n")
  publisher.expect_lines("accepted 30001\n", "the reply to the publisher")
  publisher
}

fn longest_wait_as_readers_catch_up(slow_count: Size) -> Duration {
  var slow = List.filled_by(slow_count, _ => join(0))
  _stalled = List.filled_by(20, _ => join_with("subscribe S1\n"))
  var fast = join_with("subscribe Q\ncredit 1000000\n")
  fast.expect_lines("snapshot Q volume=0\n", "the fast subscriber's snapshot")
  var publisher = publish_the_backlog()
  expected = backlog()
  (_, waits) = tasks.race(
    () => tasks.each(edit slow, (_, reader) => {
      reader.send("credit 1000000\n") catch _ { panic("a slow reader was cut off") }
      reader.expect_lines(expected, "a slow reader's backlog")
    }),
    () => time_trades(publisher, 30_001, fast),
  )

  publisher.send("halt END\n")
  for edit reader in slow {
    ensure(totals(reader.read_to_end())["Q"].volume == waits.size, "a slow reader's volume")
  }

  waits.max() else panic("no trade was timed")
}

// Publishes one trade at a time until it's canceled, and returns how long each took to get through.
fn time_trades(publisher: Client, accepted: Int, subscriber: Client) -> List<Duration> {
  var ticks = publisher.lend(), updates = subscriber.lend(), waits = List<Duration>()
  while tasks.sleep(5ms) is :woke {
    start = Clock.monotonic()
    tasks.uncanceled(60s, () => {
      ticks.send("trade Q 1 1\nsync\n")
      ensure(ticks.read_line(512) == "accepted {accepted + waits.size + 1}".bytes, "a sync's reply")
      ensure(updates.read_line(512) == "trade Q 1 1".bytes, "the fast subscriber's trade")
    }) catch _ {
      panic("a client that was being timed was cut off")
    }

    waits.push(Clock.monotonic() - start)
  }

  waits
}

fn readers_with_little_waiting_are_served_in_a_shutdown() {
  server = start_server("16G")
  var slow = List.filled_by(500, _ => join(0))
  subscribers = List.filled_by(20, _ => join_with("subscribe S1\n"))
  publisher = publish_the_backlog()
  everything = backlog() + "error shutting down\n"
  start = Clock.monotonic()
  _ = tasks.all(
    () => tasks.each(edit slow, (_, reader) => {
      _ = tasks.sleep(10ms)
      reader.send("credit 1000000\n")
      received = reader.read_all()
      if received.strip_suffix("error shutting down, updates lost\n") is some(updates) {
        ensure(everything.starts_with(updates), "the updates of a reader that ran out of time")
      } else {
        ensure(received == everything, "the updates of a reader that missed nothing")
      }
    }),
    () => stop(server),
    () => {
      var replies = publisher.lend()
      ensure(replies.read_line(512) == "error shutting down, accepted 30001".bytes, "the count")
      ensure(Clock.monotonic() - start < 1s, "the publisher's last line was late")
    },
    () => tasks.each_index(subscribers.size, i => {
      var lines = subscribers[i].lend()
      _ = tasks.sleep(1s)
      lines.send("credit 10\n")
      expected = "snapshot S1 volume=0\n{summary_of_s1}error shutting down\n"
      received = lines.read_exact(expected.size) catch :closed { [] }
      ensure(received == expected.bytes, "a subscriber lost its two updates")
    }),
  )
}
