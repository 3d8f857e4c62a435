// Checks that twenty stalled readers, dropped on the same tick, pause the built server's feed for
// about as long as one does. They take about 5 GB.
import tasks
import ./clients {
  Client, connect, ensure, join, publish, publishers_port, repeat_lines, totals, with_server,
}

fn main() {
  wait = with_server("16G", () => longest_wait_as_readers_are_dropped(20))
  ensure(
    wait < 1s or wait < with_server("16G", () => longest_wait_as_readers_are_dropped(1)) * 3,
    "readers that were dropped together held up a publisher",
  )
}

fn longest_wait_as_readers_are_dropped(stalled_count: Size) -> Duration {
  ticks = repeat_lines(1_000_010, i => "trade S{i} 1 1")
  var fast = join(1_000_000_000), stalled = List<Client>()
  for _ in 0..stalled_count { stalled.push(join(0)) }
  (received, waits) = tasks.all(
    () => fast.read_to_end(),
    () => {
      times = tasks.cancel_when(time_trades, () => {
        publish(ticks, "accepted 1000010\n") catch _ { panic("the publisher was cut off") }
        _ = tasks.sleep(2s)  // A pause that was only put off counts too.
      })

      publish("halt END\n", "accepted 1\n")
      times
    },
  )

  for edit reader in stalled {
    reader.expect_lines("error too far behind\n", "a stalled reader wasn't told")
  }

  expected = totals(ticks + "trade Q 1 1\n".repeat(waits.size))
  ensure(totals(received) == expected, "the fast reader's totals")
  waits.max() else panic("no trade was timed")
}

// Publishes one trade at a time until it's canceled, and returns how long each took to be accepted.
fn time_trades() -> List<Duration> {
  var publisher = connect(publishers_port()), waits = List<Duration>()
  while tasks.sleep(5ms) is :woke {
    start = Clock.monotonic()
    reply = tasks.uncanceled(60s, () => {
      publisher.send("trade Q 1 1\nsync\n")
      publisher.next_line()
    })

    waits.push(Clock.monotonic() - start)
    ensure(reply == "accepted {waits.size}\n", "the reply to the timed publisher")
  }

  waits
}
