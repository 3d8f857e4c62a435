// Checks that twenty stalled readers, dropped on the same tick, pause the built server's feed for
// about as long as one does. They take about 5 GB.
import tasks
import ./clients { Client, connect, ensure, join, publish, publishers_port, repeat_lines, totals }
import ./timing { Timings, ensure_brief_wait, publish_timed_trade, time_repeatedly, timed_trade }

fn main() {
  ensure_brief_wait("that were dropped", 20, longest_wait_as_readers_are_dropped)
}

fn longest_wait_as_readers_are_dropped(stalled_count: Size) -> Duration {
  ticks = repeat_lines(1_000_010, i => "trade S{i} 1 1")
  var fast = join(1_000_000_000), stalled = List<Client>()
  for _ in 0..stalled_count { stalled.push(join(0)) }
  (received, timings) = tasks.all(
    () => fast.read_to_end(),
    () => {
      times = tasks.cancel_when(time_a_publisher, () => {
        publish(ticks, "accepted 1000010\n") catch _ { panic("the publisher was cut off") }
        _ = tasks.sleep(2s)  // A pause that was only put off counts too.
      })

      publish("halt END\n", "accepted 1\n")
      times
    },
  )

  for edit reader in stalled {
    reader.expect_lines("error too far behind\n", "a stalled reader wasn't told")
  }

  expected = totals(ticks + timed_trade.repeat(timings.count))
  ensure(totals(received) == expected, "the fast reader's totals")
  timings.longest
}

fn time_a_publisher() -> Timings {
  var publisher = connect(publishers_port())
  time_repeatedly(n => publish_timed_trade(edit publisher, n))
}
