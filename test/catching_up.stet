// However a crowd of readers fell behind, and however they catch up, the built server has to go on
// serving everyone else. The largest crowd takes about 4 GB.
import tasks
import ./clients {
  Client, connect, ensure, join, join_with, publish, publishers_port, readers_port, repeat_lines,
  totals,
}
import ./long_backlog { backlog, publish_the_backlog }
import ./timing { Timings, ensure_brief_wait, publish_timed_trade, time_repeatedly, timed_trade }

table Crowd            | size: Size | waiting: Size {
  with_no_credit       | 2000       | 1900
  with_a_line_for_each | 300        | 15_000
  with_full_sockets    | 400        | 20_000
  joining_amid_halts   | 100        | 100_000
}

fn main() {
  for crowd in Crowd.all {
    ensure_brief_wait(crowd.name, crowd.size, size => longest_wait_for_a_crowd(crowd, size))
  }

  ensure_brief_wait("with long backlogs", 500, longest_wait_for_long_backlogs)
}

fn longest_wait_for_a_crowd(crowd: Crowd, size: Size) -> Duration {
  var readers = List.filled_by(size, _ => match crowd {
    :with_no_credit | :with_a_line_for_each => join(0)
    :with_full_sockets => join(1_000_000)
    :joining_amid_halts => connect(readers_port())
  })

  ticks = repeat_lines(crowd.waiting, i => {
    if crowd is :joining_amid_halts { "halt S{i}" } else { "quote S{i} 10.25 10.5" }
  })

  publish(ticks, "accepted {crowd.waiting}\n")
  (request, expected) = match crowd {
    :with_no_credit => ("credit 1000000\n", ticks)
    :with_a_line_for_each => ("credit 1\n".repeat(crowd.waiting), ticks)
    :with_full_sockets => ("", ticks)
    :joining_amid_halts => ("credit 1\n", "ready\nhalt S0\n")
  }

  (_, timings) = tasks.race(
    () => tasks.each(edit readers, (_, reader) => {
      _ = tasks.sleep(200ms)  // The others join meanwhile.
      reader.send(request) catch _ { panic("a reader was cut off") }
      reader.expect_lines(expected, "the updates of a reader that caught up")
    }),
    () => join_and_time_new_days() catch _ { panic("a client that was being timed was cut off") },
  )
  timings.longest
}

// Until it's canceled, this times how long it takes to serve a publisher, a reader that keeps up
// and one with little waiting. New days never merge, and don't go to the crowd.
fn join_and_time_new_days() -> Timings {
  snapshot = "snapshot A volume=0\n"
  var publisher = connect(publishers_port())
  var fast = join_with("subscribe A\ncredit 1000000000\n")
  var slow = join_with("subscribe A\ncredit 1\n")
  fast.expect_lines(snapshot, "the first snapshot")
  slow.expect_lines(snapshot, "the first snapshot")
  time_repeatedly(n => {
    publisher.send("newday A\n".repeat(500) + "sync\n")
    publisher.expect_lines("accepted {500 * n}\n", "the reply to a sync")
    fast.expect_lines(snapshot.repeat(500), "the updates of a reader that keeps up")
    slow.send("credit 500\n")
    slow.expect_lines(snapshot.repeat(500), "the updates of a reader with little waiting")
  })
}

// These timed trades go to the crowd too, and merge behind its backlogs.
fn longest_wait_for_long_backlogs(slow_count: Size) -> Duration {
  var slow = List.filled_by(slow_count, _ => join(0))
  _stalled = List.filled_by(20, _ => join_with("subscribe S1\n"))
  var fast = join_with("subscribe Q\ncredit 1000000\n")
  fast.expect_lines("snapshot Q volume=0\n", "the fast subscriber's snapshot")
  var publisher = publish_the_backlog()
  expected = backlog()
  (_, timings) = tasks.race(
    () => tasks.each(edit slow, (_, reader) => {
      reader.send("credit 1000000\n") catch _ { panic("a slow reader was cut off") }
      reader.expect_lines(expected, "a slow reader's backlog")
    }),
    () => {
      var ticks = publisher.lend(), updates = fast.lend()
      time_repeatedly(n => {
        publish_timed_trade(edit ticks, 30_001 + n)
        updates.expect_lines(timed_trade, "the fast subscriber's trade")
      })
    },
  )

  publisher.send("halt END\n")
  for edit reader in slow {
    ensure(totals(reader.read_to_end())["Q"].volume == timings.count, "a slow reader's volume")
  }

  timings.longest
}
