// However a crowd of readers fell behind, and however they catch up, the built server has to serve
// everyone else within a second. The largest crowd takes about 2 GB.
import tasks
import ./clients {
  Client, connect, ensure, join, join_with, publish, publishers_port, readers_port, repeat_lines,
  with_server,
}

table Crowd            | size: Size | waiting: Size {
  with_no_credit       | 2000       | 1900
  with_a_line_for_each | 300        | 15_000
  with_full_sockets    | 400        | 20_000
  joining_amid_halts   | 100        | 100_000
}

fn main() {
  var is_prompt = true
  for crowd in Crowd.all {
    wait = with_server("16G", () => longest_wait(crowd, crowd.size))
    if wait >= 1s and wait >= with_server("16G", () => longest_wait(crowd, 1)) * 3 {
      Log.line("the others waited {wait} for a crowd {crowd.name}")
      is_prompt = false
    }
  }

  ensure(is_prompt, "a crowd that caught up held up the others")
}

fn longest_wait(crowd: Crowd, size: Size) -> Duration {
  var readers = List.filled_by(size, _ => match crowd {
    :with_no_credit | :with_a_line_for_each => join(0)
    :with_full_sockets => join(1_000_000)
    :joining_amid_halts => connect(readers_port())
  })

  ticks = repeat_lines(crowd.waiting, i => {
    if crowd is :joining_amid_halts { "halt S{i}" } else { "quote S{i} 10.25 10.5" }
  })

  publish(ticks, "accepted {crowd.waiting}\n")
  (request, expected) = match crowd {
    :with_no_credit => ("credit 1000000\n", ticks)
    :with_a_line_for_each => ("credit 1\n".repeat(crowd.waiting), ticks)
    :with_full_sockets => ("", ticks)
    :joining_amid_halts => ("credit 1\n", "ready\nhalt S0\n")
  }

  (_, wait) = tasks.race(
    () => tasks.each(edit readers, (_, reader) => {
      _ = tasks.sleep(200ms)  // The others join meanwhile.
      reader.send(request) catch _ { panic("a reader was cut off") }
      reader.expect_lines(expected, "the updates of a reader that caught up")
    }),
    () => time_the_others() catch _ { panic("a client that was being timed was cut off") },
  )
  wait
}

// Until it's canceled, this times how long it takes to serve a publisher, a reader that keeps up
// and one with little waiting. New days never merge, and don't go to the crowd.
fn time_the_others() -> Duration {
  snapshot = "snapshot A volume=0\n"
  var publisher = connect(publishers_port()), accepted = 0, longest = 0s
  var fast = join_with("subscribe A\ncredit 1000000000\n")
  var slow = join_with("subscribe A\ncredit 1\n")
  fast.expect_lines(snapshot, "the first snapshot")
  slow.expect_lines(snapshot, "the first snapshot")
  while tasks.sleep(5ms) is :woke {
    accepted += 500
    start = Clock.monotonic()
    tasks.uncanceled(60s, () => {
      publisher.send("newday A\n".repeat(500) + "sync\n")
      publisher.expect_lines("accepted {accepted}\n", "the reply to a sync")
      fast.expect_lines(snapshot.repeat(500), "the updates of a reader that keeps up")
      slow.send("credit 500\n")
      slow.expect_lines(snapshot.repeat(500), "the updates of a reader with little waiting")
    })

    longest = max(longest, Clock.monotonic() - start)
  }

  longest
}
