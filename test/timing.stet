// Times how long the built server keeps its other clients waiting, for the scripts in this folder.
import tasks
import ./clients { Client, with_server }

// Runs the scenario with that many readers. The wait that it returns has to be under a second, or,
// on a slow machine, under three times what it is with one reader.
pub fn ensure_brief_wait<E>(name: Str, readers: Size, scenario: fn(Size) -> Duration fails E) {
  wait = with_server("16G", () => scenario(readers))
  if wait >= 1s and wait >= with_server("16G", () => scenario(1)) * 3 {
    Log.line("the others waited {wait} for {readers} readers {name}")
    panic("wrong: some readers held up the others")
  }
}

pub data Timings { count: Int = 0, longest: Duration = 0s }

// Repeats an exchange with the server until it's canceled. Each one is given its number, from 1,
// and always runs to its end.
pub fn time_repeatedly<E>(exchange: fn(Int) fails E) -> Timings {
  var timings = Timings {}
  while tasks.sleep(5ms) is :woke {
    timings.count += 1
    start = Clock.monotonic()
    tasks.uncanceled(60s, () => exchange(timings.count)) catch _ {
      panic("a client that was being timed was cut off")
    }

    timings.longest = max(timings.longest, Clock.monotonic() - start)
  }

  if timings.count == 0 { panic("nothing was timed") }
  timings
}

pub const timed_trade = "trade Q 1 1\n"

// Publishes one trade, and expects it to bring the publisher's count to `accepted`.
pub fn publish_timed_trade(edit publisher: Client, accepted: Int) {
  publisher.send("{timed_trade}sync\n")
  publisher.expect_lines("accepted {accepted}\n", "the reply to the timed publisher")
}
