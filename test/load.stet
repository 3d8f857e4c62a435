// Tries the built server with what a simulation can't show: real sockets and the largest sizes.
import tasks
import ./clients {
  Client, ensure, join, join_with, publish, publish_at_once, repeat_lines, totals, with_server,
}

fn main() {
  with_server("1G", readers_of_every_speed_get_the_same_totals)
  with_server("1G", () => a_fast_reader_gets_every_tick_of_a_burst(publisher_count: 32))
  with_server("1G", () => a_fast_reader_gets_every_tick_of_a_burst(publisher_count: 200))
  with_server("1G", a_fast_reader_gets_every_one_of_the_longest_ticks)
  with_server("2500M", the_largest_backlog_is_delivered)
  with_server("1G", a_reader_may_return_a_credit_for_each_update)
  with_server("1G", the_most_halts_reach_a_late_reader)
  with_server("1G", a_resume_makes_room_for_one_more_halt)
}

fn readers_of_every_speed_get_the_same_totals() {
  ticks = repeat_lines(500_000, i => "trade S{i * i % 4999} {i * 7919 % 1000} {1 + i % 97}")
    + "halt END\n"
  var fast = join(1_000_000), steady = join(100), stalled = join(0), stuck = join(1_000_000)
  var steady_lines = ""
  (fast_lines, _) = tasks.all(
    () => {
      var lines = ""
      for i in 0..=500_000 {
        lines.add(fast.next_line())
        if i % 1000 == 0 {
          steady_lines.add(steady.next_line())
          steady.send("credit 1\n")
        }
      }

      lines
    },
    () => publish(ticks, "accepted 500001\n"),
  )
  ensure(fast_lines == ticks, "the fast reader missed a tick")

  // END was the last symbol to wait for a turn, so a reader that has it has caught up.
  steady.send("credit 1000000\n")
  stalled.send("credit 1000000\n")
  expected = totals(ticks)
  ensure(totals(steady_lines + steady.read_to_end()) == expected, "the steady reader's totals")
  ensure(totals(stalled.read_to_end()) == expected, "the stalled reader's totals")
  ensure(totals(stuck.read_to_end()) == expected, "the stuck reader's totals")
}

// Together, these publishers once filled the reader's outbox before its connection got to run.
fn a_fast_reader_gets_every_tick_of_a_burst(publisher_count: Size) {
  bursts = List.filled_by(publisher_count, publisher => {
    repeat_lines(2000, i => "trade P{publisher}.{i % 10} 1 {i + 1}")
  })

  var reader = join(1_000_000_000)
  (received, _) = tasks.all(
    () => reader.read_to_end(),
    () => {
      publish_at_once(bursts, "accepted 2000\n")
      publish("halt END\n", "accepted 1\n")
    },
  )

  var by_publisher = Map<Text, Text>()
  for line in received.lines() {
    by_publisher.get_or_insert(line.cut('.').0, "").add("{line}\n")
  }

  for i, burst in bursts {
    ensure(by_publisher.get("trade P{i}") == burst, "the fast reader missed a tick of a burst")
  }
}

fn a_fast_reader_gets_every_one_of_the_longest_ticks() {
  quote = "quote {"A".repeat(32)} -92233720368.54775807 -92233720368.54775807\n"
  bursts = List.filled(8, quote.repeat(125_000))
  var reader = join(1_000_000_000)
  block = quote.repeat(500)
  _ = tasks.all(
    () => {
      // It keeps none of them, since storing 83 MB would make it a slow reader.
      for _ in 0..2000 { reader.expect_lines(block, "the reader missed a long tick") }
    },
    () => publish_at_once(bursts, "accepted 125000\n"),
  )
}

fn the_largest_backlog_is_delivered() {
  ticks =
    repeat_lines(999_999, i => "trade {i.zero_pad(32)} -92233720368.54775807 1") + "halt END\n"
  var kept = join(0), dropped = join(0)
  publish(ticks, "accepted 1000000\n")
  kept.send("credit 1000000\n")
  ensure(kept.read_to_end() == ticks, "the backlog wasn't delivered")

  publish("resume END\n", "accepted 1\n")
  dropped.expect_lines("error too far behind\n", "a reader over the limit was kept")
}

// Its credit lines come to more than the sockets hold, so they have to be read while updates go
// out.
fn a_reader_may_return_a_credit_for_each_update() {
  ticks = repeat_lines(999_000, i => "trade S{i} 1 1")
  var reader = join(0), received = ""
  publish(ticks, "accepted 999000\n")
  reader.send("credit 1000000\n")
  for _ in 0..999 {
    for _ in 0..1000 { received.add(reader.next_line()) }
    reader.send("credit 1\n".repeat(1000))
  }

  ensure(received == ticks, "a reader that returned its credit missed an update")
}

fn the_most_halts_reach_a_late_reader() {
  halts = repeat_lines(99_999, i => "halt {i.zero_pad(32)}") + "halt END\n"
  publish(halts + "halt MORE\n", "error too many halted symbols, accepted 100000\n")
  var late = join(100_000)
  ensure(late.read_to_end() == halts, "the late reader missed a halt")
}

fn a_resume_makes_room_for_one_more_halt() {
  ticks = repeat_lines(100_000, i => "halt H{i}") + "halt H0\nresume H1\nhalt X\nhalt Y\n"
  publish(ticks, "error too many halted symbols, accepted 100003\n")
  for (symbol, halt) in [("H1", ""), ("X", "halt X\n"), ("Y", "")] {
    // Its last line shows that nothing else was on its way.
    var reader = join_with("subscribe {symbol}\ncredit 5\nunsubscribe {symbol}\n")
    expected = "snapshot {symbol} volume=0\n{halt}unsubscribed {symbol}\n"
    reader.expect_lines(expected, "whether a symbol is halted")
  }
}
