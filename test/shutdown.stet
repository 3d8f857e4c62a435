// Stops the built server while its clients are busy, since how a connection ends depends on what
// real sockets still hold.
import tasks
import ./clients {
  connect, ensure, join, join_with, publish, publishers_port, start_server, stop, totals,
}
import ./long_backlog { backlog, publish_the_backlog, summary_of_s1 }

fn main() {
  a_reader_gets_all_that_busy_publishers_were_told_was_accepted()
  a_paused_reader_gets_what_was_still_in_its_socket()
  readers_with_little_waiting_are_served_while_a_crowd_catches_up()
}

fn a_reader_gets_all_that_busy_publishers_were_told_was_accepted() {
  server = start_server("1G")
  var reader = join(1_000_000_000)
  _stuck = join(1_000_000_000)
  (volume, counts, _) = tasks.all(
    () => {
      var total = 0
      loop {
        line = reader.next_line()
        if line == "error shutting down\n" { return total }
        total += totals(line)["A"].volume
      }
    },
    () => tasks.map_index(4, _ => publish_until_shutdown()),
    () => {
      _ = tasks.sleep(1s)
      stop(server)
    },
  )
  ensure(volume > 0 and volume == counts.sum(), "the reader's volume")
}

// Keeps sending trades, and returns the count in the server's last line.
fn publish_until_shutdown() -> Int {
  var publisher = connect(publishers_port())
  socket = publisher.lines.socket
  trades = "trade A 10 1\n".repeat(1000)
  reply = tasks.cancel_when(
    () => publisher.next_line(),
    () => {
      while Net.write(socket, trades) is :sent and tasks.sleep(1ms) is :woke {}
    },
  )

  reply.trim_prefix("error shutting down, accepted ").trim().to_int() else panic("no count")
}

// Some of these readers' updates only just fit in the sockets. So the server has written their last
// line long before it can arrive, and if it had closed by then, their credit would reset them.
fn a_paused_reader_gets_what_was_still_in_its_socket() {
  server = start_server("1G")
  ticks = "trade A 10 1\n".repeat(2500)
  var readers = List.filled_by(8, _ => {
    reader = join(1_000_000)
    publish(ticks, "accepted 2500\n")
    reader
  })

  _ = tasks.all(
    () => {
      _ = tasks.sleep(3s)
      for i, edit reader in readers {
        reader.send("credit 1\n")
        expected = ticks.repeat(8 - i) + "error shutting down\n"
        reader.expect_lines(expected, "a paused reader's lines")
      }
    },
    () => stop(server),
  )
}

fn readers_with_little_waiting_are_served_while_a_crowd_catches_up() {
  server = start_server("16G")
  var slow = List.filled_by(500, _ => join(0))
  subscribers = List.filled_by(20, _ => join_with("subscribe S1\n"))
  publisher = publish_the_backlog()
  everything = backlog() + "error shutting down\n"
  start = Clock.monotonic()
  _ = tasks.all(
    () => tasks.each(edit slow, (_, reader) => {
      _ = tasks.sleep(10ms)
      reader.send("credit 1000000\n")
      received = reader.read_all()
      if received.strip_suffix("error shutting down, updates lost\n") is some(updates) {
        ensure(everything.starts_with(updates), "the updates of a reader that ran out of time")
      } else {
        ensure(received == everything, "the updates of a reader that missed nothing")
      }
    }),
    () => stop(server),
    () => {
      var replies = publisher.lend()
      replies.expect_lines("error shutting down, accepted 30001\n", "the publisher's count")
      ensure(Clock.monotonic() - start < 1s, "the publisher's last line was late")
    },
    () => tasks.each_index(subscribers.size, i => {
      var subscriber = subscribers[i].lend()
      _ = tasks.sleep(1s)
      subscriber.send("credit 10\n")
      expected = "snapshot S1 volume=0\n{summary_of_s1}error shutting down\n"
      subscriber.expect_lines(expected, "a subscriber lost its two updates")
    }),
  )
}
