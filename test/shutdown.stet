// Stops the built server while its clients are busy, since how a connection ends depends on what
// real sockets still hold.
import tasks
import ./clients { connect, ensure, join, publish, publishers_port, start_server, stop, totals }

fn main() {
  a_reader_gets_all_that_busy_publishers_were_told_was_accepted()
  a_paused_reader_gets_what_was_still_in_its_socket()
}

fn a_reader_gets_all_that_busy_publishers_were_told_was_accepted() {
  server = start_server("1G")
  var reader = join(1_000_000_000)
  _stuck = join(1_000_000_000)
  (volume, counts, _) = tasks.all(
    () => {
      var total = 0
      loop {
        line = reader.next_line()
        if line == "error shutting down\n" { return total }
        total += totals(line)["A"].volume
      }
    },
    () => tasks.map_index(4, _ => publish_until_shutdown()),
    () => {
      _ = tasks.sleep(1s)
      stop(server)
    },
  )
  ensure(volume > 0 and volume == counts.sum(), "the reader's volume")
}

// Keeps sending trades, and returns the count in the server's last line.
fn publish_until_shutdown() -> Int {
  var publisher = connect(publishers_port())
  socket = publisher.lines.socket
  trades = "trade A 10 1\n".repeat(1000)
  reply = tasks.cancel_when(
    () => publisher.next_line(),
    () => {
      while Net.write(socket, trades) is :sent and tasks.sleep(1ms) is :woke {}
    },
  )

  reply.trim_prefix("error shutting down, accepted ").trim().to_int() else panic("no count")
}

// Some of these readers' updates only just fit in the sockets. So the server has written their last
// line long before it can arrive, and if it had closed by then, their credit would reset them.
fn a_paused_reader_gets_what_was_still_in_its_socket() {
  server = start_server("1G")
  ticks = "trade A 10 1\n".repeat(2500)
  var readers = List.filled_by(8, _ => {
    reader = join(1_000_000)
    publish(ticks, "accepted 2500\n")
    reader
  })

  _ = tasks.all(
    () => {
      _ = tasks.sleep(3s)
      for i, edit reader in readers {
        reader.send("credit 1\n")
        expected = ticks.repeat(8 - i) + "error shutting down\n"
        reader.expect_lines(expected, "a paused reader's lines")
      }
    },
    () => stop(server),
  )
}
