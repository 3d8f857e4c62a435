// Plays the server's clients, for the tests in this folder.
import tasks
import server/scenarios { checkpoint, connect_to, send_sigterm, write_bytes }

// Sends text on the named connection, which stays open, and returns what arrives within a second.
pub fn send(connection: Str, text: Str) -> Text {
  write_bytes(connection, text, 1s).bytes().utf8_lossy()
}

// Sends text, and reads 256 KB at most, so a socket that has enough behind it stays full.
pub fn send_without_waiting(connection: Str, text: Str) -> Text {
  scenarios.write_bytes_until(connection, text, 0s, _ => true).bytes().utf8_lossy()
}

pub fn receive(reader: Str) -> Text { send(reader, "") }

// Sends text, expects the server to close the connection, and returns all that it said first.
pub fn last_words(connection: Str, text: Str) -> Text {
  reply = scenarios.write_bytes_until(connection, text, 10s, _ => false)
  expect reply.is_closed()
  reply.bytes().utf8_lossy()
}

pub fn join(reader: Str, credit: Int) {
  connect_to(reader, 9001)
  expect send(reader, "credit {credit}\n") == "ready\n"
}

pub fn join_with(reader: Str, lines: Str) {
  connect_to(reader, 9001)
  expect send(reader, lines) == "ready\n"
}

// Publishes the lines, and expects the server to take them at once.
pub fn publish(lines: Str, publisher: Str = "publisher") {
  expect send(publisher, "{lines}sync\n").starts_with("accepted ")
}

// Sends SIGTERM, and plays the clients meanwhile. Returns how long the server took to exit.
pub fn shut_down(clients: fn()) -> Duration {
  since = checkpoint()
  (_, exited) = tasks.all(clients, () => {
    send_sigterm()
    checkpoint()
  })

  expect since.exit_codes() == [0]
  Duration.from_ms(exited.at - since.at)
}

// What a reader with a full socket can still read is the start of the feed, with no error line.
pub fn expect_cut_off(reader: Str, ticks: Str) {
  received = last_words(reader, "")
  expect received.size < ticks.size and ticks.starts_with(received)
}

// Adds up the volumes in a reader's trades, summaries and snapshots.
pub fn volume_in(received: Str) -> Int {
  received.lines().sum(line => {
    volume = match line.words().list() {
      ["trade", _, _, word] => word
      ["summary" | "snapshot", _, field, ..] => field.trim_prefix("volume=")
      else => "0"
    }

    volume.to_int() else panic("a volume is a number")
  })
}
