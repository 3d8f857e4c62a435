// Handles a reader's connection. One task reads its credit while another sends its updates, so
// neither direction waits for the other, and nobody else waits for either.
import net
import tasks
import server/listener { EndReason }
import ./feed { Dropped, Feed, ReaderId }
import ./memory
import ./reader { TooMuchCredit }
import ./shutdown
import ./wire { BadLine }

// One read has to bring in more credit than a round of ticks can spend, even at a line for each.
const max_read_size = 32 << 10

// And one turn has to send more than a round of the longest ticks, which comes to 166 KB.
const max_turn_size = 256 << 10

unique type Membership { id: ReaderId } cleanup Feed.leave(id)

pub fn handle_connection(edit connection: listener.Connection) {
  serve(edit connection) catch e {
    match e {
      BadLine(bad) => connection.send("error {bad.reason}\n")
      TooMuchCredit(_) => connection.send("error too much credit\n")
      Dropped(_) => {
        Log.line("dropped a reader that was too far behind")
        connection.send("error too far behind\n")
      }
      EndReason(reason) => fail reason
    }
  }
}

fn serve(edit connection: listener.Connection) {
  claim before Feed.join() { last memory.has_room_for_reader returned true }
  claim before Feed.join() { last Feed.is_closed returned false }
  claim after Feed.join() returned id { Feed.leave(id) called }

  // A connection only acts for its own reader, and only grants what that reader asked for.
  claim before Feed.grant(id, credit) {
    last Feed.join returned joined
      and joined == id
      and last wire.parse_reader_line returned asked
      and asked == credit
  }

  claim before Feed.grant(_, _) { Feed.grant.calls.size < wire.parse_reader_line.calls.size }
  claim before Feed.take_output(id, _) { Feed.join returned id }

  // A client only joins at its first grant, so a silent one costs the feed nothing.
  connection.mark_idle()
  first_credit = wire.parse_reader_line(shutdown.read_line(edit connection))
  has_room = memory.make_room_for_reader()
  if Feed.is_closed() { fail EndReason.draining }
  if not has_room { fail EndReason.full }
  membership = Membership { id: Feed.join() }
  Feed.grant(membership.id, first_credit)
  (id, socket, unread) = (membership.id, connection.socket, copy connection.buffered())
  connection.skip(unread.size)
  connection.send("ready\n")
  (_, ending) = tasks.all(
    () => {
      send_updates(edit connection, id)
      tasks.cancel_siblings()
    },
    () => {
      // Failing here would cut the other task off partway through a line, so let it finish.
      reason = take_credit(socket, id, unread) catch e { e }
      Feed.leave(id)
      reason
    },
  )
  fail ending
}

// Returns once the reader is no longer in the feed.
fn send_updates(edit connection: listener.Connection, id: ReaderId) {
  loop {
    connection.mark_idle()
    has_news = tasks.cancel_on_wake(feed.closing, () => {
      feed.output_signal(id).wait_until(() => Feed.has_output(id) or Feed.is_closed())
    })

    if not has_news or Feed.is_closed() { fail EndReason.draining }
    send_for_one_turn(edit connection, id) catch Dropped(_) { return }
  }
}

// `send` gives way after a millisecond, which may be too short for all that a round of ticks
// brings. So this only uses it when the socket is full, and otherwise gives way by size.
fn send_for_one_turn(edit connection: listener.Connection, id: ReaderId) {
  var total = 0
  while total < max_turn_size {
    lines = take_lines(id)
    if lines.is_empty() { return }
    sent = if Net.write_some(connection.socket, lines) is :sent(size) { size } else { 0 }
    if sent < lines.size { connection.send(lines.bytes[sent..]) }
    total += lines.size
  }

  _ = tasks.sleep(0s)
}

// Takes under 32 KB. The rest stays in the feed, where it's counted, and freed if it's dropped.
fn take_lines(id: ReaderId) -> Text fails Dropped {
  var lines = ""
  while lines.size < 16 << 10 and Feed.has_output(id) {
    lines.add(wire.format_messages(Feed.take_output(id, max_count: 40)))  // 400 bytes each at most
  }

  lines
}

// This reads the socket itself, because the Connection is busy for as long as a send takes.
fn take_credit(socket: net.ConnId, id: ReaderId, take unread: List<u8>) -> never {
  loop {
    var start = 0
    while unread[start..].find('\n') is some(size) {
      Feed.grant(id, wire.parse_reader_line(checked_line(unread[start..start + size])))
      start += size + 1
    }

    unread.remove_range(0, start)
    _ = checked_line(unread)

    // A reader with credit to spare has nothing to say, but half a line can't wait forever.
    timeout = if unread.is_empty() { forever } else { wire.max_silence }
    match tasks.limit_waits(timeout, () => Net.read(socket, edit unread, max_read_size)) {
      :ok(_) => {}
      :timed_out => fail EndReason.idle
      :closed => fail EndReason.closed
      :malformed => fail EndReason.aborted
      :canceled => fail Dropped {}  // In a shutdown, the other task's failure takes its place.
    }
  }
}

// Removes the CR of a CR LF, and applies the limit on a line's size.
fn checked_line(bytes: [u8]) -> [u8] {
  line = bytes.strip_suffix("\r") else bytes
  if line.size > wire.max_line_size { fail EndReason.too_long }
  line
}
