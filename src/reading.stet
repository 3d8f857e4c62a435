// Handles a reader's connection. Only this task writes to the reader's socket, so nobody else waits
// for it.
import server/listener
import ./feed { Dropped, Feed, ReaderId }
import ./memory
import ./reader { TooMuchCredit }
import ./wire { BadLine }

unique type Membership { id: ReaderId } cleanup Feed.leave(id)

pub fn handle_connection(edit connection: listener.Connection) {
  serve(edit connection) catch e {
    match e {
      BadLine(bad) => connection.send("error {bad.reason}\n")
      TooMuchCredit(_) => connection.send("error too much credit\n")
      Dropped(_) => {
        Log.line("dropped a reader that was too far behind")
        connection.send("error too far behind\n")
      }
      listener.EndReason(reason) => fail reason
    }
  }
}

fn serve(edit connection: listener.Connection) {
  claim before Feed.join() { last memory.has_room_for_reader returned true }
  claim after Feed.join() returned id { Feed.leave(id) called }

  // A connection only acts for its own reader, and only grants what that reader asked for.
  claim before Feed.grant(id, credit) {
    last Feed.join returned joined
      and joined == id
      and last wire.parse_reader_line returned asked
      and asked == credit
  }

  claim before Feed.grant(_, _) { Feed.grant.calls.size < wire.parse_reader_line.calls.size }
  claim before Feed.take_output(id) { Feed.join returned id }

  // A client only joins at its first grant, so a silent one costs the feed nothing.
  connection.mark_idle()
  first_credit = wire.parse_reader_line(connection.read_line(wire.max_line_size))
  if not memory.has_room_for_reader() { fail listener.EndReason.full }
  membership = Membership { id: Feed.join() }
  Feed.grant(membership.id, first_credit)
  connection.send("ready\n")
  connection.idle_timeout = forever  // A reader with credit to spare has nothing to say.
  loop {
    lines = wire.format_messages(Feed.take_output(membership.id))
    connection.send(lines)
    connection.mark_idle()
    line = connection.read_line_or(
      wire.max_line_size,
      feed.output_signal(membership.id),
      () => Feed.has_output(membership.id),
    ) else continue

    Feed.grant(membership.id, wire.parse_reader_line(line))
  }
}
