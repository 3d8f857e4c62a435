// At SIGTERM the feed closes, so that no more ticks are accepted and no more readers join.
import server/listener { EndReason }
import ./feed { Feed }
import ./wire

pub fn close_feed_at_signal() {
  _ = Signal.wait_for_term()
  Feed.close()
}

// Fails with `:draining` once the feed has closed. Left to itself, the listener would go on to
// serve the lines that have arrived, and wait for the rest of one that has begun.
pub fn read_line(edit connection: listener.Connection) -> List<u8> {
  // `read_line_or` lets other tasks run after every line, which makes a burst ten times as slow.
  line: List<u8>? = if connection.buffered().has('\n') {
    connection.read_line(wire.max_line_size)
  } else {
    connection.read_line_or(wire.max_line_size, feed.closing, () => Feed.is_closed())
  }

  if Feed.is_closed() { fail EndReason.draining }
  line else fail EndReason.draining
}
