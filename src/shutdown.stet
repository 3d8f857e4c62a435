// At SIGTERM the feed closes, so that no more ticks are accepted and no more readers join. Those
// that have joined then have a while to catch up.
import runtime
import server/listener { EndReason }
import ./feed { Feed }
import ./wire

pub const catch_up_time = 5s

// After this, less 0.6 s, the listener resets clients whose sockets are still full. It leaves time
// for a large process to exit within 10 s.
pub const time_limit = 8s

pub fn close_feed_at_signal() {
  _ = Signal.wait_for_term()
  Feed.close()
}

// On a busy server, a connection may run between the signal and the task above.
pub fn close_feed_if_stopping() {
  if listener.is_stopping() and not Feed.is_closed() { Feed.close() }
}

// How much longer readers will be served. It counts from the signal itself, which a busy server may
// be late to act on.
pub fn time_left() -> Duration {
  elapsed = runtime.read(:since_sigterm_ms) else return forever
  max(catch_up_time - Duration.from_ms(elapsed), 0s)
}

pub fn is_time_up() -> Bool { time_left() == 0s }

// Fails with `:draining` once the signal has come. Left to itself, the listener would go on to
// serve the lines that have arrived, and wait for the rest of one that has begun.
pub fn read_line(edit connection: listener.Connection) -> List<u8> {
  // `read_line_or` lets other tasks run after every line, which makes a burst ten times as slow.
  line: List<u8>? = if connection.buffered().has('\n') {
    connection.read_line(wire.max_line_size)
  } else {
    connection.read_line_or(wire.max_line_size, feed.closing, () => Feed.is_closed())
  }

  // On a busy server, this is true some time before the feed has closed.
  if listener.is_stopping() { fail EndReason.draining }
  line else fail EndReason.draining
}
