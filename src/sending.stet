// Sends a reader's updates, in spells, as src/time_sharing.stet describes.
import net
import tasks
import server/listener { EndReason }
import ./catching_up { Booking }
import ./feed { Dropped, Feed, ReaderId }
import ./shutdown
import ./time_sharing { max_bytes_per_spell }
import ./wire { Ending }

// A connection stops taking updates for one write once it has this many bytes of them, and no take
// brings more than as many again. The rest stays in the feed, where it's counted, and freed if the
// reader is dropped.
const bytes_per_write = 16 << 10
const updates_per_take = bytes_per_write / wire.max_update_size

// How a shutdown ends for a reader that has joined.
pub table Outcome | ending: Ending {
  caught_up       | :shutting_down
  out_of_time     | :updates_lost
}

type SpellEnd = outbox_emptied | socket_filled | cut_short

// Returns none once the reader is no longer in the feed. The connection mustn't be marked as idle
// here, or a shutdown wouldn't wait for it.
pub fn send_updates(edit connection: listener.Connection, id: ReaderId) -> Outcome? {
  claim never fails EndReason.draining

  var booking = Booking()
  loop {
    if Feed.has_taken_all(id) { return :caught_up }
    if shutdown.is_time_up() or tasks.is_canceled() { return :out_of_time }
    _ = tasks.cancel_on_wake(feed.closing, () => {
      feed.output_signal(id).wait_until(shutdown.time_left(), () => Feed.has_output(id))
    })

    max_updates = updates_allowed(id, edit booking) catch Dropped(_) { return none }
    end = send_for_one_spell(edit connection, id, max_updates) catch Dropped(_) { return none }
    match end {
      // Bookings can't be saved up, since a whole crowd may start to read again at once.
      :outbox_emptied | :socket_filled => booking = Booking()
      :cut_short => tasks.cancel_on_wake(feed.output_signal(id), catching_up.wait_for_next_batch)
    }
  }
}

// Fresh updates need no booking, so a reader that keeps up never waits for one. They count twice,
// so that it also makes up for a moment when its socket was full.
fn updates_allowed(id: ReaderId, edit booking: Booking) -> Int fails Dropped {
  unbooked = 2 * Feed.take_fresh_count(id)
  unbooked + booking.collect(Feed.output_count(id) - unbooked)
}

fn send_for_one_spell(
  edit connection: listener.Connection,
  id: ReaderId,
  max_updates: Int,
) -> SpellEnd {
  var updates_left = max_updates, bytes_sent = 0
  while bytes_sent < max_bytes_per_spell and not shutdown.is_time_up() {
    if not Feed.has_output(id) { return :outbox_emptied }
    if updates_left <= 0 { break }
    lines = take_lines(id, edit updates_left)
    if write(edit connection, id, lines) is :after_waiting { return :socket_filled }
    bytes_sent += lines.size
  }

  :cut_short
}

fn take_lines(id: ReaderId, edit updates_left: Int) -> Text fails Dropped {
  var lines = ""
  while lines.size < bytes_per_write and updates_left > 0 and Feed.has_output(id) {
    messages = Feed.take_output(id, max_count: min(updates_left, updates_per_take))
    updates_left -= messages.size
    lines.add(wire.format_messages(messages))
  }

  lines
}

type Written = at_once | after_waiting

// `send` gives way after a millisecond, which may be too short for all that a round of ticks
// brings. So this only uses it when the socket is full.
fn write(edit connection: listener.Connection, id: ReaderId, lines: Str) -> Written {
  sent = if Net.write_some(connection.socket, lines) is :sent(size) { size } else { 0 }
  if sent == lines.size { return :at_once }
  Feed.set_socket_full(id, true)
  send(edit connection, lines.bytes[sent..])
  Feed.set_socket_full(id, false)
  :after_waiting
}

// The listener doesn't promise that a send never fails with `:draining`.
pub fn send(edit connection: listener.Connection, bytes: [u8]) {
  connection.send(bytes) catch :draining { fail EndReason.aborted }
}
