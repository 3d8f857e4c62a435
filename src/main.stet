// ticker --publishers HOST:PORT --readers HOST:PORT
//
// A price feed that gives fast readers every tick, and slow readers merged updates.

// The feed is edited in place, so a panic there would disconnect everyone.
must only panic explicitly

import cli
import net
import tasks
import server/listener
import ./catching_up { Batches }
import ./feed { Feed }
import ./memory
import ./pacing { Pace, Waiting }
import ./publishing
import ./reading
import ./shutdown
import ./wire

data Options is cli.Cli {
  publishers: net.Address,  // where publishers connect
  readers: net.Address,     // where readers connect
}

const listener_options: listener.Options = listener.Options {
  shutdown_timeout: shutdown.time_limit,
  close_wait: shutdown.catch_up_time,  // A paused reader may have yet to get its last lines.
  files_per_connection: 0,
  memory_per_connection: 96 << 10,  // for lines on their way in and out
  read_timeout: wire.max_silence,   // This still applies once the idle timeout is lifted.
}

// The exit code is 2 for a bad option, and 1 for any other failure.
fn main() {
  Options { publishers, readers } = cli.read<Options>("ticker")
  with Feed = feed.new(),
      Pace = pacing.new_allowance(),
      Waiting = pacing.new_queue(),
      Batches = catching_up.new_schedule() {
    _ = tasks.all(() => serve_readers(readers), () => serve_publishers(publishers))
    tasks.quit(0)  // Returning would first free all that readers left, which can take seconds.
  }
}

// A listener's background work is canceled once its last client has gone. The readers need both of
// these tasks until then.
fn serve_readers(address: net.Address) {
  listen("readers", address, reading.handle_connection, wire.goodbye_to_reader, () => {
    _ = tasks.all(shutdown.close_feed_at_signal, catching_up.end_batches_in_background)
  })
}

// Departed readers' memory is freed from here so that, in a shutdown, that work stops when the
// publishers have gone. The time that's left then goes to the readers that are catching up.
fn serve_publishers(address: net.Address) {
  listen(
    "publishers",
    address,
    publishing.handle_connection,
    wire.goodbye_to_publisher,
    memory.free_leftovers_in_background,
  )
}

fn listen(
  clients: Literal,
  address: net.Address,
  handle: concurrent fn(edit listener.Connection) fails listener.EndReason,
  goodbye: concurrent fn(listener.EndReason) -> Text?,
  background: concurrent fn(),
) {
  has_listened = listener.serve(
    address.host,
    address.port,
    listener_options,
    port => Console.line("listening for {clients} on {address.line_with_port(port)}"),
    handle,
    (socket, reason) => {
      if goodbye(reason) is some(line) { _ = Net.write(socket, line) }
    },
    background,
  )
  if not has_listened { tasks.quit(1) }
}
