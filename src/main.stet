// ticker --publishers HOST:PORT --readers HOST:PORT
//
// A price feed that gives fast readers every tick, and slow readers merged updates.

// The feed is edited in place, so a panic there would disconnect everyone.
must only panic explicitly

import cli
import net
import tasks
import server/listener
import ./catching_up { Rounds }
import ./feed { Feed }
import ./memory
import ./pacing { Pace, Waiting }
import ./publishing
import ./reading
import ./shutdown
import ./wire

data Options is cli.Cli {
  publishers: net.Address,  // where publishers connect
  readers: net.Address,     // where readers connect
}

const listener_options: listener.Options = listener.Options {
  shutdown_timeout: shutdown.time_limit,
  close_wait: shutdown.catch_up_time,  // A paused reader may have yet to get its last lines.
  files_per_connection: 0,
  memory_per_connection: 96 << 10,  // for lines on their way in and out
  read_timeout: wire.max_silence,   // This still applies once the idle timeout is lifted.
}

// The exit code is 2 for a bad option, and 1 for any other failure.
fn main() {
  Options { publishers, readers } = cli.read<Options>("ticker")
  with Feed = feed.new(),
      Pace = pacing.new_allowance(),
      Waiting = pacing.new_line(),
      Rounds = catching_up.new_schedule() {
    _ = tasks.all(
      () => listen("readers", readers, reading.handle_connection, serve_readers_in_background, ""),
      () => listen(
        "publishers",
        publishers,
        publishing.handle_connection,
        memory.free_leftovers_in_background,
        ", accepted 0",
      ),
    )
    tasks.quit(0)  // Returning would first free all that readers left, which can take seconds.
  }
}

fn serve_readers_in_background() {
  _ = tasks.all(shutdown.close_feed_at_signal, catching_up.end_rounds_in_background)
}

fn listen(
  clients: Literal,
  address: net.Address,
  handle: concurrent fn(edit listener.Connection) fails listener.EndReason,
  background: concurrent fn(),
  count: Str,  // ends the goodbye to a client that times out or is turned away before it's served
) {
  has_listened = listener.serve(
    address.host,
    address.port,
    listener_options,
    port => Console.line("listening for {clients} on {address.line_with_port(port)}"),
    handle,
    (socket, reason) => send_goodbye(socket, reason, count),
    background,
  )
  if not has_listened { tasks.quit(1) }
}

fn send_goodbye(socket: net.Conn, reason: listener.EndReason, count: Str) {
  match reason {
    :full => _ = Net.write(socket, "error server full\n")
    :too_long => _ = Net.write(socket, "error line too long\n")
    :idle => _ = Net.write(socket, "error timed out{count}\n")
    :draining => _ = Net.write(socket, "error shutting down{count}\n")
    :stopped(_) | :closed | :aborted => {}
  }
}
