// ticker --publishers HOST:PORT
//
// A price feed that gives fast readers every tick, and slow readers merged updates.

import cli
import net
import tasks
import server/listener
import ./publishing

data Options is cli.Cli {
  publishers: net.Address,  // where publishers connect
}

// The exit code is 2 for a bad option, and 1 for any other failure.
fn main() {
  Options { publishers: address } = cli.read<Options>("ticker")
  has_listened = listener.serve(
    address.host,
    address.port,
    publishing.options,
    port => Console.line("listening for publishers on {address.line_with_port(port)}"),
    publishing.handle_connection,
    send_goodbye,
  )
  if not has_listened { tasks.quit(1) }
}

fn send_goodbye(socket: net.Conn, reason: listener.EndReason) {
  match reason {
    :full => _ = Net.write(socket, "error server full\n")
    :too_long => _ = Net.write(socket, "error line too long\n")
    :idle => _ = Net.write(socket, "error timed out\n")
    :draining => _ = Net.write(socket, "error shutting down\n")
    :stopped(_) | :closed | :aborted => {}
  }
}
