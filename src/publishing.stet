// Handles a publisher's connection.
import server/listener
import ./feed { Feed }
import ./wire

pub fn handle_connection(edit connection: listener.Connection) {
  var accepted = 0
  loop {
    connection.mark_idle()
    line = connection.read_line(wire.max_line_size)

    // A bad line closes the connection, so that no tick is accepted after one that was lost.
    command = wire.parse_publisher_line(line) catch bad {
      return connection.send("error {bad.reason}, accepted {accepted}\n")
    }

    connection.idle_timeout = forever  // A market can be quiet for hours.
    match command {
      :publish(symbol, tick) => {
        Feed.publish(symbol, tick)
        accepted += 1
      }
      :sync => connection.send("accepted {accepted}\n")
    }
  }
}
