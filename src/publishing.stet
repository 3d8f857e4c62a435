// Handles a publisher's connection.
import server/listener { EndReason }
import ./feed { Feed }
import ./memory
import ./pacing
import ./shutdown
import ./wire

pub fn handle_connection(edit connection: listener.Connection) {
  // A tick is published at most once, as it was read, in a round and after a check of memory.
  claim before Feed.publish(symbol, tick) {
    last wire.parse_publisher_line returned :publish(read_symbol, read_tick)
      and read_symbol == symbol
      and read_tick == tick
  }

  claim before Feed.publish(_, _) {
    after Feed.publish(_, _) returned _ { wire.parse_publisher_line called }
  }

  claim before Feed.publish(_, _) {
    Feed.publish.calls.size < wire.parse_publisher_line.calls.size
      and Feed.publish.calls.size < pacing.wait_to_publish.calls.size
      and Feed.publish.calls.size < memory.drop_readers_for_updates.calls.size
  }

  claim before Feed.publish(symbol, _) {
    last memory.drop_readers_or_refuse(:symbol(symbol)) returned _
  }

  // Nothing is published after a refusal, so `accepted` tells a publisher where to start again.
  claim before Feed.publish(_, _) { refuse never called and Feed.publish never failed }

  // The count in a publisher's last line is that of its ticks that the feed took.
  claim before refuse(_, _, count) {
    count == Feed.publish.calls.size - if Feed.publish never failed { 0 } else { 1 }
  }

  // The listener's goodbyes have no count of their own, so it only gives one if no tick was
  // accepted.
  claim if fails EndReason.idle
      or fails EndReason.full
      or fails EndReason.too_long
      or fails EndReason.draining {
    Feed.publish never called
  }

  var accepted = 0
  loop {
    invariant accepted == Feed.publish.calls.size
    invariant accepted <= wire.parse_publisher_line.calls.size
    invariant accepted <= pacing.wait_to_publish.calls.size
    invariant accepted <= memory.drop_readers_for_updates.calls.size

    connection.mark_idle()
    line = shutdown.read_line(edit connection) catch reason {
      ending = wire.ending_for(reason) else fail reason
      if reason is :full and accepted == 0 { fail reason }  // It's turned away like any newcomer.
      return refuse(edit connection, ending, accepted)
    }

    command = wire.parse_publisher_line(line) catch bad {
      return refuse(edit connection, :bad_line(bad), accepted)
    }

    connection.idle_timeout = forever  // A market can be quiet for hours.
    match command {
      :publish(symbol, tick) => {
        // Only a shutdown cancels.
        pacing.wait_to_publish(symbol, tick) catch _ {
          return refuse(edit connection, :shutting_down, accepted)
        }

        memory.drop_readers_or_refuse(:symbol(symbol)) catch _ {
          return refuse(edit connection, :too_many_symbols, accepted)
        }

        memory.drop_readers_for_updates(tick.max_updates())
        Feed.publish(symbol, tick) catch e {
          match e {
            feed.TooManyHalts(_) => return refuse(edit connection, :too_many_halts, accepted)
            feed.TooManySymbols(_) => return refuse(edit connection, :too_many_symbols, accepted)
            feed.Closed(_) => return refuse(edit connection, :shutting_down, accepted)
          }
        }

        accepted += 1
      }
      :sync => send(edit connection, wire.accepted_line(accepted))
    }
  }
}

// The connection has to close after this, so that no tick is accepted after one that was lost.
fn refuse(edit connection: listener.Connection, ending: wire.Ending, accepted: Int) {
  send(edit connection, wire.last_line_with_count(ending, accepted))
}

// After a send that failed, a goodbye could land in the middle of a line.
fn send(edit connection: listener.Connection, line: Str) {
  claim if fails { fails EndReason.aborted }

  connection.send(line) catch _ { fail EndReason.aborted }
}
