// Handles a reader's connection. One task reads its lines while another sends its updates, so
// neither direction waits for the other, and nobody else waits for either.
import net
import tasks
import server/listener { EndReason }
import ./catching_up
import ./feed { Dropped, Feed, GetsEverySymbol, ReaderId, Scope, TooManySubscriptions }
import ./memory
import ./reader { TooMuchCredit }
import ./sending { Outcome, send, send_updates }
import ./shutdown
import ./time_sharing { max_changes_per_spell, max_read_size }
import ./wire { BadLine, Ending, ReaderCommand }

unique type Membership { id: ReaderId } cleanup Feed.leave(id)

pub fn handle_connection(edit connection: listener.Connection) {
  // The goodbye for `:draining` would tell a reader that had joined that it missed nothing.
  claim if fails EndReason.draining { Feed.join never called }

  ending: Ending = serve(edit connection).ending catch e {
    match e {
      BadLine(bad) => :bad_line(bad)
      TooMuchCredit(_) => :too_much_credit
      GetsEverySymbol(_) => :gets_every_symbol
      TooManySubscriptions(_) => :too_many_subscriptions
      memory.NoRoom(_) => :server_full
      Dropped(_) => :too_far_behind
      EndReason(reason) => fail reason
    }
  }

  if ending is :too_far_behind { Log.line("dropped a reader that was too far behind") }
  send(edit connection, wire.last_line(ending))
}

// This only returns in a shutdown.
fn serve(edit connection: listener.Connection) -> Outcome {
  // A reader is told that it missed nothing only if the feed has said so.
  claim if succeeds and result is :caught_up {
    last Feed.join returned id and Feed.has_taken_all(id) returned true
  }

  claim before Feed.join(_) { last memory.reader_fits returned true }
  claim before Feed.join(_) { last Feed.is_closed returned false }
  claim after Feed.join(_) returned id { Feed.leave(id) called }

  // A connection only acts for its own reader, and only does what that reader asked for.
  claim before Feed.grant(id, credit) {
    last Feed.join returned joined
      and joined == id
      and last wire.parse_reader_line returned :credit(asked)
      and asked == credit
  }

  claim before Feed.subscribe(id, symbol) {
    last Feed.join returned joined
      and joined == id
      and last wire.parse_reader_line returned :subscribe(asked)
      and asked == symbol
      and last memory.drop_readers_or_refuse(:subscription(id, symbol)) returned _
  }

  claim before Feed.unsubscribe(id, symbol) {
    last Feed.join returned joined
      and joined == id
      and last wire.parse_reader_line returned :unsubscribe(asked)
      and asked == symbol
  }

  claim before Feed.grant(_, _) { Feed.grant.calls.size < wire.parse_reader_line.calls.size }
  claim before Feed.take_output(id, _) { Feed.join returned id }

  // A client only joins at its first line, so a silent one costs the feed nothing.
  connection.mark_idle()
  first_command = wire.parse_reader_line(shutdown.read_line(edit connection))
  membership = join(first_command)
  unread = answer_first_line(edit connection, membership.id, first_command)
  send_and_receive(edit connection, membership.id, unread)
}

// Waits until the feed can take a reader with this first line, and adds it.
fn join(first_command: ReaderCommand) -> Membership {
  claim if fails { Feed.join never called }

  scope: Scope = if first_command is :credit(_) { :every_symbol } else { :subscribed }
  if not Feed.is_closed() {
    tasks.cancel_on_wake(feed.closing, () => catching_up.wait_to_add(memory.first_updates(scope)))
  }

  memory.wait_or_refuse_reader(scope, is_subscribing: first_command is :subscribe(_)) catch _ {
    fail if Feed.is_closed() { EndReason.draining } else { EndReason.full }
  }

  if Feed.is_closed() { fail EndReason.draining }
  Membership { id: Feed.join(scope) }
}

// Returns the input that came behind that line, which the Connection no longer has.
fn answer_first_line(
  edit connection: listener.Connection,
  id: ReaderId,
  command: ReaderCommand,
) -> List<u8> {
  claim never fails EndReason.draining

  // The line takes effect before `ready` is sent, since ticks may come during the send.
  carry_out(id, command) catch e {
    send(edit connection, wire.ready_line)
    fail e
  }

  unread = copy connection.buffered()
  connection.skip(unread.size)
  send(edit connection, wire.ready_line)
  unread
}

// Runs both directions until a shutdown has its outcome, or else fails with why the reader left.
fn send_and_receive(
  edit connection: listener.Connection,
  id: ReaderId,
  take unread: List<u8>,
) -> Outcome {
  claim never fails EndReason.draining

  socket = connection.socket
  (outcome, failure) = tasks.all(
    () => {
      finished = send_updates(edit connection, id)
      tasks.cancel_siblings()
      finished
    },
    () => {
      take_commands(socket, id, unread) catch e {
        // Failing here would cut the other task off partway through a line, so let it finish.
        Feed.leave(id)
        return some(e)
      }

      Feed.leave(id)
      none
    },
  )
  if outcome is some(known) { return known }
  connection.mark_idle()
  if failure is some(e) { fail e }

  // Nothing went wrong on the connection, so it's the feed that let the reader go.
  fail Dropped {}
}

// Returns once it's canceled. This reads the socket itself, because the Connection is busy for as
// long as a send takes.
fn take_commands(socket: net.ConnId, id: ReaderId, take unread: List<u8>) {
  claim never fails EndReason.draining

  var changes = 0
  loop {
    var start = 0
    while unread[start..].find('\n') is some(size) {
      command = wire.parse_reader_line(checked_line(unread[start..start + size]))
      start += size + 1
      carry_out(id, command)
      if command is not :credit(_) {
        changes = (changes + 1) % max_changes_per_spell
        if changes == 0 and tasks.sleep(0s) is not :woke { return }
      }
    }

    unread.remove_range(0, start)
    _ = checked_line(unread)

    // A reader with credit to spare has nothing to say, but half a line can't wait forever.
    timeout = if unread.is_empty() { forever } else { wire.max_silence }
    match tasks.limit_waits(timeout, () => Net.read(socket, edit unread, max_read_size)) {
      :ok(_) => {}
      :timed_out => fail EndReason.idle
      :closed => fail EndReason.closed
      :malformed => fail EndReason.aborted
      :canceled => return
    }
  }
}

fn carry_out(id: ReaderId, command: ReaderCommand) {
  match command {
    // A grant can fill a whole outbox, and enough of those would hold up the feed, or the exit.
    :credit(credit) => {
      catching_up.wait_to_add(min(credit, Feed.releasable_count(id)))
      if not shutdown.is_time_up() { Feed.grant(id, credit) }
    }
    :subscribe(symbol) => {
      shutdown.close_feed_if_stopping()
      memory.drop_readers_or_refuse(:subscription(id, symbol))
      Feed.subscribe(id, symbol)
    }
    :unsubscribe(symbol) => {
      shutdown.close_feed_if_stopping()
      memory.drop_readers_for_updates()
      Feed.unsubscribe(id, symbol)
    }
  }
}

// Removes the CR of a CR LF, and applies the limit on a line's size.
fn checked_line(bytes: [u8]) -> [u8] {
  line = bytes.strip_suffix("\r") else bytes
  if line.size > wire.max_line_size { fail EndReason.too_long }
  line
}
