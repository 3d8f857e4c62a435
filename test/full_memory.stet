// Fills the built server's memory with symbols and subscriptions.
import tasks
import ./clients {
  Client, connect, ensure, fill_with_subscribers, join, join_as_subscriber, join_with, publish,
  publishers_port, repeat_lines, symbols_each, with_server,
}

fn main() {
  with_server("64M", symbols_are_refused_once_stalled_readers_have_gone)
  with_server("64M", subscriptions_are_refused_until_others_have_left)
  with_server("64M", unsubscribing_with_no_credit_cannot_exhaust_memory)
  with_server("64M", readers_that_narrow_their_lists_leave_room_for_others)
  with_server("64M", a_full_port_refuses_only_its_own_newcomers)
}

fn symbols_are_refused_once_stalled_readers_have_gone() {
  var stalled = [join(0), join_with("subscribe S0\n")]
  var fast = join(1_000_000), publisher = connect(publishers_port()), count = 0
  loop {
    publisher.send(repeat_lines(1000, i => "trade S{count + i} 1 1") + "sync\n")
    reply = publisher.next_line()
    accepted = reply.words().list().last()?.to_int() else panic("no count")
    ticks = repeat_lines(accepted - count, i => "trade S{count + i} 1 1")
    fast.expect_lines(ticks, "the fast reader missed a tick")
    if reply == "error too many symbols, accepted {accepted}\n" { break }
    count += 1000
    ensure(reply == "accepted {count}\n", "the reply to the publisher")
  }

  ensure(count > 100_000, "a symbol was refused by a server with room for it")
  for edit reader in stalled {
    reader.expect_lines("error too far behind\n", "a stalled reader wasn't told")
  }

  burst = "trade S0 1 1\n".repeat(10_000)
  publish(burst, "accepted 10000\n")
  fast.expect_lines(burst, "a known symbol didn't carry on")
  var late = join_with("subscribe S0\ncredit 1\n")
  late.expect_lines("snapshot S0 volume=10001 last=1 high=1 low=1\n", "a late snapshot")
}

fn subscriptions_are_refused_until_others_have_left() {
  var stalled = join_with("subscribe A\n"), readers = fill_with_subscribers("A")
  stalled.expect_lines("error too far behind\n", "a stalled reader wasn't told")
  count = readers.size
  ensure(count >= 10, "a subscription was refused by a server with room for it")
  readers.clear()
  _ = tasks.sleep(100ms)
  ensure(fill_with_subscribers("B").size >= count - 1, "departed subscribers kept their memory")
}

// Each of these subscriptions turns into a waiting update, which takes more memory than it did.
fn unsubscribing_with_no_credit_cannot_exhaust_memory() {
  var readers = fill_with_subscribers("A")
  for number, edit reader in readers {
    reader.send(repeat_lines(symbols_each, i => "unsubscribe A{number}.{i}"))
  }

  _ = tasks.sleep(1s)
  for number, edit reader in readers {
    reader.send("credit 1\n")
    line = reader.next_line()
    is_told = line == "unsubscribed A{number}.0\n" or line == "error too far behind\n"
    ensure(is_told, "a reader that unsubscribed was cut off")
  }
}

fn readers_that_narrow_their_lists_leave_room_for_others() {
  requests =
    repeat_lines(5000, i => "subscribe S{i}") + repeat_lines(4999, i => "unsubscribe S{i + 1}")
  replies = repeat_lines(5000, i => "snapshot S{i} volume=0")
    + repeat_lines(4999, i => "unsubscribed S{i + 1}")
  var readers = List.filled_by(150, _ => {
    var reader = join_as_subscriber(100_000_000)
    reader.send_and_expect(requests, replies, "a reader was refused by a nearly empty server")
    reader
  })

  publish("trade NEW 1 1\ntrade S0 2 3\ntrade S1 2 3\n", "accepted 3\n")
  publish("halt S0\n", "accepted 1\n")
  for edit reader in readers {
    reader.expect_lines("trade S0 2 3\nhalt S0\n", "the updates of a narrowed list")
  }
}

fn a_full_port_refuses_only_its_own_newcomers() {
  var publishers = List<Client>()
  loop {
    var publisher = connect(publishers_port())
    publisher.send("sync\n")
    reply = publisher.next_line()
    if reply == "error server full\n" { break }
    ensure(reply == "accepted 0\n", "the reply to a new publisher")
    publishers.push(publisher)
  }

  var reader = join(1)
  publishers[0].send("trade A 1 1\nsync\n")
  publishers[0].expect_lines("accepted 1\n", "the reply to the first publisher")
  reader.expect_lines("trade A 1 1\n", "the trade on a full server")
}
