// Fills the built server's memory in every way, and checks who is dropped or refused, and who
// isn't.
import tasks
import ./clients {
  Client, connect, ensure, join, join_as_subscriber, join_with, publish, publish_at_once,
  publishers_port, readers_port, repeat_lines, with_server,
}

fn main() {
  // The readers that are behind give way, slowest first.
  with_server("128M", stalled_readers_cannot_exhaust_memory)
  with_server("128M", stuck_readers_cannot_take_a_slow_readers_memory)
  with_server("128M", readers_that_never_quite_catch_up_are_dropped_before_fast_ones)
  with_server("64M", a_burst_of_new_days_drops_only_stalled_subscribers)
  with_server("64M", unsubscribing_with_no_credit_cannot_exhaust_memory)

  // Whatever has filled the memory, readers that keep up get a whole burst.
  with_server("128M", a_burst_drops_none_of_many_fast_readers)
  _ = with_server("512M", () => no_more_readers_join_than_can_be_fed(fill_with_symbols))
  joined = with_server("600M", () => {
    no_more_readers_join_than_can_be_fed(() => publish_symbols(1_990_000))
  })

  ensure(joined == 1300, "a reader was refused by a server with room for it")
  with_server("64M", halts_on_a_full_server_drop_nobody)
  with_server("48M", halts_on_a_full_server_drop_nobody)

  // What's new is refused, and the rest carries on.
  with_server("128M", a_new_reader_is_refused_while_memory_is_short)
  with_server("64M", symbols_are_refused_once_stalled_readers_have_gone)
  with_server("64M", a_full_port_refuses_only_its_own_newcomers)

  // Memory comes back when readers leave or unsubscribe.
  with_server("128M", the_memory_of_departed_readers_counts_against_nobody)
  with_server("64M", subscriptions_are_refused_until_others_have_left)
  with_server("64M", readers_that_narrow_their_lists_leave_room_for_others)
}

// These readers' backlogs keep doubling, and each time the server needs room for it.
fn stalled_readers_cannot_exhaust_memory() {
  ticks = "halt A\nresume A\n".repeat(200_000) + "halt END\n"
  var fast = join(1_000_000), stalled = List<Client>()
  for _ in 0..100 { stalled.push(join(0)) }
  (received, _) = tasks.all(() => fast.read_to_end(), () => publish(ticks, "accepted 400001\n"))
  ensure(received == ticks, "the fast reader missed a tick")
  for edit reader in stalled {
    reader.expect_lines("error too far behind\n", "a stalled reader wasn't told")
  }
}

// Each stuck reader asks for a whole outbox of the longest summaries, and reads none of them.
fn stuck_readers_cannot_take_a_slow_readers_memory() {
  price = "-12345678901.12345678"
  ticks = repeat_lines(20_000, i => {
    "quote {i.zero_pad(32)} {price} {price}\ntrade {i.zero_pad(32)} {price} 1"
  })

  var slow = join(0), stuck = List<Client>()
  for _ in 0..20 {
    newcomer = try_to_join()
    publish(ticks, "accepted 40000\n")
    if take newcomer is some(reader) {
      stuck.push(reader)
      stuck[stuck.size - 1].send("credit 1000000\n")
    }

    slow.send("credit 20000\n")
    for i in 0..20_000 {
      is_summary = slow.next_line().starts_with("summary {i.zero_pad(32)} volume=1 ")
      ensure(is_summary, "the slow reader missed a summary")
    }
  }
}

// Each laggard has just one update waiting, in tables that grew to hold 5,000.
fn readers_that_never_quite_catch_up_are_dropped_before_fast_ones() {
  var fast = List<Client>(), laggards = List<Client>()
  for _ in 0..10 { fast.push(join(1_000_000)) }
  publish(repeat_lines(4999, i => "halt S{i}") + "halt END\n", "accepted 5000\n")
  for edit reader in fast { _ = reader.read_to_end() }
  while try_to_join_and_read(4999) is some(reader) { laggards.push(reader) }
  burst = "trade A 1 1\n".repeat(200)
  publish_at_once(List.filled(20, burst), "accepted 200\n")
  publish("halt END\n", "accepted 1\n")
  for edit reader in fast {
    ensure(reader.read_to_end() == burst.repeat(20) + "halt END\n", "a fast reader missed a tick")
  }
}

// Each socket has room for the whole burst, so the subscribers with credit are never behind.
fn a_burst_of_new_days_drops_only_stalled_subscribers() {
  opening = "snapshot A volume=0\nhalt A\n"
  publish("halt A\n", "accepted 1\n")
  var fast = List.filled_by(50, _ => join_with("subscribe A\ncredit 1000000\n"))
  var stalled = List.filled_by(80, _ => join_with("subscribe A\n"))
  publish_at_once(List.filled(20, "newday A\n".repeat(100)), "accepted 100\n")
  expected = opening.repeat(2001)
  for edit reader in fast { reader.expect_lines(expected, "a fast subscriber's lines") }

  var dropped = 0
  for edit reader in stalled {
    reader.send("credit 1000000\n")
    line = reader.next_line()
    if line == "error too far behind\n" {
      dropped += 1
    } else {
      ensure(expected.starts_with(line), "a stalled subscriber's first line")
      reader.expect_lines(expected.trim_prefix(line), "a stalled subscriber's lines")
    }
  }

  ensure(dropped > 0, "the burst didn't fill the memory")
}

// Each of these subscriptions turns into a waiting update, which takes more memory than it did.
fn unsubscribing_with_no_credit_cannot_exhaust_memory() {
  var readers = fill_with_subscribers("A")
  for number, edit reader in readers {
    reader.send(repeat_lines(symbols_each, i => "unsubscribe A{number}.{i}"))
  }

  _ = tasks.sleep(1s)
  for number, edit reader in readers {
    reader.send("credit 1\n")
    line = reader.next_line()
    is_told = line == "unsubscribed A{number}.0\n" or line == "error too far behind\n"
    ensure(is_told, "a reader that unsubscribed was cut off")
  }
}

// Each socket has room for the whole burst, so none of these readers is ever behind.
fn a_burst_drops_none_of_many_fast_readers() {
  var readers = List<Client>()
  for _ in 0..300 { readers.push(join(1_000_000)) }
  burst = "trade A 1 1\n".repeat(20)
  publish_at_once(List.filled(200, burst), "accepted 20\n")
  publish("halt END\n", "accepted 1\n")
  for edit reader in readers {
    ensure(reader.read_to_end() == burst.repeat(200) + "halt END\n", "a fast reader missed a tick")
  }
}

// Returns how many of the 1,300 joined.
fn no_more_readers_join_than_can_be_fed<E>(fill: fn() fails E) -> Int {
  var readers = subscribe_to_a()
  fill()
  for edit reader in readers {
    reader.expect_lines("snapshot A volume=0\ntrade A 1 1\n", "a subscriber's first lines")
  }

  for _ in 0..1300 {
    if take try_to_join(100_000_000) is some(reader) { readers.push(reader) }
  }

  all_get_a_burst(edit readers)
  readers.size - 20
}

fn halts_on_a_full_server_drop_nobody() {
  publish_symbols(100_000)
  var readers = subscribe_to_a(), paused = join_with("subscribe A\ncredit 1\n")
  snapshot = "snapshot A volume=1 last=1 high=1 low=1\n"
  paused.expect_lines(snapshot, "a subscriber's snapshot")
  for edit reader in readers { reader.expect_lines(snapshot, "a subscriber's snapshot") }
  var others = fill_with_subscribers("S")
  publish(repeat_lines(100_000, i => "halt {i.zero_pad(21)}"), "accepted 100000\n")

  // The memory that was spare is still there, so it's no shortage that one update waits.
  publish("quote A 1 2\nquote A 1 2\n", "accepted 2\n")
  paused.send("credit 100000000\n")
  ensure(paused.next_line().starts_with("summary A "), "a reader was dropped for the halts' memory")
  readers.push(paused)
  for i in 0..20 {
    readers[i].expect_lines("quote A 1 2\nquote A 1 2\n", "a subscriber's quotes")
  }

  all_get_a_burst(edit readers)
  for number, edit reader in others {
    reader.send("credit 1\nunsubscribe S{number}.0\n")
    reader.expect_lines("unsubscribed S{number}.0\n", "another subscriber was dropped")
  }
}

// Each of these readers starts with 100,000 halts in its backlog, so only a few of them fit.
fn a_new_reader_is_refused_while_memory_is_short() {
  halts = repeat_lines(99_999, i => "halt {i.zero_pad(32)}") + "halt END\n"
  publish(halts, "accepted 100000\n")
  var joined = List<Client>()
  while try_to_join() is some(reader) {
    joined.push(reader)
    ensure(joined.size <= 3, "a reader joined with no room for it")
  }

  // Those that did join lose nothing, and there's room again once they've caught up.
  ensure(not joined.is_empty(), "a reader was refused by a server with room for it")
  for edit reader in joined {
    reader.send("credit 100000\n")
    ensure(reader.read_to_end() == halts, "a reader missed a halt")
  }

  ensure(try_to_join() is not none, "a reader was refused after memory was freed")
}

fn symbols_are_refused_once_stalled_readers_have_gone() {
  var stalled = [join(0), join_with("subscribe S0\n")]
  var fast = join(1_000_000), publisher = connect(publishers_port()), count = 0
  loop {
    publisher.send(repeat_lines(1000, i => "trade S{count + i} 1 1") + "sync\n")
    reply = publisher.next_line()
    accepted = reply.words().list().last()?.to_int() else panic("no count")
    ticks = repeat_lines(accepted - count, i => "trade S{count + i} 1 1")
    fast.expect_lines(ticks, "the fast reader missed a tick")
    if reply == "error too many symbols, accepted {accepted}\n" { break }
    count += 1000
    ensure(reply == "accepted {count}\n", "the reply to the publisher")
  }

  ensure(count > 100_000, "a symbol was refused by a server with room for it")
  for edit reader in stalled {
    reader.expect_lines("error too far behind\n", "a stalled reader wasn't told")
  }

  burst = "trade S0 1 1\n".repeat(10_000)
  publish(burst, "accepted 10000\n")
  fast.expect_lines(burst, "a known symbol didn't carry on")
  var late = join_with("subscribe S0\ncredit 1\n")
  late.expect_lines("snapshot S0 volume=10001 last=1 high=1 low=1\n", "a late snapshot")
}

fn a_full_port_refuses_only_its_own_newcomers() {
  var publishers = List<Client>()
  loop {
    var publisher = connect(publishers_port())
    publisher.send("sync\n")
    reply = publisher.next_line()
    if reply == "error server full\n" { break }
    ensure(reply == "accepted 0\n", "the reply to a new publisher")
    publishers.push(publisher)
  }

  var reader = join(1)
  publishers[0].send("trade A 1 1\nsync\n")
  publishers[0].expect_lines("accepted 1\n", "the reply to the first publisher")
  reader.expect_lines("trade A 1 1\n", "the trade on a full server")
}

// The laggards fill the memory with tables that are almost empty, and then leave together.
fn the_memory_of_departed_readers_counts_against_nobody() {
  halts = repeat_lines(5000, i => "halt S{i}")
  trades = repeat_lines(50_000, i => "trade T{i} 1 1") + "halt END\n"
  var slow = join(0), laggards = List<Client>()
  publish(halts, "accepted 5000\n")
  while try_to_join_and_read(4999) is some(reader) { laggards.push(reader) }
  laggards.clear()
  publish(trades, "accepted 50001\n")
  ensure(try_to_join() is not none, "a reader was refused for departed readers' memory")
  slow.send("credit 55001\n")
  ensure(slow.read_to_end() == halts + trades, "the slow reader missed a tick")
}

fn subscriptions_are_refused_until_others_have_left() {
  var stalled = join_with("subscribe A\n"), readers = fill_with_subscribers("A")
  stalled.expect_lines("error too far behind\n", "a stalled reader wasn't told")
  count = readers.size
  ensure(count >= 10, "a subscription was refused by a server with room for it")
  readers.clear()
  _ = tasks.sleep(100ms)
  ensure(fill_with_subscribers("B").size >= count - 1, "departed subscribers kept their memory")
}

fn readers_that_narrow_their_lists_leave_room_for_others() {
  requests =
    repeat_lines(5000, i => "subscribe S{i}") + repeat_lines(4999, i => "unsubscribe S{i + 1}")
  replies = repeat_lines(5000, i => "snapshot S{i} volume=0")
    + repeat_lines(4999, i => "unsubscribed S{i + 1}")
  var readers = List.filled_by(150, _ => {
    var reader = join_as_subscriber(100_000_000)
    reader.send_and_expect(requests, replies, "a reader was refused by a nearly empty server")
    reader
  })

  publish("trade NEW 1 1\ntrade S0 2 3\ntrade S1 2 3\n", "accepted 3\n")
  publish("halt S0\n", "accepted 1\n")
  for edit reader in readers {
    reader.expect_lines("trade S0 2 3\nhalt S0\n", "the updates of a narrowed list")
  }
}

fn trades(count: Size) -> Text {
  "trade A 1 1\n" + repeat_lines(count, i => "trade {i.zero_pad(21)} 1 1")
}

fn publish_symbols(count: Size) { publish(trades(count), "accepted {count + 1}\n") }

// How many fit depends on the build. slow/most_symbols.stet has the number for an optimized one.
fn fill_with_symbols() {
  var publisher = connect(publishers_port())
  publisher.send(trades(2_000_000))
  ensure(publisher.next_line().starts_with("error too many symbols, "), "the end of the symbols")
}

fn subscribe_to_a() -> List<Client> {
  List.filled_by(20, _ => join_with("subscribe A\ncredit 100000000\n"))
}

// Each socket has room for the whole burst, so none of these readers is ever behind.
fn all_get_a_burst(edit readers: List<Client>) {
  burst = "trade A 1 1\n".repeat(2000)
  publish(burst, "accepted 2000\n")
  publish("trade A 2 2\n", "accepted 1\n")
  for edit reader in readers {
    reader.expect_lines("{burst}trade A 2 2\n", "a reader that keeps up missed a trade")
  }
}

// Returns none if the server is full.
fn try_to_join(credit: Int = 0) -> Client? {
  var reader = connect(readers_port())
  reader.send("credit {credit}\n")
  reply = reader.next_line()
  if reply == "error server full\n" { return none }
  ensure(reply == "ready\n", "the reply to a new reader")
  reader
}

fn try_to_join_and_read(count: Size) -> Client? {
  var reader = try try_to_join()
  reader.send("credit {count}\n")
  for _ in 0..count { _ = reader.next_line() }
  reader
}

const symbols_each = 5000

// Adds subscribers with symbols of their own until one is refused, and returns the others. They
// have caught up, and have no credit left.
fn fill_with_subscribers(prefix: Str) -> List<Client> {
  var readers = List<Client>()
  loop {
    lines = repeat_lines(symbols_each, i => "subscribe {prefix}{readers.size}.{i}")
    var reader = join_as_subscriber(symbols_each)
    reader.send(lines)
    for _ in 0..symbols_each {
      line = reader.next_line()
      if line == "error server full\n" { return readers }
      ensure(line.starts_with("snapshot "), "the reply to a subscription")
    }

    readers.push(reader)
  }
}
