// Tries the built server with what a simulation can't show: real sockets, the largest sizes and a
// memory limit. The program's path is in PROGRAM, and PORT is the first of a few free ports.
import exec
import net
import settings
import tasks
import server/listener

// The socket is kept so that it stays open.
type Client { socket: net.Conn, lines: listener.Connection }

fn main() {
  with_server("1G", readers_of_every_speed_get_the_same_totals)
  with_server("1G", () => a_fast_reader_gets_every_tick_of_a_burst(publisher_count: 32))
  with_server("1G", () => a_fast_reader_gets_every_tick_of_a_burst(publisher_count: 200))
  with_server("1G", a_fast_reader_gets_every_one_of_the_longest_ticks)
  with_server("2G", the_largest_backlog_is_delivered)
  with_server("1G", a_reader_may_return_a_credit_for_each_update)
  with_server("1G", the_most_halts_reach_a_late_reader)
  with_server("128M", stalled_readers_cannot_exhaust_memory)
  with_server("128M", stuck_readers_cannot_take_a_slow_readers_memory)
  with_server("128M", a_burst_drops_none_of_many_fast_readers)
  with_server("128M", readers_that_never_quite_catch_up_are_dropped_before_fast_ones)
  with_server("128M", a_new_reader_is_refused_while_memory_is_short)
  with_server("128M", the_memory_of_departed_readers_counts_against_nobody)
  many_stalled_readers_pause_the_feed_no_longer_than_one()
}

fn readers_of_every_speed_get_the_same_totals() {
  ticks = repeat_lines(500_000, i => "trade S{i * i % 4999} {i * 7919 % 1000} {1 + i % 97}")
    + "halt END\n"
  var fast = join(1_000_000), steady = join(100), stalled = join(0), stuck = join(1_000_000)
  var steady_lines = ""
  (fast_lines, _) = tasks.all(
    () => {
      var lines = ""
      for i in 0..=500_000 {
        lines.add(fast.next_line())
        if i % 1000 == 0 {
          steady_lines.add(steady.next_line())
          steady.send("credit 1\n")
        }
      }

      lines
    },
    () => publish(ticks, "accepted 500001\n"),
  )
  ensure(fast_lines == ticks, "the fast reader missed a tick")

  // END was the last symbol to wait for a turn, so a reader that has it has caught up.
  steady.send("credit 1000000\n")
  stalled.send("credit 1000000\n")
  expected = totals(ticks)
  ensure(totals(steady_lines + steady.read_to_end()) == expected, "the steady reader's totals")
  ensure(totals(stalled.read_to_end()) == expected, "the stalled reader's totals")
  ensure(totals(stuck.read_to_end()) == expected, "the stuck reader's totals")
}

// Together, these publishers once filled the reader's outbox before its connection got to run.
fn a_fast_reader_gets_every_tick_of_a_burst(publisher_count: Size) {
  bursts = List.filled_by(publisher_count, publisher => {
    repeat_lines(2000, i => "trade P{publisher}.{i % 10} 1 {i + 1}")
  })

  var reader = join(1_000_000_000)
  (received, _) = tasks.all(
    () => reader.read_to_end(),
    () => {
      publish_at_once(bursts, "accepted 2000\n")
      publish("halt END\n", "accepted 1\n")
    },
  )

  var by_publisher = Map<Text, Text>()
  for line in received.lines() {
    by_publisher.get_or_insert(line.cut('.').0, "").add("{line}\n")
  }

  for i, burst in bursts {
    ensure(by_publisher.get("trade P{i}") == burst, "the fast reader missed a tick of a burst")
  }
}

fn a_fast_reader_gets_every_one_of_the_longest_ticks() {
  quote = "quote {"A".repeat(32)} -92233720368.54775807 -92233720368.54775807\n"
  bursts = List.filled(8, quote.repeat(125_000))
  var reader = join(1_000_000_000)
  block = quote.repeat(500)
  _ = tasks.all(
    () => {
      // It keeps none of them, since storing 83 MB would make it a slow reader.
      for _ in 0..2000 {
        ensure(reader.lines.read_exact(block.size) == block.bytes, "the reader missed a long tick")
      }
    },
    () => publish_at_once(bursts, "accepted 125000\n"),
  )
}

fn the_largest_backlog_is_delivered() {
  ticks =
    repeat_lines(999_999, i => "trade {i.zero_pad(32)} -92233720368.54775807 1") + "halt END\n"
  var kept = join(0), dropped = join(0)
  publish(ticks, "accepted 1000000\n")
  kept.send("credit 1000000\n")
  ensure(kept.read_to_end() == ticks, "the backlog wasn't delivered")

  publish("resume END\n", "accepted 1\n")
  ensure(dropped.next_line() == "error too far behind\n", "a reader over the limit was kept")
}

// Its credit lines come to more than the sockets hold, so they have to be read while updates go
// out.
fn a_reader_may_return_a_credit_for_each_update() {
  ticks = repeat_lines(999_000, i => "trade S{i} 1 1")
  var reader = join(0), received = ""
  publish(ticks, "accepted 999000\n")
  reader.send("credit 1000000\n")
  for _ in 0..999 {
    for _ in 0..1000 { received.add(reader.next_line()) }
    reader.send("credit 1\n".repeat(1000))
  }

  ensure(received == ticks, "a reader that returned its credit missed an update")
}

fn the_most_halts_reach_a_late_reader() {
  halts = repeat_lines(99_999, i => "halt {i.zero_pad(32)}") + "halt END\n"
  publish(halts + "halt MORE\n", "error too many halted symbols, accepted 100000\n")
  var late = join(100_000)
  ensure(late.read_to_end() == halts, "the late reader missed a halt")
}

// These readers' backlogs keep doubling, and each time the server needs room for it.
fn stalled_readers_cannot_exhaust_memory() {
  ticks = "halt A\nresume A\n".repeat(200_000) + "halt END\n"
  var fast = join(1_000_000), stalled = List<Client>()
  for _ in 0..100 { stalled.push(join(0)) }
  (received, _) = tasks.all(() => fast.read_to_end(), () => publish(ticks, "accepted 400001\n"))
  ensure(received == ticks, "the fast reader missed a tick")
  for edit reader in stalled {
    ensure(reader.next_line() == "error too far behind\n", "a stalled reader wasn't told")
  }
}

// Each stuck reader asks for a whole outbox of the longest summaries, and reads none of them.
fn stuck_readers_cannot_take_a_slow_readers_memory() {
  price = "-12345678901.12345678"
  ticks = repeat_lines(20_000, i => {
    "quote {i.zero_pad(32)} {price} {price}\ntrade {i.zero_pad(32)} {price} 1"
  })

  var slow = join(0), stuck = List<Client>()
  for _ in 0..20 {
    newcomer = try_to_join()
    publish(ticks, "accepted 40000\n")
    if take newcomer is some(reader) {
      stuck.push(reader)
      stuck[stuck.size - 1].send("credit 1000000\n")
    }

    slow.send("credit 20000\n")
    for i in 0..20_000 {
      is_summary = slow.next_line().starts_with("summary {i.zero_pad(32)} volume=1 ")
      ensure(is_summary, "the slow reader missed a summary")
    }
  }
}

// Each socket has room for the whole burst, so none of these readers is ever behind.
fn a_burst_drops_none_of_many_fast_readers() {
  var readers = List<Client>()
  for _ in 0..300 { readers.push(join(1_000_000)) }
  burst = "trade A 1 1\n".repeat(20)
  publish_at_once(List.filled(200, burst), "accepted 20\n")
  publish("halt END\n", "accepted 1\n")
  for edit reader in readers {
    ensure(reader.read_to_end() == burst.repeat(200) + "halt END\n", "a fast reader missed a tick")
  }
}

// Each laggard has just one update waiting, in tables that grew to hold 5,000.
fn readers_that_never_quite_catch_up_are_dropped_before_fast_ones() {
  var fast = List<Client>(), laggards = List<Client>()
  for _ in 0..10 { fast.push(join(1_000_000)) }
  publish(repeat_lines(4999, i => "halt S{i}") + "halt END\n", "accepted 5000\n")
  for edit reader in fast { _ = reader.read_to_end() }
  while try_to_join_and_read(4999) is some(reader) { laggards.push(reader) }
  burst = "trade A 1 1\n".repeat(200)
  publish_at_once(List.filled(20, burst), "accepted 200\n")
  publish("halt END\n", "accepted 1\n")
  for edit reader in fast {
    ensure(reader.read_to_end() == burst.repeat(20) + "halt END\n", "a fast reader missed a tick")
  }
}

// Each of these readers starts with 100,000 halts in its backlog, so only a few of them fit.
fn a_new_reader_is_refused_while_memory_is_short() {
  halts = repeat_lines(99_999, i => "halt {i.zero_pad(32)}") + "halt END\n"
  publish(halts, "accepted 100000\n")
  var joined = List<Client>()
  while try_to_join() is some(reader) {
    joined.push(reader)
    ensure(joined.size <= 3, "a reader joined with no room for it")
  }

  // Those that did join lose nothing, and there's room again once they've caught up.
  ensure(not joined.is_empty(), "a reader was refused by a server with room for it")
  for edit reader in joined {
    reader.send("credit 100000\n")
    ensure(reader.read_to_end() == halts, "a reader missed a halt")
  }

  ensure(try_to_join() is not none, "a reader was refused after memory was freed")
}

// The laggards fill the memory with tables that are almost empty, and then leave together.
fn the_memory_of_departed_readers_counts_against_nobody() {
  halts = repeat_lines(5000, i => "halt S{i}")
  trades = repeat_lines(50_000, i => "trade T{i} 1 1") + "halt END\n"
  var slow = join(0), laggards = List<Client>()
  publish(halts, "accepted 5000\n")
  while try_to_join_and_read(4999) is some(reader) { laggards.push(reader) }
  laggards.clear()
  publish(trades, "accepted 50001\n")
  ensure(try_to_join() is not none, "a reader was refused for departed readers' memory")
  slow.send("credit 55001\n")
  ensure(slow.read_to_end() == halts + trades, "the slow reader missed a tick")
}

fn many_stalled_readers_pause_the_feed_no_longer_than_one() {
  wait = with_server("16G", () => longest_wait_as_readers_are_dropped(20))
  ensure(
    wait < 1s or wait < with_server("16G", () => longest_wait_as_readers_are_dropped(1)) * 3,
    "readers that were dropped together held up a publisher",
  )
}

fn longest_wait_as_readers_are_dropped(stalled_count: Size) -> Duration {
  ticks = repeat_lines(1_000_010, i => "trade S{i} 1 1")
  var fast = join(1_000_000_000), stalled = List<Client>()
  for _ in 0..stalled_count { stalled.push(join(0)) }
  (received, waits) = tasks.all(
    () => fast.read_to_end(),
    () => {
      times = tasks.cancel_when(time_trades, () => {
        publish(ticks, "accepted 1000010\n") catch _ { panic("the publisher was cut off") }
        _ = tasks.sleep(2s)  // A pause that was only put off counts too.
      })

      publish("halt END\n", "accepted 1\n")
      times
    },
  )

  for edit reader in stalled {
    ensure(reader.next_line() == "error too far behind\n", "a stalled reader wasn't told")
  }

  expected = totals(ticks + "trade Q 1 1\n".repeat(waits.size))
  ensure(totals(received) == expected, "the fast reader's totals")
  waits.max() else panic("no trade was timed")
}

// Publishes one trade at a time until it's canceled, and returns how long each took to be accepted.
fn time_trades() -> List<Duration> {
  var publisher = connect(publishers_port()), waits = List<Duration>()
  while tasks.sleep(5ms) is :woke {
    start = Clock.monotonic()
    reply = tasks.uncanceled(60s, () => {
      publisher.send("trade Q 1 1\nsync\n")
      publisher.next_line()
    })

    waits.push(Clock.monotonic() - start)
    ensure(reply == "accepted {waits.size}\n", "the reply to the timed publisher")
  }

  waits
}

data Totals { volume: Int, high: Int, low: Int, last: Int }

// Adds up each symbol's trades and summaries, whose prices have to be whole numbers.
fn totals(lines: Str) -> Map<Text, Totals> {
  var by_symbol = Map<Text, Totals>()
  for line in lines.lines() {
    words = line.words().list()
    numbers = words[2..].map(word => (word.cut('=').1 else word).to_int() else panic("no number"))
    part = match numbers {
      [price, volume] => Totals { volume, high: price, low: price, last: price }
      [volume, last, high, low] => Totals { volume, high, low, last }
      else => continue
    }

    edit sum = by_symbol.get_or_insert(words[1], Totals { ..part, volume: 0 })
    sum.volume += part.volume
    sum.high = max(sum.high, part.high)
    sum.low = min(sum.low, part.low)
    sum.last = part.last
  }

  by_symbol
}

fn repeat_lines(count: Size, line: fn(Int) -> Text) -> Text {
  var lines = ""
  for i in 0..count { lines.add("{line(i)}\n") }
  lines
}

fn ensure(holds: Bool, problem: Literal) {
  if not holds { panic("wrong: {problem}") }
}

fn publishers_port() -> net.Port { settings.port("PORT") else panic("PORT isn't set") }

fn readers_port() -> net.Port { publishers_port() + 1 }

fn with_server<R, E>(memory: Setting, scenario: fn() -> R fails E) -> R {
  program = Env.get("PROGRAM") else panic("PROGRAM isn't set")
  command = exec.any_program(program, [
    "--publishers",
    "127.0.0.1:{publishers_port()}",
    "--readers",
    "127.0.0.1:{readers_port()}",
  ])
  limit = exec.EnvVar { name: "STET_MEMORY", value: memory }
  start = exec.Start { output: :pipe, error: :inherit, settings: [limit] }
  :started(server) = exec.start(command, start) else panic("the server didn't start")
  output = Exec.stream(server, :output) else panic("the server has no output")
  var printed = List<u8>()
  while printed.count(byte => byte == '\n') < 2 {
    printed.extend(output.next() else panic("the server didn't listen"))
  }

  outcome = scenario()
  ensure(exec.stop(server, :term, 10s) is :exited(0), "the server didn't stop cleanly")
  outcome
}

fn connect(port: net.Port) -> Client {
  socket = net.connect("127.0.0.1", port)
  Client { lines: listener.wrap_outgoing(socket.id(), 60s), socket }
}

fn publish(ticks: Str, expected_reply: Str) {
  var publisher = connect(publishers_port())
  publisher.send("{ticks}sync\n")
  ensure(publisher.next_line() == expected_reply, "the reply to the publisher")
}

// Sends each burst on a connection of its own, once the server has answered on all of them. Until
// then, it would serve them one after another.
fn publish_at_once(bursts: [Text], expected_reply: Str) {
  var publishers = List<Client>()
  for _ in bursts {
    var publisher = connect(publishers_port())
    publisher.send("sync\n")
    ensure(publisher.next_line() == "accepted 0\n", "a publisher couldn't connect")
    publishers.push(publisher)
  }

  tasks.each(edit publishers, (i, publisher) => {
    publisher.send(bursts[i])
    publisher.send("sync\n")
  })

  for edit publisher in publishers {
    ensure(publisher.next_line() == expected_reply, "the reply to a publisher")
  }
}

fn join(credit: Int) -> Client {
  var reader = connect(readers_port())
  reader.send("credit {credit}\n")
  ensure(reader.next_line() == "ready\n", "a reader couldn't join")
  reader
}

// Joins with no credit, or returns none if the server is full.
fn try_to_join() -> Client? {
  var reader = connect(readers_port())
  reader.send("credit 0\n")
  reply = reader.next_line()
  if reply == "error server full\n" { return none }
  ensure(reply == "ready\n", "the reply to a new reader")
  reader
}

fn try_to_join_and_read(count: Size) -> Client? {
  var reader = try try_to_join()
  reader.send("credit {count}\n")
  for _ in 0..count { _ = reader.next_line() }
  reader
}

fn Client.send(edit self, text: Str) {
  @lines.send(text)
  @lines.flush()
}

fn Client.next_line(edit self) -> Text { "{@lines.read_line(512).utf8_lossy()}\n" }

// Reads up to the halt of END, which each scenario publishes last.
fn Client.read_to_end(edit self) -> Text {
  var received = ""
  while not received.ends_with("halt END\n") { received.add(@next_line()) }
  received
}
