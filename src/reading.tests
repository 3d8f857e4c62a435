// These tests serve readers from a feed that the test owns, to see what a client can't.
import server/scenarios { close, wait, write_bytes }
import ./catching_up { Batches }
import ./update { Message }
import ./tick { Price, Symbol, Tick }
import ./time_sharing { max_bytes_per_spell, ticks_per_round }

with scenarios, Feed = feed.new(), Batches = catching_up.new_schedule()

fn serve_readers() -> u8 { serve_readers_with(catching_up.end_batches_in_background) }

fn serve_readers_with(background: concurrent fn()) -> u8 {
  options = listener.Options { read_timeout: 60s }
  _ = listener.serve(
    "127.0.0.1",
    scenarios.port,
    options,
    _ => {},
    handle_connection,
    (_, _) => {},
    background,
  )
  0
}

type Conduct =
  | stays
  | closes
  | sends_a_bad_line
  | sends_a_long_line
  | stalls_in_a_line
  | leaves_its_socket_full

test "a reader is taken out of the feed however its connection ends" {
  conduct = each(Conduct.all)
  scenarios.run(serve_readers, () => {
    expect write_bytes("reader", "credit 10000\n", 1s).bytes() == "ready\n".bytes
    match conduct {
      :stays => {}
      :closes => close("reader")
      :sends_a_bad_line => _ = write_bytes("reader", "hello\n", 1s)
      :sends_a_long_line => _ = write_bytes("reader", "x".repeat(300), 1s)
      :stalls_in_a_line => _ = write_bytes("reader", "cred", 1s)
      :leaves_its_socket_full => {
        for _ in 0..10_000 { Feed.publish("A", :trade(1, 1)) }
      }
    }

    wait(70s)

    // The feed holds this for each reader that it still has.
    Feed.publish("A", :halt)
    expect Feed.total_lag() == if conduct is :stays { 1 } else { 0 }
  })
}

// Memory is only counted in the feed, and only the feed's is freed when a reader is dropped.
test "a stuck connection holds at most 32 KB of updates that the feed doesn't know of" {
  symbol: Symbol = each("A", "A".repeat(32))
  price: Price = each(1, -12345678901.12345678)
  has_waited = each(false, true)
  scenarios.run(serve_readers, () => {
    credit = if has_waited { 0 } else { 15_000 }
    expect write_bytes("reader", "credit {credit}\n", 1s).bytes() == "ready\n".bytes
    for _ in 0..5000 {
      for tick in [Tick.quote(price, price), :trade(price, 1), :halt] { Feed.publish(symbol, tick) }
    }

    if has_waited {
      _ = scenarios.write_bytes_until("reader", "credit 15000\n", 0s, _ => true)
    }

    wait(1s)
    _ = Feed.drop_slowest()
    held = write_bytes("reader", "", 1s).bytes()
    socket_size = 64 << 10
    expect held.size <= socket_size + (32 << 10)
  })
}

test "a stuck reader is dropped first, then a stalled subscriber, and never a reader in a burst" {
  scenarios.run(serve_readers, () => {
    for reader in ["stuck", "fast"] { _ = write_bytes(reader, "credit 100000\n", 1s) }
    _ = write_bytes("stalled", "subscribe A\n", 1s)
    for _ in 0..10_000 { Feed.publish("A", :trade(1, 1)) }
    wait(1s)
    _ = write_bytes("fast", "", 1s)
    for _ in 0..100 { Feed.publish("A", :trade(1, 1)) }
    expect Feed.drop_slowest() and Feed.total_lag() == 100 + 2
    expect Feed.drop_slowest() and Feed.total_lag() == 100
    expect not Feed.drop_slowest()
  })
}

// Otherwise a reader that keeps up would lose ground in each round, until its outbox was full.
test "one spell can send two whole rounds of the longest ticks, and of snapshots" {
  price: Price = -92233720368.54775807
  tick = each(Tick.quote(price, price), Tick.trade(price, Int.max_value()))
  line = wire.format_messages([Message { symbol: "A".repeat(32), update: :single(tick) }])
  expect 2 * (ticks_per_round * line.size + max_changes_per_spell * wire.max_update_size)
    < max_bytes_per_spell
}

// No batch ever ends here, so whatever needs a booking waits for good.
test "a reader that keeps up needs no booking, and one that fell behind waits for its own" {
  scenarios.run(
    () => serve_readers_with(listener.no_background),
    () => {
      expect write_bytes("fast", "credit 10000\n", 1s).bytes() == "ready\n".bytes
      expect write_bytes("slow", "credit 0\n", 1s).bytes() == "ready\n".bytes
      for updates in [64, 256, 1024, 4096, 20_000] {
        for work in catching_up.Work.all {
          for _ in 0..200 { _ = Batches.book(work, updates) }
        }
      }

      for _ in 0..3 {
        for _ in 0..ticks_per_round { Feed.publish("A", :trade(1, 1)) }
        expect write_bytes("fast", "", 1s).bytes() == "trade A 1 1\n".repeat(2000).bytes
      }

      expect write_bytes("slow", "credit 1\n", 1s).bytes().is_empty()
      for _ in 0..2 {
        Batches.end_batch()
        wait(10ms)
      }

      expect write_bytes("slow", "", 1s).bytes().starts_with("summary A volume=6000 ")
    },
  )
}

test "a reader that waits for its batch still gains on the ticks that come meanwhile" {
  scenarios.run(
    () => serve_readers_with(listener.no_background),
    () => {
      expect write_bytes("reader", "credit 0\n", 1s).bytes() == "ready\n".bytes
      for _ in 0..200 { _ = Batches.book(:sending, 100) }
      for _ in 0..100 { Feed.publish("A", :halt) }
      expect write_bytes("reader", "credit 1000\n", 1s).bytes().is_empty()
      for _ in 0..10 { Feed.publish("A", :resume) }
      expect write_bytes("reader", "", 1s).bytes() == "halt A\n".repeat(20).bytes
    },
  )
}
