// What a reader of every symbol gets, at any speed and with any credit.
import tasks
import server/scenarios { connect_to, wait }
import ../main { with_server }
import ../reader { Reader }
import ../tick { Symbol }
import ../wire
import ./clients { join, publish, receive, send, send_without_waiting, volume_in }

with scenarios

test "a fast reader gets every tick, and a slow one gets summaries in turn" {
  with_server(() => {
    join("fast", 100)
    join("slow", 1)
    ticks = """
      trade ACME 10 100
      trade ACME 12.5 50
      quote ACME 9 9.5
      trade ACME 9.25 25
      halt ACME
      resume ACME
      trade ACME 11 5
      trade TINY 0.01 7

      """
    publish(ticks)
    expect receive("fast") == ticks
    expect receive("slow") == "trade ACME 10 100\n"
    expect send("slow", "credit 1\n")
      == "summary ACME volume=75 last=9.25 high=12.5 low=9.25"
        + " bid_last=9 bid_high=9 bid_low=9 ask_last=9.5 ask_high=9.5 ask_low=9.5\n"
    expect send("slow", "credit 1\ncredit 1\n") == "trade TINY 0.01 7\nhalt ACME\n"
    expect send("slow", "credit 9\n") == "resume ACME\ntrade ACME 11 5\n"
  })
}

test "odd ticks are passed on, with their symbols' case and without trailing zeros" {
  with_server(() => {
    join("first", 10)
    expect send(
      "publisher",
      "quote A 10.50 9.00\nresume A\nhalt a\nhalt a\ntrade a -0.250 3\nsync\n",
    ) == "accepted 5\n"
    expect receive("first") == "quote A 10.5 9\nresume A\nhalt a\nhalt a\ntrade a -0.25 3\n"
    connect_to("second", 9001)
    expect send("second", "credit 10\n") == "ready\nhalt a\n"
  })
}

test "a volume that's too large for one summary starts another, which waits for its turn" {
  with_server(() => {
    join("reader", 0)
    publish("trade A 1 9223372036854775806\ntrade A 2 1\ntrade A 3 1\ntrade A 4 1\ntrade B 5 1\n")
    expect send("reader", "credit 10\n").lines() == [
      "summary A volume=9223372036854775807 last=2 high=2 low=1",
      "trade B 5 1",
      "summary A volume=2 last=4 high=4 low=3",
    ]
  })
}

test "a reader that joins late is told which symbols are halted, and nothing older" {
  with_server(() => {
    publish("trade A 1 1\nhalt A\nhalt B\nhalt A\nresume B\n")
    join("late", 0)
    publish("quote A 1 2\n")
    expect send("late", "credit 9\n") == "halt A\nquote A 1 2\n"
  })
}

test "a reader that stops reading holds nobody up, and catches up exactly" {
  with_server(() => {
    join("stuck", 1_000_000_000)
    join("fast", 1_000_000_000)
    burst = "trade A 1 3\n".repeat(4000)
    for _ in 0..10 {
      publish(burst)
      expect receive("fast") == burst
    }

    received = receive("stuck")
    expect received.count("summary") == 1
    expect volume_in(received) == 10 * 4000 * 3
  })
}

test "credit counts as soon as it's sent, even while the reader's socket is full" {
  with_server(() => {
    join("reader", 5000)
    ticks = "trade {"A".repeat(32)} 1234567890.12345678 1234567890123456789\n".repeat(5000)
    publish(ticks)
    early = send_without_waiting("reader", "credit 2\n")
    publish("trade A 2 1\ntrade A 3 1\n")
    expect (early + receive("reader")).strip_prefix(ticks) == "trade A 2 1\ntrade A 3 1\n"
  })
}

test "volumes add up when publishers and readers all act at once" {
  with_server(() => {
    for i in 0..2 { join("reader-{i}", i) }
    received = simulate(only: [], () => tasks.map_index(4, i => {
      if i < 2 { return send("reader-{i}", "credit 1\ncredit 1\n") }
      publish("trade A 5 1\ntrade B 5 10\nhalt A\ntrade A 5 100\n", "publisher-{i}")
      ""
    }))

    for i in 0..2 {
      everything = received[i] + send("reader-{i}", "credit 100\n")
      expect volume_in(everything) == 222
      expect everything.count("halt A\n") == 2
    }
  })
}

type Few = Int where 0 <= it <= 3
type Step = fill_socket | trades(Few) | grants(lines: u8, each_for: Few) | read
type Steps = List<Step> where it.size <= 4  // so that the outbox never fills

fn grant_both(edit ideal: Reader, edit received: Text, lines: Int, credit: Int) {
  for _ in 0..lines { ideal.grant(credit) }
  received.add(send_without_waiting("reader", "credit {credit}\n".repeat(lines)))
  wait(10ms)
}

fn publish_to_both(edit ideal: Reader, count: Int) {
  symbol: Symbol = "A".repeat(32)
  for _ in 0..count {
    ideal.offer(symbol, :single(:trade(1234567890.12345678, 1 << 50)))
  }

  publish("trade {symbol} 1234567890.12345678 {1 << 50}\n".repeat(count))
}

// Reader is proved, so this shows that a connection adds no delay or loss of its own.
test "a reader gets just what it would if each grant took effect at once" (steps: Steps) {
  with_server(() => {
    var ideal = Reader(20_000), received = ""
    join("reader", 0)
    for step in steps + [:trades(2)] {
      match step {
        :fill_socket => {
          grant_both(edit ideal, edit received, 1, 4900)
          publish_to_both(edit ideal, 4900)
        }
        :trades(count) => publish_to_both(edit ideal, count)
        :grants(lines, credit) => grant_both(edit ideal, edit received, lines, credit)
        :read => received.add(receive("reader"))
      }
    }

    received.add(receive("reader"))
    expect received.lines() == wire.format_messages(ideal.take_output()).lines()
  })
}
