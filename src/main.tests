// These tests run the real main on a simulated network and clock.
import runtime
import tasks
import server/scenarios { checkpoint, close, connect_to, send_sigterm, wait, write_bytes }
import ./reader { Reader }
import ./tick { Symbol, Tick }
import ./update { Message }
import ./wire

with scenarios

fn with_server(scenario: fn()) {
  settings = ["--publishers", "127.0.0.1:8090", "--readers", "127.0.0.1:9001"]
  scenarios.run(main, settings: settings, scenario)
}

// Sends text on the named connection, which stays open, and returns what arrives within a second.
fn send(connection: Str, text: Str) -> Text {
  write_bytes(connection, text, 1s).bytes().utf8_lossy()
}

// Sends text, and reads 256 KB at most, so a socket that has enough behind it stays full.
fn send_without_waiting(connection: Str, text: Str) -> Text {
  scenarios.write_bytes_until(connection, text, 0s, _ => true).bytes().utf8_lossy()
}

// Sends text, expects the server to close the connection, and returns all that it said first.
fn last_words(connection: Str, text: Str) -> Text {
  reply = scenarios.write_bytes_until(connection, text, 10s, _ => false)
  expect reply.is_closed()
  reply.bytes().utf8_lossy()
}

fn join(reader: Str, credit: Int) {
  connect_to(reader, 9001)
  expect send(reader, "credit {credit}\n") == "ready\n"
}

fn receive(reader: Str) -> Text { send(reader, "") }

// Publishes the lines, and expects the server to take them at once.
fn publish(lines: Str, publisher: Str = "publisher") {
  expect send(publisher, "{lines}sync\n").starts_with("accepted ")
}

// Adds up the volumes in a reader's trades, summaries and snapshots.
fn volume_in(received: Str) -> Int {
  received.lines().sum(line => {
    volume = match line.words().list() {
      ["trade", _, _, word] => word
      ["summary" | "snapshot", _, field, ..] => field.trim_prefix("volume=")
      else => "0"
    }

    volume.to_int() else panic("a volume is a number")
  })
}

test "sync counts the ticks that were accepted from that publisher" {
  with_server(() => {
    expect send("publisher", "quote A 1 2\ntrade A 1.5 10\nsync\n") == "accepted 2\n"
    expect send("other", "halt A\nsync\n") == "accepted 1\n"
  })
}

test "a bad line ends a publisher's connection" {
  with_server(() => {
    join("reader", 10)
    expect last_words("first", "halt A\ntrade A 1 0\nhalt B\n") == "error bad volume, accepted 1\n"
    expect last_words("second", "x".repeat(300)) == "error line too long, accepted 0\n"
    expect receive("reader") == "halt A\n"
  })
}

test "a publisher may be quiet for hours, but not in the middle of a line" {
  with_server(() => {
    expect send("quiet", "halt A\n") == ""
    expect send("stalled", "halt A\nres") == ""
    wait(2h)
    expect send("quiet", "sync\n") == "accepted 1\n"
    expect last_words("stalled", "") == "error timed out, accepted 1\n"
  })
}

test "a publisher that times out in the middle of a line is told where to start again" {
  with_server(() => {
    expect send("publisher", "trade A 10 5\ntrade A 11 5\ntrade A 1 1") == ""
    wait(50s)
    expect receive("publisher") == ""
    wait(10s)
    expect last_words("publisher", "") == "error timed out, accepted 2\n"
    connect_to("reader", 9001)
    expect send("reader", "subscribe A\ncredit 1\n")
      == "ready\nsnapshot A volume=10 last=11 high=11 low=10\n"
  })
}

test "a silent publisher is given a count when it times out, and a silent reader isn't" {
  with_server(() => {
    connect_to("reader", 9001)
    for client in ["publisher", "reader"] { expect receive(client) == "" }
    wait(60s)
    expect last_words("publisher", "") == "error timed out, accepted 0\n"
    expect last_words("reader", "") == "error timed out\n"
  })
}

test "a reader may be quiet for hours, but not before it joins or in the middle of a line" {
  with_server(() => {
    join("quiet", 1)
    join("stalled", 1)
    expect send("stalled", "cred") == ""
    connect_to("silent", 9001)
    expect receive("silent") == ""
    wait(50s)
    for reader in ["stalled", "silent"] { expect receive(reader) == "" }
    wait(10s)
    for reader in ["stalled", "silent"] { expect last_words(reader, "") == "error timed out\n" }
    wait(2h)
    publish("trade A 1 1\n")
    expect receive("quiet") == "trade A 1 1\n"
  })
}

test "a fast reader gets every tick, and a slow one gets summaries in turn" {
  with_server(() => {
    join("fast", 100)
    join("slow", 1)
    ticks = """
      trade ACME 10 100
      trade ACME 12.5 50
      quote ACME 9 9.5
      trade ACME 9.25 25
      halt ACME
      resume ACME
      trade ACME 11 5
      trade TINY 0.01 7

      """
    publish(ticks)
    expect receive("fast") == ticks
    expect receive("slow") == "trade ACME 10 100\n"
    expect send("slow", "credit 1\n")
      == "summary ACME volume=75 last=9.25 high=12.5 low=9.25"
        + " bid_last=9 bid_high=9 bid_low=9 ask_last=9.5 ask_high=9.5 ask_low=9.5\n"
    expect send("slow", "credit 1\ncredit 1\n") == "trade TINY 0.01 7\nhalt ACME\n"
    expect send("slow", "credit 9\n") == "resume ACME\ntrade ACME 11 5\n"
  })
}

test "odd ticks are passed on, with their symbols' case and without trailing zeros" {
  with_server(() => {
    join("first", 10)
    expect send(
      "publisher",
      "quote A 10.50 9.00\nresume A\nhalt a\nhalt a\ntrade a -0.250 3\nsync\n",
    ) == "accepted 5\n"
    expect receive("first") == "quote A 10.5 9\nresume A\nhalt a\nhalt a\ntrade a -0.25 3\n"
    connect_to("second", 9001)
    expect send("second", "credit 10\n") == "ready\nhalt a\n"
  })
}

test "a volume that's too large for one summary starts another, which waits for its turn" {
  with_server(() => {
    join("reader", 0)
    publish("trade A 1 9223372036854775806\ntrade A 2 1\ntrade A 3 1\ntrade A 4 1\ntrade B 5 1\n")
    expect send("reader", "credit 10\n").lines() == [
      "summary A volume=9223372036854775807 last=2 high=2 low=1",
      "trade B 5 1",
      "summary A volume=2 last=4 high=4 low=3",
    ]
  })
}

test "a reader that stops reading holds nobody up, and catches up exactly" {
  with_server(() => {
    join("stuck", 1_000_000_000)
    join("fast", 1_000_000_000)
    burst = "trade A 1 3\n".repeat(4000)
    for _ in 0..10 {
      publish(burst)
      expect receive("fast") == burst
    }

    received = receive("stuck")
    expect received.count("summary") == 1
    expect volume_in(received) == 10 * 4000 * 3
  })
}

test "credit counts as soon as it's sent, even while the reader's socket is full" {
  with_server(() => {
    join("reader", 5000)
    ticks = "trade {"A".repeat(32)} 1234567890.12345678 1234567890123456789\n".repeat(5000)
    publish(ticks)
    early = send_without_waiting("reader", "credit 2\n")
    publish("trade A 2 1\ntrade A 3 1\n")
    expect (early + receive("reader")).strip_prefix(ticks) == "trade A 2 1\ntrade A 3 1\n"
  })
}

type Few = Int where 0 <= it <= 3
type Step = fill_socket | trades(Few) | grants(lines: u8, each_for: Few) | read
type Steps = List<Step> where it.size <= 4  // so that the outbox never fills

fn grant_both(edit ideal: Reader, edit received: Text, lines: Int, credit: Int) {
  for _ in 0..lines { ideal.grant(credit) }
  received.add(send_without_waiting("reader", "credit {credit}\n".repeat(lines)))
  wait(10ms)
}

fn publish_to_both(edit ideal: Reader, count: Int) {
  symbol: Symbol = "A".repeat(32)
  for _ in 0..count {
    ideal.offer(symbol, :single(:trade(1234567890.12345678, 1 << 50)))
  }

  publish("trade {symbol} 1234567890.12345678 {1 << 50}\n".repeat(count))
}

// Reader is proved, so this shows that a connection adds no delay or loss of its own.
test "a reader gets just what it would if each grant took effect at once" (steps: Steps) {
  with_server(() => {
    var ideal = Reader(20_000), received = ""
    join("reader", 0)
    for step in steps + [:trades(2)] {
      match step {
        :fill_socket => {
          grant_both(edit ideal, edit received, 1, 4900)
          publish_to_both(edit ideal, 4900)
        }
        :trades(count) => publish_to_both(edit ideal, count)
        :grants(lines, credit) => grant_both(edit ideal, edit received, lines, credit)
        :read => received.add(receive("reader"))
      }
    }

    received.add(receive("reader"))
    expect received.lines() == wire.format_messages(ideal.take_output()).lines()
  })
}

// What a reader with a full socket can still read is the start of the feed, with no error line.
fn expect_cut_off(reader: Str, ticks: Str) {
  received = last_words(reader, "")
  expect received.size < ticks.size and ticks.starts_with(received)
}

test "a reader that leaves its socket full for a minute is cut off, with no error line" {
  with_server(() => {
    for reader in ["paused", "stuck"] { join(reader, 10_000) }
    ticks = "trade A 1 3\n".repeat(10_000)
    publish(ticks)
    wait(50s)
    expect receive("paused") == ticks
    wait(20s)
    expect_cut_off("stuck", ticks)
  })
}

test "a shutdown cuts off a reader whose socket is full, with no error line" {
  with_server(() => {
    join("stuck", 10_000)
    ticks = "trade A 1 3\n".repeat(10_000)
    publish(ticks)
    expect 5s < shut_down(() => {}) <= 8s
    expect_cut_off("stuck", ticks)
  })
}

test "a shutdown gives a reader whose socket is full 5 s to catch up, and a moment to hear why not" {
  with_server(() => {
    for reader in ["paused", "late"] { join(reader, 10_000) }
    ticks = "trade A 1 3\n".repeat(10_000)
    publish(ticks)
    _ = shut_down(() => {
      wait(4.5s)
      expect last_words("paused", "") == "{ticks}error shutting down\n"
      wait(1.5s)
      updates = last_words("late", "").strip_suffix("error shutting down, updates lost\n")
      expect updates is some(lines) and lines.ends_with("\n") and ticks.starts_with(lines)
    })
  })
}

test "a web page's request is closed with no reply, and publishes nothing" {
  with_server(() => {
    join("reader", 10)
    connect_to("to readers", 9001)
    for browser in ["to publishers", "to readers"] {
      expect last_words(browser, "POST / HTTP/1.1\r\n\r\nhalt A\n") == ""
    }

    expect receive("reader") == ""
  })
}

test "volumes add up when publishers and readers all act at once" {
  with_server(() => {
    for i in 0..2 { join("reader-{i}", i) }
    received = simulate(only: [], () => tasks.map_index(4, i => {
      if i < 2 { return send("reader-{i}", "credit 1\ncredit 1\n") }
      publish("trade A 5 1\ntrade B 5 10\nhalt A\ntrade A 5 100\n", "publisher-{i}")
      ""
    }))

    for i in 0..2 {
      everything = received[i] + send("reader-{i}", "credit 100\n")
      expect volume_in(everything) == 222
      expect everything.count("halt A\n") == 2
    }
  })
}

test "a reader gets updates while half of its line has arrived" {
  with_server(() => {
    join("reader", 1)
    expect send("reader", "cred") == ""
    publish("trade A 1 1\ntrade A 2 2\n")
    expect receive("reader") == "trade A 1 1\n"
    expect send("reader", "it 1\r\n") == "trade A 2 2\n"
  })
}

test "the feed carries on when clients leave, and a tick that was cut off isn't published" {
  with_server(() => {
    join("leaves", 10)
    join("stays", 10)
    close("leaves")
    expect send("publisher", "trade A 1 1\ntrade A 1 10") == ""
    close("publisher")
    publish("trade A 2 2\n")
    expect receive("stays") == "trade A 1 1\ntrade A 2 2\n"
  })
}

test "a reader can't publish, or overflow its credit" {
  with_server(() => {
    join("watcher", Int.max_value())
    join("forger", 0)
    expect last_words("forger", "halt A\n") == "error unknown command\n"
    expect last_words("watcher", "credit 1\n") == "error too much credit\n"
  })
}

test "a reader's bad line is its last, whether or not it has joined" {
  (line, reply) =
    each(("credit -1\n", "error bad credit\n"), ("x".repeat(257) + "\n", "error line too long\n"))
  with_server(() => {
    connect_to("new", 9001)
    join("joined", 0)
    for reader in ["new", "joined"] { expect last_words(reader, line) == reply }
  })
}

test "a reader's lines mean the same however many arrive together" {
  ending = each("\n", "\r\n")
  with_server(() => {
    join("reader", 0)
    publish("halt A\nhalt B\nhalt C\nhalt D\n")
    expect send("reader", "credit 1{ending}credit 1{ending}{"credit 1".pad_end(256)}{ending}")
      == "halt A\nhalt B\nhalt C\n"
    expect last_words("reader", "credit 0{ending}{"credit 1".pad_end(257)}{ending}")
      == "error line too long\n"
  })
}

test "an error line comes after the updates that were on their way, and never inside one" {
  with_server(() => {
    join("reader", 10_000)
    ticks = "trade {"A".repeat(32)} 1234567890.12345678 1234567890123456789\n".repeat(5000)
    publish(ticks)
    early = send_without_waiting("reader", "hello\n")
    wait(30s)
    updates = (early + last_words("reader", "")).strip_suffix("error unknown command\n")
    expect updates is some(lines) and lines.ends_with("\n") and ticks.starts_with(lines)
  })
}

test "a line may have 256 bytes" {
  with_server(() => {
    expect send("publisher", "{"sync".pad_end(256)}\r\n") == "accepted 0\n"
    expect last_words("publisher", "{"sync".pad_end(257)}\n") == "error line too long, accepted 0\n"
  })
}

// Sends SIGTERM, and plays the clients meanwhile. Returns how long the server took to exit.
fn shut_down(clients: fn()) -> Duration {
  since = checkpoint()
  (_, exited) = tasks.all(clients, () => {
    send_sigterm()
    checkpoint()
  })

  expect since.exit_codes() == [0]
  Duration.from_ms(exited.at - since.at)
}

test "a shutdown tells idle clients, and doesn't wait for them" {
  with_server(() => {
    join("reader", 0)
    publish("")
    expect shut_down(() => {}) < 1s
    expect last_words("reader", "") == "error shutting down\n"
    expect last_words("publisher", "") == "error shutting down, accepted 0\n"
  })
}

test "a shutdown gives a publisher its count at once, even in the middle of a line" {
  (sent, count) = each(("", 0), ("hal", 0), ("halt A\nhalt B\n", 2), ("halt A\ntrade A 1 1", 1))
  with_server(() => {
    publish("halt C\n", "other")
    expect send("publisher", sent) == ""
    expect shut_down(() => {}) < 1s
    expect last_words("publisher", "") == "error shutting down, accepted {count}\n"
  })
}

test "a shutdown doesn't wait for a reader that hasn't joined" {
  sent = each("", "credit 1")
  with_server(() => {
    connect_to("reader", 9001)
    expect send("reader", sent) == ""
    expect shut_down(() => {}) < 1s
    expect last_words("reader", "") == "error shutting down\n"
  })
}

test "a reader that's out of credit at a shutdown can still get the closing trades" {
  with_server(() => {
    join("reader", 1)
    expect send("publisher", "trade A 10 100\n".repeat(1000) + "sync\n") == "accepted 1000\n"
    expect receive("reader") == "trade A 10 100\n"
    took = shut_down(() => {
      expect last_words("publisher", "") == "error shutting down, accepted 1000\n"
      wait(3s)
      expect last_words("reader", "credit 1\n")
        == "summary A volume=99900 last=10 high=10 low=10\nerror shutting down\n"
    })

    expect took < 4s
  })
}

const closing_ticks = "trade A 10 5\ntrade A 12 5\nhalt A\ntrade A 11 1\nquote B 1 2\n"
const first_turns = "summary A volume=10 last=12 high=12 low=10\nquote B 1 2\n"

test "merging, halts and turns work as always in a shutdown" {
  with_server(() => {
    join("reader", 0)
    publish(closing_ticks)
    took = shut_down(() => {
      wait(100ms)
      expect last_words("reader", "credit 4\n")
        == "{first_turns}halt A\ntrade A 11 1\nerror shutting down\n"
    })

    expect took < 1s
  })
}

test "a reader that hasn't caught up 5 s after the signal is told that updates were lost" {
  with_server(() => {
    join("reader", 0)
    publish(closing_ticks)
    took = shut_down(() => {
      wait(100ms)
      var received = send("reader", "credit 2\n")
      while not received.contains("error") {
        received.add(write_bytes("reader", "credit 0\n", 500ms).bytes().utf8_lossy())
      }

      expect received == "{first_turns}error shutting down, updates lost\n"
    })

    expect 5s <= took < 5.5s
  })
}

type Name = a | b | c
type Ticks = List<(Name, Tick)> where it.size <= 8

fn line_to_publish(symbol: Symbol, tick: Tick) -> Text {
  if tick is :new_day { return "newday {symbol}\n" }
  wire.format_messages([Message { symbol, update: :single(tick) }])
}

// The credit that a reader grants before the signal, and then some whole seconds after it.
data Grants { early: Few, delay: Few, late: Few }

// Reader is proved, so one that it has nothing waiting for has missed nothing.
fn last_lines_for(ticks: Ticks, grants: Grants) -> Text {
  var ideal = Reader(20_000)
  ideal.grant(grants.early)
  for (name, tick) in ticks {
    if tick is not :new_day { ideal.offer(name.name, :single(tick)) }
  }

  ideal.grant(grants.late)
  updates = wire.format_messages(ideal.take_output())
  "{updates}error shutting down{if ideal.lag() == 0 { "" } else { ", updates lost" }}\n"
}

test "each reader gets what its credit allows in a shutdown, and is told whether that was all" (
  ticks: Ticks,
  readers: [Grants; 3],
) {
  with_server(() => {
    for i, grants in readers { join("reader-{i}", grants.early) }
    publish(ticks.map(((name, tick)) => line_to_publish(name.name, tick)).join(""))
    took = shut_down(() => tasks.each_index(readers.size, i => {
      wait(1s * (1 + readers[i].delay))
      early = scenarios.write_bytes_until("reader-{i}", "", 200ms, _ => false)
      late = if early.is_closed() {
        ""
      } else {
        last_words("reader-{i}", "credit {readers[i].late}\n")
      }

      expect early.bytes().utf8_lossy() + late == last_lines_for(ticks, readers[i])
    }))

    expect took < 5.5s
  })
}

test "a reader gets just the ticks that were counted, when publishers race the signal" {
  with_server(() => {
    join("reader", 100)
    for i in 0..2 { publish("trade A 1 1\n", "publisher-{i}") }
    (replies, _) = simulate(
      only: [],
      () => tasks.all(
        () => tasks.map_index(2, i => last_words("publisher-{i}", "trade A 1 1\ntrade A 1 1\n")),
        send_sigterm,
      ),
    )

    accepted = replies.sum(reply => {
      reply.trim_prefix("error shutting down, accepted ").trim().to_int() else panic("no count")
    })

    expect last_words("reader", "") == "trade A 1 1\n".repeat(accepted) + "error shutting down\n"
  })
}

test "a reader that joins late is told which symbols are halted, and nothing older" {
  with_server(() => {
    publish("trade A 1 1\nhalt A\nhalt B\nhalt A\nresume B\n")
    join("late", 0)
    publish("quote A 1 2\n")
    expect send("late", "credit 9\n") == "halt A\nquote A 1 2\n"
  })
}

fn join_with(reader: Str, lines: Str) {
  connect_to(reader, 9001)
  expect send(reader, lines) == "ready\n"
}

test "a subscriber starts with a snapshot, and gets only its own symbols" {
  with_server(() => {
    publish("trade A 10 100\ntrade A 12.5 50\nquote A 11 11.5\ntrade B 7 1\n")
    connect_to("reader", 9001)
    expect send("reader", "subscribe A\nsubscribe C\ncredit 3\n").lines() == [
      "ready",
      "snapshot A volume=150 last=12.5 high=12.5 low=10"
        + " bid_last=11 bid_high=11 bid_low=11 ask_last=11.5 ask_high=11.5 ask_low=11.5",
      "snapshot C volume=0",
    ]
    publish("trade B 8 1\nhalt B\ntrade A 9 5\n")
    expect receive("reader") == "trade A 9 5\n"
  })
}

test "a halted symbol's snapshot is followed by a halt, and both take turns" {
  with_server(() => {
    publish("trade A 10 5\nhalt A\nresume A\ntrade A 14 5\nhalt A\nhalt B\n")
    join_with("reader", "subscribe A\nsubscribe C\n")
    publish("resume A\ntrade A 9 1\ntrade A 8 2\nquote C 1 2\n")
    expect send("reader", "credit 3\n")
      == "snapshot A volume=10 last=14 high=14 low=10\nsnapshot C volume=0\nhalt A\n"
    expect send("reader", "credit 10\n")
      == "quote C 1 2\nresume A\nsummary A volume=3 last=8 high=9 low=8\n"
  })
}

test "subscribing again starts afresh, behind what was still waiting" {
  with_server(() => {
    join_with("reader", "subscribe A\n")
    publish("trade A 10 1\ntrade A 11 2\n")
    expect send("reader", "unsubscribe A\n") == ""
    publish("trade A 50 4\nhalt A\n")
    expect send("reader", "subscribe A\nsubscribe B\n") == ""
    publish("trade A 12 8\n")
    expect send("reader", "credit 10\n").lines() == [
      "snapshot A volume=0",
      "snapshot B volume=0",
      "summary A volume=3 last=11 high=11 low=10",
      "unsubscribed A",
      "snapshot A volume=7 last=50 high=50 low=10",
      "halt A",
      "trade A 12 8",
    ]
  })
}

test "subscribing or unsubscribing twice does nothing more" {
  with_server(() => {
    publish("trade A 1 9223372036854775807\n".repeat(3))
    connect_to("reader", 9001)
    lines = "unsubscribe A\ncredit 9\nsubscribe A\nsubscribe A\nunsubscribe A\nunsubscribe A\n"
    expect send("reader", lines)
      == "ready\nsnapshot A volume=27670116110564327421 last=1 high=1 low=1\nunsubscribed A\n"
  })
}

test "a reader of every symbol can't choose, and a bad first line doesn't join" {
  verb = each("subscribe", "unsubscribe")
  with_server(() => {
    for reader in ["second", "third", "fourth"] { connect_to(reader, 9001) }
    expect last_words("second", "credit 1\n{verb} A\n")
      == "ready\nerror already gets every symbol\n"
    expect last_words("third", "{verb} A B\n") == "error unknown command\n"
    expect last_words("fourth", "{verb} {"X".repeat(33)}\n") == "error bad symbol\n"
  })
}

test "a subscriber catches up in a shutdown, but can't change its symbols" {
  change = each("subscribe B", "unsubscribe A")
  with_server(() => {
    publish("trade A 10 5\n")
    for reader in ["first", "second"] { join_with(reader, "subscribe A\n") }
    publish("trade A 11 1\ntrade B 1 1\n")
    took = shut_down(() => {
      wait(100ms)
      expect last_words("first", "{change}\ncredit 5\n")
        == "snapshot A volume=5 last=10 high=10 low=10\ntrade A 11 1\nerror shutting down\n"
      expect last_words("second", "") == "error shutting down, updates lost\n"
    })

    expect 5s <= took < 5.5s
  })
}

test "no tick is missed or counted twice when subscribers race the publishers" {
  with_server(() => {
    for i in 0..2 { connect_to("reader-{i}", 9001) }
    received = simulate(only: [], () => tasks.map_index(4, i => {
      if i < 2 {
        return send("reader-{i}", "subscribe A\ncredit {i}\nunsubscribe A\nsubscribe A\n")
      }

      publish("trade A 5 1\ntrade B 5 10\nhalt A\ntrade A 5 100\n", "publisher-{i}")
      ""
    }))

    for i in 0..2 {
      everything = received[i] + send("reader-{i}", "credit 100\n")
      expect everything.cut_text("unsubscribed A\n").1 is some(latest)
        and volume_in(latest) == 202
        and latest.contains("halt A\n")
    }
  })
}

test "with no memory, a new symbol and a subscription are refused, and known symbols carry on" {
  with_server(() => {
    join_with("reader", "unsubscribe A\ncredit 9\n")
    for publisher in ["first", "second"] { publish("trade A 1 1\n", publisher) }
    runtime.simulate_memory_shortage(true)
    expect last_words("first", "halt A\nhalt B\n") == "error too many symbols, accepted 2\n"
    expect send("second", "resume A\nsync\n") == "accepted 2\n"
    expect last_words("reader", "subscribe A\n") == "error server full\n"
  })
}

test "with no memory, only the readers that are behind are dropped" {
  with_server(() => {
    publish("trade A 1 1\n")
    join("fast", 10_000)
    join("stalled", 0)
    runtime.simulate_memory_shortage(true)
    burst = "trade A 1 1\n".repeat(3000)
    publish(burst)
    expect receive("fast") == burst
    expect last_words("stalled", "") == "error too far behind\n"
  })
}

test "a snapshot counts from its own symbol's latest new day" {
  with_server(() => {
    ticks = "trade A 10 100\nquote A 9 11\ntrade B 7 1\nnewday A\ntrade A 12 5\n"
    expect send("publisher", "{ticks}sync\n") == "accepted 5\n"
    connect_to("reader", 9001)
    expect send("reader", "subscribe A\nsubscribe B\ncredit 5\n").lines() == [
      "ready",
      "snapshot A volume=5 last=12 high=12 low=12",
      "snapshot B volume=1 last=7 high=7 low=7",
    ]
  })
}

test "each new day clears the screens that are subscribed to its symbol" {
  with_server(() => {
    connect_to("reader", 9001)
    expect send("reader", "subscribe A\ncredit 10\n") == "ready\nsnapshot A volume=0\n"
    publish("trade A 10 5\nnewday A\nnewday B\ntrade A 11 1\nnewday A\nnewday A\n")
    expect receive("reader").lines() == [
      "trade A 10 5",
      "snapshot A volume=0",
      "trade A 11 1",
      "snapshot A volume=0",
      "snapshot A volume=0",
    ]
  })
}

test "a new day's snapshot waits for credit, and the day's ticks merge behind it" {
  with_server(() => {
    publish("trade A 10 5\n")
    connect_to("reader", 9001)
    expect send("reader", "subscribe A\ncredit 1\n")
      == "ready\nsnapshot A volume=5 last=10 high=10 low=10\n"
    publish("newday A\ntrade A 8 1\ntrade A 9 2\n")
    expect receive("reader") == ""
    expect send("reader", "credit 5\n")
      == "snapshot A volume=0\nsummary A volume=3 last=9 high=9 low=8\n"
  })
}

test "a slow subscriber gets the rest of the old day before the new day's snapshot" {
  with_server(() => {
    publish("trade A 10 5\n")
    join_with("reader", "subscribe A\n")
    publish("trade A 50 1\ntrade A 2 2\nhalt A\nresume A\nnewday A\nnewday A\ntrade A 9 4\n")
    expect send("reader", "credit 10\n").lines() == [
      "snapshot A volume=5 last=10 high=10 low=10",
      "summary A volume=3 last=2 high=50 low=2",
      "halt A",
      "resume A",
      "snapshot A volume=0",
      "snapshot A volume=0",
      "trade A 9 4",
    ]
  })
}

test "a reader of every symbol sees nothing of a new day, and its ticks merge across one" {
  with_server(() => {
    join("fast", 2)
    join("slow", 0)
    publish("trade A 10 5\nnewday A\ntrade A 11 1\n")
    expect receive("fast") == "trade A 10 5\ntrade A 11 1\n"
    expect send("slow", "credit 5\n") == "summary A volume=6 last=11 high=11 low=10\n"
  })
}

test "a halted symbol stays halted on its new day" {
  with_server(() => {
    publish("trade A 10 5\nhalt A\nnewday A\n")
    for reader in ["subscriber", "other"] { connect_to(reader, 9001) }
    expect send("subscriber", "subscribe A\ncredit 5\n") == "ready\nsnapshot A volume=0\nhalt A\n"
    expect send("other", "credit 5\n") == "ready\nhalt A\n"
  })
}

test "a new day's snapshot is followed by a halt, for as long as the symbol is halted" {
  with_server(() => {
    join("other", 10)
    connect_to("subscriber", 9001)
    expect send("subscriber", "subscribe A\ncredit 3\n") == "ready\nsnapshot A volume=0\n"
    publish("halt A\nnewday A\nresume A\nnewday A\n")
    expect receive("subscriber") == "halt A\nsnapshot A volume=0\n"
    expect send("subscriber", "credit 10\n") == "halt A\nresume A\nsnapshot A volume=0\n"
    expect receive("other") == "halt A\nresume A\n"
  })
}

test "a new day needs one good symbol, and has to come from a publisher" {
  with_server(() => {
    expect last_words("first", "newday A\nnewday\n") == "error unknown command, accepted 1\n"
    expect last_words("second", "newday {"X".repeat(33)}\n") == "error bad symbol, accepted 0\n"
    expect last_words("third", "newday A B\n") == "error unknown command, accepted 0\n"
    connect_to("reader", 9001)
    expect last_words("reader", "newday A\n") == "error unknown command\n"
  })
}

test "with no memory, a new day is refused only for a new symbol" {
  with_server(() => {
    publish("newday A\n")
    runtime.simulate_memory_shortage(true)
    expect last_words("publisher", "newday A\nnewday B\n") == "error too many symbols, accepted 2\n"
  })
}

test "subscribers agree on the day's volume and its halt when they race its start" {
  with_server(() => {
    publish("trade A 5 1000\nhalt A\n")
    for i in 0..3 { connect_to("reader-{i}", 9001) }
    received = simulate(only: [], () => tasks.map_index(4, i => {
      if i < 2 { return send("reader-{i}", "subscribe A\ncredit {3 * i}\n") }
      publish("trade A 5 100\nnewday A\ntrade A 5 1\n", "publisher-{i}")
      ""
    }))

    volume = volume_in(send("reader-2", "subscribe A\ncredit 1\n"))
    expect 1 <= volume <= 2  // Only the trades of 1 can come after both new days.
    for i in 0..2 {
      everything = received[i] + send("reader-{i}", "credit 100\n")
      expect everything.split_text("snapshot").last() is some(latest)
        and volume_in("snapshot{latest}") == volume
        and latest.count("halt A\n") == 1
    }
  })
}
