// What each client gets after SIGTERM, and when the server exits.
import tasks
import server/scenarios { connect_to, send_sigterm, wait, write_bytes }
import ../main { with_server }
import ../reader { Reader }
import ../tick { Symbol, Tick }
import ../update { Message }
import ../wire
import ./clients { expect_cut_off, join, join_with, last_words, publish, receive, send, shut_down }

with scenarios

test "a shutdown tells idle clients, and doesn't wait for them" {
  with_server(() => {
    join("reader", 0)
    publish("")
    expect shut_down(() => {}) < 1s
    expect last_words("reader", "") == "error shutting down\n"
    expect last_words("publisher", "") == "error shutting down, accepted 0\n"
  })
}

test "a shutdown gives a publisher its count at once, even in the middle of a line" {
  (sent, count) = each(("", 0), ("hal", 0), ("halt A\nhalt B\n", 2), ("halt A\ntrade A 1 1", 1))
  with_server(() => {
    publish("halt C\n", "other")
    expect send("publisher", sent) == ""
    expect shut_down(() => {}) < 1s
    expect last_words("publisher", "") == "error shutting down, accepted {count}\n"
  })
}

test "a shutdown doesn't wait for a reader that hasn't joined" {
  sent = each("", "credit 1")
  with_server(() => {
    connect_to("reader", 9001)
    expect send("reader", sent) == ""
    expect shut_down(() => {}) < 1s
    expect last_words("reader", "") == "error shutting down\n"
  })
}

test "a reader that's out of credit at a shutdown can still get the closing trades" {
  with_server(() => {
    join("reader", 1)
    expect send("publisher", "trade A 10 100\n".repeat(1000) + "sync\n") == "accepted 1000\n"
    expect receive("reader") == "trade A 10 100\n"
    took = shut_down(() => {
      expect last_words("publisher", "") == "error shutting down, accepted 1000\n"
      wait(3s)
      expect last_words("reader", "credit 1\n")
        == "summary A volume=99900 last=10 high=10 low=10\nerror shutting down\n"
    })

    expect took < 4s
  })
}

const closing_ticks = "trade A 10 5\ntrade A 12 5\nhalt A\ntrade A 11 1\nquote B 1 2\n"
const first_turns = "summary A volume=10 last=12 high=12 low=10\nquote B 1 2\n"

test "merging, halts and turns work as always in a shutdown" {
  with_server(() => {
    join("reader", 0)
    publish(closing_ticks)
    took = shut_down(() => {
      wait(100ms)
      expect last_words("reader", "credit 4\n")
        == "{first_turns}halt A\ntrade A 11 1\nerror shutting down\n"
    })

    expect took < 1s
  })
}

test "a reader that hasn't caught up 5 s after the signal is told that updates were lost" {
  with_server(() => {
    join("reader", 0)
    publish(closing_ticks)
    took = shut_down(() => {
      wait(100ms)
      var received = send("reader", "credit 2\n")
      while not received.contains("error") {
        received.add(write_bytes("reader", "credit 0\n", 500ms).bytes().utf8_lossy())
      }

      expect received == "{first_turns}error shutting down, updates lost\n"
    })

    expect 5s <= took < 5.5s
  })
}

test "a subscriber catches up in a shutdown, but can't change its symbols" {
  change = each("subscribe B", "unsubscribe A")
  with_server(() => {
    publish("trade A 10 5\n")
    for reader in ["first", "second"] { join_with(reader, "subscribe A\n") }
    publish("trade A 11 1\ntrade B 1 1\n")
    took = shut_down(() => {
      wait(100ms)
      expect last_words("first", "{change}\ncredit 5\n")
        == "snapshot A volume=5 last=10 high=10 low=10\ntrade A 11 1\nerror shutting down\n"
      expect last_words("second", "") == "error shutting down, updates lost\n"
    })

    expect 5s <= took < 5.5s
  })
}

test "a shutdown gives a reader whose socket is full 5 s to catch up, and a moment to hear why not" {
  with_server(() => {
    for reader in ["paused", "late"] { join(reader, 10_000) }
    ticks = "trade A 1 3\n".repeat(10_000)
    publish(ticks)
    _ = shut_down(() => {
      wait(4.5s)
      expect last_words("paused", "") == "{ticks}error shutting down\n"
      wait(1.5s)
      updates = last_words("late", "").strip_suffix("error shutting down, updates lost\n")
      expect updates is some(lines) and lines.ends_with("\n") and ticks.starts_with(lines)
    })
  })
}

test "a shutdown cuts off a reader whose socket is full, with no error line" {
  with_server(() => {
    join("stuck", 10_000)
    ticks = "trade A 1 3\n".repeat(10_000)
    publish(ticks)
    expect 5s < shut_down(() => {}) <= 8s
    expect_cut_off("stuck", ticks)
  })
}

test "a reader gets just the ticks that were counted, when publishers race the signal" {
  with_server(() => {
    join("reader", 100)
    for i in 0..2 { publish("trade A 1 1\n", "publisher-{i}") }
    (replies, _) = simulate(
      only: [],
      () => tasks.all(
        () => tasks.map_index(2, i => last_words("publisher-{i}", "trade A 1 1\ntrade A 1 1\n")),
        send_sigterm,
      ),
    )

    accepted = replies.sum(reply => {
      reply.trim_prefix("error shutting down, accepted ").trim().to_int() else panic("no count")
    })

    expect last_words("reader", "") == "trade A 1 1\n".repeat(accepted) + "error shutting down\n"
  })
}

type Few = Int where 0 <= it <= 3
type Name = a | b | c
type Ticks = List<(Name, Tick)> where it.size <= 8

fn line_to_publish(symbol: Symbol, tick: Tick) -> Text {
  if tick is :new_day { return "newday {symbol}\n" }
  wire.format_messages([Message { symbol, update: :single(tick) }])
}

// The credit that a reader grants before the signal, and then some whole seconds after it.
data Grants { early: Few, delay: Few, late: Few }

// Reader is proved, so one that it has nothing waiting for has missed nothing.
fn last_lines_for(ticks: Ticks, grants: Grants) -> Text {
  var ideal = Reader(20_000)
  ideal.grant(grants.early)
  for (name, tick) in ticks {
    if tick is not :new_day { ideal.offer(name.name, :single(tick)) }
  }

  ideal.grant(grants.late)
  updates = wire.format_messages(ideal.take_output())
  "{updates}error shutting down{if ideal.lag() == 0 { "" } else { ", updates lost" }}\n"
}

test "each reader gets what its credit allows in a shutdown, and is told whether that was all" (
  ticks: Ticks,
  readers: [Grants; 3],
) {
  with_server(() => {
    for i, grants in readers { join("reader-{i}", grants.early) }
    publish(ticks.map(((name, tick)) => line_to_publish(name.name, tick)).join(""))
    took = shut_down(() => tasks.each_index(readers.size, i => {
      wait(1s * (1 + readers[i].delay))
      early = scenarios.write_bytes_until("reader-{i}", "", 200ms, _ => false)
      late = if early.is_closed() {
        ""
      } else {
        last_words("reader-{i}", "credit {readers[i].late}\n")
      }

      expect early.bytes().utf8_lossy() + late == last_lines_for(ticks, readers[i])
    }))

    expect took < 5.5s
  })
}
