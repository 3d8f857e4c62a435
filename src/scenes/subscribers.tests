// What a reader gets as it subscribes and unsubscribes.
import tasks
import server/scenarios { connect_to }
import ../main { with_server }
import ./clients { join_with, last_words, publish, receive, send, volume_in }

with scenarios

test "a subscriber starts with a snapshot, and gets only its own symbols" {
  with_server(() => {
    publish("trade A 10 100\ntrade A 12.5 50\nquote A 11 11.5\ntrade B 7 1\n")
    connect_to("reader", 9001)
    expect send("reader", "subscribe A\nsubscribe C\ncredit 3\n").lines() == [
      "ready",
      "snapshot A volume=150 last=12.5 high=12.5 low=10"
        + " bid_last=11 bid_high=11 bid_low=11 ask_last=11.5 ask_high=11.5 ask_low=11.5",
      "snapshot C volume=0",
    ]
    publish("trade B 8 1\nhalt B\ntrade A 9 5\n")
    expect receive("reader") == "trade A 9 5\n"
  })
}

test "a halted symbol's snapshot is followed by a halt, and both take turns" {
  with_server(() => {
    publish("trade A 10 5\nhalt A\nresume A\ntrade A 14 5\nhalt A\nhalt B\n")
    join_with("reader", "subscribe A\nsubscribe C\n")
    publish("resume A\ntrade A 9 1\ntrade A 8 2\nquote C 1 2\n")
    expect send("reader", "credit 3\n")
      == "snapshot A volume=10 last=14 high=14 low=10\nsnapshot C volume=0\nhalt A\n"
    expect send("reader", "credit 10\n")
      == "quote C 1 2\nresume A\nsummary A volume=3 last=8 high=9 low=8\n"
  })
}

test "subscribing again starts afresh, behind what was still waiting" {
  with_server(() => {
    join_with("reader", "subscribe A\n")
    publish("trade A 10 1\ntrade A 11 2\n")
    expect send("reader", "unsubscribe A\n") == ""
    publish("trade A 50 4\nhalt A\n")
    expect send("reader", "subscribe A\nsubscribe B\n") == ""
    publish("trade A 12 8\n")
    expect send("reader", "credit 10\n").lines() == [
      "snapshot A volume=0",
      "snapshot B volume=0",
      "summary A volume=3 last=11 high=11 low=10",
      "unsubscribed A",
      "snapshot A volume=7 last=50 high=50 low=10",
      "halt A",
      "trade A 12 8",
    ]
  })
}

test "subscribing or unsubscribing twice does nothing more" {
  with_server(() => {
    publish("trade A 1 9223372036854775807\n".repeat(3))
    connect_to("reader", 9001)
    lines = "unsubscribe A\ncredit 9\nsubscribe A\nsubscribe A\nunsubscribe A\nunsubscribe A\n"
    expect send("reader", lines)
      == "ready\nsnapshot A volume=27670116110564327421 last=1 high=1 low=1\nunsubscribed A\n"
  })
}

test "a reader of every symbol can't choose, and a bad first line doesn't join" {
  verb = each("subscribe", "unsubscribe")
  with_server(() => {
    for reader in ["second", "third", "fourth"] { connect_to(reader, 9001) }
    expect last_words("second", "credit 1\n{verb} A\n")
      == "ready\nerror already gets every symbol\n"
    expect last_words("third", "{verb} A B\n") == "error unknown command\n"
    expect last_words("fourth", "{verb} {"X".repeat(33)}\n") == "error bad symbol\n"
  })
}

test "no tick is missed or counted twice when subscribers race the publishers" {
  with_server(() => {
    for i in 0..2 { connect_to("reader-{i}", 9001) }
    received = simulate(only: [], () => tasks.map_index(4, i => {
      if i < 2 {
        return send("reader-{i}", "subscribe A\ncredit {i}\nunsubscribe A\nsubscribe A\n")
      }

      publish("trade A 5 1\ntrade B 5 10\nhalt A\ntrade A 5 100\n", "publisher-{i}")
      ""
    }))

    for i in 0..2 {
      everything = received[i] + send("reader-{i}", "credit 100\n")
      expect everything.cut_text("unsubscribed A\n").1 is some(latest)
        and volume_in(latest) == 202
        and latest.contains("halt A\n")
    }
  })
}
