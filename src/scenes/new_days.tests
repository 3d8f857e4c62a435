// What a `newday` clears, and who hears of it.
import tasks
import server/scenarios { connect_to }
import ../main { with_server }
import ./clients { join, join_with, last_words, publish, receive, send, volume_in }

with scenarios

test "a snapshot counts from its own symbol's latest new day" {
  with_server(() => {
    ticks = "trade A 10 100\nquote A 9 11\ntrade B 7 1\nnewday A\ntrade A 12 5\n"
    expect send("publisher", "{ticks}sync\n") == "accepted 5\n"
    connect_to("reader", 9001)
    expect send("reader", "subscribe A\nsubscribe B\ncredit 5\n").lines() == [
      "ready",
      "snapshot A volume=5 last=12 high=12 low=12",
      "snapshot B volume=1 last=7 high=7 low=7",
    ]
  })
}

test "each new day clears the screens that are subscribed to its symbol" {
  with_server(() => {
    connect_to("reader", 9001)
    expect send("reader", "subscribe A\ncredit 10\n") == "ready\nsnapshot A volume=0\n"
    publish("trade A 10 5\nnewday A\nnewday B\ntrade A 11 1\nnewday A\nnewday A\n")
    expect receive("reader").lines() == [
      "trade A 10 5",
      "snapshot A volume=0",
      "trade A 11 1",
      "snapshot A volume=0",
      "snapshot A volume=0",
    ]
  })
}

test "a new day's snapshot waits for credit, and the day's ticks merge behind it" {
  with_server(() => {
    publish("trade A 10 5\n")
    connect_to("reader", 9001)
    expect send("reader", "subscribe A\ncredit 1\n")
      == "ready\nsnapshot A volume=5 last=10 high=10 low=10\n"
    publish("newday A\ntrade A 8 1\ntrade A 9 2\n")
    expect receive("reader") == ""
    expect send("reader", "credit 5\n")
      == "snapshot A volume=0\nsummary A volume=3 last=9 high=9 low=8\n"
  })
}

test "a slow subscriber gets the rest of the old day before the new day's snapshot" {
  with_server(() => {
    publish("trade A 10 5\n")
    join_with("reader", "subscribe A\n")
    publish("trade A 50 1\ntrade A 2 2\nhalt A\nresume A\nnewday A\nnewday A\ntrade A 9 4\n")
    expect send("reader", "credit 10\n").lines() == [
      "snapshot A volume=5 last=10 high=10 low=10",
      "summary A volume=3 last=2 high=50 low=2",
      "halt A",
      "resume A",
      "snapshot A volume=0",
      "snapshot A volume=0",
      "trade A 9 4",
    ]
  })
}

test "a reader of every symbol sees nothing of a new day, and its ticks merge across one" {
  with_server(() => {
    join("fast", 2)
    join("slow", 0)
    publish("trade A 10 5\nnewday A\ntrade A 11 1\n")
    expect receive("fast") == "trade A 10 5\ntrade A 11 1\n"
    expect send("slow", "credit 5\n") == "summary A volume=6 last=11 high=11 low=10\n"
  })
}

test "a halted symbol stays halted on its new day" {
  with_server(() => {
    publish("trade A 10 5\nhalt A\nnewday A\n")
    for reader in ["subscriber", "other"] { connect_to(reader, 9001) }
    expect send("subscriber", "subscribe A\ncredit 5\n") == "ready\nsnapshot A volume=0\nhalt A\n"
    expect send("other", "credit 5\n") == "ready\nhalt A\n"
  })
}

test "a new day's snapshot is followed by a halt, for as long as the symbol is halted" {
  with_server(() => {
    join("other", 10)
    connect_to("subscriber", 9001)
    expect send("subscriber", "subscribe A\ncredit 3\n") == "ready\nsnapshot A volume=0\n"
    publish("halt A\nnewday A\nresume A\nnewday A\n")
    expect receive("subscriber") == "halt A\nsnapshot A volume=0\n"
    expect send("subscriber", "credit 10\n") == "halt A\nresume A\nsnapshot A volume=0\n"
    expect receive("other") == "halt A\nresume A\n"
  })
}

test "a new day needs one good symbol, and has to come from a publisher" {
  with_server(() => {
    expect last_words("first", "newday A\nnewday\n") == "error unknown command, accepted 1\n"
    expect last_words("second", "newday {"X".repeat(33)}\n") == "error bad symbol, accepted 0\n"
    expect last_words("third", "newday A B\n") == "error unknown command, accepted 0\n"
    connect_to("reader", 9001)
    expect last_words("reader", "newday A\n") == "error unknown command\n"
  })
}

test "subscribers agree on the day's volume and its halt when they race its start" {
  with_server(() => {
    publish("trade A 5 1000\nhalt A\n")
    for i in 0..3 { connect_to("reader-{i}", 9001) }
    received = simulate(only: [], () => tasks.map_index(4, i => {
      if i < 2 { return send("reader-{i}", "subscribe A\ncredit {3 * i}\n") }
      publish("trade A 5 100\nnewday A\ntrade A 5 1\n", "publisher-{i}")
      ""
    }))

    volume = volume_in(send("reader-2", "subscribe A\ncredit 1\n"))
    expect 1 <= volume <= 2  // Only the trades of 1 can come after both new days.
    for i in 0..2 {
      everything = received[i] + send("reader-{i}", "credit 100\n")
      expect everything.split_text("snapshot").last() is some(latest)
        and volume_in("snapshot{latest}") == volume
        and latest.count("halt A\n") == 1
    }
  })
}
