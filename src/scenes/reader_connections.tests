// How a reader's lines are read, and how its connection ends.
import server/scenarios { connect_to, wait }
import ../main { with_server }
import ./clients { expect_cut_off, join, last_words, publish, receive, send, send_without_waiting }

with scenarios

test "a reader gets updates while half of its line has arrived" {
  with_server(() => {
    join("reader", 1)
    expect send("reader", "cred") == ""
    publish("trade A 1 1\ntrade A 2 2\n")
    expect receive("reader") == "trade A 1 1\n"
    expect send("reader", "it 1\r\n") == "trade A 2 2\n"
  })
}

test "a reader's lines mean the same however many arrive together" {
  ending = each("\n", "\r\n")
  with_server(() => {
    join("reader", 0)
    publish("halt A\nhalt B\nhalt C\nhalt D\n")
    expect send("reader", "credit 1{ending}credit 1{ending}{"credit 1".pad_end(256)}{ending}")
      == "halt A\nhalt B\nhalt C\n"
    expect last_words("reader", "credit 0{ending}{"credit 1".pad_end(257)}{ending}")
      == "error line too long\n"
  })
}

test "a reader's bad line is its last, whether or not it has joined" {
  (line, reply) =
    each(("credit -1\n", "error bad credit\n"), ("x".repeat(257) + "\n", "error line too long\n"))
  with_server(() => {
    connect_to("new", 9001)
    join("joined", 0)
    for reader in ["new", "joined"] { expect last_words(reader, line) == reply }
  })
}

test "a reader can't publish, or overflow its credit" {
  with_server(() => {
    join("watcher", Int.max_value())
    join("forger", 0)
    expect last_words("forger", "halt A\n") == "error unknown command\n"
    expect last_words("watcher", "credit 1\n") == "error too much credit\n"
  })
}

test "an error line comes after the updates that were on their way, and never inside one" {
  with_server(() => {
    join("reader", 10_000)
    ticks = "trade {"A".repeat(32)} 1234567890.12345678 1234567890123456789\n".repeat(5000)
    publish(ticks)
    early = send_without_waiting("reader", "hello\n")
    wait(30s)
    updates = (early + last_words("reader", "")).strip_suffix("error unknown command\n")
    expect updates is some(lines) and lines.ends_with("\n") and ticks.starts_with(lines)
  })
}

test "a reader may be quiet for hours, but not before it joins or in the middle of a line" {
  with_server(() => {
    join("quiet", 1)
    join("stalled", 1)
    expect send("stalled", "cred") == ""
    connect_to("silent", 9001)
    expect receive("silent") == ""
    wait(50s)
    for reader in ["stalled", "silent"] { expect receive(reader) == "" }
    wait(10s)
    for reader in ["stalled", "silent"] { expect last_words(reader, "") == "error timed out\n" }
    wait(2h)
    publish("trade A 1 1\n")
    expect receive("quiet") == "trade A 1 1\n"
  })
}

test "a reader that leaves its socket full for a minute is cut off, with no error line" {
  with_server(() => {
    for reader in ["paused", "stuck"] { join(reader, 10_000) }
    ticks = "trade A 1 3\n".repeat(10_000)
    publish(ticks)
    wait(50s)
    expect receive("paused") == ticks
    wait(20s)
    expect_cut_off("stuck", ticks)
  })
}
