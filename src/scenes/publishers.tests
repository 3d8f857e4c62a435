// What a publisher is told, and which of its lines count.
import server/scenarios { close, connect_to, wait }
import ../main { with_server }
import ./clients { join, last_words, publish, receive, send }

with scenarios

test "sync counts the ticks that were accepted from that publisher" {
  with_server(() => {
    expect send("publisher", "quote A 1 2\ntrade A 1.5 10\nsync\n") == "accepted 2\n"
    expect send("other", "halt A\nsync\n") == "accepted 1\n"
  })
}

test "a bad line ends a publisher's connection" {
  with_server(() => {
    join("reader", 10)
    expect last_words("first", "halt A\ntrade A 1 0\nhalt B\n") == "error bad volume, accepted 1\n"
    expect last_words("second", "x".repeat(300)) == "error line too long, accepted 0\n"
    expect receive("reader") == "halt A\n"
  })
}

test "a line may have 256 bytes" {
  with_server(() => {
    expect send("publisher", "{"sync".pad_end(256)}\r\n") == "accepted 0\n"
    expect last_words("publisher", "{"sync".pad_end(257)}\n") == "error line too long, accepted 0\n"
  })
}

test "the feed carries on when clients leave, and a tick that was cut off isn't published" {
  with_server(() => {
    join("leaves", 10)
    join("stays", 10)
    close("leaves")
    expect send("publisher", "trade A 1 1\ntrade A 1 10") == ""
    close("publisher")
    publish("trade A 2 2\n")
    expect receive("stays") == "trade A 1 1\ntrade A 2 2\n"
  })
}

test "a web page's request is closed with no reply, and publishes nothing" {
  with_server(() => {
    join("reader", 10)
    connect_to("to readers", 9001)
    for browser in ["to publishers", "to readers"] {
      expect last_words(browser, "POST / HTTP/1.1\r\n\r\nhalt A\n") == ""
    }

    expect receive("reader") == ""
  })
}

test "a publisher may be quiet for hours, but not in the middle of a line" {
  with_server(() => {
    expect send("quiet", "halt A\n") == ""
    expect send("stalled", "halt A\nres") == ""
    wait(2h)
    expect send("quiet", "sync\n") == "accepted 1\n"
    expect last_words("stalled", "") == "error timed out, accepted 1\n"
  })
}

test "a publisher that times out in the middle of a line is told where to start again" {
  with_server(() => {
    expect send("publisher", "trade A 10 5\ntrade A 11 5\ntrade A 1 1") == ""
    wait(50s)
    expect receive("publisher") == ""
    wait(10s)
    expect last_words("publisher", "") == "error timed out, accepted 2\n"
    connect_to("reader", 9001)
    expect send("reader", "subscribe A\ncredit 1\n")
      == "ready\nsnapshot A volume=10 last=11 high=11 low=10\n"
  })
}

test "a silent publisher is given a count when it times out, and a silent reader isn't" {
  with_server(() => {
    connect_to("reader", 9001)
    for client in ["publisher", "reader"] { expect receive(client) == "" }
    wait(60s)
    expect last_words("publisher", "") == "error timed out, accepted 0\n"
    expect last_words("reader", "") == "error timed out\n"
  })
}
