// These tests run the real main on a simulated network and clock.
import server/scenarios { wait, write_bytes }

with scenarios

fn with_server(scenario: fn()) {
  scenarios.run(main, settings: ["--publishers", "127.0.0.1:8090"], scenario)
}

// Sends text on the named connection, which stays open, and returns what arrives within a second.
fn send(connection: Str, text: Str) -> Text {
  write_bytes(connection, text, 1s).bytes().utf8_lossy()
}

// Sends text, expects the server to close the connection, and returns all that it said first.
fn last_words(connection: Str, text: Str) -> Text {
  reply = scenarios.write_bytes_until(connection, text, 10s, _ => false)
  expect reply.is_closed()
  reply.bytes().utf8_lossy()
}

test "sync counts the ticks that were accepted from that publisher" {
  with_server(() => {
    expect send("publisher", "quote A 1 2\ntrade A 1.5 10\nsync\n") == "accepted 2\n"
    expect send("other", "halt A\nsync\n") == "accepted 1\n"
  })
}

test "a bad line ends a publisher's connection" {
  with_server(() => {
    expect last_words("first", "halt A\ntrade A 1 0\nsync\n") == "error bad volume, accepted 1\n"
    expect last_words("second", "x".repeat(300)) == "error line too long\n"
  })
}

test "a publisher may be quiet for hours, but not in the middle of a line" {
  with_server(() => {
    expect send("quiet", "halt A\n") == ""
    expect send("stalled", "halt A\nres") == ""
    wait(2h)
    expect send("quiet", "sync\n") == "accepted 1\n"
    expect last_words("stalled", "") == "error timed out\n"
  })
}
