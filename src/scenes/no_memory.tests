// Who is refused or dropped when memory is short.
import runtime
import server/scenarios
import ../main { with_server }
import ./clients { join, join_with, last_words, publish, receive, send }

with scenarios

test "with no memory, a new symbol and a subscription are refused, and known symbols carry on" {
  with_server(() => {
    // Starting with `unsubscribe` makes it a subscriber with no symbols, and so nothing waiting.
    join_with("reader", "unsubscribe A\ncredit 9\n")
    for publisher in ["first", "second"] { publish("trade A 1 1\n", publisher) }
    runtime.simulate_memory_shortage(true)
    expect last_words("first", "halt A\nhalt B\n") == "error too many symbols, accepted 2\n"
    expect send("second", "resume A\nsync\n") == "accepted 2\n"
    expect last_words("reader", "subscribe A\n") == "error server full\n"
  })
}

test "with no memory, a new day is refused only for a new symbol" {
  with_server(() => {
    publish("newday A\n")
    runtime.simulate_memory_shortage(true)
    expect last_words("publisher", "newday A\nnewday B\n") == "error too many symbols, accepted 2\n"
  })
}

test "with no memory, only the readers that are behind are dropped" {
  with_server(() => {
    publish("trade A 1 1\n")
    join("fast", 10_000)
    join("stalled", 0)
    runtime.simulate_memory_shortage(true)
    burst = "trade A 1 1\n".repeat(3000)
    publish(burst)
    expect receive("fast") == burst
    expect last_words("stalled", "") == "error too far behind\n"
  })
}
