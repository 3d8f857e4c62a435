// Leaves 30,000 updates waiting for each stalled reader, for the scripts in this folder. With 500
// readers, that takes about 4 GB.
import ./clients { Client, connect, publishers_port, repeat_lines }

const symbol_count = 30_000

pub const summary_of_s1 = "summary S1 volume=5 last=10 high=10 low=10"
  + " bid_last=10.25 bid_high=10.25 bid_low=10.25 ask_last=10.5 ask_high=10.5 ask_low=10.5\n"

fn quotes(from: Size, to: Size) -> Text {
  repeat_lines(max(to - from, 0), i => "quote S{from + i} 10.25 10.5")
}

// What a reader of every symbol then has waiting.
pub fn backlog() -> Text { quotes(0, 1) + summary_of_s1 + quotes(2, symbol_count) }

pub fn publish_the_backlog() -> Client {
  var publisher = connect(publishers_port())
  publisher.send("{quotes(0, symbol_count)}trade S1 10 5\nsync\n")
  publisher.expect_lines("accepted 30001\n", "the reply to the publisher")
  publisher
}
