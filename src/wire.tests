import ./tick { RelayedTick }
import ./update { Summary, Totals }

test "each of a publisher's commands is read" {
  expect parse_publisher_line("quote ACME 9.99 10") == :publish("ACME", :quote(9.99, 10))
  expect parse_publisher_line("trade BRK.B 10.5 300") == :publish("BRK.B", :trade(10.5, 300))
  expect parse_publisher_line("halt ACME") == :publish("ACME", :halt)
  expect parse_publisher_line(" resume  ACME ") == :publish("ACME", :resume)
  expect parse_publisher_line("newday ACME") == :publish("ACME", :new_day)
  expect parse_publisher_line("sync") == :sync
}

test "a line that isn't a command is refused" {
  line = each("", "buy ACME", "halt", "trade ACME 10", "quote ACME 1 2 3", "sync 1", "credit 1")
  expect parse_publisher_line(line) fails :unknown_command
  expect parse_publisher_line([0xff]) fails :unknown_command
}

test "a symbol is up to 32 printable characters" {
  expect parse_symbol("X".repeat(32)).size == 32
  expect parse_symbol("X".repeat(33)) fails :bad_symbol
  expect parse_symbol(each("É", "A\x1b", "A\x7f")) fails :bad_symbol
}

test "a price is read exactly, or refused" {
  expect parse_price("-37.63") == -37.63
  expect parse_price("0.00000001").units == 1
  expect parse_price("92233720368.54775807").units == Int.max_value()
  expect parse_price(
    each("0.000000001", "92233720368.54775808", "ten", "NaN", "-", "1,000")
  ) fails :bad_price
}

test "a volume is a positive whole number" {
  expect parse_volume("9223372036854775807") == Int.max_value()
  expect parse_volume(each("0", "-1", "1.5", "9223372036854775808")) fails :bad_volume
}

test "a reader may grant credit" {
  expect parse_reader_line("credit 0") == :credit(0)
  expect parse_reader_line("credit 9223372036854775807") == :credit(Int.max_value())
  expect parse_reader_line(each("credit -1", "credit 9223372036854775808")) fails :bad_credit
  expect parse_reader_line(each("", "credit", "credit 1 2", "halt A")) fails :unknown_command
}

test "a reader may subscribe to one symbol on a line, or unsubscribe" {
  expect parse_reader_line("subscribe BRK.B") == :subscribe("BRK.B")
  expect parse_reader_line(" unsubscribe  A ") == :unsubscribe("A")
  verb = each("subscribe", "unsubscribe")
  expect parse_reader_line("{verb} {each("É", "A\x7f", "X".repeat(33))}") fails :bad_symbol
  expect parse_reader_line("{verb}{each("", " A B")}") fails :unknown_command
}

test "a single tick goes out in the form that it came in" (symbol: Symbol, tick: RelayedTick) {
  line = format_messages([Message { symbol, update: :single(tick) }])
  expect line.ends_with("\n")
  expect parse_publisher_line(line.trim_suffix("\n")) == :publish(symbol, tick)
}

test "a new day goes out as an empty snapshot" (symbol: Symbol) {
  expect format_messages([Message { symbol, update: :empty_snapshot }])
    == "snapshot {symbol} volume=0\n"
}

test "a summary leaves out the prices that it doesn't have" {
  range = Range { last: 0, high: 100, low: -0.5 }
  trades = Message { symbol: "A", update: :merged(Summary { volume: 10, trades: range }) }
  quotes = Message { symbol: "B", update: :merged(Summary { bids: range, asks: range }) }
  expect format_messages([trades, quotes]).lines() == [
    "summary A volume=10 last=0 high=100 low=-0.5",
    "summary B volume=0 bid_last=0 bid_high=100 bid_low=-0.5 ask_last=0 ask_high=100 ask_low=-0.5",
  ]
}

test "a snapshot has a summary's fields, and a volume of any size" {
  range = Range { last: 2, high: 3, low: 1 }
  totals = Totals { volume: i128(Int.max_value()) * 3, trades: range }
  expect format_messages([
    Message { symbol: "A", update: :snapshot(Box.of(totals)) },
    Message { symbol: "B", update: Totals {}.snapshot() },
    Message { symbol: "B", update: :unsubscribed },
  ]).lines()
    == [
      "snapshot A volume=27670116110564327421 last=2 high=3 low=1",
      "snapshot B volume=0",
      "unsubscribed B",
    ]
}

test "the longest snapshot fits in 400 bytes" {
  price: Price = -92233720368.54775807
  range = Range { last: price, high: price, low: price }
  totals = Totals { volume: i128.max_value(), trades: range, bids: range, asks: range }
  expect format_messages([
    Message { symbol: "A".repeat(32), update: :snapshot(Box.of(totals)) },
  ]).size <= max_update_size
  expect max_update_size == 400  // README.md gives this number.
}

test "a publisher's goodbye has a count for a timeout or a shutdown, and a reader's never does" {
  expect goodbye_to_publisher(:idle) == "error timed out, accepted 0\n"
  expect goodbye_to_publisher(:draining) == "error shutting down, accepted 0\n"
  expect goodbye_to_publisher(:full) == "error server full\n"
  expect goodbye_to_reader(:idle) == "error timed out\n"
  expect goodbye_to_reader(:draining) == "error shutting down\n"
  expect goodbye_to_reader(:full) == "error server full\n"
  reason = each(EndReason.closed, EndReason.aborted)
  expect goodbye_to_publisher(reason) is none and goodbye_to_reader(reason) is none
}

test "a publisher with accepted ticks is given its count when the server is full" {
  expect ending_for(:full) is some(ending)
    and last_line_with_count(ending, 7) == "error server full, accepted 7\n"
}
