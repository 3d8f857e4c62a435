// The protocol's lines, which README.md describes.
import server/listener { EndReason }
import ./reader { Credit }
import ./tick { Price, Symbol, Tick, Volume }
import ./update { Message, Range }

pub const max_line_size = 256    // that a client sends
pub const max_update_size = 400  // the longest line that a reader is sent, with its ending
pub const max_silence = 60s      // in the middle of a line

pub type PublisherCommand = publish(symbol: Symbol, tick: Tick) | sync

pub type ReaderCommand = credit(Credit) | subscribe(Symbol) | unsubscribe(Symbol)

// Why a line can't be read.
pub table BadLine | reason: Str {
  unknown_command | "unknown command"
  bad_symbol      | "bad symbol"
  bad_price       | "bad price"
  bad_volume      | "bad volume"
  bad_credit      | "bad credit"
}

// Why the server is closing a connection, as the client's last line gives it.
pub type Ending =
  | bad_line(BadLine)
  | line_too_long
  | timed_out
  | server_full
  | shutting_down
  | too_many_symbols
  | too_many_halts
  | too_much_credit
  | too_many_subscriptions
  | gets_every_symbol
  | too_far_behind
  | updates_lost

pub fn parse_publisher_line(line: [u8]) -> PublisherCommand fails BadLine {
  match words_of(line) {
    ["quote", symbol, bid, ask] =>
      :publish(parse_symbol(symbol), :quote(parse_price(bid), parse_price(ask)))
    ["trade", symbol, price, volume] =>
      :publish(parse_symbol(symbol), :trade(parse_price(price), parse_volume(volume)))
    ["halt", symbol] => :publish(parse_symbol(symbol), :halt)
    ["resume", symbol] => :publish(parse_symbol(symbol), :resume)
    ["newday", symbol] => :publish(parse_symbol(symbol), :new_day)
    ["sync"] => :sync
    else => fail BadLine.unknown_command
  }
}

pub fn parse_reader_line(line: [u8]) -> ReaderCommand fails BadLine {
  match words_of(line) {
    ["credit", credit] => :credit(parse_credit(credit))
    ["subscribe", symbol] => :subscribe(parse_symbol(symbol))
    ["unsubscribe", symbol] => :unsubscribe(parse_symbol(symbol))
    else => fail BadLine.unknown_command
  }
}

fn words_of(line: [u8]) -> List<Str> {
  text = line.utf8() else fail BadLine.unknown_command
  text.words().list()
}

fn parse_symbol(word: Str) -> Symbol { Symbol.of(word) else fail BadLine.bad_symbol }

fn parse_price(word: Str) -> Price { Price.read(word) else fail BadLine.bad_price }

fn parse_volume(word: Str) -> Volume {
  number = word.parse_digits(10) else fail BadLine.bad_volume
  Volume.of(number) else fail BadLine.bad_volume
}

fn parse_credit(word: Str) -> Credit {
  number = word.parse_digits(10) else fail BadLine.bad_credit
  Credit.of(number) else fail BadLine.bad_credit
}

pub const ready_line = "ready\n"

pub fn accepted_line(accepted: Int) -> Text { "accepted {accepted}\n" }

pub fn last_line(ending: Ending) -> Text { "error {ending.reason()}\n" }

// The count tells a publisher where to start again.
pub fn last_line_with_count(ending: Ending, accepted: Int) -> Text {
  "error {ending.reason()}, accepted {accepted}\n"
}

fn Ending.reason(self) -> Str {
  match self {
    :bad_line(bad) => bad.reason
    :line_too_long => "line too long"
    :timed_out => "timed out"
    :server_full => "server full"
    :shutting_down => "shutting down"
    :too_many_symbols => "too many symbols"
    :too_many_halts => "too many halted symbols"
    :too_much_credit => "too much credit"
    :too_many_subscriptions => "too many subscriptions"
    :gets_every_symbol => "already gets every symbol"
    :too_far_behind => "too far behind"
    :updates_lost => "shutting down, updates lost"
  }
}

// A goodbye is the last line of a connection that the listener ends. It's none if the client has
// gone, or may be partway through a line.
pub fn goodbye_to_reader(reason: EndReason) -> Text? { last_line(try ending_for(reason)) }

// A publisher is only left to a goodbye if none of its ticks was accepted.
pub fn goodbye_to_publisher(reason: EndReason) -> Text? {
  ending = try ending_for(reason)
  if reason is :idle | :draining { last_line_with_count(ending, 0) } else { last_line(ending) }
}

pub table ending_for(reason: EndReason) -> Ending? {
  :full                              => :server_full
  :too_long                          => :line_too_long
  :idle                              => :timed_out
  :draining                          => :shutting_down
  :stopped(_) or :closed or :aborted => none
}

// Returns a line for each message.
pub fn format_messages(messages: [Message]) -> Text {
  var out = ""
  for message in messages {
    symbol = message.symbol
    match message.update {
      :single(:quote(bid, ask)) => out.add("quote {symbol} {price_text(bid)} {price_text(ask)}\n")
      :single(:trade(price, volume)) => out.add("trade {symbol} {price_text(price)} {volume}\n")
      :single(:halt) => out.add("halt {symbol}\n")
      :single(:resume) => out.add("resume {symbol}\n")
      :single(:new_day) => panic("a RelayedTick is never a new day")
      :merged(summary) => {
        out.add("summary {symbol} volume={summary.volume}")
        end_with_ranges(edit out, summary.trades, summary.bids, summary.asks)
      }
      :empty_snapshot => out.add("snapshot {symbol} volume=0\n")
      :snapshot(totals) => {
        out.add("snapshot {symbol} volume={totals.volume}")
        end_with_ranges(edit out, totals.trades, totals.bids, totals.asks)
      }
      :unsubscribed => out.add("unsubscribed {symbol}\n")
    }
  }

  out
}

fn end_with_ranges(edit out: Text, trades: Range?, bids: Range?, asks: Range?) {
  if trades is some(range) { add_range(edit out, "", range) }
  if bids is some(range) { add_range(edit out, "bid_", range) }
  if asks is some(range) { add_range(edit out, "ask_", range) }
  out.add("\n")
}

fn add_range(edit out: Text, prefix: Str, range: Range) {
  out.add(" {prefix}last={price_text(range.last)}")
  out.add(" {prefix}high={price_text(range.high)}")
  out.add(" {prefix}low={price_text(range.low)}")
}

fn price_text(price: Price) -> Text { price.text().without_trailing_zeros() }
