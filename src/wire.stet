// The protocol's lines, which README.md describes.
import ./reader { Credit }
import ./tick { Price, Symbol, Tick, Volume }
import ./update { Message, Range }

pub const max_line_size = 256
pub const max_silence = 60s  // in the middle of a line

pub type PublisherCommand = publish(symbol: Symbol, tick: Tick) | sync

pub type ReaderCommand = credit(Credit) | subscribe(Symbol) | unsubscribe(Symbol)

// Why a line can't be read.
pub table BadLine | reason: Str {
  unknown_command | "unknown command"
  bad_symbol      | "bad symbol"
  bad_price       | "bad price"
  bad_volume      | "bad volume"
  bad_credit      | "bad credit"
}

pub fn parse_publisher_line(line: [u8]) -> PublisherCommand fails BadLine {
  match words_of(line) {
    ["quote", symbol, bid, ask] =>
      :publish(parse_symbol(symbol), :quote(parse_price(bid), parse_price(ask)))
    ["trade", symbol, price, volume] =>
      :publish(parse_symbol(symbol), :trade(parse_price(price), parse_volume(volume)))
    ["halt", symbol] => :publish(parse_symbol(symbol), :halt)
    ["resume", symbol] => :publish(parse_symbol(symbol), :resume)
    ["newday", symbol] => :publish(parse_symbol(symbol), :new_day)
    ["sync"] => :sync
    else => fail BadLine.unknown_command
  }
}

pub fn parse_reader_line(line: [u8]) -> ReaderCommand fails BadLine {
  match words_of(line) {
    ["credit", credit] => :credit(parse_credit(credit))
    ["subscribe", symbol] => :subscribe(parse_symbol(symbol))
    ["unsubscribe", symbol] => :unsubscribe(parse_symbol(symbol))
    else => fail BadLine.unknown_command
  }
}

fn words_of(line: [u8]) -> List<Str> {
  text = line.utf8() else fail BadLine.unknown_command
  text.words().list()
}

fn parse_symbol(word: Str) -> Symbol { Symbol.of(word) else fail BadLine.bad_symbol }

fn parse_price(word: Str) -> Price { Price.read(word) else fail BadLine.bad_price }

fn parse_volume(word: Str) -> Volume {
  number = word.parse_digits(10) else fail BadLine.bad_volume
  Volume.of(number) else fail BadLine.bad_volume
}

fn parse_credit(word: Str) -> Credit {
  number = word.parse_digits(10) else fail BadLine.bad_credit
  Credit.of(number) else fail BadLine.bad_credit
}

// Returns a line for each message.
pub fn format_messages(messages: [Message]) -> Text {
  var out = ""
  for message in messages {
    symbol = message.symbol
    match message.update {
      :single(:quote(bid, ask)) => out.add("quote {symbol} {price_text(bid)} {price_text(ask)}\n")
      :single(:trade(price, volume)) => out.add("trade {symbol} {price_text(price)} {volume}\n")
      :single(:halt) => out.add("halt {symbol}\n")
      :single(:resume) => out.add("resume {symbol}\n")
      :single(:new_day) => out.add("snapshot {symbol} volume=0\n")
      :merged(summary) => {
        out.add("summary {symbol} volume={summary.volume}")
        end_with_ranges(edit out, summary.trades, summary.bids, summary.asks)
      }
      :snapshot(totals) => {
        out.add("snapshot {symbol} volume={totals.volume}")
        end_with_ranges(edit out, totals.trades, totals.bids, totals.asks)
      }
      :unsubscribed => out.add("unsubscribed {symbol}\n")
    }
  }

  out
}

fn end_with_ranges(edit out: Text, trades: Range?, bids: Range?, asks: Range?) {
  if trades is some(range) { add_range(edit out, "", range) }
  if bids is some(range) { add_range(edit out, "bid_", range) }
  if asks is some(range) { add_range(edit out, "ask_", range) }
  out.add("\n")
}

fn add_range(edit out: Text, prefix: Str, range: Range) {
  out.add(" {prefix}last={price_text(range.last)}")
  out.add(" {prefix}high={price_text(range.high)}")
  out.add(" {prefix}low={price_text(range.low)}")
}

fn price_text(price: Price) -> Text { price.text().without_trailing_zeros() }
