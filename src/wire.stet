// The protocol's lines, which README.md describes.
import ./tick { Price, Symbol, Tick, Volume }

pub const max_line_size = 256

pub type PublisherCommand = publish(symbol: Symbol, tick: Tick) | sync

// Why a line can't be read.
pub table BadLine | reason: Str {
  unknown_command | "unknown command"
  bad_symbol      | "bad symbol"
  bad_price       | "bad price"
  bad_volume      | "bad volume"
}

pub fn parse_publisher_line(line: [u8]) -> PublisherCommand fails BadLine {
  match words_of(line) {
    ["quote", symbol, bid, ask] =>
      :publish(parse_symbol(symbol), :quote(parse_price(bid), parse_price(ask)))
    ["trade", symbol, price, volume] =>
      :publish(parse_symbol(symbol), :trade(parse_price(price), parse_volume(volume)))
    ["halt", symbol] => :publish(parse_symbol(symbol), :halt)
    ["resume", symbol] => :publish(parse_symbol(symbol), :resume)
    ["sync"] => :sync
    else => fail BadLine.unknown_command
  }
}

fn words_of(line: [u8]) -> List<Str> {
  text = line.utf8() else fail BadLine.unknown_command
  text.words().list()
}

fn parse_symbol(word: Str) -> Symbol { Symbol.of(word) else fail BadLine.bad_symbol }

fn parse_price(word: Str) -> Price { Price.read(word) else fail BadLine.bad_price }

fn parse_volume(word: Str) -> Volume {
  number = word.parse_digits(10) else fail BadLine.bad_volume
  Volume.of(number) else fail BadLine.bad_volume
}
