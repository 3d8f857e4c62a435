// One reader's credit. An update spends one credit as it enters the outbox, which the reader's
// connection empties. Ticks that can't enter it yet wait in the backlog.
import ./backlog { Backlog }
import ./tick { Symbol, Tick }
import ./update { Message }

pub type Credit = Int where it >= 0

pub data TooMuchCredit {}

pub type Reader {
  credit: Credit = 0,
  outbox: List<Message> = [],
  backlog: Backlog = Backlog(),

  // A reader may grant any credit and then stop reading, so a full outbox also makes ticks wait.
  max_outbox_size: Size,
}

pub fn Reader.new(max_outbox_size: Size) -> Reader { Reader { max_outbox_size } }

pub fn Reader.offer(edit self, symbol: Symbol, tick: Tick) {
  if @room() > 0 {
    @credit -= 1
    @outbox.push(Message { symbol, update: :single(tick) })
  } else {
    @backlog.add(symbol, tick)
  }
}

pub fn Reader.grant(edit self, credit: Credit) fails TooMuchCredit {
  @credit = @credit.checked_add(credit) else fail TooMuchCredit {}
  @credit -= release(edit @backlog, edit @outbox, @room())
}

// How many updates are held for this reader.
pub fn Reader.lag(self) -> Int { @outbox.size + @backlog.size }

pub fn Reader.has_output(self) -> Bool { not @outbox.is_empty() }

pub fn Reader.take_output(edit self) -> List<Message> {
  output = replace(edit @outbox, [])
  @credit -= release(edit @backlog, edit @outbox, @room())
  output
}

// How many more updates may enter the outbox.
fn Reader.room(self) -> Int { min(@credit, @max_outbox_size - @outbox.size) }

// Moves up to `limit` updates from the backlog to the outbox, and returns how many it moved.
fn release(edit backlog: Backlog, edit outbox: List<Message>, limit: Int) -> Int {
  var moved = 0
  while moved < limit {
    outbox.push(backlog.take_turn() else break)
    moved += 1
  }

  moved
}
