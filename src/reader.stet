// One reader's credit. An update spends one credit as it enters the outbox, which the reader's
// connection empties. Ticks that can't enter it yet wait in the backlog.
import ./backlog { Backlog }
import ./tick { Symbol, Tick }
import ./update { Message }

pub type Credit = Int where it >= 0

pub data TooMuchCredit {}

pub type Reader {
  credit: Credit = 0,
  outbox: List<Message> = [],
  backlog: Backlog = Backlog(),

  // A reader may grant any credit and then stop reading, so a full outbox also makes ticks wait.
  max_outbox_size: Size,

  grants: ProofOnly<List<Int>> = proof_only([]),
  taken: ProofOnly<List<Message>> = proof_only([]),  // all that `take_output` has returned
}
  // Each update spends one credit, so a reader never gets more than it asked for.
  claim @taken.size + @outbox.size + @credit == @grants.sum()

  claim @outbox.size <= @max_outbox_size

  // Nothing waits that could be sent.
  claim @backlog.size == 0 or @credit == 0 or @outbox.size == @max_outbox_size

pub fn Reader.new(max_outbox_size: Size) -> Reader { Reader { max_outbox_size } }

pub fn Reader.offer(edit self, symbol: Symbol, tick: Tick) {
  // A reader that has credit and keeps reading gets the tick as it is, after those before it.
  claim if old @credit > 0 and old @outbox.size < @max_outbox_size {
    @outbox == old @outbox + [Message { symbol, update: :single(tick) }] and @backlog.size == 0
  }

  if @credit > 0 and @outbox.size < @max_outbox_size {
    @credit -= 1
    @outbox.push(Message { symbol, update: :single(tick) })
  } else {
    @backlog.add(symbol, tick)
  }
}

pub fn Reader.grant(edit self, credit: Credit) fails TooMuchCredit {
  claim fails == (old @credit + credit > Int.max_value())
  claim if succeeds { @grants == old @grants + [credit] }

  @credit = @credit.checked_add(credit) else fail TooMuchCredit {}
  @grants = proof_only(@grants + [credit])
  release(edit @backlog, edit @outbox, edit @credit, @max_outbox_size)
}

// How many updates are held for this reader.
pub fn Reader.lag(self) -> Int { @outbox.size + @backlog.size }

pub fn Reader.has_output(self) -> Bool { not @outbox.is_empty() }

pub fn Reader.take_output(edit self) -> List<Message> {
  claim result == old @outbox and @taken == old @taken + result

  output = replace(edit @outbox, [])
  @taken = proof_only(@taken + output)
  release(edit @backlog, edit @outbox, edit @credit, @max_outbox_size)
  output
}

// Moves updates from the backlog to the outbox, for as long as there's credit and room.
fn release(edit backlog: Backlog, edit outbox: List<Message>, edit credit: Credit, max_size: Size) {
  while credit > 0 and outbox.size < max_size {
    outbox.push(backlog.take_turn() else return)
    credit -= 1
  }
}
