// One reader's credit. An update spends one credit as it enters the outbox, which the reader's
// connection empties. Ticks that can't enter it yet wait in the backlog.
import ./backlog { Backlog }
import ./digest {
  boundaries, digest, digest_is_faithful, digests_stay_equal, symbols_of, total_volume,
  traded_above, traded_below, updates_for,
}
import ./doubling { Doubling }
import ./leftovers { Unsent }
import ./tick { Price, Symbol }
import ./update { Message, Update }

pub type Credit = Int where it >= 0

pub data TooMuchCredit {}

pub type Reader {
  pub readonly credit: Credit = 0,
  outbox: Deque<Message> = Deque(),
  backlog: Backlog = Backlog(),
  doubling: Doubling,
  pub readonly is_socket_full: Bool = false,

  // A reader may grant any credit and then stop reading, so a full outbox also makes ticks wait.
  pub readonly max_outbox_size: Size,

  // The most updates that have waited since it last caught up. Its tables stay that large till
  // then.
  pub readonly peak_lag: Int = 0,

  // The updates since its connection's last spell that had to wait for neither credit nor the
  // socket.
  pub readonly fresh_count: Size = 0,

  pub readonly grants: ProofOnly<List<Int>> = proof_only([]),
  pub readonly offered: ProofOnly<List<Message>> = proof_only([]),
  pub readonly taken: ProofOnly<List<Message>> = proof_only([]),  // all that `take_output` returned
}
  // For each symbol, what was sent and what still waits tell the same story as what was offered.
  claim every symbol: Symbol {
    digest(updates_for(symbol, @taken + @outbox.items()) + @backlog.waiting(symbol))
      == digest(updates_for(symbol, @offered))
  }

  // Each update spends one credit, so a reader never gets more than it asked for.
  claim @taken.size + @outbox.size + @credit == @grants.sum()

  claim @outbox.size <= @max_outbox_size

  // Nothing waits that could be sent.
  claim @backlog.size == 0 or @credit == 0 or @outbox.size == @max_outbox_size

  claim if @lag() == 0 { @peak_lag == 0 } else { @peak_lag >= @lag() }
  claim every method { @lag() == 0 or @peak_lag == max(old @peak_lag, @lag()) }

  // Symbols take turns. The lemma no_symbol_gets_two_turns_while_another_waits follows from this.
  claim every method { keeps_order(old self, self) }

// Every update that has spent a credit, in the order that the reader's connection gets them.
pub spec fn Reader.sent(self) -> [Message] { @taken + @outbox.items() }

pub spec fn Reader.is_waiting(self, symbol: Symbol) -> Bool { @backlog.waiting(symbol).size > 0 }

// The symbols that have been sent, and then those that will be next.
pub spec fn Reader.schedule(self) -> [Symbol] { symbols_of(@sent()) + @backlog.turn_order() }

// Nothing that was sent is taken back, and a place in the schedule is never moved or lost.
pub spec fn keeps_order(before: Reader, after: Reader) -> Bool {
  before.sent().is_prefix_of(after.sent()) and before.schedule().is_prefix_of(after.schedule())
}

pub fn Reader.new(max_outbox_size: Size, doubling: Doubling = Doubling(0)) -> Reader {
  Reader { max_outbox_size, doubling }
}

pub fn Reader.offer(edit self, symbol: Symbol, update: Update) {
  claim @offered == old @offered + [Message { symbol, update }]
  claim @grants == old @grants and @taken == old @taken
  claim (old self).lag() <= @lag() <= (old self).lag() + 1

  // A reader that has credit and keeps reading gets the update as it is, after those before it.
  // For any other, the symbol waits for its turn.
  claim if old @credit > 0 and old @outbox.size < @max_outbox_size {
    @outbox.items() == (old @outbox).items() + [Message { symbol, update }] and @backlog.size == 0
  } else {
    @outbox.items() == (old @outbox).items() and @is_waiting(symbol)
  }

  if @credit > 0 and @outbox.size < @max_outbox_size {
    @credit -= 1
    if @doubling.is_due(@outbox.size) { @outbox.reserve(@outbox.size) }
    @outbox.push_back(Message { symbol, update })
    if not @is_socket_full { @fresh_count += 1 }
  } else {
    @backlog.add(symbol, update, @doubling)
  }

  @peak_lag = max(@peak_lag, @outbox.size + @backlog.size)
  @offered = proof_only(@offered + [Message { symbol, update }])
  proof digests_stay_equal(
    updates_for(symbol, old @offered),
    updates_for(symbol, @taken + (old @outbox).items()),
    (old @backlog).waiting(symbol),
    update,
    if @outbox.size > old @outbox.size { [update] } else { @backlog.waiting(symbol) },
  )
}

pub fn Reader.grant(edit self, credit: Credit) fails TooMuchCredit {
  claim fails == (old @credit + credit > Int.max_value())
  claim if succeeds { @grants == old @grants + [credit] } else { identical(self, old self) }
  claim @offered == old @offered and @taken == old @taken
  claim @lag() == (old self).lag()

  @credit = @credit.checked_add(credit) else fail TooMuchCredit {}
  @grants = proof_only(@grants + [credit])
  release(edit @backlog, edit @outbox, edit @credit, @max_outbox_size)
}

// How many updates are held for this reader.
pub fn Reader.lag(self) -> Int { @outbox.size + @backlog.size }

// Whether updates wait for the reader itself, and not just for its connection's next spell.
pub fn Reader.is_behind(self) -> Bool { @backlog.size > 0 or (@is_socket_full and @has_output()) }

// The most updates that more credit could move to the outbox now.
pub fn Reader.releasable_count(self) -> Size { min(@backlog.size, @max_outbox_size - @outbox.size) }

pub fn Reader.take_fresh_count(edit self) -> Size { replace(edit @fresh_count, 0) }

pub fn Reader.set_socket_full(edit self, is_full: Bool) { @is_socket_full = is_full }

pub fn Reader.output_count(self) -> Size { @outbox.size }

pub fn Reader.has_output(self) -> Bool { not @outbox.is_empty() }

// Removes the oldest updates from the outbox, up to `max_count` of them.
pub fn Reader.take_output(edit self, max_count: Size = Size.largest()) -> List<Message> {
  claim result == (old @outbox).items()[..min(max_count, old @outbox.size)]
  claim @taken == old @taken + result and @lag() == (old self).lag() - result.size
  claim @offered == old @offered and @grants == old @grants

  output = pop_oldest(edit @outbox, max_count)
  @taken = proof_only(@taken + output)
  release(edit @backlog, edit @outbox, edit @credit, @max_outbox_size)
  if @outbox.is_empty() { @outbox = Deque() }  // This gives its memory back.
  if @outbox.is_empty() and @backlog.size == 0 { @peak_lag = 0 }
  output
}

pub fn Reader.into_unsent(take self) -> Unsent {
  claim result.size() == @lag()

  Unsent { outbox: take @outbox, backlog: take @backlog }
}

fn pop_oldest(edit outbox: Deque<Message>, max_count: Size) -> List<Message> {
  claim result + outbox.items() == (old outbox).items()
  claim result.size == min(max_count, old outbox.size)

  var oldest = List<Message>()
  while oldest.size < max_count and outbox.pop_front() is some(message) { oldest.push(message) }

  oldest
}

// Moves updates from the backlog to the outbox, for as long as there's credit and room.
fn release(
  edit backlog: Backlog,
  edit outbox: Deque<Message>,
  edit credit: Credit,
  max_size: Size,
) {
  claim every symbol: Symbol {
    updates_for(symbol, outbox.items()) + backlog.waiting(symbol)
      == updates_for(symbol, (old outbox).items()) + (old backlog).waiting(symbol)
  }

  claim outbox.size + backlog.size == old outbox.size + old backlog.size
  claim outbox.size + credit == old outbox.size + old credit
  claim outbox.size <= max(old outbox.size, max_size)
  claim (old outbox).items().is_prefix_of(outbox.items())
  claim (symbols_of((old outbox).items()) + (old backlog).turn_order()).is_prefix_of(
    symbols_of(outbox.items()) + backlog.turn_order()
  )

  while credit > 0 and outbox.size < max_size {
    invariant (old outbox).items().is_prefix_of(outbox.items())
    invariant (symbols_of((old outbox).items()) + (old backlog).turn_order()).is_prefix_of(
      symbols_of(outbox.items()) + backlog.turn_order()
    )
    invariant every symbol: Symbol {
      updates_for(symbol, outbox.items()) + backlog.waiting(symbol)
        == updates_for(symbol, (old outbox).items()) + (old backlog).waiting(symbol)
    }

    outbox.push_back(backlog.take_turn() else return)
    credit -= 1
  }
}

// The same promise from the reader's side, in terms that don't rely on `digest` being right.
pub proof fn a_reader_that_caught_up_lost_nothing(reader: Reader, symbol: Symbol, level: Price) {
  require reader.lag() == 0

  spec received = updates_for(symbol, reader.taken)
  spec published = updates_for(symbol, reader.offered)
  claim total_volume(received) == total_volume(published)
  claim boundaries(received) == boundaries(published)
  claim traded_above(received, level) == traded_above(published, level)
  claim traded_below(received, level) == traded_below(published, level)

  prove reader.backlog.waiting(symbol).size == 0
  prove digest(received) == digest(published)
  digest_is_faithful(received, level)
  digest_is_faithful(published, level)
}

// `history` is a reader after each of any run of calls, and `quiet` is waiting at its start. Of the
// updates that are sent from then on, take any number that come before `quiet`'s.
pub proof fn no_symbol_gets_two_turns_while_another_waits(
  history: [Reader],
  quiet: Symbol,
  busy: Symbol,
  count: Int,
) {
  require history.size > 0, history[0].is_waiting(quiet)
  require every i in 1..history.size { keeps_order(history[i - 1], history[i]) }
  require 0 <= count <= history[history.size - 1].sent().size - history[0].sent().size

  spec start = history[0].sent().size
  spec turns = symbols_of(history[history.size - 1].sent())[start..start + count]
  claim if not turns.has(quiet) { turns.count_of(busy) <= 1 }

  // So its turn does come, within one credit for each symbol that was waiting.
  claim if count >= history[0].backlog.turn_order().size { turns.has(quiet) }

  order_is_kept_throughout(history)
  spec order = history[0].backlog.turn_order()
  prove order.count_of(quiet) == 1 and order.count_of(busy) <= 1
  prove if count >= order.size { turns[..order.size] == order } else { turns == order[..count] }
}

proof fn order_is_kept_throughout(history: [Reader]) {
  require history.size > 0
  require every i in 1..history.size { keeps_order(history[i - 1], history[i]) }
  claim keeps_order(history[0], history[history.size - 1])

  if history.size > 1 { order_is_kept_throughout(history[..history.size - 1]) }
}
