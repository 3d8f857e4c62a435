// The updates that wait for one reader's credit. Each symbol has a lane of its own, in which its
// ticks merge, and the symbols take turns to send one update each.
import ./digest { has_gained }
import ./doubling { Doubling }
import ./tick { Symbol }
import ./update { Message, Update, merge }

// A symbol's waiting updates. Only the newest can still merge, and it's usually the only one.
data Lane { earlier: Deque<Update> = Deque(), newest: Update }

pub type Backlog {
  lanes: Map<Symbol, Lane> = Map(),
  turns: Deque<Symbol> = Deque(),
  pub readonly size: Size = 0,  // how many updates are waiting, in all lanes
}
  // Each symbol that has updates waiting is in the order of turns exactly once.
  claim every symbol: Symbol {
    @turns.items().count_of(symbol) == if @lanes.has(symbol) { 1 } else { 0 }
  }
  claim @turns.size == @lanes.size
  claim @size == @lanes.values().sum(lane => lane.earlier.size + 1)

// A symbol's updates, oldest first.
pub spec fn Backlog.waiting(self, symbol: Symbol) -> [Update] {
  lane = @lanes.get(symbol) else return []
  lane.earlier.items() + [lane.newest]
}

// The symbols that have updates waiting, in the order of their turns.
pub spec fn Backlog.turn_order(self) -> [Symbol] { @turns.items() }

pub fn Backlog.new() -> Backlog { Backlog {} }

pub fn Backlog.add(edit self, symbol: Symbol, update: Update, doubling: Doubling = Doubling(0)) {
  claim has_gained((old self).waiting(symbol), update, @waiting(symbol))
  claim every other: Symbol {
    other == symbol or @waiting(other) == (old self).waiting(other)
  }

  // However many ticks a symbol has, it can't move ahead of another, or push one back.
  claim @turn_order()
    == if (old self).waiting(symbol).size == 0 {
      (old self).turn_order() + [symbol]
    } else {
      (old self).turn_order()
    }

  edit lane = @lanes.get(symbol) else {
    if doubling.is_due(@lanes.size) {
      @lanes.reserve(@lanes.size)
      @turns.reserve(@turns.size)
    }

    @lanes[symbol] = Lane { newest: update }
    @turns.push_back(symbol)
    @size += 1
    return
  }

  if update is :single(tick) and merge(lane.newest, tick) is some(merged) {
    lane.newest = merged
  } else {
    if doubling.is_due(lane.earlier.size) { lane.earlier.reserve(lane.earlier.size) }
    lane.earlier.push_back(lane.newest)
    lane.newest = update
    @size += 1
  }
}

// Removes the oldest update of the symbol whose turn it is.
pub fn Backlog.take_turn(edit self) -> Message? {
  claim (result is none) == (old @size == 0)
  claim @size == if result is none { 0 } else { old @size - 1 }
  claim every each: Symbol {
    (old self).waiting(each)
      == if result is some(sent) and sent.symbol == each {
        [sent.update] + @waiting(each)
      } else {
        @waiting(each)
      }
  }

  // The first symbol is served, all the others move up, and it can only rejoin behind them.
  claim if result is some(sent) {
    (old self).turn_order().first() == sent.symbol
      and @turn_order()
        == (old self).turn_order()[1..]
          + if @waiting(sent.symbol).size > 0 { [sent.symbol] } else { [] }
  }

  symbol = try @turns.pop_front()
  @size -= 1
  if @lanes[symbol].earlier.pop_front() is some(update) {
    @turns.push_back(symbol)
    return Message { symbol, update }
  }

  update = @lanes[symbol].newest
  @lanes.swap_remove(symbol)
  if @turns.is_empty() { self = Backlog {} }  // A reader that has caught up gives its memory back.
  Message { symbol, update }
}
