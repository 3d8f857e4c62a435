// The updates that wait for one reader's credit. Each symbol has a lane of its own, in which its
// ticks merge, and the symbols take turns to send one update each.
import ./tick { Symbol, Tick }
import ./update { Message, Update, merge }

// A symbol's waiting updates. Only the newest can still merge, and it's usually the only one.
data Lane { earlier: Deque<Update> = Deque(), newest: Update }

pub type Backlog {
  lanes: Map<Symbol, Lane> = Map(),
  turns: Deque<Symbol> = Deque(),
  pub readonly size: Size = 0,  // how many updates are waiting, in all lanes
}

pub fn Backlog.new() -> Backlog { Backlog {} }

pub fn Backlog.add(edit self, symbol: Symbol, tick: Tick) {
  edit lane = @lanes.get(symbol) else {
    @lanes[symbol] = Lane { newest: :single(tick) }
    @turns.push_back(symbol)
    @size += 1
    return
  }

  if merge(lane.newest, tick) is some(merged) {
    lane.newest = merged
  } else {
    lane.earlier.push_back(lane.newest)
    lane.newest = :single(tick)
    @size += 1
  }
}

// Removes the oldest update of the symbol whose turn it is.
pub fn Backlog.take_turn(edit self) -> Message? {
  symbol = try @turns.pop_front()
  @size -= 1
  if @lanes[symbol].earlier.pop_front() is some(update) {
    @turns.push_back(symbol)
    return Message { symbol, update }
  }

  update = @lanes[symbol].newest
  @lanes.swap_remove(symbol)
  if @turns.is_empty() { self = Backlog {} }  // A reader that has caught up gives its memory back.
  Message { symbol, update }
}
