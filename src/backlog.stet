// The updates that wait for one reader's credit. Each symbol has a lane of its own, in which its
// ticks merge, and the symbols take turns to send one update each.
import ./tick { Symbol, Tick }
import ./update { Message, Update, merge }

pub type Backlog {
  lanes: Map<Symbol, Deque<Update>> = Map(),
  turns: Deque<Symbol> = Deque(),
  pub readonly size: Size = 0,  // how many updates are waiting, in all lanes
}

pub fn Backlog.new() -> Backlog { Backlog {} }

pub fn Backlog.add(edit self, symbol: Symbol, tick: Tick) {
  edit lane = @lanes.get_or_insert(symbol, Deque())
  if lane.is_empty() {
    @turns.push_back(symbol)
  } else if merge(lane[lane.size - 1], tick) is some(merged) {
    lane[lane.size - 1] = merged
    return
  }

  lane.push_back(:single(tick))
  @size += 1
}

// Removes the oldest update of the symbol whose turn it is.
pub fn Backlog.take_turn(edit self) -> Message? {
  symbol = try @turns.pop_front()
  edit lane = @lanes[symbol]
  update = lane.pop_front() else panic("a symbol that has a turn has an update")
  if lane.is_empty() { @lanes.swap_remove(symbol) } else { @turns.push_back(symbol) }
  @size -= 1
  Message { symbol, update }
}
