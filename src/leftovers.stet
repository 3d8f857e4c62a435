// The updates that readers left behind when they went. Freeing a million takes long enough to hold
// up the feed, so they wait here, and are freed a few at a time.
import ./backlog { Backlog }
import ./update { Message }

// What one reader left.
pub data Unsent { outbox: Deque<Message>, backlog: Backlog }

pub fn Unsent.size(self) -> Int { @outbox.size + @backlog.size }

pub type Leftovers { by_reader: Deque<Unsent> = Deque() }

pub spec fn Leftovers.size(self) -> Int { @by_reader.items().sum(unsent => unsent.size()) }

pub fn Leftovers.new() -> Leftovers { Leftovers {} }

pub fn Leftovers.is_empty(self) -> Bool {
  claim if result { @size() == 0 }

  @by_reader.is_empty()
}

pub fn Leftovers.add(edit self, take unsent: Unsent) {
  claim @size() == (old self).size() + unsent.size()

  if unsent.size() > 0 { @by_reader.push_back(unsent) }
}

// Frees up to `max_count` updates, and returns how many. They're all one reader's, because its
// tables go with its last update, and those may be large even if few updates are left in them.
pub fn Leftovers.free(edit self, max_count: Size) -> Size {
  claim result <= max_count and @size() == (old self).size() - result

  var unsent = @by_reader.pop_front() else return 0
  count = min(max_count, unsent.size())
  spec size_before = unsent.size()
  for freed in 0..count {
    invariant unsent.size() == size_before - freed

    if unsent.outbox.pop_front() is none { _ = unsent.backlog.take_turn() }
  }

  if unsent.size() > 0 { @by_reader.push_front(unsent) }
  count
}
