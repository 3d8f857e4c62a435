// When memory is short, it's the slowest readers who give way, and never the publisher.
import tasks
import server/config
import ./feed { Feed }

// A little over what one update takes in an outbox or a backlog.
const bytes_per_update = 256

// Frees what departed readers left, and lets every connection run between the steps.
pub fn free_leftovers_in_background() {
  while feed.reader_left.wait_until(() => Feed.has_leftovers()) and tasks.sleep(0s) is :woke {
    _ = Feed.free_some_leftovers(Size.largest())
  }
}

// One tick can make several stalled readers' tables double. There has to be room for that, and not
// only for the tick.
pub fn make_room_for_tick() {
  claim before Feed.drop_slowest() { last has_room_for returned false }

  // Nobody is dropped for memory that a departed reader has yet to give back.
  claim before Feed.drop_slowest() {
    last Feed.has_leftovers returned false
      and after Feed.drop_slowest() returned _ { Feed.has_leftovers called }
      and after Feed.free_some_leftovers(_) returned _ { has_room_for called }
  }

  // A tick adds one update at most for each reader, so it can go ahead once it has freed more than
  // that. A large shortage is then made up over many ticks, and not in one long pause.
  var freed = 0
  while not has_room_for(Feed.total_lag()) and freed <= Feed.reader_count() {
    if Feed.is_closed() { return }  // The tick will be refused.
    if not Feed.has_leftovers() and not Feed.drop_slowest() { return }
    freed += Feed.free_some_leftovers(Size.largest())
  }
}

// Returns false if there's no room, even after departed readers have given theirs back.
pub fn make_room_for_reader() -> Bool {
  // It frees as much as its halts will take, or readers that keep rejoining would fill the memory.
  var owed = Feed.halted_count()
  while owed > 0 and Feed.has_leftovers() and tasks.yield_now() {
    owed -= Feed.free_some_leftovers(owed)
  }

  while not has_room_for_reader() {
    if not Feed.has_leftovers() or Feed.is_closed() or tasks.sleep(10ms) is not :woke {
      return false
    }
  }

  true
}

fn has_room_for_reader() -> Bool {
  // The room has to cover the halts that the reader will start with, as well as all that waits.
  claim if result { config.has_memory_for_growth returned true }
  claim before config.has_memory_for_growth(bytes) {
    last Feed.total_lag returned lag
      and last Feed.halted_count returned halts
      and bytes >= (lag + halts) * bytes_per_update
  }

  has_room_for(Feed.total_lag() + Feed.halted_count())
}

fn has_room_for(updates: Int) -> Bool {
  updates.checked_mul(bytes_per_update) is some(bytes) and config.has_memory_for_growth(bytes)
}
