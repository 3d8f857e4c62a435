// When memory is short, it's the slowest readers who give way, and never the publisher.
import server/config
import ./feed { Feed }

// A little over what one update takes in an outbox or a backlog.
const bytes_per_update = 256

// One tick can make several stalled readers' tables double. There has to be room for that, and not
// only for the tick.
pub fn make_room_for_tick() {
  claim before Feed.drop_slowest() { last has_room_for returned false }

  while not has_room_for(Feed.total_lag()) {
    if not Feed.drop_slowest() { return }
  }
}

pub fn has_room_for_reader() -> Bool {
  // The room has to cover the halts that the reader will start with, as well as all that waits.
  claim if result { config.has_memory_for_growth returned true }
  claim before config.has_memory_for_growth(bytes) {
    last Feed.total_lag returned lag
      and last Feed.halted_count returned halts
      and bytes >= (lag + halts) * bytes_per_update
  }

  has_room_for(Feed.total_lag() + Feed.halted_count())
}

fn has_room_for(updates: Int) -> Bool {
  updates.checked_mul(bytes_per_update) is some(bytes) and config.has_memory_for_growth(bytes)
}
