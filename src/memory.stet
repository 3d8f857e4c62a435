// When memory is short, it's the slowest readers who give way, and never the publisher.
import server/config
import ./feed { Feed }

// A little over what one update takes in an outbox or a backlog.
const bytes_per_update = 256

// Stalled readers hold the same updates, so one tick can make all of their tables double at once.
// There has to be room for that, and not only for the tick.
pub fn make_room_for_tick() {
  while not config.has_memory_for_growth(Feed.total_lag() * bytes_per_update) {
    if not Feed.drop_slowest() { return }
  }
}

pub fn has_room_for_reader() -> Bool {
  config.has_memory_for_growth((Feed.total_lag() + Feed.halted_count()) * bytes_per_update)
}
