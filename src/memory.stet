// When memory is short, it's the readers that are behind who give way, slowest first. Only after
// that is a new symbol or a subscription refused.
import runtime
import tasks
import server/config
import ./feed { Feed, ReaderId, Scope }
import ./tick { Symbol, UpdatesPerTick }
import ./time_sharing

// A little over what one update takes in an outbox or a backlog.
const bytes_per_update = 256

// Frees what departed readers left, and lets every connection run between the steps.
pub fn free_leftovers_in_background() {
  while feed.reader_left.wait_until(() => Feed.has_leftovers()) and tasks.sleep(0s) is :woke {
    _ = Feed.free_some_leftovers(Size.largest())
  }
}

// One tick can make several stalled readers' tables double. There has to be room for that, and not
// only for the tick.
pub fn make_room_for_tick(updates_each: UpdatesPerTick = 1) {
  claim before Feed.drop_slowest() { last has_room_for returned false }

  // Nobody is dropped for memory that a departed reader has yet to give back.
  claim before Feed.drop_slowest() {
    last Feed.has_leftovers returned false
      and after Feed.drop_slowest() returned _ { Feed.has_leftovers called }
      and after Feed.free_some_leftovers(_) returned _ { has_room_for called }
  }

  // A tick can go ahead once it has freed more than it could add. A large shortage is then
  // made up over many ticks, and not in one long pause.
  var freed = 0
  while not has_room_for(Feed.total_lag()) and freed <= updates_each * Feed.reader_count() {
    if Feed.is_closed() { return }  // The tick will be refused.
    if not Feed.has_leftovers() and not Feed.drop_slowest() { return }
    freed += Feed.free_some_leftovers(Size.largest())
  }
}

// Returns false if there's no room, even after departed readers have given theirs back.
pub fn make_room_for_reader(scope: Scope) -> Bool {
  // It frees as much as its halts will take, or readers that keep rejoining would fill the memory.
  var owed = first_updates(scope)
  while owed > 0 and Feed.has_leftovers() and tasks.yield_now() {
    owed -= Feed.free_some_leftovers(owed)
  }

  while not has_room_for_reader(scope) {
    if not Feed.has_leftovers() or Feed.is_closed() or tasks.sleep(10ms) is not :woke {
      return false
    }
  }

  true
}

pub fn first_updates(scope: Scope) -> Size {
  if scope is :every_symbol { Feed.halted_count() } else { 0 }
}

fn has_room_for_reader(scope: Scope) -> Bool {
  // The room has to cover the halts that the reader will start with, as well as all that waits.
  claim if result { config.has_memory_for_growth returned true }
  claim before config.has_memory_for_growth(bytes) {
    last Feed.total_lag returned lag
      and bytes >= lag * bytes_per_update
      and (scope is :subscribed
        or (last Feed.halted_count returned halts and bytes >= (lag + halts) * bytes_per_update))
  }

  // And the reader mustn't take what those that keep up will need for the next burst.
  claim before config.has_memory_for_growth(bytes) {
    last bytes_for_a_burst returned spare and bytes >= spare
  }

  first_updates(scope).checked_mul(bytes_per_update) is some(bytes)
    and has_room_to_keep(bytes, bytes_for_a_burst())
}

fn has_room_for(updates: Int) -> Bool {
  updates.checked_mul(bytes_per_update) is some(bytes) and config.has_memory_for_growth(bytes)
}

// Returns false if the symbol is new, and there's no room for it. Symbols are never forgotten, so
// they stop early enough to leave room for some subscriptions.
pub fn make_room_for_symbol(symbol: Symbol) -> Bool {
  claim result
    or (last Feed.has_leftovers returned false and last Feed.is_any_behind returned false)
  claim result or last has_room_to_keep returned false
  claim before Feed.drop_slowest() {
    last has_room_to_keep returned false
      and last Feed.has_leftovers returned false
      and last Feed.is_any_behind returned true
  }

  make_room(() => {
    bytes = Feed.bytes_to_add_symbol(symbol) else return true
    has_room_to_keep(bytes, bytes_for_a_burst() * 5 / 4)
  })
}

// Returns false if the subscription is new, and there's no room for it.
pub fn make_room_for_subscription(id: ReaderId, symbol: Symbol) -> Bool {
  claim result
    or (last Feed.has_leftovers returned false and last Feed.is_any_behind returned false)
  claim result or last has_room_to_keep returned false
  claim before Feed.drop_slowest() {
    last has_room_to_keep returned false
      and last Feed.has_leftovers returned false
      and last Feed.is_any_behind returned true
  }

  make_room(() => {
    bytes = Feed.bytes_to_subscribe(id, symbol) else return true
    has_room_to_keep(bytes, bytes_for_a_burst())
  })
}

// Refusing a reader whose first line subscribes would refuse that subscription too.
pub fn make_room_for_subscriber() {
  claim before Feed.drop_slowest() {
    last has_room_for_reader returned false
      and last Feed.has_leftovers returned false
      and last Feed.is_any_behind returned true
  }

  _ = make_room(() => Feed.is_closed() or has_room_for_reader(:subscribed))
}

// Drops the readers that are behind, slowest first, until there's room. Returns false if that isn't
// enough. Other tasks run meanwhile, so what's needed may change.
fn make_room(has_room: fn() -> Bool) -> Bool {
  while not has_room() {
    if not Feed.has_leftovers() {
      if not Feed.is_any_behind() { return false }
      _ = Feed.drop_slowest()
    }

    _ = Feed.free_some_leftovers(Size.largest())
    _ = tasks.yield_now()  // A task is only canceled once it has no more need of room.
  }

  true
}

// Dropping slow readers can't win back what symbols, subscriptions and other readers keep. So those
// leave some memory spare, for the bursts of the readers that keep up.
fn has_room_to_keep(bytes: Int, spare: Int) -> Bool {
  total = max(i128(Feed.total_lag()) * bytes_per_update, spare) + bytes
  Int.of(total) is some(needed) and config.has_memory_for_growth(needed)
}

// This covers a round's updates and their room to double, unless the server is very small.
fn bytes_for_a_burst() -> Int {
  bytes = 2 * time_sharing.updates_per_round * bytes_per_update
  if runtime.read(:memory_limit) is some(limit) { min(bytes, limit / 8) } else { bytes }
}
