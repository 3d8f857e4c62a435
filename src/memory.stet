// When memory is short, it's the readers that are behind who give way, slowest first. Whatever adds
// to the feed first calls one of these:
//
// - `drop_readers_for_updates`, before a tick or an `unsubscribe`. It never waits or refuses.
// - `drop_readers_or_refuse`, before a tick or a `subscribe` that may add a symbol or subscription.
//   Other tasks run while it drops readers.
// - `wait_or_refuse_reader`, before a reader joins. It only drops others for one that's
//   subscribing.
//
// The functions with `fit` in their names only look.
import runtime
import tasks
import server/config
import ./feed { Feed, ReaderId, Scope }
import ./tick { Symbol, UpdatesPerTick }
import ./time_sharing

// A little over what one update takes in an outbox or a backlog.
const bytes_per_update = 256

pub data NoRoom {}

// Something that the feed keeps, if it doesn't have it already.
pub type Addition = symbol(read Symbol) | subscription(ReaderId, read Symbol)

// Frees what departed readers left, and lets every connection run between the steps.
pub fn free_leftovers_in_background() {
  while feed.reader_left.wait_until(() => Feed.has_leftovers()) and tasks.sleep(0s) is :woke {
    _ = Feed.free_some_leftovers(Size.largest())
  }
}

// Makes room to give each reader that many updates. One more can make several stalled readers'
// tables double, so there has to be room for that, and not only for the updates themselves.
pub fn drop_readers_for_updates(updates_each: UpdatesPerTick = 1) {
  claim before Feed.drop_slowest() { last updates_fit returned false }

  // Nobody is dropped for memory that a departed reader has yet to give back.
  claim before Feed.drop_slowest() {
    last Feed.has_leftovers returned false
      and after Feed.drop_slowest() returned _ { Feed.has_leftovers called }
      and after Feed.free_some_leftovers(_) returned _ { updates_fit called }
  }

  // The caller can go ahead once it has freed more than it could add. A large shortage is then
  // made up over many ticks, and not in one long pause.
  var freed = 0
  while not updates_fit(Feed.total_lag()) and freed <= updates_each * Feed.reader_count() {
    if Feed.is_closed() { return }  // No update will be added.
    if not Feed.has_leftovers() and not Feed.drop_slowest() { return }
    freed += Feed.free_some_leftovers(Size.largest())
  }
}

// An addition that would change nothing needs no room, and is never refused here. This and its loop
// are inline because every tick calls them.
pub inline fn drop_readers_or_refuse(addition: Addition) fails NoRoom {
  claim if fails {
    last Feed.has_leftovers returned false and last Feed.is_any_behind returned false
  }

  claim if fails { last fits_with_spare returned false }
  claim before Feed.drop_slowest() {
    last fits_with_spare returned false
      and last Feed.has_leftovers returned false
      and last Feed.is_any_behind returned true
  }

  if not drop_readers_until(() => addition.fits()) { fail NoRoom {} }
}

// Waits for departed readers to give their memory back, and fails if that isn't enough.
pub fn wait_or_refuse_reader(scope: Scope, is_subscribing: Bool = false) fails NoRoom {
  claim before Feed.drop_slowest() {
    is_subscribing
      and last reader_fits returned false
      and last Feed.has_leftovers returned false
      and last Feed.is_any_behind returned true
  }

  // Refusing this reader would refuse its subscription too, so those that are behind go first.
  if is_subscribing {
    _ = drop_readers_until(() => Feed.is_closed() or reader_fits(scope))
  }

  // It frees as much as its halts will take, or readers that keep rejoining would fill the memory.
  var owed = first_updates(scope)
  while owed > 0 and Feed.has_leftovers() and tasks.yield_now() {
    owed -= Feed.free_some_leftovers(owed)
  }

  while not reader_fits(scope) {
    if not Feed.has_leftovers() or Feed.is_closed() or tasks.sleep(10ms) is not :woke {
      fail NoRoom {}
    }
  }
}

// How many updates a new reader starts with.
pub fn first_updates(scope: Scope) -> Size {
  if scope is :every_symbol { Feed.halted_count() } else { 0 }
}

// Drops the readers that are behind, slowest first, until there's room. Returns false if that isn't
// enough. Other tasks run meanwhile, so what's needed may change.
inline fn drop_readers_until(has_room: fn() -> Bool) -> Bool {
  while not has_room() {
    if not Feed.has_leftovers() {
      if not Feed.is_any_behind() { return false }
      _ = Feed.drop_slowest()
    }

    _ = Feed.free_some_leftovers(Size.largest())
    _ = tasks.yield_now()  // A task is only canceled once it has no more need of room.
  }

  true
}

fn updates_fit(updates: Int) -> Bool {
  updates.checked_mul(bytes_per_update) is some(bytes) and config.has_memory_for_growth(bytes)
}

fn Addition.fits(self) -> Bool {
  match self {
    :symbol(symbol) => {
      bytes = Feed.bytes_to_add_symbol(symbol) else return true
      fits_with_spare(bytes, spare_beyond_symbols())
    }
    :subscription(id, symbol) => {
      bytes = Feed.bytes_to_subscribe(id, symbol) else return true
      fits_with_spare(bytes, bytes_for_a_burst())
    }
  }
}

fn reader_fits(scope: Scope) -> Bool {
  // The room has to cover the halts that the reader will start with, as well as all that waits.
  claim if result { config.has_memory_for_growth returned true }
  claim before config.has_memory_for_growth(bytes) {
    last Feed.total_lag returned lag
      and bytes >= lag * bytes_per_update
      and (scope is :subscribed
        or (last Feed.halted_count returned halts and bytes >= (lag + halts) * bytes_per_update))
  }

  // And the reader mustn't take what those that keep up will need for the next burst.
  claim before config.has_memory_for_growth(bytes) {
    last bytes_for_a_burst returned spare and bytes >= spare
  }

  first_updates(scope).checked_mul(bytes_per_update) is some(bytes)
    and fits_with_spare(bytes, bytes_for_a_burst())
}

// Dropping slow readers can't win back what symbols, subscriptions and other readers keep. So those
// leave some memory spare, for the bursts of the readers that keep up.
fn fits_with_spare(bytes: Int, spare: Int) -> Bool {
  total = max(i128(Feed.total_lag()) * bytes_per_update, spare) + bytes
  Int.of(total) is some(needed) and config.has_memory_for_growth(needed)
}

// This covers a round's updates and their room to double, unless the server is very small.
fn bytes_for_a_burst() -> Int {
  bytes = 2 * time_sharing.updates_per_round * bytes_per_update
  if runtime.read(:memory_limit) is some(limit) { min(bytes, limit / 8) } else { bytes }
}

// Symbols are never forgotten. If they left only a burst spare, a server that was full of them
// could refuse every reader and subscription for good, so they leave a quarter more for those.
// Leaving much more would stop 1,990,000 symbols from fitting in 512 MB, which
// slow/most_symbols.stet checks.
fn spare_beyond_symbols() -> Int { bytes_for_a_burst() * 5 / 4 }
