// Publishers and readers share one core. If every publisher ran in turn, enough of them could fill
// an outbox, or the server's memory, before the readers' connections had a chance to run. So all
// publishers share one allowance, which is renewed once the other connections have run.
//
// This only counts the readers, so one can't make a publisher wait by being slow or stuck.
import semaphore { Semaphore }
import tasks
import ./feed { Feed }
import ./tick { Symbol, Tick, UpdatesPerTick }

// A tenth of an outbox, since a connection may need to run more than once to empty it.
pub const ticks_per_round = 2000

// A tick makes an update for each reader that wants it, so with over ten of those a round has fewer
// ticks.
pub const updates_per_round = 20_000

pub shared port Pace = Allowance { spend, renew }

// Publishers that found the allowance spent. Without a line, the same one could get it every time.
pub shared port Waiting = Semaphore

pub type Allowance { ticks: Size = 0, updates: Size = 0 }  // what this round has used

pub fn new_allowance() -> Allowance { Allowance {} }

pub fn new_line() -> Semaphore { Semaphore.new(1) }

// A tick that can make two updates for a reader counts as two ticks.
fn Allowance.spend(edit self, updates_each: UpdatesPerTick, audience_size: Size) -> Bool {
  if @ticks + updates_each > ticks_per_round or @updates >= updates_per_round { return false }
  @ticks += updates_each
  @updates += updates_each * min(audience_size, updates_per_round)
  true
}

fn Allowance.renew(edit self) { self = Allowance {} }

// Returns when the caller may publish this tick.
pub fn wait_for_turn(symbol: Symbol, tick: Tick) fails tasks.CancelReason {
  claim never uses Feed except [Feed.audience_size]

  if Pace.spend(tick.max_updates(), Feed.audience_size(symbol, tick)) { return }
  semaphore.with_permit(Waiting, () => {
    while not Pace.spend(tick.max_updates(), Feed.audience_size(symbol, tick)) {
      if tasks.sleep(0s) is not :woke { fail tasks.CancelReason.shutdown }
      Pace.renew()
    }
  })
}
