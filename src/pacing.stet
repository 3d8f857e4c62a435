// Divides the publishers' ticks into rounds, as src/time_sharing.stet describes.
//
// This only counts the readers, so one can't make a publisher wait by being slow or stuck.
import semaphore { Semaphore }
import tasks
import ./feed { Feed }
import ./tick { Symbol, Tick, UpdatesPerTick }
import ./time_sharing { ticks_per_round, updates_per_round }

pub shared port Pace = Allowance { spend, renew }

// Publishers that found the allowance spent. Without a queue, the same one could get it every time.
pub shared port Waiting = Semaphore

pub type Allowance { ticks: Size = 0, updates: Size = 0 }  // what this round has used

pub fn new_allowance() -> Allowance { Allowance {} }

pub fn new_queue() -> Semaphore { Semaphore.new(1) }

// A tick that can make two updates for a reader counts as two ticks.
fn Allowance.spend(edit self, updates_each: UpdatesPerTick, audience_size: Size) -> Bool {
  if @ticks + updates_each > ticks_per_round or @updates >= updates_per_round { return false }
  @ticks += updates_each
  @updates += updates_each * min(audience_size, updates_per_round)
  true
}

fn Allowance.renew(edit self) { self = Allowance {} }

// Returns when the caller may publish this tick.
pub fn wait_to_publish(symbol: Symbol, tick: Tick) fails tasks.CancelReason {
  claim never uses Feed except [Feed.audience_size]

  if Pace.spend(tick.max_updates(), Feed.audience_size(symbol, tick)) { return }
  semaphore.with_permit(Waiting, () => {
    while not Pace.spend(tick.max_updates(), Feed.audience_size(symbol, tick)) {
      if tasks.sleep(0s) is not :woke { fail tasks.CancelReason.shutdown }
      Pace.renew()
    }
  })
}
