// Publishers and readers share one core. If every publisher ran in turn, enough of them could fill
// an outbox before its connection had a chance to empty it. So all publishers share one allowance
// of ticks, which is renewed once the other connections have run.
//
// This never looks at a reader, so a slow or stuck one can't make a publisher wait.
import semaphore { Semaphore }
import tasks
import ./feed { Feed }

// A tenth of an outbox, since a connection may need to run more than once to empty it.
const ticks_per_round = 2000

pub shared port Pace = Allowance { spend, renew }

// Publishers that found the allowance spent. Without a line, the same one could get it every time.
pub shared port Waiting = Semaphore

pub type Allowance { left: Size = ticks_per_round }

pub fn new_allowance() -> Allowance { Allowance {} }

pub fn new_line() -> Semaphore { Semaphore.new(1) }

fn Allowance.spend(edit self) -> Bool {
  if @left == 0 { return false }
  @left -= 1
  true
}

fn Allowance.renew(edit self) { @left = ticks_per_round }

// Returns when the caller may publish one tick.
pub fn wait_for_turn() fails tasks.CancelReason {
  claim never uses Feed

  if Pace.spend() { return }
  semaphore.with_permit(Waiting, () => {
    while not Pace.spend() {
      if tasks.sleep(0s) is not :woke { fail tasks.CancelReason.shutdown }
      Pace.renew()
    }
  })
}
