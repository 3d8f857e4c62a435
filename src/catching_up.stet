// Serves the readers that are catching up in batches, as src/time_sharing.stet describes.
import tasks
import ./time_sharing { outbox_size, pauses_for_a_crowd, updates_per_batch }

// Updates are added to a reader by a grant, or as it joins amid halts, and are then sent. If the
// two shared a queue, a crowd's outboxes would all be filled before any was emptied.
pub type Work = adding | sending

// Bookings of each size have queues of their own, so a small one never waits for those much larger.
const size_limits = [64, 256, 1024, 4096]

data Queue { work: Work, size_class: Size }

fn queue_for(work: Work, updates: Size) -> Queue {
  Queue { work, size_class: size_limits.count(limit => limit < updates) }
}

pub shared port Batches = Schedule { book, current, is_idle, is_crowded, end_batch }

pub type Batch = Int

pub type Schedule {
  batch: Batch = 0,
  booked: Map<Queue, Size> = Map(),  // each queue's updates, from the start of this batch
}

pub fn new_schedule() -> Schedule { Schedule {} }

const work_booked = tasks.Notify.new()
const batch_ended = tasks.Notify.new()

// Returns the batch in which the caller may handle that many updates.
fn Schedule.book(edit self, work: Work, updates: Size) -> Batch {
  edit booked = @booked.get_or_insert(queue_for(work, updates), 0)
  due = @batch.checked_add(booked / updates_per_batch) else panic("this takes 2^63 batches")
  booked = Size.of(booked + updates) else panic("a connection has one booking at a time")
  work_booked.wake_all()
  due
}

fn Schedule.current(self) -> Batch { @batch }

fn Schedule.is_idle(self) -> Bool { @booked.is_empty() }

// One reader's grant books at most a whole outbox.
fn Schedule.is_crowded(self) -> Bool { @booked.any((_, booked) => booked > outbox_size) }

fn Schedule.end_batch(edit self) {
  @batch += 1
  for _, edit booked in @booked { booked = max(booked - updates_per_batch, 0) }
  @booked.retain((_, booked) => booked > 0)
  batch_ended.wake_all()
}

// The readers wait for this task, and don't sleep themselves. Tasks that sleep after much work seem
// to be resumed one at a time, which left a busy publisher waiting behind the whole crowd.
pub fn end_batches_in_background() {
  while work_booked.wait_until(() => not Batches.is_idle()) {
    pauses = if Batches.is_crowded() { pauses_for_a_crowd } else { 1 }
    for _ in 0..pauses {
      if tasks.sleep(0s) is not :woke { return }
    }

    Batches.end_batch()
  }
}

pub fn wait_for_next_batch() {
  _ = Batches.book(:sending, 0)  // A batch in which nothing is booked doesn't end.
  _ = batch_ended.wait()
}

// Returns when the caller may add that many updates to a reader, or has been canceled.
pub fn wait_to_add(updates: Size) {
  if updates == 0 { return }
  due = Batches.book(:adding, updates)
  _ = batch_ended.wait_until(() => Batches.current() >= due)
}

// A place in a queue for sending. Its connection goes on sending fresh updates while it waits.
pub type Booking { booked: (Batch, Size)? = none }

pub fn Booking.new() -> Booking { Booking {} }

// Books a place if it has none, and returns how many updates may be sent now.
pub fn Booking.collect(edit self, wanted: Int) -> Size {
  if @booked is none and wanted > 0 {
    updates = min(wanted, updates_per_batch)
    @booked = (Batches.book(:sending, updates), updates)
  }

  (due, updates) = @booked else return 0
  if Batches.current() < due { return 0 }
  @booked = none
  updates
}
