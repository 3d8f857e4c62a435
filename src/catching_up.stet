// The publishers' turns limit the work of serving readers that keep up. Nothing limits how many
// others catch up at once, so they book turns in rounds, and all connections run between two
// rounds.
import tasks

// About as much work as a round of ticks, so a crowd leaves a busy publisher its share of the time.
const updates_per_round = 10_000

// The listener only lets a publisher run for a millisecond at a time, and a crowd's round takes
// about this many. The pauses cost next to nothing if nobody else is busy.
const pauses_for_a_crowd = 8

// If these shared a line, a crowd's outboxes would all be filled before any was emptied.
pub type Work = queueing | sending

// Turns of each size have lines of their own, so a short one never waits for those much longer.
const size_limits = [64, 256, 1024, 4096]

data Line { work: Work, size_class: Size }

fn line_for(work: Work, updates: Size) -> Line {
  Line { work, size_class: size_limits.count(limit => limit < updates) }
}

pub shared port Rounds = Schedule { book, current, is_idle, is_crowded, end_round }

pub type Round = Int

pub type Schedule {
  round: Round = 0,
  booked: Map<Line, Size> = Map(),  // each line's updates, from the start of this round
}

pub fn new_schedule() -> Schedule { Schedule {} }

const turn_booked = tasks.Notify.new()
const round_ended = tasks.Notify.new()

// Returns the round in which the caller may handle that many updates.
fn Schedule.book(edit self, work: Work, updates: Size) -> Round {
  edit booked = @booked.get_or_insert(line_for(work, updates), 0)
  due = @round.checked_add(booked / updates_per_round) else panic("this takes 2^63 rounds")
  booked = Size.of(booked + updates) else panic("a connection books one turn at a time")
  turn_booked.wake_all()
  due
}

fn Schedule.current(self) -> Round { @round }

fn Schedule.is_idle(self) -> Bool { @booked.is_empty() }

// One reader alone books at most a whole outbox.
fn Schedule.is_crowded(self) -> Bool { @booked.any((_, booked) => booked > 2 * updates_per_round) }

fn Schedule.end_round(edit self) {
  @round += 1
  for _, edit booked in @booked { booked = max(booked - updates_per_round, 0) }
  @booked.retain((_, booked) => booked > 0)
  round_ended.wake_all()
}

// The readers wait for this task, and don't sleep themselves. Tasks that sleep after much work seem
// to be resumed one at a time, which left a busy publisher waiting behind the whole crowd.
pub fn end_rounds_in_background() {
  while turn_booked.wait_until(() => not Rounds.is_idle()) {
    pauses = if Rounds.is_crowded() { pauses_for_a_crowd } else { 1 }
    for _ in 0..pauses {
      if tasks.sleep(0s) is not :woke { return }
    }

    Rounds.end_round()
  }
}

pub fn wait_for_next_round() {
  _ = Rounds.book(:sending, 0)  // A round in which nothing is booked doesn't end.
  _ = round_ended.wait()
}

// Returns when the caller may queue that many updates for a reader, or has been canceled.
pub fn wait_for_turn(updates: Size) {
  if updates == 0 { return }
  due = Rounds.book(:queueing, updates)
  _ = round_ended.wait_until(() => Rounds.current() >= due)
}

// A turn to send, for a connection that goes on sending fresh updates while it waits.
pub type Booking { turn: (Round, Size)? = none }

pub fn Booking.new() -> Booking { Booking {} }

// Books a turn if there isn't one, and returns how many updates may be sent now.
pub fn Booking.collect(edit self, wanted: Int) -> Size {
  if @turn is none and wanted > 0 {
    updates = min(wanted, updates_per_round)
    @turn = (Rounds.book(:sending, updates), updates)
  }

  (due, updates) = @turn else return 0
  if Rounds.current() < due { return 0 }
  @turn = none
  updates
}
