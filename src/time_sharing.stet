// How all the connections share one core, and the sizes that have to fit together for that. A task
// runs until it gives way, so each kind of work comes in pieces, with everyone else served between.
//
// - Publishers work in *rounds* (src/pacing.stet). They all share one allowance of ticks, which is
//   renewed once the other connections have run. So the ticks can't fill an outbox, or the memory,
//   before the readers' connections have had a chance to send them.
// - A reader's connection writes in *spells* (src/sending.stet). A spell can send more than the
//   rounds since the last one brought, so a reader that keeps up stays caught up. The rounds
//   already limit that work, so its *fresh* updates, which waited for neither credit nor the
//   socket, go out at once.
// - Readers that catch up are served in *batches* (src/catching_up.stet). Any number of them may
//   grant credit or start to read at the same moment, so each books its updates in a queue, and a
//   batch takes a limited number from each queue.
//
// None of this changes the order of a reader's updates, in which its symbols take *turns*
// (src/backlog.stet).

// How many updates may be on their way to one reader, before its ticks start to merge.
pub const outbox_size = 20_000

// A connection may need more than one spell to empty its outbox.
pub const ticks_per_round = outbox_size / 10

// A tick makes an update for each reader that wants it, so with over ten of those a round has fewer
// ticks.
pub const updates_per_round = 10 * ticks_per_round

// A spell has to send more than the two rounds that may come before the next. A round of the
// longest ticks comes to 166 KB.
pub const max_bytes_per_spell = 512 << 10

// The rest of a spell fits this many of the longest snapshots. If a reader could change more of its
// subscriptions before the next spell, it could fill its outbox just by subscribing.
pub const max_changes_per_spell = 200

// One read of a reader's socket has to bring in more credit than a round can spend, even at a line
// for each tick.
pub const max_read_size = 32 << 10

// This is about as much work as a round, so a crowd leaves a busy publisher its share of the time.
pub const updates_per_batch = 10_000

// The listener only lets a publisher run for a millisecond at a time, and a crowd's batch takes
// about this many. The pauses cost next to nothing if nobody else is busy.
pub const pauses_for_a_crowd = 8
