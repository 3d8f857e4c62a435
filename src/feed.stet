// The state that all connections share. It hands each tick to every reader, and never waits.
import tasks
import ./reader { Credit, Reader, TooMuchCredit }
import ./tick { Symbol, Tick }
import ./update { Message }

const max_outbox_size = 20_000

// Every tick edits every reader, so the state is edited in place. In shared_state, each tick would
// copy them all.
pub shared port Feed = State { publish, join, leave, grant, has_output, take_output }

pub type ReaderId = Int

pub type State { readers: Map<ReaderId, Reader> = Map(), next_id: ReaderId = 0 }

pub fn new() -> State { State {} }

const output_added = tasks.Notify.new()

// Is woken when `has_output` becomes true for this reader.
pub fn output_signal(id: ReaderId) -> tasks.Notify { output_added.derive(id) }

fn State.publish(edit self, symbol: Symbol, tick: Tick) {
  for id, edit reader in @readers {
    had_output = reader.has_output()
    reader.offer(symbol, tick)
    if reader.has_output() and not had_output { output_signal(id).wake_all() }
  }
}

fn State.join(edit self) -> ReaderId {
  id = @next_id
  @next_id += 1
  @readers[id] = Reader(max_outbox_size)
  id
}

fn State.leave(edit self, id: ReaderId) { @readers.swap_remove(id) }

fn State.grant(edit self, id: ReaderId, credit: Credit) fails TooMuchCredit {
  @readers[id].grant(credit)
}

fn State.has_output(self, id: ReaderId) -> Bool { @readers[id].has_output() }

fn State.take_output(edit self, id: ReaderId) -> List<Message> { @readers[id].take_output() }
