// The state that all connections share. It hands each tick to every reader, and never waits.
import tasks
import ./reader { Credit, Reader, TooMuchCredit }
import ./tick { Symbol, Tick }
import ./update { Message }

pub data Limits {
  outbox: Size = 20_000,   // updates on their way to one reader, before its ticks start to merge
  halted: Size = 100_000,  // symbols that are halted at once
}

// Every tick edits every reader, so the state is edited in place. In shared_state, each tick would
// copy them all.
pub shared port Feed = State { publish, join, leave, grant, has_output, take_output }

pub type ReaderId = Int

pub data TooManyHalts {}

pub type State {
  limits: Limits,
  readers: Map<ReaderId, Reader> = Map(),
  next_id: ReaderId = 0,
  halted: Set<Symbol> = Set(),
}

pub fn new(limits: Limits = Limits {}) -> State { State { limits } }

const output_added = tasks.Notify.new()

// Is woken when `has_output` becomes true for this reader.
pub fn output_signal(id: ReaderId) -> tasks.Notify { output_added.derive(id) }

fn State.publish(edit self, symbol: Symbol, tick: Tick) fails TooManyHalts {
  match tick {
    :halt if @halted.size >= @limits.halted and not @halted.has(symbol) => fail TooManyHalts {}
    :halt => @halted.add(symbol)
    :resume => @halted.swap_remove(symbol)
    :quote(_, _) | :trade(_, _) => {}
  }

  for id, edit reader in @readers {
    had_output = reader.has_output()
    reader.offer(symbol, tick)
    if reader.has_output() and not had_output { output_signal(id).wake_all() }
  }
}

// A new reader starts with the halts that are in force, so that it doesn't take them for a lull.
fn State.join(edit self) -> ReaderId {
  var reader = Reader(@limits.outbox)
  for symbol in @halted { reader.offer(symbol, :halt) }

  id = @next_id
  @next_id += 1
  @readers[id] = reader
  id
}

fn State.leave(edit self, id: ReaderId) { @readers.swap_remove(id) }

fn State.grant(edit self, id: ReaderId, credit: Credit) fails TooMuchCredit {
  @readers[id].grant(credit)
}

fn State.has_output(self, id: ReaderId) -> Bool { @readers[id].has_output() }

fn State.take_output(edit self, id: ReaderId) -> List<Message> { @readers[id].take_output() }
