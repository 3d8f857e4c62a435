import ./tick { Tick }

with Feed = feed.new()

// Each of these readers has 9,000 updates waiting, which take three steps to free.
fn stall_readers(count: Size) -> List<ReaderId> {
  readers = List.filled_by(count, _ => Feed.join(:every_symbol))
  for _ in 0..9000 { Feed.publish("A", :halt) }
  readers
}

test "other tasks run between the steps that free departed readers" {
  for id in stall_readers(3) { Feed.leave(id) }
  var runs = 0
  tasks.cancel_when(() => {
    while Feed.has_leftovers() and tasks.sleep(0s) is :woke { runs += 1 }
  }, free_leftovers_in_background)

  expect runs >= 3 * 3
}

test "in a shortage, a tick frees one step, and drops nobody until the departed are freed" {
  readers = stall_readers(4)
  for id in readers[..2] { Feed.leave(id) }
  runtime.simulate_memory_shortage(true)
  counts = List.filled_by(10, _ => {
    drop_readers_for_updates()
    Feed.reader_count()
  })

  expect counts == [2, 2, 2, 2, 2, 2, 1, 1, 1, 0]
}

test "in a shortage, a tick frees more updates than it adds" {
  for _ in 0..100 { _ = Feed.join(:every_symbol) }
  for _ in 0..3 { Feed.publish("A", :halt) }
  runtime.simulate_memory_shortage(true)
  drop_readers_for_updates()
  Feed.publish("A", :halt)
  expect Feed.total_lag() < 300 and not Feed.has_leftovers()
}

test "in a shortage, a halted symbol's new day frees more than it adds" {
  Feed.publish("A", :halt)
  for _ in 0..100 { Feed.subscribe(Feed.join(:subscribed), "A") }
  for _ in 0..8 { Feed.publish("A", :halt) }
  runtime.simulate_memory_shortage(true)
  drop_readers_for_updates(Tick.new_day.max_updates())
  Feed.publish("A", :new_day)

  // Each reader had ten updates and one subscription.
  expect Feed.total_lag() + Feed.reader_count() < 1100 and not Feed.has_leftovers()
}

test "a new reader waits for a departed one's memory, and is refused only if that isn't enough" {
  is_enough = each(false, true)
  for id in stall_readers(1) { Feed.leave(id) }
  runtime.simulate_memory_shortage(true)
  (has_room, _) = tasks.all(
    () => wait_or_refuse_reader(:every_symbol) succeeds,
    () => {
      _ = tasks.sleep(1s)
      while Feed.has_leftovers() { _ = Feed.free_some_leftovers(Size.largest()) }
      runtime.simulate_memory_shortage(not is_enough)
    },
  )

  expect has_room == is_enough
}

test "readers that keep rejoining don't pile up the halts that they leave behind" {
  for i in 0..5000 { Feed.publish("S{i}", :halt) }
  Feed.leave(Feed.join(:every_symbol))
  expect Feed.has_leftovers()
  expect wait_or_refuse_reader(:every_symbol) succeeds
  expect not Feed.has_leftovers()
}

test "nobody is dropped to make room for a tick that a shutdown will refuse" {
  _ = stall_readers(1)
  runtime.simulate_memory_shortage(true)
  Feed.close()
  drop_readers_for_updates()
  expect Feed.reader_count() == 1
}

type Newcomer = symbol | subscription | subscriber

test "nothing new is refused until the readers that are behind have been dropped and freed" {
  _ = stall_readers(2)
  fast = Feed.join(:subscribed)
  Feed.grant(fast, 10)
  Feed.subscribe(fast, "A")
  runtime.simulate_memory_shortage(true)
  match each(Newcomer.all) {
    :symbol => expect drop_readers_or_refuse(:symbol("B")) fails NoRoom {}
    :subscription => expect drop_readers_or_refuse(:subscription(fast, "B")) fails NoRoom {}
    :subscriber => expect wait_or_refuse_reader(:subscribed, is_subscribing: true) fails NoRoom {}
  }

  expect not Feed.has_leftovers() and Feed.reader_count() == 1
  expect Feed.take_output(fast, max_count: 10).size == 2
}

test "no more readers are dropped than it takes to make room" {
  _ = stall_readers(3)
  expect drop_readers_until(() => Feed.reader_count() < 3 and not Feed.has_leftovers())
  expect Feed.reader_count() == 2
}

test "a known symbol or a subscription that adds nothing needs no room, and drops nobody" {
  stalled = stall_readers(1)[0]
  subscriber = Feed.join(:subscribed)
  Feed.subscribe(subscriber, "B")
  runtime.simulate_memory_shortage(true)
  expect drop_readers_or_refuse(:symbol("A")) succeeds
  expect drop_readers_or_refuse(:subscription(subscriber, "B")) succeeds
  expect drop_readers_or_refuse(:subscription(stalled, "C")) succeeds
  Feed.close()
  expect drop_readers_or_refuse(:symbol("C")) succeeds
  expect drop_readers_or_refuse(:subscription(subscriber, "C")) succeeds
  expect Feed.reader_count() == 2
}
