// Who ran, in order. A publisher is its number, and the reader is none.
shared port Runs = RunLog { add, all }

type RunLog { runs: List<Int?> = [] }

fn RunLog.add(edit self, who: Int?) { @runs.push(who) }

fn RunLog.all(self) -> List<Int?> { @runs }

with Pace = new_allowance(), Waiting = new_queue(), Runs = RunLog {}, Feed = feed.new()

fn publish_at_once(publisher_count: Size, ticks_each: Size, tick: Tick = :trade(1, 1)) {
  tasks.each_index(publisher_count, publisher => {
    for _ in 0..ticks_each {
      wait_to_publish("A", tick)
      Runs.add(publisher)
    }
  })
}

test "a reader runs after every 2,000 ticks, however many publishers there are" {
  publisher_count = each(1, 2, 50, 500)
  tasks.cancel_when(
    () => publish_at_once(publisher_count, 5000 / publisher_count),
    () => {
      while tasks.sleep(0s) is :woke { Runs.add(none) }
    },
  )

  bursts = Runs.all().split_where(who => who is none).map(burst => burst.size)
  expect bursts.sum() == 5000
  expect bursts.max() == 2000
}

test "a busy publisher can't keep the others waiting" {
  publish_at_once(3, 10_000)

  // The first one spends the allowance that it finds, and then each has a round of its own.
  for publisher in 0..3 {
    expect Runs.all()[2000..8000].count(who => who == publisher) == 2000
  }
}

test "subscribers to other symbols don't shorten a publisher's round" {
  for _ in 0..500 { Feed.subscribe(Feed.join(:subscribed), "B") }
  publish_at_once(2, 2000)
  expect Runs.all()[..2000].all(who => who == 0)
}

test "readers of every symbol don't shorten a round of new days" {
  for _ in 0..500 { _ = Feed.join(:every_symbol) }
  publish_at_once(2, 1000, :new_day)
  expect Runs.all()[..1000].all(who => who == 0)
}

test "a round of a halted symbol's new days brings no more updates than one of trades" {
  (reader_count, updates_in_a_round) = each((1, 2000), (100, 20_000))
  Feed.publish("A", :halt)
  for _ in 0..reader_count { Feed.subscribe(Feed.join(:subscribed), "A") }
  lag_before = Feed.total_lag()
  (_, lag_after_a_round) = tasks.all(
    () => {
      for _ in 0..updates_in_a_round / reader_count {
        wait_to_publish("A", :new_day)
        Feed.publish("A", :new_day)
      }
    },
    () => {
      while Feed.total_lag() == lag_before and tasks.sleep(0s) is :woke {}
      Feed.total_lag()
    },
  )

  expect lag_after_a_round - lag_before == updates_in_a_round
}

// Otherwise the updates of readers that are keeping up could pass for a shortage of memory.
test "about 20,000 updates at most wait for readers to run, however many readers there are" {
  (publisher_count, reader_count) = (each(1, 50), each(1, 10, 11, 333))
  scope = each(feed.Scope.all)
  readers = List.filled_by(reader_count, _ => Feed.join(scope))
  for id in readers {
    Feed.grant(id, 1_000_000)
    if scope is :subscribed {
      Feed.subscribe(id, "A")
      _ = Feed.take_output(id, max_count: 1)
    }
  }

  peaks = tasks.cancel_when(
    () => tasks.map_index(publisher_count, _ => {
      var peak = 0
      for _ in 0..2500 / publisher_count {
        wait_to_publish("A", :trade(1, 1))
        Feed.publish("A", :trade(1, 1))
        peak = max(peak, Feed.total_lag())
      }

      peak
    }),
    () => tasks.each_index(reader_count, i => keep_up(readers[i])),
  )

  expect (peaks.max() else 0) < 20_000 + reader_count
}

// Empties a reader's outbox whenever it's woken, as its connection does.
fn keep_up(id: feed.ReaderId) {
  while feed.output_signal(id).wait_until(() => Feed.has_output(id)) {
    _ = Feed.take_output(id, max_count: 20_000) catch _ { panic("no reader is dropped") }
  }
}
