with Batches = new_schedule()

type Updates = Int where 1 <= it <= 20_000

test "a batch holds a limited amount of work, and each queue is served in order" (
  bookings: List<(Work, Updates)>,
) {
  var schedule = new_schedule(), done = Map<(Queue, Batch), Int>(), latest = Map<Queue, Batch>()
  for (work, updates) in bookings {
    (queue, due) = (queue_for(work, updates), schedule.book(work, updates))
    expect due >= (latest.get(queue) else 0)
    expect (done.get((queue, due)) else 0) < updates_per_batch
    latest[queue] = due
    done.get_or_insert((queue, due), 0) += updates
  }
}

test "a small booking doesn't wait for a crowd's large ones" {
  work = each(Work.all)
  for _ in 0..500 { _ = Batches.book(work, 20_000) }
  for updates in [2, 100, 1000, 4096] { expect Batches.book(work, updates) == 0 }
  expect Batches.book(work, 20_000) == 1000
}

test "bookings that fill a batch each come in a batch of their own" {
  batches = tasks.cancel_when(
    () => tasks.map_index(50, _ => {
      wait_to_add(updates_per_batch)
      Batches.current()
    }),
    end_batches_in_background,
  )

  expect Set.of(batches).size == 50
}

test "a booking keeps its place in its queue, and is only good once" {
  _ = Batches.book(:sending, 2 * updates_per_batch)
  var booking = Booking()
  collected = List.filled_by(3, _ => {
    updates = booking.collect(15_000)
    Batches.end_batch()
    updates
  })

  expect collected == [0, 0, updates_per_batch] and booking.collect(0) == 0
  expect Batches.is_idle()
}

test "the others run several times in each of a crowd's batches, and once in a lone reader's" {
  (readers, runs_each) = each((1, 1), (100, pauses_for_a_crowd))
  for _ in 0..readers { _ = Batches.book(:adding, 20_000) }
  var runs = 0
  tasks.cancel_when(() => {
    while Batches.current() < 2 and tasks.sleep(0s) is :woke { runs += 1 }
  }, end_batches_in_background)

  expect 2 * runs_each <= runs <= 2 * runs_each + 1
}
