with Rounds = new_schedule()

type Updates = Int where 1 <= it <= 20_000

test "a round holds a limited amount of work, and each line is served in order" (
  turns: List<(Work, Updates)>,
) {
  var schedule = new_schedule(), done = Map<(Line, Round), Int>(), latest = Map<Line, Round>()
  for (work, updates) in turns {
    (line, due) = (line_for(work, updates), schedule.book(work, updates))
    expect due >= (latest.get(line) else 0)
    expect (done.get((line, due)) else 0) < updates_per_round
    latest[line] = due
    done.get_or_insert((line, due), 0) += updates
  }
}

test "a short turn doesn't wait for a crowd's long ones" {
  work = each(Work.all)
  for _ in 0..500 { _ = Rounds.book(work, 20_000) }
  for updates in [2, 100, 1000, 4096] { expect Rounds.book(work, updates) == 0 }
  expect Rounds.book(work, 20_000) == 1000
}

test "turns that fill a round each come in a round of their own" {
  rounds = tasks.cancel_when(
    () => tasks.map_index(50, _ => {
      wait_for_turn(updates_per_round)
      Rounds.current()
    }),
    end_rounds_in_background,
  )

  expect Set.of(rounds).size == 50
}

test "a booking keeps its place in line, and is only good once" {
  _ = Rounds.book(:sending, 2 * updates_per_round)
  var booking = Booking()
  collected = List.filled_by(3, _ => {
    updates = booking.collect(15_000)
    Rounds.end_round()
    updates
  })

  expect collected == [0, 0, updates_per_round] and booking.collect(0) == 0
  expect Rounds.is_idle()
}

test "the others run several times in each of a crowd's rounds, and once in a lone reader's" {
  (readers, runs_each) = each((1, 1), (100, pauses_for_a_crowd))
  for _ in 0..readers { _ = Rounds.book(:queueing, 20_000) }
  var runs = 0
  tasks.cancel_when(() => {
    while Rounds.current() < 2 and tasks.sleep(0s) is :woke { runs += 1 }
  }, end_rounds_in_background)

  expect 2 * runs_each <= runs <= 2 * runs_each + 1
}
