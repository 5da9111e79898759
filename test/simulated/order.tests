import helperlock { Lock, Locks, OutOfOrder, Position, Regions, Task, Worker, guard, regions }
import sim
import tasks
import ./counter { Counter, Journal, first, journal, second }
import ./jobs { Job, run, total_of }

with Regions = regions<Job>()

with Locks = guard([Counter {}, Counter {}]), Locks = guard([Journal {}])

test "locks nest by rising rank, and then by rising index" {
  lines = run(1, worker => worker.hold(first, (outer, _) => {
    outer.hold(second, (inner, _) => inner.brief(journal, "in order"))
  }))

  expect lines == [["in order"]]
}

test "a lower rank is refused, whatever its index" {
  expect run(
    1,
    worker => worker.hold(journal, (holder, _) => holder.brief(second, 1)),
  ) fails OutOfOrder {
    held: Position { rank: 2, index: 0 },
    wanted: Position { rank: 1, index: 1 },
  }

  expect total_of(second) == 0
}

test "a lock that the thread already holds is refused" {
  expect run(1, worker => worker.hold(first, (holder, _) => holder.brief(first, 1))) fails _
  expect run(
    1,
    worker => worker.hold(first, (holder, _) => holder.hold(first, (_, _) => 0)),
  ) fails _
}

test "a release brings back the limit from before, even after a failure" {
  _ = run(1, worker => worker.hold(first, (outer, _) => {
    expect outer.hold(journal, (inner, _) => inner.brief(second, 1)) fails _
    expect outer.hold(journal, (_, _) => 0) succeeds
    expect outer.brief(first, 1) fails _
    outer.brief(second, 1)
  }))
}

test "the refusal comes at once, though another thread has the lock" {
  sim.set_max_delay(0ms)
  start = Clock.monotonic()
  ends = run(2, worker => {
    if worker.number == 0 {
      _ = worker.hold(first, (_, _) => tasks.sleep(1m))
    } else {
      _ = tasks.sleep(1s)
      expect worker.hold(second, (holder, _) => holder.brief(first, 1)) fails _
      expect worker.hold(second, (holder, _) => holder.hold(first, (_, _) => 0)) fails _
    }

    Clock.monotonic() - start
  })

  expect ends == [1m, 1s]
}

test "threads that take two locks in opposite orders don't deadlock" {
  are_done = simulate(only: [], () => run(2, worker => {
    (outer, inner) = if worker.number == 0 { (first, second) } else { (second, first) }
    worker.hold(outer, (holder, _) => holder.hold(inner, (_, _) => true)) catch _ { false }
  }))

  expect are_done == [true, false]
}

test "a refusal names both locks" {
  refusal = OutOfOrder { held: journal.position(), wanted: second.position() }
  expect "{refusal}" == "can't take lock 1 of rank 1 while lock 0 of rank 2 is held"
}

// Tries each way to take a lock, from inside a shared hold of the second. The first comes before
// that, and the journal after it.
data Probe {}

data Answers { worker: Int, granted: List<Bool>, time: Duration }

Probe is Task {
  Output = Answers

  fn run(take self, edit worker: Worker<Probe>) -> Answers {
    _ = tasks.sleep(1s)
    start = Clock.monotonic()
    granted = [
      worker.hold_shared(first, (_, _) => true) catch _ { false },
      worker.hold_shared(second, (_, _) => true) catch _ { false },
      worker.hold(second, (_, _) => true) catch _ { false },
      (worker.brief(second, 0) == 0) catch _ { false },
      worker.hold_shared(journal, (_, _) => true) catch _ { false },
      worker.hold(journal, (_, _) => true) catch _ { false },
    ].list()

    Answers { worker: worker.number, granted, time: Clock.monotonic() - start }
  }
}

test "a reader and its tasks are refused its own lock and earlier ones at once" {
  sim.set_max_delay(0ms)
  with Regions = regions<Probe>() {
    answers = Worker<Probe>.on_threads(2, worker => if worker.number == 0 {
      worker.hold_shared(second, (reader, _) => {
        [Probe {}.run(edit reader)] + reader.region([Probe {}, Probe {}])
      })
    } else {
      _ = tasks.sleep(1ms)
      _ = worker.brief(second, 0)
      List<Answers>()
    })[0]

    expect answers.map(answer => answer.worker) == [0, 0, 1]
    for answer in answers {
      expect answer.granted == [false, false, false, false, true, true] and answer.time == 0s
    }
  }
}

test "a writer is refused a shared hold of its own lock" {
  expect run(
    1,
    worker => worker.hold(second, (holder, _) => holder.hold_shared(second, (_, _) => 0)),
  ) fails OutOfOrder {
    held: Position { rank: 1, index: 1 },
    wanted: Position { rank: 1, index: 1 },
  }
}

test "the end of a shared hold brings back the limit from before, even after a failure" {
  _ = run(1, worker => worker.hold_shared(first, (outer, _) => {
    expect outer.hold_shared(journal, (inner, _) => inner.brief(second, 1)) fails _
    expect outer.brief(first, 1) fails _
    outer.brief(second, 1)
  }))
}
