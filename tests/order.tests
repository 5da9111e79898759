import helperlock { Locks, OutOfOrder, Position, Regions, guard, regions }
import sim
import tasks
import ./counter { Counter, Journal, first, journal, second }
import ./jobs { Job, run }

with Regions = regions<Job>()

with Locks = guard([Counter {}, Counter {}]), Locks = guard([Journal {}])

test "locks nest by rising rank, and then by rising index" {
  lines = run(1, worker => worker.hold(first, (outer, _) => {
    outer.hold(second, (inner, _) => inner.brief(journal, "in order"))
  }))

  expect lines == [["in order"]]
}

test "a lower rank is refused, whatever its index" {
  expect run(
    1,
    worker => worker.hold(journal, (holder, _) => holder.brief(second, 1)),
  ) fails OutOfOrder {
    held: Position { rank: 2, index: 0 },
    wanted: Position { rank: 1, index: 1 },
  }

  expect run(1, worker => worker.brief(second, 0)) == [0]
}

test "a lock that the thread already holds is refused" {
  expect run(1, worker => worker.hold(first, (holder, _) => holder.brief(first, 1))) fails _
  expect run(
    1,
    worker => worker.hold(first, (holder, _) => holder.hold(first, (_, _) => 0)),
  ) fails _
}

test "a release brings back the limit from before, even after a failure" {
  _ = run(1, worker => worker.hold(first, (outer, _) => {
    expect outer.hold(journal, (inner, _) => inner.brief(second, 1)) fails _
    expect outer.hold(journal, (_, _) => 0) succeeds
    expect outer.brief(first, 1) fails _
    outer.brief(second, 1)
  }))
}

test "the refusal comes at once, though another thread has the lock" {
  sim.set_max_delay(0ms)
  start = Clock.monotonic()
  ends = run(2, worker => {
    if worker.number == 0 {
      _ = worker.hold(first, (_, _) => tasks.sleep(1m))
    } else {
      _ = tasks.sleep(1s)
      expect worker.hold(second, (holder, _) => holder.brief(first, 1)) fails _
      expect worker.hold(second, (holder, _) => holder.hold(first, (_, _) => 0)) fails _
    }

    Clock.monotonic() - start
  })

  expect ends == [1m, 1s]
}

test "threads that take two locks in opposite orders don't deadlock" {
  are_done = simulate(only: [], () => run(2, worker => {
    (outer, inner) = if worker.number == 0 { (first, second) } else { (second, first) }
    worker.hold(outer, (holder, _) => holder.hold(inner, (_, _) => true)) catch _ { false }
  }))

  expect are_done == [true, false]
}

test "a refusal names both locks" {
  refusal = OutOfOrder { held: journal.position(), wanted: second.position() }
  expect "{refusal}" == "can't take lock 1 of rank 1 while lock 0 of rank 2 is held"
}
