import helperlock { Locks, Worker, Regions, guard, regions }
import sim
import tasks
import ./counter { Counter, first, second }
import ./jobs { Job, JobFailed, run, total_of }

with Regions = regions<Job>()

// Adds 1 in a way that loses any change made while it sleeps.
fn add_slowly(edit worker: Worker<Job>, time: Duration) -> Int {
  worker.hold(first, (_, counter) => {
    before = counter.total
    _ = tasks.uncanceled(forever, () => tasks.sleep(time))
    counter.total = before + 1
    counter.total
  })
}

test "holds and brief sections that race each see the one before" {
  with Locks = guard([Counter {}]) {
    seen = simulate(only: [], () => run(3, worker => {
      [add_slowly(edit worker, 1ms), worker.brief(first, 1)].list()
    }))

    expect seen.flatten().sorted() == [1, 2, 3, 4, 5, 6]
  }
}

test "holding one lock doesn't block another" {
  sim.set_max_delay(0ms)
  with Locks = guard([Counter {}, Counter {}]) {
    start = Clock.monotonic()
    ends = run(2, worker => {
      _ = tasks.sleep(1s * worker.number)
      _ = if worker.number == 0 { add_slowly(edit worker, 1m) } else { worker.brief(second, 1) }
      Clock.monotonic() - start
    })

    expect ends == [1m, 1s]
  }
}

test "a job that fails releases its lock, and keeps its edits" {
  with Locks = guard([Counter {}]) {
    _ = simulate(only: [], () => run(2, worker => {
      expect worker.hold(first, (_, counter) => {
        counter.total += 1
        fail JobFailed {}
      }) fails JobFailed {}

      true
    }))

    expect total_of(first) == 2
  }
}

test "a deadline doesn't let a waiter past the holder" {
  with Locks = guard([Counter {}]) {
    _ = simulate(only: [], () => tasks.within(1ms, () => run(2, worker => {
      add_slowly(edit worker, 1m)
    })))

    expect total_of(first) == 2
  }
}

test "a worker's failure fails the run, once the others have ended" {
  with Locks = guard([Counter {}]) {
    expect run(3, worker => {
      if worker.number == 2 { fail JobFailed {} }
      add_slowly(edit worker, 1m)
    }) fails JobFailed {}

    expect total_of(first) == 2
  }
}

test "a waiter isn't kept out by a thread that takes one short hold after another" {
  sim.set_max_delay(0ms)
  with Locks = guard([Counter {}]) {
    totals = run(2, worker => if worker.number == 0 {
      List.filled_by(20, _ => add_slowly(edit worker, 1ms)).size
    } else {
      // It asks as the second hold begins, and goes next once four have ended.
      _ = tasks.sleep(1ms)
      worker.brief(first, 0)
    })

    expect totals == [20, 5]
  }
}
