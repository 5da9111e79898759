// Simulated time is exact here, so these tests can say who ran each task, and when it all ended.

import helperlock { Locks, Regions, guard, regions }
import tasks
import ./counter { Counter, first, second }
import ./jobs { Job, jobs, run, seconds_taken, total_of }

with Locks = guard([Counter {}, Counter {}]), Regions = regions<Job>()

test "a holder with no helpers runs its region by itself" {
  count = each(0, 1, 3)
  done = run(1, worker => worker.hold(first, (holder, _) => holder.region(jobs(count))))[0]
  expect done.map(job => job.name) == jobs(count).map(job => job.name)
}

test "three waiters cut a stall of twelve seconds to three" {
  seconds = seconds_taken(4, worker => match worker.number {
    0 => worker.hold(first, (holder, counter) => {
      done = holder.region(jobs(12))
      expect done.map(job => job.name) == jobs(12).map(job => job.name)
      counter.total = done.size
    })
    1 => {
      expect worker.hold(first, (_, counter) => counter.total) == 12
    }
    else => { expect worker.brief(first, 0) == 12 }
  })

  expect seconds == [3, 3, 3, 3]
}

test "a waiter that's asleep joins each region that the holder opens later" {
  seconds = seconds_taken(2, worker => if worker.number == 0 {
    worker.hold(
      first,
      (holder, _) => for _ in 0..2 {
        _ = tasks.sleep(10s)
        _ = holder.region(jobs(4))
      },
    )
  } else {
    _ = worker.brief(first, 0)
  })

  expect seconds == [24, 24]
}

test "the lock stays held while a helper finishes the last task" {
  seconds = seconds_taken(3, worker => if worker.number == 0 {
    _ = worker.hold(first, (holder, _) => {
      holder.region([Job { name: "short" }, Job { name: "long", time: 9s }])
    })
  } else {
    _ = worker.brief(first, 0)
  })

  expect seconds == [9, 9, 9]
}

test "a region is helped by the waiters of every lock that its owner holds" {
  seconds = seconds_taken(3, worker => match worker.number {
    0 => _ =
      worker.hold(first, (outer, _) => outer.hold(second, (inner, _) => inner.region(jobs(6))))
    1 => _ = worker.brief(first, 0)
    else => _ = worker.brief(second, 0)
  })

  expect seconds == [2, 2, 2]
}

test "a waiter leaves another lock's region alone, though it has nothing to do" {
  seconds = seconds_taken(3, worker => match worker.number {
    0 => _ = worker.hold(first, (holder, _) => holder.region(jobs(8)))
    1 => _ = worker.hold(second, (_, _) => tasks.sleep(5s))
    else => _ = worker.brief(second, 0)
  })

  expect seconds == [8, 5, 5]
}

test "a deadline doesn't stop a region halfway" {
  _ = simulate(only: [], () => tasks.within(1500ms, () => run(3, worker => {
    worker.hold(first, (holder, counter) => counter.total += holder.region(jobs(5)).size)
    true
  })))

  expect total_of(first) == 15
}

test "a holder that comes straight back goes after those who were waiting" {
  has_tasks = each(false, true)
  seconds = seconds_taken(4, worker => if worker.number == 0 {
    for _ in 0..3 {
      worker.hold(first, (holder, _) => if has_tasks {
        _ = holder.region(jobs(8))
      } else {
        _ = tasks.sleep(2s)
      })
    }
  } else {
    _ = worker.brief(first, 0)
  })

  expect seconds == [if has_tasks { 18 } else { 6 }, 2, 2, 2]
}

test "every waiter helps with tasks that sleep, though there are more of them than cores" {
  lock = each(first, second)
  seconds = seconds_taken(40, worker => if worker.number == 0 {
    _ = worker.hold(lock, (holder, _) => holder.region(jobs(120)))
  } else {
    _ = worker.brief(lock, 0)
  })

  expect seconds == List.filled(40, 3)
}
