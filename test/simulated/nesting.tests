// Regions inside regions, and tasks that take locks of their own.

import helperlock { Lock, Locks, Regions, guard, regions }
import tasks
import ./counter { Counter, first, second }
import ./jobs { Job, jobs, run, seconds_taken, total_of }

with Locks = guard([Counter {}, Counter {}, Counter {}]), Regions = regions<Job>()

const third = Lock<Counter>.at(2)

// A task that takes no time itself.
fn parent(lock: Lock<Counter>?, take inner: List<Job>) -> Job {
  Job { name: "parent", time: 0s, lock, inner }
}

test "the outer lock's waiters help with a region that's nested two deep" {
  inner_lock: Lock<Counter>? = each(none, second)
  seconds = seconds_taken(3, worker => if worker.number == 0 {
    _ = worker.hold(first, (holder, _) => holder.region([
      parent(none, [parent(inner_lock, jobs(9))]),
    ]))
  } else {
    _ = worker.brief(first, 0)
  })

  expect seconds == [3, 3, 3]
}

test "an owner helps with a region that its helper opened" {
  seconds = seconds_taken(2, worker => if worker.number == 0 {
    _ = worker.hold(first, (holder, _) => holder.region([
      Job { name: "own" },
      parent(none, jobs(7)),
    ]))
  } else {
    _ = worker.brief(first, 0)
  })

  expect seconds == [4, 4]
}

test "an inner lock's waiter helps only there, and leaves when that lock is released" {
  seconds = seconds_taken(2, worker => if worker.number == 0 {
    pieces = [parent(second, jobs(4))] + jobs(6)
    _ = worker.hold(first, (holder, _) => holder.region(pieces))
  } else {
    _ = worker.brief(second, 0)
  })

  expect seconds == [8, 2]
}

test "a task that's blocked helps the unrelated region, but its own region's helpers don't" {
  seconds = seconds_taken(3, worker => match worker.number {
    0 => _ = worker.hold(second, (holder, _) => holder.region(jobs(12)))
    1 => _ = worker.hold(first, (holder, _) => holder.region([parent(second, [])]))
    else => _ = worker.brief(first, 0)
  })

  expect seconds == [6, 6, 6]
}

test "a helper's own waiters don't follow it into the region that it helps" {
  seconds = seconds_taken(3, worker => match worker.number {
    0 => _ = worker.hold(second, (holder, _) => holder.region([
      Job { name: "own" },
      parent(none, jobs(11)),
    ]))
    1 => _ = worker.hold(first, (holder, _) => holder.brief(second, 0))
    else => _ = worker.brief(first, 0)
  })

  expect seconds == [6, 6, 6]
}

test "a task can't take its region's lock or an earlier one, whoever runs it" {
  lock = each(first, second)
  _ = seconds_taken(2, worker => if worker.number == 0 {
    done = worker.hold(second, (holder, _) => holder.region(List.filled(2, Job { name: "", lock })))
    expect done.map(job => (job.worker, job.was_refused)) == [(0, true), (1, true)]
  } else {
    _ = worker.brief(second, 0)
  })
}

test "a helper comes back with the locks that it had, and no others" {
  _ = seconds_taken(2, worker => if worker.number == 0 {
    done = worker.hold(third, (holder, _) => holder.region(jobs(2)))
    expect done[1].worker == 1
  } else {
    worker.hold(first, (holder, _) => {
      _ = holder.brief(third, 0)
      expect holder.brief(second, 0) succeeds
      expect holder.brief(first, 0) fails _
    })
  })
}

test "tasks that compete for a further lock all get it" {
  _ = simulate(only: [], () => run(3, worker => {
    worker.hold(first, (holder, _) => holder.region(List.filled(3, parent(second, jobs(2))))).size
  }))

  expect total_of(second) == 9
}

test "a region inside 500 others is helped, and a deeper one is run by its owner, in order" {
  depth = each(500, 501, 600)

  // Each level stays open, since the second task of its region is still waiting.
  var job = parent(second, jobs(6))
  for _ in 0..depth { job = parent(none, [job, parent(none, [])]) }
  seconds = seconds_taken(3, worker => if worker.number == 0 {
    var done = worker.hold(first, (holder, _) => holder.region([job])).remove(0)
    for _ in 0..depth { done = done.inner.remove(0) }
    expect done.inner.map(inner => inner.name) == jobs(6).map(inner => inner.name)
  } else {
    _ = worker.brief(if worker.number == 1 { first } else { second }, 0)
  })

  expect seconds == List.filled(3, if depth == 500 { 2 } else { 6 })
}
