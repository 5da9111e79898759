// Calls with a wait limit in a line that has readers. Simulated time is exact here, unless a test
// calls `simulate`.

import helperlock { Locks, Regions, guard, regions }
import tasks
import ./calls { JobsRun, Tally, Way, read_for, tasks_of }
import ./counter { Counter, first }
import ./jobs { End, Job, ends, jobs, total_of }

with Locks = guard([Counter {}, Counter {}]), Regions = regions<Job>(), JobsRun = Tally {}

test "writers that don't wait never keep a reader out, in any order that's tried" {
  seen = simulate(only: [], () => ends([0s, 1s, 1s, 1s], worker => if worker.number == 0 {
    read_for(edit worker, 5s)
  } else {
    Way.all[worker.number - 1].ask(edit worker, first, 0s)
  }))

  expect seen == [End.done(5s), End.busy(1s), End.busy(1s), End.done(1s)]
}

test "a reader gets in as soon as no writer is ahead of it, and no sooner" {
  // The second writer gives up first, which lets nobody in. The last one waits for every reader.
  seen = ends([0s, 1s, 2s, 3s, 4s, 5s, 6s], worker => match worker.number {
    0 => read_for(edit worker, 20s)
    1 => _ = worker.brief_within(first, 9s, 1)
    3 => _ = worker.brief_within(first, 5s, 1)
    5 => _ = worker.brief(first, 1)
    else => read_for(edit worker, 0s)
  })

  expect seen
    == [End.done(20s), :busy(10s), :done(10s), :busy(8s), :done(10s), :done(20s), :done(20s)]
}

test "a reader that's let in stops helping, and one that's busy holds up no other" {
  // The writer gives up at 3 s, and the readers behind it run tasks until 9 s and 4 s.
  seen = ends([0s, 1s, 2s, 2s + 1ms], worker => match worker.number {
    0 => _ = worker.hold_shared(first, (reader, _) => reader.region(tasks_of([20, 7, 2, 1, 1])))
    1 => _ = worker.brief_within(first, 2s, 1)
    else => read_for(edit worker, 0s)
  })

  expect seen == [End.done(22s), :busy(3s), :done(9s), :done(4s + 1ms)]
}

test "a writer helps a reader that was let in ahead of it" {
  // The first region only makes helpers of the two waiters that have no limit.
  seen = ends([0s, 1ms, 2ms, 3ms], worker => match worker.number {
    0 => worker.hold_shared(first, (reader, _) => {
      _ = reader.region(jobs(3))
      _ = tasks.sleep(5s)
    })
    1 => _ = worker.brief_within(first, 2s - 1ms, 1)
    2 => _ = worker.hold_shared(first, (reader, _) => reader.region(jobs(10)))
    else => _ = worker.brief(first, 1)
  })

  expect seen[1..] == [End.busy(2s), :done(7s), :done(7s)]
}

test "a reader that's let in just as its limit passes leaves the lock free, in any order" {
  seen = simulate(only: [], () => ends([0s, 1s, 2s, 2500ms], worker => match worker.number {
    0 => read_for(edit worker, 9s)
    2 => Way.share.ask(edit worker, first, 1s)
    else => _ = worker.brief_within(first, if worker.number == 1 { 2s } else { 1m }, 1)
  }))

  expect seen
    == [End.done(9s), :busy(3s), if JobsRun.add(0) == 1 { :done(3s) } else { :busy(3s) }, :done(9s)]
  expect total_of(first) == 1
}

test "a writer gives up on time behind a reader's long tasks, and keeps no later reader out" {
  seen = ends([0s, 1s, 3s], worker => match worker.number {
    0 => _ = worker.hold_shared(first, (reader, _) => reader.region(tasks_of([15, 15])))
    1 => _ = worker.brief_within(first, 1s, 1)
    else => Way.share.ask(edit worker, first, 3s)
  })

  expect seen == [End.done(30s), :busy(2s), :done(3s)]
}

test "a reader with a limit is in as soon as the writer ahead gives up, though tasks are waiting" {
  seen = ends([0s, 1s, 2s], worker => match worker.number {
    0 => worker.hold_shared(first, (reader, _) => {
      _ = tasks.sleep(2500ms)
      _ = reader.region(tasks_of([10, 10, 10]))
    })
    1 => _ = worker.brief_within(first, 2s, 1)
    else => Way.share.ask(edit worker, first, 3s)
  })

  expect seen == [End.done(32500ms), :busy(3s), :done(3s)] and JobsRun.add(0) == 1
}
