// Calls with a wait limit never help, and never get in the way of those that do. Simulated time is
// exact here, unless a test calls `simulate`.

import cores
import helperlock { Busy, Locks, Regions, Task, Worker, guard, regions }
import semaphore
import sim
import tasks
import ./calls { JobsRun, Tally, Way, hold_for, tasks_of }
import ./counter { Counter, first }
import ./jobs { End, Job, ends, jobs, total_of }

with Locks = guard([Counter {}, Counter {}]), Regions = regions<Job>(), JobsRun = Tally {}

test "a call gives up at its limit, however many tasks are waiting" {
  (way, limit) = (each(Way.all), each(0s, 50ms, 3s))
  seen = ends([0s, 1s], worker => if worker.number == 0 {
    _ = worker.hold(first, (holder, _) => holder.region(tasks_of([2; 8])))
  } else {
    way.ask(edit worker, first, limit)
  })

  expect seen == [End.done(16s), End.busy(1s + limit)]
  expect total_of(first) == 0 and JobsRun.add(0) == 0
}

test "a call gives up as the hold's last task begins, in any order that's tried" {
  seen = simulate(only: [], () => ends([0s, 1s], worker => if worker.number == 0 {
    _ = worker.hold(first, (holder, _) => holder.region(tasks_of([2, 5])))
  } else {
    _ = worker.brief_within(first, 1s, 1)
  }))

  expect seen == [End.done(7s), End.busy(2s)] and total_of(first) == 0
}

test "a job that got in with a limit is helped" {
  is_shared = each(false, true)
  seen = ends([0s, 10ms, 10ms, 10ms], worker => if worker.number > 0 {
    _ = worker.brief(first, 1)
  } else if is_shared {
    _ = worker.hold_shared_within(first, 1s, (reader, _) => reader.region(tasks_of([2; 8])))
  } else {
    _ = worker.hold_within(first, 1s, (holder, _) => holder.region(tasks_of([2; 8])))
  })

  expect seen == List.filled(4, End.done(4010ms))
}

test "calls with a limit never keep other waiters from helping, wherever they stand" (_seed: u8) {
  cores.at_most(4)

  // The second hold begins with the line as it stands. Some give up during each hold.
  limits =
    List.filled_by(1 + Sim.below(8), _ => sim.one_of([none, some(500ms), some(2s), some(1h)]))
  helpers = limits.count(limit => limit is none)
  (is_shared, delay) = (Sim.below(2) == 0, sim.one_of([0s, 3s]))
  seen = ends(List.filled_by(2 + limits.size, i => 1ms * i), worker => match worker.number {
    0 => hold_for(edit worker, first, 1s)
    1 if is_shared => worker.hold_shared(first, (reader, _) => {
      _ = (tasks.sleep(delay), reader.region(jobs(3 * (1 + helpers))))
    })
    1 => worker.hold(first, (holder, _) => {
      _ = (tasks.sleep(delay), holder.region(jobs(3 * (1 + helpers))))
    })
    number => _ = if limits[number - 2] is some(limit) {
      worker.brief_within(first, limit, 1)
    } else {
      worker.brief(first, 1)
    }
  })

  // Each one beyond the cores' worth may take a few milliseconds to be called.
  :done(end) = seen[1] else panic("it has no limit")
  expect 4s + delay <= end <= 4s + delay + 2ms * max(helpers - 3, 0)
  for at, limit in limits {
    expect seen[2 + at]
      == if limit is some(time) and time < 1h {
        End.busy(1ms * (2 + at) + time)
      } else {
        End.done(end)
      }
  }
}

test "a holder that comes straight back goes after waiters with a limit too" {
  has_limit = List.filled_by(3, _ => each(false, true))
  seen = ends([0s, 1ms, 2ms, 3ms], worker => if worker.number == 0 {
    for _ in 0..3 {
      _ = worker.hold(first, (holder, _) => holder.region(jobs(12)))
    }
  } else if has_limit[worker.number - 1] {
    _ = worker.brief_within(first, 1h, 1)
  } else {
    _ = worker.brief(first, 1)
  })

  first_hold = 12 / (1 + has_limit.count(has => not has))
  for end in seen[1..] { expect end is :done(time) and time.seconds() == first_hold }
}

test "those around a waiter that gave up go on helping" {
  // A first region makes helpers of some, so the one that gives up may be among those, or behind.
  (quitter, helpers) = (each(1..5), each(0..4))
  seen = ends([0s, 1ms, 2ms, 3ms, 4ms], worker => if worker.number == 0 {
    worker.hold(first, (holder, _) => {
      _ = holder.region(jobs(1 + helpers))
      _ = tasks.sleep(10s)
      _ = holder.region(jobs(8))
    })
  } else if worker.number == quitter {
    _ = worker.brief_within(first, 5s, 1)
  } else {
    _ = worker.brief(first, 1)
  })

  for number, end in seen {
    expect if number == quitter {
      end == :busy(5s + 1ms * number)
    } else {
      end is :done(time) and time.seconds() == 13
    }
  }
}

test "waiters with a limit run no task, and those with none help from behind them" {
  helpers = each(0, 3)
  starts = [0s, 10ms, 10ms, 10ms].list() + List.filled(helpers, 20ms)
  seen = ends(starts, worker => match worker.number {
    0 => {
      done = worker.hold(first, (holder, _) => holder.region(tasks_of([2; 8])))
      expect done.all(job => job.worker is not 1..=3)
    }
    1..=3 => _ = worker.brief_within(first, 60s, 1)
    else => _ = worker.brief(first, 1)
  })

  expect seen == List.filled(starts.size, End.done(if helpers == 0 { 16s } else { 4020ms }))
  expect total_of(first) == 3 + helpers
}

locked port Pool = semaphore.Semaphore

// A task that waits for one of the pool's permits, and gives it back.
data Borrow {}

Borrow is Task {
  Output = Bool

  fn run(take self, edit _worker: Worker<Borrow>) -> Bool {
    semaphore.with_permit(Pool, () => true) catch _ { false }
  }
}

test "a caller that has what the holder's tasks need gives up, and so lets them finish" {
  sim.set_max_delay(0ms)
  (way, start) = (each(Way.all), Clock.monotonic())
  with Pool = semaphore.Semaphore.new(1), Regions = regions<Borrow>() {
    ended = Worker<Borrow>.on_threads(2, worker => {
      if worker.number == 0 {
        _ = tasks.sleep(1ms)
        expect worker.hold(first, (holder, _) => holder.region([Borrow {}, Borrow {}]))
          == [true, true]
      } else {
        semaphore.with_permit(Pool, () => {
          _ = tasks.sleep(1s)
          expect way.ask(edit worker, first, 2s) fails Busy { .. }
        })
      }

      Clock.monotonic() - start
    })

    expect ended == [3s, 3s]
  }

  expect total_of(first) == 0 and JobsRun.add(0) == 0
}
