// Calls that have a wait limit. Simulated time is exact here, unless a test calls `simulate`.

import cores
import helperlock { Busy, Lock, Locks, OutOfOrder, Regions, Task, Worker, guard, regions }
import semaphore
import sim
import tasks
import ./counter { Counter, first, second }
import ./jobs { End, Job, JobFailed, ends, jobs, total_of }

with Locks = guard([Counter {}, Counter {}]), Regions = regions<Job>()

fn hold_for(edit worker: Worker<Job>, lock: Lock<Counter>, time: Duration) {
  _ = worker.hold(lock, (_, _) => tasks.sleep(time))
}

fn read_for(edit worker: Worker<Job>, time: Duration) {
  _ = worker.hold_shared(first, (_, _) => tasks.sleep(time))
}

type Way = brief | hold | share

type Tally { count: Int = 0 }

locked port JobsRun = Tally { add }

fn Tally.add(edit self, amount: Int) -> Int {
  @count += amount
  @count
}

with JobsRun = Tally {}

// A writer adds 1. Either kind of hold counts its job too.
fn Way.ask<J: Task>(self, edit worker: Worker<J>, lock: Lock<Counter>, limit: Duration) {
  _ = match self {
    :brief => worker.brief_within(lock, limit, 1)
    :hold => worker.hold_within(lock, limit, (_, counter) => counter.apply(1) + JobsRun.add(1))
    :share => worker.hold_shared_within(lock, limit, (_, _) => JobsRun.add(1))
  }
}

test "a call gives up at its limit and changes nothing, or else is served" {
  cores.at_most(each(4, 1))
  (way, limit) = (each(Way.all), each(2s, 10s))
  seen = ends([0s, 1s], worker => if worker.number == 0 {
    hold_for(edit worker, first, 5s)
  } else {
    way.ask(edit worker, first, limit)
  })

  _ = tasks.sleep(1s)
  is_served = limit == 10s
  expect seen == [End.done(5s), if is_served { End.done(5s) } else { End.busy(3s) }]
  expect total_of(first) == Int(is_served and way != :share)
  expect JobsRun.add(0) == Int(is_served and way != :brief)
}

test "with a limit of zero or less, a call is served or gives up at once" {
  (way, limit, other) = (each(Way.all), each(0s, -1s), each(Way.all))
  seen = ends([0s, 1s], worker => match (worker.number, other) {
    (0, :brief) => {}
    (0, :hold) => hold_for(edit worker, first, 5s)
    (0, :share) => read_for(edit worker, 5s)
    else => way.ask(edit worker, first, limit)
  })

  is_served = other == :brief or (other == :share and way == :share)
  expect seen[1] == if is_served { End.done(1s) } else { End.busy(1s) }
}

test "writers that don't wait never keep a reader out, in any order that's tried" {
  seen = simulate(only: [], () => ends([0s, 1s, 1s, 1s], worker => if worker.number == 0 {
    read_for(edit worker, 5s)
  } else {
    Way.all[worker.number - 1].ask(edit worker, first, 0s)
  }))

  expect seen == [End.done(5s), End.busy(1s), End.busy(1s), End.done(1s)]
}

test "a job that has got in takes as long as it needs, and its failure is its own" {
  has_failure = each(false, true)
  seen = ends([0s, 500ms], worker => if worker.number == 0 {
    hold_for(edit worker, first, 1s)
  } else {
    has_failed = worker.hold_within(first, 1s, (_, counter) => {
      expect tasks.sleep(3s) is :woke
      counter.total += 1
      if has_failure { fail JobFailed {} }
      false
    }) catch JobFailed(_) {
      true
    }

    expect has_failed == has_failure
  })

  expect seen == [End.done(1s), End.done(4s)] and total_of(first) == 1
}

test "a refusal for the order comes at once, and isn't giving up" {
  (way, wanted) = (each(Way.all), each(first, second))
  seen = ends([0s], worker => worker.hold(second, (holder, _) => {
    expect way.ask(edit holder, wanted, 1s) fails OutOfOrder {
      held: second.position(),
      wanted: wanted.position(),
    }
  }))

  expect seen == [End.done(0s)]
}

test "a job that gives up on a later lock fails with that lock's name, and releases its own" {
  _ = ends([0s, 1s], worker => if worker.number == 0 {
    hold_for(edit worker, second, 5s)
  } else {
    expect worker.hold_shared_within(
      first,
      0s,
      (reader, _) => reader.brief_within(second, 1s, 1),
    ) fails Busy { wanted: second.position() }
    expect worker.brief_within(first, 0s, 1) == 1
  })
}

test "a call gives up just at its limit, however short, wherever it is in the line" {
  limit = each(1us, 999us, 1ms, 1001us, 2ms, 1s)
  ahead = each(0, 1, 5)
  seen = ends([0s].list() + List.filled(ahead, 1s) + [2s], worker => match worker.number {
    0 => hold_for(edit worker, first, 5s)
    number if number <= ahead => _ = worker.brief(first, 1)
    else => _ = worker.brief_within(first, limit, 1)
  })

  // Simulated waits are rounded up to a millisecond.
  expect seen == List.filled(1 + ahead, End.done(5s)) + [:busy(2s + limit.round_up(1ms))]
  expect total_of(first) == ahead
}

test "a limit that's as long as a Duration can be is no limit" {
  seen = ends([0s, 1s], worker => if worker.number == 0 {
    hold_for(edit worker, first, 5s)
  } else {
    _ = worker.brief_within(first, Duration.from_seconds(Int.max_value()), 1)
  })

  expect seen == [End.done(5s), End.done(5s)]
}

test "a deadline or a cancel doesn't end a wait before its limit" {
  is_deadline = each(true, false)
  seen = ends([0s, 1s], worker => if worker.number == 0 {
    hold_for(edit worker, first, 5s)
  } else if is_deadline {
    _ = tasks.limit_waits(100ms, () => worker.brief_within(first, 2s, 1))
  } else {
    _ = tasks.cancel_when(() => worker.brief_within(first, 2s, 1), () => { _ = tasks.sleep(100ms) })
  })

  expect seen == [End.done(5s), End.busy(3s)] and total_of(first) == 0
}

test "a thread that has given up still has its other locks, and may ask again" {
  way = each(Way.all)
  seen = ends([0s, 1s, 3s], worker => match worker.number {
    0 => hold_for(edit worker, second, 5s)
    1 => worker.hold(first, (holder, _) => {
      start = Clock.monotonic()
      expect way.ask(edit holder, second, 1s) fails Busy { wanted: second.position() }
      expect Clock.monotonic() - start == 1s
      expect holder.brief(first, 1) fails OutOfOrder { .. }
      expect holder.brief(second, 1) == 1
    })
    else => _ = worker.brief(first, 0)
  })

  expect seen == List.filled(3, End.done(5s))
}

test "a lock that nobody else wants is granted, even in another thread's turn" {
  cores.at_most(1)
  (way, limit) = (each(Way.brief, Way.hold), each(-1s, 0s, 1us))

  // The first two take the lock by turns, and then stop.
  seen = ends([0s, 1ms, 1s], worker => if worker.number < 2 {
    for _ in 0..18 { _ = (worker.brief(first, 1), tasks.sleep(2ms)) }
  } else {
    for _ in 0..10 { way.ask(edit worker, first, limit) }
  })

  expect seen[2] == :done(1s) and total_of(first) == 46
}

test "a failure says which lock was wanted" {
  expect "{Busy { wanted: Lock<Counter>.at(7).position() }}"
    == "gave up waiting for lock 7 of rank 1"
}

fn tasks_of(seconds: [Int]) -> List<Job> { seconds.map(time => Job { name: "", time: 1s * time }) }

test "a call gives up at its limit, however many tasks are waiting" {
  (way, limit) = (each(Way.all), each(0s, 50ms, 3s))
  seen = ends([0s, 1s], worker => if worker.number == 0 {
    _ = worker.hold(first, (holder, _) => holder.region(tasks_of([2; 8])))
  } else {
    way.ask(edit worker, first, limit)
  })

  expect seen == [End.done(16s), End.busy(1s + limit)]
  expect total_of(first) == 0 and JobsRun.add(0) == 0
}

test "a call gives up as the hold's last task begins, in any order that's tried" {
  seen = simulate(only: [], () => ends([0s, 1s], worker => if worker.number == 0 {
    _ = worker.hold(first, (holder, _) => holder.region(tasks_of([2, 5])))
  } else {
    _ = worker.brief_within(first, 1s, 1)
  }))

  expect seen == [End.done(7s), End.busy(2s)] and total_of(first) == 0
}

test "a job that got in with a limit is helped" {
  is_shared = each(false, true)
  seen = ends([0s, 10ms, 10ms, 10ms], worker => if worker.number > 0 {
    _ = worker.brief(first, 1)
  } else if is_shared {
    _ = worker.hold_shared_within(first, 1s, (reader, _) => reader.region(tasks_of([2; 8])))
  } else {
    _ = worker.hold_within(first, 1s, (holder, _) => holder.region(tasks_of([2; 8])))
  })

  expect seen == List.filled(4, End.done(4010ms))
}

test "calls with a limit never keep other waiters from helping, wherever they stand" (_seed: u8) {
  cores.at_most(4)

  // The second hold begins with the line as it stands. Some give up during each hold.
  limits =
    List.filled_by(1 + Sim.below(8), _ => sim.one_of([none, some(500ms), some(2s), some(1h)]))
  helpers = limits.count(limit => limit is none)
  (is_shared, delay) = (Sim.below(2) == 0, sim.one_of([0s, 3s]))
  seen = ends(List.filled_by(2 + limits.size, i => 1ms * i), worker => match worker.number {
    0 => hold_for(edit worker, first, 1s)
    1 if is_shared => worker.hold_shared(first, (reader, _) => {
      _ = (tasks.sleep(delay), reader.region(jobs(3 * (1 + helpers))))
    })
    1 => worker.hold(first, (holder, _) => {
      _ = (tasks.sleep(delay), holder.region(jobs(3 * (1 + helpers))))
    })
    number => _ = if limits[number - 2] is some(limit) {
      worker.brief_within(first, limit, 1)
    } else {
      worker.brief(first, 1)
    }
  })

  // Each one beyond the cores' worth may take a few milliseconds to be called.
  :done(end) = seen[1] else panic("it has no limit")
  expect 4s + delay <= end <= 4s + delay + 2ms * max(helpers - 3, 0)
  for at, limit in limits {
    expect seen[2 + at]
      == if limit is some(time) and time < 1h {
        End.busy(1ms * (2 + at) + time)
      } else {
        End.done(end)
      }
  }
}

test "a holder that comes straight back goes after waiters with a limit too" {
  has_limit = List.filled_by(3, _ => each(false, true))
  seen = ends([0s, 1ms, 2ms, 3ms], worker => if worker.number == 0 {
    for _ in 0..3 {
      _ = worker.hold(first, (holder, _) => holder.region(jobs(12)))
    }
  } else if has_limit[worker.number - 1] {
    _ = worker.brief_within(first, 1h, 1)
  } else {
    _ = worker.brief(first, 1)
  })

  first_hold = 12 / (1 + has_limit.count(has => not has))
  for end in seen[1..] { expect end is :done(time) and time.seconds() == first_hold }
}

test "those around a waiter that gave up go on helping" {
  // A first region makes helpers of some, so the one that gives up may be among those, or behind.
  (quitter, helpers) = (each(1..5), each(0..4))
  seen = ends([0s, 1ms, 2ms, 3ms, 4ms], worker => if worker.number == 0 {
    worker.hold(first, (holder, _) => {
      _ = holder.region(jobs(1 + helpers))
      _ = tasks.sleep(10s)
      _ = holder.region(jobs(8))
    })
  } else if worker.number == quitter {
    _ = worker.brief_within(first, 5s, 1)
  } else {
    _ = worker.brief(first, 1)
  })

  for number, end in seen {
    expect if number == quitter {
      end == :busy(5s + 1ms * number)
    } else {
      end is :done(time) and time.seconds() == 13
    }
  }
}

test "a reader gets in as soon as no writer is ahead of it, and no sooner" {
  // The second writer gives up first, which lets nobody in. The last one waits for every reader.
  seen = ends([0s, 1s, 2s, 3s, 4s, 5s, 6s], worker => match worker.number {
    0 => read_for(edit worker, 20s)
    1 => _ = worker.brief_within(first, 9s, 1)
    3 => _ = worker.brief_within(first, 5s, 1)
    5 => _ = worker.brief(first, 1)
    else => read_for(edit worker, 0s)
  })

  expect seen
    == [End.done(20s), :busy(10s), :done(10s), :busy(8s), :done(10s), :done(20s), :done(20s)]
}

test "a reader that's let in stops helping, and one that's busy holds up no other" {
  // The writer gives up at 3 s, and the readers behind it run tasks until 9 s and 4 s.
  seen = ends([0s, 1s, 2s, 2s + 1ms], worker => match worker.number {
    0 => _ = worker.hold_shared(first, (reader, _) => reader.region(tasks_of([20, 7, 2, 1, 1])))
    1 => _ = worker.brief_within(first, 2s, 1)
    else => read_for(edit worker, 0s)
  })

  expect seen == [End.done(22s), :busy(3s), :done(9s), :done(4s + 1ms)]
}

test "a writer helps a reader that was let in ahead of it" {
  // The first region only makes helpers of the two waiters that have no limit.
  seen = ends([0s, 1ms, 2ms, 3ms], worker => match worker.number {
    0 => worker.hold_shared(first, (reader, _) => {
      _ = reader.region(jobs(3))
      _ = tasks.sleep(5s)
    })
    1 => _ = worker.brief_within(first, 2s - 1ms, 1)
    2 => _ = worker.hold_shared(first, (reader, _) => reader.region(jobs(10)))
    else => _ = worker.brief(first, 1)
  })

  expect seen[1..] == [End.busy(2s), :done(7s), :done(7s)]
}

test "a reader that's let in just as its limit passes leaves the lock free, in any order" {
  seen = simulate(only: [], () => ends([0s, 1s, 2s, 2500ms], worker => match worker.number {
    0 => read_for(edit worker, 9s)
    2 => Way.share.ask(edit worker, first, 1s)
    else => _ = worker.brief_within(first, if worker.number == 1 { 2s } else { 1m }, 1)
  }))

  expect seen
    == [End.done(9s), :busy(3s), if JobsRun.add(0) == 1 { :done(3s) } else { :busy(3s) }, :done(9s)]
  expect total_of(first) == 1
}

test "waiters with a limit run no task, and those with none help from behind them" {
  helpers = each(0, 3)
  starts = [0s, 10ms, 10ms, 10ms].list() + List.filled(helpers, 20ms)
  seen = ends(starts, worker => match worker.number {
    0 => {
      done = worker.hold(first, (holder, _) => holder.region(tasks_of([2; 8])))
      expect done.all(job => job.worker is not 1..=3)
    }
    1..=3 => _ = worker.brief_within(first, 60s, 1)
    else => _ = worker.brief(first, 1)
  })

  expect seen == List.filled(starts.size, End.done(if helpers == 0 { 16s } else { 4020ms }))
  expect total_of(first) == 3 + helpers
}

test "a writer gives up on time behind a reader's long tasks, and keeps no later reader out" {
  seen = ends([0s, 1s, 3s], worker => match worker.number {
    0 => _ = worker.hold_shared(first, (reader, _) => reader.region(tasks_of([15, 15])))
    1 => _ = worker.brief_within(first, 1s, 1)
    else => Way.share.ask(edit worker, first, 3s)
  })

  expect seen == [End.done(30s), :busy(2s), :done(3s)]
}

test "a reader with a limit is in as soon as the writer ahead gives up, though tasks are waiting" {
  seen = ends([0s, 1s, 2s], worker => match worker.number {
    0 => worker.hold_shared(first, (reader, _) => {
      _ = tasks.sleep(2500ms)
      _ = reader.region(tasks_of([10, 10, 10]))
    })
    1 => _ = worker.brief_within(first, 2s, 1)
    else => Way.share.ask(edit worker, first, 3s)
  })

  expect seen == [End.done(32500ms), :busy(3s), :done(3s)] and JobsRun.add(0) == 1
}

locked port Pool = semaphore.Semaphore

// A task that waits for one of the pool's permits, and gives it back.
data Borrow {}

Borrow is Task {
  Output = Bool

  fn run(take self, edit _worker: Worker<Borrow>) -> Bool {
    semaphore.with_permit(Pool, () => true) catch _ { false }
  }
}

test "a caller that has what the holder's tasks need gives up, and so lets them finish" {
  sim.set_max_delay(0ms)
  (way, start) = (each(Way.all), Clock.monotonic())
  with Pool = semaphore.Semaphore.new(1), Regions = regions<Borrow>() {
    ended = Worker<Borrow>.on_threads(2, worker => {
      if worker.number == 0 {
        _ = tasks.sleep(1ms)
        expect worker.hold(first, (holder, _) => holder.region([Borrow {}, Borrow {}]))
          == [true, true]
      } else {
        semaphore.with_permit(Pool, () => {
          _ = tasks.sleep(1s)
          expect way.ask(edit worker, first, 2s) fails Busy { .. }
        })
      }

      Clock.monotonic() - start
    })

    expect ended == [3s, 3s]
  }

  expect total_of(first) == 0 and JobsRun.add(0) == 0
}

test "a call that has given up or got in holds up no later section" {
  (way, limit) = (each(Way.all), each(500ms, 1h))
  seen = ends([0s, 1s, 3s], worker => match worker.number {
    0 => hold_for(edit worker, first, 2s)
    1 => {
      way.ask(edit worker, first, limit) catch Busy(_) {}
      worker.hold_within(first, 1s, (_, _) => {})
      _ = tasks.sleep(2h)
    }
    else => for _ in 0..2 {
      _ = (worker.brief(first, 0), tasks.sleep(40m), tasks.sleep(40m))
    }
  })

  expect seen[2] == :done(3s + 160m)
}
