// Calls that have a wait limit. Simulated time is exact here, unless a test calls `simulate`.

import cores
import helperlock { Busy, Lock, Locks, OutOfOrder, Regions, Worker, guard, regions }
import sim
import tasks
import ./counter { Counter, first, second }
import ./jobs { Job, jobs, run }

with Locks = guard([Counter {}, Counter {}]), Regions = regions<Job>()

// How a thread's work ended, and when.
type End = done(Duration) | busy(Duration)

// Runs `work` on a thread for each start, from that time on.
fn ends(
  starts: [Duration],
  work: concurrent fn(edit Worker<Job>) fails Busy | OutOfOrder,
) -> List<End> {
  sim.set_max_delay(0ms)
  start = Clock.monotonic()
  run(starts.size, worker => {
    _ = tasks.sleep(starts[worker.number])
    work(edit worker) catch Busy(_) { return End.busy(Clock.monotonic() - start) }
    End.done(Clock.monotonic() - start)
  })
}

fn hold_for(edit worker: Worker<Job>, lock: Lock<Counter>, time: Duration) {
  _ = worker.hold(lock, (_, _) => tasks.sleep(time))
}

fn total() -> Int { run(1, worker => worker.brief(first, 0))[0] }

test "a brief section gives up at its limit and changes nothing, or else is served" {
  cores.at_most(each(4, 1))
  (limit, end, added) = each((2s, End.busy(3s), 0), (10s, End.done(5s), 1))
  seen = ends([0s, 1s], worker => if worker.number == 0 {
    hold_for(edit worker, first, 5s)
  } else {
    _ = worker.brief_within(first, limit, 1)
  })

  _ = tasks.sleep(1s)
  expect seen == [End.done(5s), end] and total() == added
}

test "a call gives up just at its limit, however short, wherever it is in the line" {
  limit = each(1us, 999us, 1ms, 1001us, 2ms, 1s)
  ahead = each(0, 1, 5)
  seen = ends([0s].list() + List.filled(ahead, 1s) + [2s], worker => match worker.number {
    0 => hold_for(edit worker, first, 5s)
    number if number <= ahead => _ = worker.brief(first, 1)
    else => _ = worker.brief_within(first, limit, 1)
  })

  // Simulated waits are rounded up to a millisecond.
  expect seen == List.filled(1 + ahead, End.done(5s)) + [:busy(2s + limit.round_up(1ms))]
  expect total() == ahead
}

test "a limit that's as long as a Duration can be is no limit" {
  seen = ends([0s, 1s], worker => if worker.number == 0 {
    hold_for(edit worker, first, 5s)
  } else {
    _ = worker.brief_within(first, Duration.from_seconds(Int.max_value()), 1)
  })

  expect seen == [End.done(5s), End.done(5s)]
}

test "a deadline or a cancel doesn't end a wait before its limit" {
  is_deadline = each(true, false)
  seen = ends([0s, 1s], worker => if worker.number == 0 {
    hold_for(edit worker, first, 5s)
  } else if is_deadline {
    _ = tasks.limit_waits(100ms, () => worker.brief_within(first, 2s, 1))
  } else {
    _ = tasks.cancel_when(() => worker.brief_within(first, 2s, 1), () => { _ = tasks.sleep(100ms) })
  })

  expect seen == [End.done(5s), End.busy(3s)] and total() == 0
}

test "a thread that has given up still has its other locks, and may ask again" {
  seen = ends([0s, 1s, 3s], worker => match worker.number {
    0 => hold_for(edit worker, second, 5s)
    1 => worker.hold(first, (holder, _) => {
      start = Clock.monotonic()
      expect holder.brief_within(second, 1s, 1) fails Busy { wanted: second.position() }
      expect Clock.monotonic() - start == 1s
      expect holder.brief(first, 1) fails OutOfOrder { .. }
      expect holder.brief(second, 1) == 1
    })
    else => _ = worker.brief(first, 0)
  })

  expect seen == List.filled(3, End.done(5s))
}

test "a lock that nobody else wants is granted, even in another thread's turn" {
  cores.at_most(1)
  limit = each(-1s, 0s, 1us)

  // The first two take the lock by turns, and then stop.
  seen = ends([0s, 1ms, 1s], worker => if worker.number < 2 {
    for _ in 0..18 { _ = (worker.brief(first, 1), tasks.sleep(2ms)) }
  } else {
    for _ in 0..10 { _ = worker.brief_within(first, limit, 1) }
  })

  expect seen[2] == :done(1s) and total() == 46
}

test "a failure says which lock was wanted" {
  expect "{Busy { wanted: Lock<Counter>.at(7).position() }}"
    == "gave up waiting for lock 7 of rank 1"
}
