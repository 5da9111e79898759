// When a call with a wait limit gives up, and what that leaves behind. Simulated time is exact
// here, unless a test calls `simulate`.

import cores
import helperlock { Busy, Lock, Locks, OutOfOrder, Regions, guard, regions }
import tasks
import ./calls { JobsRun, Tally, Way, hold_for, read_for }
import ./counter { Counter, first, second }
import ./jobs { End, Job, JobFailed, ends, total_of }

with Locks = guard([Counter {}, Counter {}]), Regions = regions<Job>(), JobsRun = Tally {}

test "a call gives up at its limit and changes nothing, or else is served" {
  cores.at_most(each(4, 1))
  (way, limit) = (each(Way.all), each(2s, 10s))
  seen = ends([0s, 1s], worker => if worker.number == 0 {
    hold_for(edit worker, first, 5s)
  } else {
    way.ask(edit worker, first, limit)
  })

  _ = tasks.sleep(1s)
  is_served = limit == 10s
  expect seen == [End.done(5s), if is_served { End.done(5s) } else { End.busy(3s) }]
  expect total_of(first) == Int(is_served and way != :share)
  expect JobsRun.add(0) == Int(is_served and way != :brief)
}

test "with a limit of zero or less, a call is served or gives up at once" {
  (way, limit, other) = (each(Way.all), each(0s, -1s), each(Way.all))
  seen = ends([0s, 1s], worker => match (worker.number, other) {
    (0, :brief) => {}
    (0, :hold) => hold_for(edit worker, first, 5s)
    (0, :share) => read_for(edit worker, 5s)
    else => way.ask(edit worker, first, limit)
  })

  is_served = other == :brief or (other == :share and way == :share)
  expect seen[1] == if is_served { End.done(1s) } else { End.busy(1s) }
}

test "a job that has got in takes as long as it needs, and its failure is its own" {
  has_failure = each(false, true)
  seen = ends([0s, 500ms], worker => if worker.number == 0 {
    hold_for(edit worker, first, 1s)
  } else {
    has_failed = worker.hold_within(first, 1s, (_, counter) => {
      expect tasks.sleep(3s) is :woke
      counter.total += 1
      if has_failure { fail JobFailed {} }
      false
    }) catch JobFailed(_) {
      true
    }

    expect has_failed == has_failure
  })

  expect seen == [End.done(1s), End.done(4s)] and total_of(first) == 1
}

test "a refusal for the order comes at once, and isn't giving up" {
  (way, wanted) = (each(Way.all), each(first, second))
  seen = ends([0s], worker => worker.hold(second, (holder, _) => {
    expect way.ask(edit holder, wanted, 1s) fails OutOfOrder {
      held: second.position(),
      wanted: wanted.position(),
    }
  }))

  expect seen == [End.done(0s)]
}

test "a job that gives up on a later lock fails with that lock's name, and releases its own" {
  _ = ends([0s, 1s], worker => if worker.number == 0 {
    hold_for(edit worker, second, 5s)
  } else {
    expect worker.hold_shared_within(
      first,
      0s,
      (reader, _) => reader.brief_within(second, 1s, 1),
    ) fails Busy { wanted: second.position() }
    expect worker.brief_within(first, 0s, 1) == 1
  })
}

test "a call gives up just at its limit, however short, wherever it is in the line" {
  limit = each(1us, 999us, 1ms, 1001us, 2ms, 1s)
  ahead = each(0, 1, 5)
  seen = ends([0s].list() + List.filled(ahead, 1s) + [2s], worker => match worker.number {
    0 => hold_for(edit worker, first, 5s)
    number if number <= ahead => _ = worker.brief(first, 1)
    else => _ = worker.brief_within(first, limit, 1)
  })

  // Simulated waits are rounded up to a millisecond.
  expect seen == List.filled(1 + ahead, End.done(5s)) + [:busy(2s + limit.round_up(1ms))]
  expect total_of(first) == ahead
}

test "a limit that's as long as a Duration can be is no limit" {
  seen = ends([0s, 1s], worker => if worker.number == 0 {
    hold_for(edit worker, first, 5s)
  } else {
    _ = worker.brief_within(first, Duration.from_seconds(Int.max_value()), 1)
  })

  expect seen == [End.done(5s), End.done(5s)]
}

test "a deadline or a cancel doesn't end a wait before its limit" {
  is_deadline = each(true, false)
  seen = ends([0s, 1s], worker => if worker.number == 0 {
    hold_for(edit worker, first, 5s)
  } else if is_deadline {
    _ = tasks.limit_waits(100ms, () => worker.brief_within(first, 2s, 1))
  } else {
    _ = tasks.cancel_when(() => worker.brief_within(first, 2s, 1), () => { _ = tasks.sleep(100ms) })
  })

  expect seen == [End.done(5s), End.busy(3s)] and total_of(first) == 0
}

test "a thread that has given up still has its other locks, and may ask again" {
  way = each(Way.all)
  seen = ends([0s, 1s, 3s], worker => match worker.number {
    0 => hold_for(edit worker, second, 5s)
    1 => worker.hold(first, (holder, _) => {
      start = Clock.monotonic()
      expect way.ask(edit holder, second, 1s) fails Busy { wanted: second.position() }
      expect Clock.monotonic() - start == 1s
      expect holder.brief(first, 1) fails OutOfOrder { .. }
      expect holder.brief(second, 1) == 1
    })
    else => _ = worker.brief(first, 0)
  })

  expect seen == List.filled(3, End.done(5s))
}

test "a lock that nobody else wants is granted, even in another thread's turn" {
  cores.at_most(1)
  (way, limit) = (each(Way.brief, Way.hold), each(-1s, 0s, 1us))

  // The first two take the lock by turns, and then stop.
  seen = ends([0s, 1ms, 1s], worker => if worker.number < 2 {
    for _ in 0..18 { _ = (worker.brief(first, 1), tasks.sleep(2ms)) }
  } else {
    for _ in 0..10 { way.ask(edit worker, first, limit) }
  })

  expect seen[2] == :done(1s) and total_of(first) == 46
}

test "a failure says which lock was wanted" {
  expect "{Busy { wanted: Lock<Counter>.at(7).position() }}"
    == "gave up waiting for lock 7 of rank 1"
}

test "a call that has given up or got in holds up no later section" {
  (way, limit) = (each(Way.all), each(500ms, 1h))
  seen = ends([0s, 1s, 3s], worker => match worker.number {
    0 => hold_for(edit worker, first, 2s)
    1 => {
      way.ask(edit worker, first, limit) catch Busy(_) {}
      worker.hold_within(first, 1s, (_, _) => {})
      _ = tasks.sleep(2h)
    }
    else => for _ in 0..2 {
      _ = (worker.brief(first, 0), tasks.sleep(40m), tasks.sleep(40m))
    }
  })

  expect seen[2] == :done(3s + 160m)
}
