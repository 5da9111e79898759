// No thread can keep a waiter out by taking a lock again and again. The second counter's total says
// how many holds of its lock have begun.

import cores
import helperlock { Lock, Locks, Regions, Worker, guard, regions }
import sim
import tasks
import ./counter { Counter, first, second }
import ./jobs { Job, jobs, run, seconds_taken, total_of }

with Locks = guard([Counter {}, Counter {}]), Regions = regions<Job>()

fn hold_second(edit worker: Worker<Job>) {
  worker.hold(second, (_, counter) => {
    counter.total += 1
    _ = tasks.sleep(2ms)
  })
}

test "a waiter isn't kept out by a thread that takes its lock inside another" {
  sim.set_max_delay(0ms)
  _ = run(2, worker => if worker.number == 0 {
    for _ in 0..1_000 { worker.hold(first, (holder, _) => hold_second(edit holder)) }
  } else {
    _ = tasks.sleep(2ms)
    expect worker.brief(second, 0) < 20
  })

  expect total_of(second) == 1_000
}

test "a thread that holds a lock goes ahead of a waiter four times, and then after it" {
  sim.set_max_delay(0ms)
  cores.at_most(each(4, 1))
  _ = run(2, worker => if worker.number == 0 {
    worker.hold(first, (holder, _) => for _ in 0..20 { hold_second(edit holder) })
  } else {
    _ = tasks.sleep(1ms)
    expect worker.brief(second, 0) == 1 + 4
  })
}

test "a thread that has given way helps the waiter that it let in" {
  seconds = seconds_taken(2, worker => if worker.number == 0 {
    worker.hold(first, (holder, _) => for _ in 0..20 { hold_second(edit holder) })
  } else {
    _ = worker.hold(second, (holder, _) => holder.region(jobs(8)))
  })

  expect seconds == [4, 4]
}

test "threads that give way are woken, and lose no change, in every order that's tried" {
  cores.at_most(each(4, 1))
  piece = Job { name: "", time: 0s, lock: second, inner: [Job { name: "", time: 2ms }] }
  _ = simulate(only: [], () => run(4, worker => match worker.number {
    0 | 1 => worker.hold(first, (holder, _) => {
      _ = holder.region(List.filled(7, piece))
      for _ in 0..6 { _ = holder.brief(second, 1) }
    })
    2 => _ = worker.brief(second, 1)
    else => hold_second(edit worker)
  }))

  expect total_of(second) == 2 * (7 + 6) + 2
}

test "three waiters aren't kept out by a thread that holds an earlier lock throughout" {
  sim.set_max_delay(0ms)
  _ = run(4, worker => if worker.number == 0 {
    worker.hold(first, (holder, _) => for _ in 0..1_000 { hold_second(edit holder) })
  } else {
    _ = tasks.sleep(2ms)
    holds_ended = if worker.number == 2 {
      worker.hold(second, (_, counter) => counter.total)
    } else {
      worker.brief(second, 0)
    }

    expect holds_ended < 60
  })

  expect total_of(second) == 1_000
}

test "a waiter isn't kept out by a region whose tasks all take its lock" {
  sim.set_max_delay(0ms)
  pieces = List.filled_by(1_000, i => {
    Job { name: "{i}", time: 0s, lock: second, inner: [Job { name: "", time: 2ms }] }
  })

  _ = run(4, worker => {
    _ = tasks.sleep(1ms * worker.number)
    match worker.number {
      0 => {
        done = worker.hold(first, (holder, _) => holder.region(pieces))
        expect done.map(job => job.name) == pieces.map(job => job.name)
        expect Set.of(done.map(job => job.worker)) == Set.of([0, 1, 2])
      }
      1 | 2 => _ = worker.brief(first, 0)
      else => { expect worker.brief(second, 0) < 60 }
    }
  })

  expect total_of(second) == 1_000
}

test "with a core each, threads that hold nothing else wait for at most four holds" {
  sim.set_max_delay(0ms)
  _ = run(each(2, 3, 4), worker => {
    var latest = 0
    while latest < 100 {
      served_at = worker.hold(second, (_, counter) => {
        _ = tasks.sleep(100us)
        counter.apply(1)
      })

      expect served_at - 1 - latest <= 4
      latest = served_at
    }
  })
}

// One of several threads that all keep asking for the same lock. With no `hold_time`, it asks for
// brief sections.
data Rival { holds_earlier_lock: Bool, hold_time: Duration?, rest: Duration }

type HoldCount { count: Int = 0 }

locked port HoldsEnded = HoldCount { add }

fn HoldCount.add(edit self, amount: Int) -> Int {
  @count += amount
  @count
}

// Returns the most holds that ended during one of its waits.
fn Rival.compete(self, edit worker: Worker<Job>, lock: Lock<Counter>) -> Int {
  var most = 0
  for _ in 0..80 {
    before = HoldsEnded.add(0)
    served_at = if @hold_time is some(time) {
      worker.hold(lock, (_, counter) => {
        _ = tasks.sleep(time)
        replace(edit counter.total, HoldsEnded.add(1))
      })
    } else {
      worker.brief(lock, 0)
    }

    most = max(most, served_at - before)
    if @rest > 0s { _ = tasks.sleep(@rest) }
  }

  most
}

test "every wait lasts only a few holds for each thread, whatever the threads hold" (size: u8) {
  sim.set_max_delay(0ms)
  cores.at_most(sim.one_of([4, 1]))
  rivals = List.filled_by(2 + size % 5, _ => Rival {
    holds_earlier_lock: Sim.below(2) == 0,
    hold_time: if Sim.below(3) == 0 { none } else { sim.one_of([20us, 1ms, 2ms]) },
    rest: sim.one_of([0s, 0s, 30us, 3ms]),
  })

  lock = Lock<Counter>.at(rivals.size)
  with Locks = guard(List.filled(rivals.size + 1, Counter {})), HoldsEnded = HoldCount {} {
    longest_waits = run(rivals.size, worker => {
      rival = rivals[worker.number]
      if not rival.holds_earlier_lock { return rival.compete(edit worker, lock) }
      worker.hold(Lock<Counter>.at(worker.number), (holder, _) => rival.compete(edit holder, lock))
    })

    for holds in longest_waits { expect holds <= 10 * rivals.size }
  }
}

test "everyone who sits through a long hold goes before its holder's next one" {
  sim.set_max_delay(0ms)
  cores.at_most(each(4, 1))

  // The tasks run out before 29 waiters have all been called, so the last ones only sit there.
  pieces = List.filled(each(0, 13), Job { name: "", time: 1ms })
  _ = run(each(2, 30), worker => if worker.number == 0 {
    for _ in 0..5 {
      worker.hold(second, (holder, counter) => {
        counter.total += 1
        if pieces.is_empty() { _ = tasks.sleep(3ms) } else { _ = holder.region(pieces) }
      })
    }
  } else {
    _ = tasks.sleep(1ms)
    expect worker.brief(second, 0) == 1
  })
}

test "a waiter that's too late to help with a long hold still goes before any newcomer" {
  sim.set_max_delay(0ms)
  cores.at_most(4)

  // The first three waiters get a task each, and finish together. They then come back as newcomers.
  places = run(5, worker => if worker.number == 0 {
    _ = worker.hold(first, (holder, _) => holder.region(jobs(4)))
    0
  } else {
    _ = tasks.sleep(1ms)
    List.filled_by(2, _ => worker.hold(first, (_, counter) => counter.apply(1)))[0]
  })

  expect places.sorted() == [0, 1, 2, 3, 4]
}

test "nobody is served twice before all who sat through a long hold, whatever its tasks" (
  size: u8,
) {
  sim.set_max_delay(0ms)
  cores.at_most(sim.one_of([4, 1]))
  arrivals = List.filled_by(1 + size % 9, _ => sim.one_of([1ms, 1ms, 1ms, 5ms]))
  pieces = List.filled_by(Sim.below(9), _ => Job { name: "", time: sim.one_of([1s, 1s, 1s, 2s]) })
  time_alone = if pieces.is_empty() { 1s } else { sim.one_of([0s, 0s, 1s]) }
  with Locks = guard([Counter {}]) {
    _ = run(arrivals.size + 1, worker => if arrivals.get(worker.number - 1) is some(arrival) {
      _ = tasks.sleep(arrival)
      expect worker.brief(first, 1) <= arrivals.size
      _ = worker.brief(first, 1)
    } else {
      worker.hold(first, (holder, _) => {
        _ = holder.region(pieces)
        if time_alone > 0s { _ = tasks.sleep(time_alone) }
      })
    })
  }
}

// Holds the lock for 30 ms, as a reader or as a writer.
fn stay_in(edit worker: Worker<Job>, lock: Lock<Counter>, is_reader: Bool) {
  if is_reader {
    _ = worker.hold_shared(lock, (_, _) => tasks.sleep(30ms))
  } else {
    _ = worker.hold(lock, (_, _) => tasks.sleep(30ms))
  }
}

// Three rivals start 10 ms apart, and keep a lock in use for 2 s. Returns when a fourth thread,
// which asks at 105 ms, is served.
fn served_among_rivals(is_reader: Bool, are_readers: Bool, take_earlier_locks: Bool) -> Duration {
  lock = Lock<Counter>.at(3)
  start = Clock.monotonic()
  with Locks = guard(List.filled(4, Counter {})) {
    run(4, worker => if worker.number < 3 {
      _ = tasks.sleep(10ms * worker.number)
      while Clock.monotonic() - start < 2s {
        if take_earlier_locks {
          own = Lock<Counter>.at(worker.number)
          worker.hold(own, (holder, _) => stay_in(edit holder, lock, are_readers))
        } else {
          stay_in(edit worker, lock, are_readers)
        }
      }

      0s
    } else {
      _ = tasks.sleep(105ms)
      stay_in(edit worker, lock, is_reader)
      Clock.monotonic() - start - 30ms
    })[3]
  }
}

test "readers that overlap don't keep a writer out, whatever else they hold" {
  sim.set_max_delay(0ms)
  cores.at_most(each(4, 1))
  expect served_among_rivals(
    is_reader: false,
    are_readers: true,
    take_earlier_locks: each(false, true),
  ) <= 400ms
}

test "writers don't keep a reader out" {
  sim.set_max_delay(0ms)
  cores.at_most(each(4, 1))
  expect served_among_rivals(is_reader: true, are_readers: false, take_earlier_locks: false)
    <= 400ms
}

test "writers that hold earlier locks get the same passes ahead of a reader as of a writer" {
  sim.set_max_delay(0ms)

  // It's third in line, so it waits for three holds, and for four passes after each.
  expect served_among_rivals(
    is_reader: each(true, false),
    are_readers: false,
    take_earlier_locks: true,
  ) == 3 * 5 * 30ms
}

test "a reader that holds a lock goes ahead of a waiter four times, and then after it" {
  sim.set_max_delay(0ms)
  cores.at_most(each(4, 1))
  start = Clock.monotonic()
  _ = run(2, worker => if worker.number == 0 {
    worker.hold(
      first,
      (holder, _) => for _ in 0..20 { stay_in(edit holder, second, is_reader: true) },
    )
  } else {
    _ = tasks.sleep(1ms)
    _ = worker.brief(second, 0)
    expect Clock.monotonic() - start == (1 + 4) * 30ms
  })
}

// Takes the lock again and again, as a reader so many times in four. Returns its longest wait.
fn longest_wait(edit worker: Worker<Job>, lock: Lock<Counter>, reads_in_four: Int) -> Duration {
  var longest = 0s
  for _ in 0..60 {
    start = Clock.monotonic()
    stay_in(edit worker, lock, is_reader: Sim.below(4) < reads_in_four)
    longest = max(longest, Clock.monotonic() - start - 30ms)
  }

  longest
}

test "every wait is short, whatever the mix of readers and writers and what they hold" (size: u8) {
  sim.set_max_delay(0ms)
  cores.at_most(sim.one_of([8, 1]))
  rivals = List.filled_by(2 + size % 4, _ => (Sim.below(2) == 0, sim.one_of([0, 2, 4, 4])))
  lock = Lock<Counter>.at(rivals.size)
  with Locks = guard(List.filled(rivals.size + 1, Counter {})) {
    waits = run(rivals.size, worker => {
      (holds_earlier_lock, reads) = rivals[worker.number]
      _ = tasks.sleep(7ms * worker.number)
      if not holds_earlier_lock { return longest_wait(edit worker, lock, reads) }
      worker.hold_shared(Lock<Counter>.at(0), (reader, _) => longest_wait(edit reader, lock, reads))
    })

    // Each waiter ahead has its own hold, and may be passed four times.
    limit = if rivals.all(((_, reads)) => reads == 4) { 0s } else { 5 * 30ms * rivals.size }
    for wait in waits { expect wait <= limit }
  }
}
