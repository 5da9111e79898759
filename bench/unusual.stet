// Times loads unlike the one that the package was tuned on, where turns, the line or the limit on
// helpers could do harm.

import helperlock { Guarded, Lock, Locks, Regions, Task, Worker }
import tasks

// Each worker also has an earlier lock of its own.
const lock = Lock<Counter>.at(helperlock.max_threads)

data Counter { total: Int = 0 }

Counter is Guarded {
  rank = 0

  fn apply(edit self, amount: Int) -> Int {
    @total += amount
    @total
  }
}

type Job = sleep(Duration) | fork(Size, Size)

Job is Task {
  Output = u64

  fn run(take self, edit worker: Worker<Job>) -> u64 {
    match self {
      :sleep(time) => u64(Int(tasks.sleep(time) is :woke))
      :fork(0, nanoseconds) => churn(1, nanoseconds)
      :fork(depth, nanoseconds) => {
        // allow(may-not-terminate): the depth falls at each level.
        halves = worker.region(List.filled(2, Job.fork(depth - 1, nanoseconds)))
        halves[0] +% halves[1]
      }
    }
  }
}

fn churn(seed: u64, nanoseconds: Int) -> u64 {
  var state = seed | 1
  for _ in 0..nanoseconds * 7 / 10 { state = (state ^ (state >> 29)) *% 0x9e37_79b9_7f4a_7c15 }
  state
}

fn main() {
  with Locks = helperlock.guard(List.filled(lock.index + 1, Counter {})),
      Regions = helperlock.regions<Job>() {
    time_all()
  }
}

fn time_all() {
  time(
    "one section, 1,000 times over",
    () => for _ in 0..1_000 {
      _ = Worker<Job>.on_threads(1, worker => worker.brief(lock, 1))
    },
  )

  for threads in [4, 64] {
    for between in [150, 300, 600, 2_000] {
      time("{threads} threads, sections {between} ns apart", () => sections(threads, between))
    }

    for (inside, between) in [
      (2_000, 0),
      (2_000, 6_000),
      (50_000, 0),
      (50_000, 150_000),
      (500_000, 0),
    ] {
      time(
        "{threads} threads, holds of {inside} ns, {between} apart",
        () => holds(threads, inside, between),
      )
    }

    for reads in [1, 10, 1_000] {
      for is_shared in [false, true] {
        time(
          "{threads} threads, {reads} reads a write, shared {is_shared}",
          () => lookups(threads, reads, is_shared),
        )
      }
    }

    time(
      "{threads} threads, tasks that sleep",
      () => region(threads, List.filled(2_000, Job.sleep(200us))),
    )
    time("{threads} threads, nested tasks of 200 us", () => region(threads, [:fork(12, 200_000)]))
    for holders in [1, threads] {
      time(
        "{threads} threads, {holders} inside another lock",
        () => inside_another(threads, holders),
      )
    }
  }

  time("three light users beside a heavy one", light_users)
}

fn time<E>(name: Str, work: fn() fails E) fails E {
  start = Clock.monotonic()
  work()
  Console.print("{name.pad_end(50)}{"{(Clock.monotonic() - start).ms()}".pad_start(6)} ms")
}

fn sections(threads: Int, between: Int) {
  _ = Worker<Job>.on_threads(threads, worker => {
    var noise: u64 = 0
    for _ in 0..1_000_000 / threads { noise = churn(noise ^ u64(worker.brief(lock, 1)), between) }
    noise
  })
}

fn holds(threads: Int, inside: Int, between: Int) {
  _ = Worker<Job>.on_threads(threads, worker => {
    var noise: u64 = 0
    for _ in 0..200_000_000 / inside / threads {
      noise = churn(worker.hold(lock, (_, _) => churn(noise, inside)), between)
    }

    noise
  })
}

// A million short reads, by either kind of hold, with a brief section after every so many.
fn lookups(threads: Int, reads: Int, is_shared: Bool) {
  _ = Worker<Job>.on_threads(
    threads,
    worker => for count in 0..1_000_000 / threads {
      _ = if is_shared {
        worker.hold_shared(lock, (_, counter) => counter.total)
      } else {
        worker.hold(lock, (_, counter) => counter.total)
      }

      if count % reads == 0 { _ = worker.brief(lock, 1) }
    },
  )
}

// The first threads each hold a lock of their own while they share 200,000 sections, with a hold
// now and then so that a line forms. The others ask for the lock until they're done.
fn inside_another(threads: Int, holders: Int) {
  count = 200_000
  _ = Worker<Job>.on_threads(1, worker => worker.hold(lock, (_, counter) => counter.total = 0))
  _ = Worker<Job>.on_threads(threads, worker => if worker.number < holders {
    worker.hold(Lock<Counter>.at(worker.number), (holder, _) => {
      var noise: u64 = 0
      for _ in holder.number..count by holders {
        if holder.brief(lock, 1) % 1_000 == 0 {
          noise = holder.hold(lock, (_, _) => churn(noise, 50_000))
        }
      }

      noise
    })
  } else {
    while worker.brief(lock, 0) < count {}
    0
  })
}

// The first thread runs the region, and the others ask for the lock until it has.
fn region(threads: Int, pieces: [Job]) {
  _ = Worker<Job>.on_threads(1, worker => worker.hold(lock, (_, counter) => counter.total = 0))
  _ = Worker<Job>.on_threads(threads, worker => if worker.number == 0 {
    worker.hold(lock, (holder, counter) => counter.total = holder.region(copy pieces).size)
  } else {
    while worker.brief(lock, 0) == 0 {}
  })
}

// The first thread asks for the lock all the time, until the others have added to it enough.
fn light_users() {
  _ = Worker<Job>.on_threads(1, worker => worker.hold(lock, (_, counter) => counter.total = 0))
  _ = Worker<Job>.on_threads(4, worker => {
    var noise: u64 = 0
    if worker.number == 0 {
      while worker.brief(lock, 0) < 150_000 {}
    } else {
      for _ in 0..50_000 { noise = churn(noise ^ u64(worker.brief(lock, 1)), 3_000) }
    }

    noise
  })
}
