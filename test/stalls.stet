// Checks on real threads that three waiters who help make a large job's stall much shorter.
//
// Each task spins until some time has passed, so under an ordinary lock the stall could never be
// shorter than their sum. A busy machine only makes it longer. So one quick run proves that the
// waiters helped.

import cores
import helperlock { Guarded, Lock, Locks, Regions, Task, Worker }
import tasks
import ./helpers/busy_machine { Tries }

const threads = 4
const lock = Lock<Progress>.at(0)

data Progress { is_done: Bool = false }

Progress is Guarded {
  rank = 0

  fn apply(edit self, _request: Bool) -> Bool { @is_done }
}

// Spins, and then runs `inner` as a nested region, perhaps under the lock.
data Spin { time: Duration = 0s, takes_lock: Bool = false, inner: List<Spin> = [] }

Spin is Task {
  Output = Bool

  fn run(take self, edit worker: Worker<Spin>) -> Bool {
    start = Clock.monotonic()
    while Clock.monotonic() - start < @time {}

    // allow(may-not-terminate): the inner tasks are parts of this one.
    if not @takes_lock { return worker.region(@inner).all(is_done => is_done) }
    worker.hold(lock, (holder, progress) => {
      // allow(may-not-terminate): as above.
      progress.is_done = holder.region(@inner).all(is_done => is_done)
      progress.is_done
    }) catch refusal {
      panic("{refusal}")
    }
  }
}

fn under_lock(take inner: List<Spin>) -> Spin { Spin { takes_lock: true, inner } }

// Puts the job inside so many regions, each of which has another task waiting behind it.
fn deep_inside(depth: Int, take job: Spin) -> Spin {
  for _ in 0..depth { job = Spin { inner: [job, Spin {}] } }
  job
}

fn main() {
  tries = Tries.for_time(90s, rest: 1s)
  long_tasks = List.filled(16, Spin { time: 50ms })
  nested = Spin { inner: List.filled(2, Spin { inner: long_tasks[..8] }) }

  // All four threads take a quarter of the time, and three would take more than a third.
  check_stall(tries, "long tasks", under_lock(long_tasks), 800ms, 3)
  check_stall(tries, "nested regions", under_lock([nested]), 800ms, 3)

  // Threads that share a core can overlap long tasks, but short ones need a core each.
  if cores.count() >= threads {
    short_tasks = List.filled(10_000, Spin { time: 20us })
    check_stall(tries, "short tasks", under_lock(short_tasks), 200ms, 2)
    check_stall(tries, "a lock deep inside", deep_inside(500, under_lock(short_tasks)), 200ms, 2)
  } else {
    Console.print("short tasks: not tried, with fewer than {threads} cores")
  }
}

// Checks that a job whose tasks take `total` between them stalls for `factor` times less.
fn check_stall(tries: Tries, name: Str, job: Spin, total: Duration, factor: Int) {
  tries.insist("{name}: the stall was too long", () => {
    stall = longest_stall(job)
    Console.print("{name}: {stall.ms()} ms, where an ordinary lock takes {total.ms()} ms")
    stall <= total / factor
  })
}

// Has one thread do the job while the others keep asking for its lock. Returns the longest call.
fn longest_stall(job: Spin) -> Duration {
  with Locks = helperlock.guard([Progress {}]), Regions = helperlock.regions<Spin>() {
    stalls = Worker<Spin>.on_threads(threads, worker => {
      var longest = 0s, is_done = false
      while not is_done {
        _ = tasks.sleep(1ms)
        start = Clock.monotonic()
        is_done = if worker.number == 0 { job.run(edit worker) } else { worker.brief(lock, true) }
        longest = max(longest, Clock.monotonic() - start)
      }

      longest
    })

    stalls.max() else panic("there's a thread")
  }
}
