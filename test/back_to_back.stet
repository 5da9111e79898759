// Checks on real threads that a wait limit holds behind brief sections that come back to back.

import helperlock { Busy, Guarded, Lock, Locks, Regions, Worker }
import random
import tasks
import ./helpers/busy_machine { Tries }
import ./helpers/stubs { NoTask }

const lock = Lock<Counter>.at(0)

data Counter { total: Int = 0, noise: u64 = 1 }

Counter is Guarded {
  rank = 0

  // Computes for so many steps, and returns how many sections came before.
  fn apply(edit self, steps: Int) -> Int {
    for _ in 0..steps { @noise = (@noise ^ (@noise >> 29)) *% 0x9e37_79b9_7f4a_7c15 }
    replace(edit @total, @total + 1)
  }
}

type Way = brief | hold | share

// A thread that makes one call after another. Its brief sections compute for `work`, and its jobs
// sleep for that long.
data Caller { way: Way = :brief, limit: Duration? = none, work: Duration = 0s, rest: Duration = 0s }

// A job is answered when it gets in.
data Call { asked: Duration, answered: Duration, was_applied: Bool }

fn main() {
  tries = Tries.for_time(120s)
  for (work, limit, most) in [(10ms, 50ms, 65ms), (1ms, 0s, 3ms)] {
    tries.insist("calls waited for over {most}", () => long_wait(work, limit) <= most)
  }

  var rng = random.new(1)
  for _ in 0..24 {
    callers = draw_callers(edit rng)
    tries.insist("late calls were passed", () => is_on_time(callers))
  }
}

// The first makes sections back to back, the second has a limit, and any others may do anything.
fn draw_callers(edit rng: random.Rng) -> List<Caller> {
  List.filled_by(2 + rng.below(3), number => Caller {
    way: if number == 0 { Way.brief } else { Way.all[rng.below(3)] },
    limit: if number == 1 or rng.below(2) == 0 { [0s, 1ms, 5ms][rng.below(3)] } else { none },
    work: if number == 0 or rng.below(2) == 0 { 2ms } else { 0s },
    rest: if number == 0 or rng.below(2) == 0 { 0s } else { 3ms },
  })
}

// Once a call is late, it should only wait for sections that have already been asked for. Says
// whether that's so for nine in ten of each thread's calls, and no thread was kept from asking.
fn is_on_time(callers: [Caller]) -> Bool {
  by_thread = run(callers, 300ms)
  var sections = List<Call>()
  for at, caller in callers {
    if caller.way is :brief and caller.work > 0s {
      sections.extend(by_thread[at].filter(call => call.was_applied))
    }
  }

  for at, caller in callers {
    calls = by_thread[at]
    passed = if caller.limit is some(limit) {
      calls.count(
        call => call.answered > call.asked + limit + 2ms and sections.any(section => {
          section.asked > call.asked + limit + 2ms and section.answered < call.answered
        })
      )
    } else {
      0
    }

    if passed > calls.size / 10 or calls.size < 3 {
      Console.print("thread {at} was passed when late in {passed} of {calls.size} calls: {callers}")
      return false
    }
  }

  true
}

// Returns the wait that nine calls in ten stay within. Luck alone can make the median short.
fn long_wait(work: Duration, limit: Duration) -> Duration {
  calls = run([Caller { work }, Caller { limit, rest: 5ms }], 4s)[1]
  waits = calls.map(call => call.answered - call.asked).sorted()
  (median, long) = (waits[waits.size / 2], waits[waits.size * 9 / 10])
  Console.print("sections of {work}, limit {limit}: median {median}, nine in ten {long}")
  long
}

// Runs each caller on a thread of its own for that long, and returns their calls.
fn run(callers: [Caller], time: Duration) -> List<List<Call>> {
  with Locks = helperlock.guard([Counter {}]), Regions = helperlock.regions<NoTask>() {
    steps_per_ms = Worker<NoTask>.on_threads(1, worker => time_steps(edit worker))[0]
    before = Worker<NoTask>.on_threads(1, worker => worker.brief(lock, 0))[0] + 1
    start = Clock.monotonic()
    by_thread = Worker<NoTask>.on_threads(callers.size, worker => {
      caller = callers[worker.number]
      var calls = List<Call>()
      while Clock.monotonic() - start < time {
        asked = Clock.monotonic() - start
        var got_in: MonotonicTime? = none
        was_applied = caller.call(edit worker, steps_per_ms, () => {
          got_in = Clock.monotonic()
          if caller.work > 0s { _ = tasks.sleep(caller.work) }
        }) catch Busy(_) {
          false
        }

        calls.push(Call { asked, answered: (got_in else Clock.monotonic()) - start, was_applied })
        if caller.rest > 0s { _ = tasks.sleep(caller.rest) }
      }

      calls
    })

    applied = Worker<NoTask>.on_threads(1, worker => worker.brief(lock, 0))[0] - before
    if applied != by_thread.flatten().count(call => call.was_applied) {
      panic("the total isn't the number that didn't give up")
    }

    by_thread
  }
}

// Returns whether it had a request applied.
fn Caller.call(self, edit worker: Worker<NoTask>, steps_per_ms: Int, job: fn()) -> Bool {
  steps = @work.micros() * steps_per_ms / 1000
  match (@way, @limit) {
    (:brief, none) => _ = worker.brief(lock, steps)
    (:hold, none) => worker.hold(lock, (_, _) => job())
    (:share, none) => worker.hold_shared(lock, (_, _) => job())
    (:brief, some(limit)) => _ = worker.brief_within(lock, limit, steps)
    (:hold, some(limit)) => worker.hold_within(lock, limit, (_, _) => job())
    (:share, some(limit)) => worker.hold_shared_within(lock, limit, (_, _) => job())
  }

  @way is :brief
}

// Returns how many steps take a millisecond on this machine.
fn time_steps(edit worker: Worker<NoTask>) -> Int {
  sample = 500_000
  times = List.filled_by(9, _ => {
    start = Clock.monotonic()
    _ = worker.brief(lock, sample)
    Clock.monotonic() - start
  })

  sample * 1000 / times.sorted()[0].micros()
}
