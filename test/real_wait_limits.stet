// Checks on real threads that a call is either served or gives up, and never gives up early.

import helperlock { Busy, Guarded, Lock, Locks, Regions, Worker }
import random
import tasks
import ./helpers/busy_machine { Tries }
import ./helpers/stubs { NoTask }

const sections = 20_000

data Counter { total: Int = 0, is_done: Bool = false }

Counter is Guarded {
  rank = 0

  fn apply(edit self, amount: Int) { @total += amount }
}

const earlier = Lock<Counter>.at(0)
const lock = Lock<Counter>.at(1)

fn main() {
  compete_with_holds_of(100us)

  // Few sections get past those, but many get past these just as their limits run out.
  compete_with_holds_of(20us)
  Tries.times(10).insist("a holder that gave way didn't give up", gives_up_on_a_busy_waiter)
}

fn compete_with_holds_of(time: Duration) {
  with Locks = helperlock.guard([Counter {}, Counter {}]), Regions = helperlock.regions<NoTask>() {
    counts = Worker<NoTask>.on_threads(2, worker => if worker.number == 0 {
      hold_until_done(edit worker, time)
    } else {
      add_within_limits(edit worker)
    })

    Console.print("{counts[1]} of {sections} sections were served, and the total is {counts[0]}")
    if counts[0] != counts[1] { panic("the total isn't the number that didn't give up") }
  }
}

// Makes holds back to back, and returns the final total.
fn hold_until_done(edit worker: Worker<NoTask>, time: Duration) -> Int {
  loop {
    seen = worker.hold(lock, (_, counter) => {
      start = Clock.monotonic()
      while Clock.monotonic() - start < time {}
      counter
    })

    if seen.is_done { return seen.total }
  }
}

// Returns how many sections were served.
fn add_within_limits(edit worker: Worker<NoTask>) -> Int {
  var rng = random.new(1), served = 0
  for _ in 0..sections {
    (limit, start) = (1us * rng.below(201), Clock.monotonic())
    worker.brief_within(lock, limit, 1) catch Busy(_) {
      if Clock.monotonic() - start < limit { panic("a section gave up early") }
      continue
    }

    served += 1
  }

  worker.hold(lock, (_, counter) => counter.is_done = true)
  served
}

// A lock is kept for a waiter whose thread is stuck in another task, which a simulation can't show.
// Returns whether a holder that has used up its passes gives up on it.
fn gives_up_on_a_busy_waiter() -> Bool {
  with Locks = helperlock.guard([Counter {}, Counter {}]), Regions = helperlock.regions<NoTask>() {
    Worker<NoTask>.on_threads(2, worker => if worker.number == 0 {
      worker.hold(earlier, (holder, _) => {
        _ = holder.hold(lock, (_, _) => tasks.sleep(200ms))
        for _ in 0..5 {
          holder.brief_within(lock, 50ms, 1) catch Busy(_) { return true }
        }

        false
      })
    } else {
      _ = tasks.sleep(50ms)
      _ = tasks.all(() => worker.brief(lock, 1), () => (tasks.sleep(50ms), Timer.block_core(500ms)))
      false
    })[0]
  }
}
