// A lookup that has 50 ms to answer says "busy" while a long job has the lock.

import helperlock { Busy, Guarded, Lock, Locks, Regions, Task, Worker }
import tasks

data Prices { cents: List<Int> }

Prices is Guarded {
  rank = 1

  // A brief section looks up one price.
  fn apply(edit self, item: Size) -> Int { @cents[item] }
}

// This program opens no regions.
data NoTask {}

NoTask is Task {
  Output = Bool

  fn run(take self, edit _worker: Worker<NoTask>) -> Bool { true }
}

const prices_lock = Lock<Prices>.at(0)

fn look_up(edit worker: Worker<NoTask>, item: Size) -> Text {
  cents = worker.brief_within(prices_lock, 50ms, item) catch Busy(_) { return "busy" }
  "{cents} cents"
}

fn main() {
  with Locks = helperlock.guard([Prices { cents: [250] }]), Regions = helperlock.regions<NoTask>() {
    _ = Worker<NoTask>.on_threads(2, worker => if worker.number == 0 {
      _ = worker.hold(prices_lock, (_, _) => tasks.sleep(2s))
    } else {
      for pause in [1s, 2s] {
        _ = tasks.sleep(pause)
        Console.print(look_up(edit worker, 0))
      }
    })
  }
}
