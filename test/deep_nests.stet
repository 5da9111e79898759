// Checks on real threads that waiters make a very deep nest take at most twice as long.
//
// Each task spins until some time has passed, so no run is shorter than their sum. A busy machine
// only makes it longer, so a slow run is tried again.

import helperlock { Guarded, Lock, Locks, Regions, Task, Worker }
import tasks

const time_for_tries = 120s
const task_time = 20us
const lock = Lock<Progress>.at(0)

data Progress {}

Progress is Guarded {
  rank = 0

  fn apply(edit self, request: Bool) -> Bool { request }
}

// A task either spins, or opens the rest of the nest. Its output is how many have spun.
type Part = spin | levels(Size)

Part is Task {
  Output = Int

  fn run(take self, edit worker: Worker<Part>) -> Int {
    match self {
      :spin => {
        start = Clock.monotonic()
        while Clock.monotonic() - start < task_time {}
        1
      }
      :levels(0) => 0
      // allow(may-not-terminate): the depth falls at each level.
      :levels(depth) => worker.region([Part.spin, Part.levels(depth - 1)]).sum()
    }
  }
}

fn main() -> u8 {
  deadline = Clock.monotonic() + time_for_tries
  for depth in [5_000, 20_000, 60_000] {
    while time_of_hold(depth) > 2 * depth * task_time {
      if Clock.monotonic() > deadline { return 1 }
    }
  }

  0
}

// The job begins once three brief sections are waiting.
fn time_of_hold(depth: Size) -> Duration {
  with Locks = helperlock.guard([Progress {}]), Regions = helperlock.regions<Part>() {
    time = Worker<Part>.on_threads(4, worker => if worker.number == 0 {
      worker.hold(lock, (holder, _) => {
        _ = tasks.sleep(20ms)
        start = Clock.monotonic()
        if Part.levels(depth).run(edit holder) != depth { panic("a task didn't run just once") }
        Clock.monotonic() - start
      })
    } else {
      _ = (tasks.sleep(10ms), worker.brief(lock, true))
      0s
    })[0]

    Console.print("{depth} levels took {time}, and their tasks {depth * task_time}")
    time
  }
}
