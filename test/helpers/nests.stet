// Times a chain of regions that three brief sections are waiting for. It's only for real threads.

import helperlock { Lock, Locks, Regions, Task, Worker }
import random
import tasks
import ./stubs { Nothing }

const task_time = 20us
const lock = Lock<Nothing>.at(0)

// Each level has some tasks that spin `before` and `after` the one that opens the next.
pub data Nest { depth: Size, before: Size = 1, after: Size = 0, is_shared: Bool = false }

pub fn Nest.draw(edit rng: random.Rng, depth: Size) -> Nest {
  spins = 1 + rng.below(2)
  before = rng.below(spins + 1)
  Nest { depth, before, after: spins - before, is_shared: rng.below(2) == 0 }
}

fn Nest.spins(self) -> Int { @depth * (@before + @after) }

// Each task spins until its time has passed, so the job could never take less with no waiters.
pub fn Nest.time_alone(self) -> Duration { @spins() * task_time }

// Its output is how many tasks have spun.
type Part = spin | rest(Nest)

Part is Task {
  Output = Int

  fn run(take self, edit worker: Worker<Part>) -> Int {
    :rest(nest) = self else {
      start = Clock.monotonic()
      while Clock.monotonic() - start < task_time {}
      return 1
    }

    if nest.depth == 0 { return 0 }
    var parts = List.filled(nest.before + nest.after, Part.spin)
    parts.insert(nest.before, :rest(Nest { ..nest, depth: nest.depth - 1 }))

    // allow(may-not-terminate): the depth falls at each level.
    worker.region(parts).sum()
  }
}

pub fn Nest.time_with_waiters(self) -> Duration {
  with Locks = helperlock.guard([Nothing {}]), Regions = helperlock.regions<Part>() {
    Worker<Part>.on_threads(4, worker => if worker.number > 0 {
      _ = (tasks.sleep(10ms), worker.brief(lock, true))
      0s
    } else if @is_shared {
      worker.hold_shared(lock, (reader, _) => @time_job(edit reader))
    } else {
      worker.hold(lock, (holder, _) => @time_job(edit holder))
    })[0]
  }
}

fn Nest.time_job(self, edit worker: Worker<Part>) -> Duration {
  _ = tasks.sleep(20ms)
  start = Clock.monotonic()
  if Part.rest(self).run(edit worker) != @spins() { panic("a task didn't run just once") }
  Clock.monotonic() - start
}
