// Tasks for the tests, and short ways to start their workers.

import helperlock { Lock, Task, Worker }
import sim
import tasks
import ./counter { Counter }

// A task that sleeps, and then runs `inner` as a nested region. If it has a lock, it holds that
// around the region, and adds 1 to its counter.
pub data Job { name: Text, time: Duration = 1s, lock: Lock<Counter>? = none, inner: List<Job> = [] }

// Says who ran a task.
pub data Done { name: Text, worker: Int, inner: List<Done> = [], was_refused: Bool = false }

pub Job is Task {
  Output = Done

  fn run(take self, edit worker: Worker<Job>) -> Done {
    _ = tasks.uncanceled(forever, () => tasks.sleep(@time))
    done = Done { name: @name, worker: worker.number }
    lock = @lock else return Done { ..done, inner: worker.region(@inner) }
    worker.hold(lock, (holder, counter) => {
      counter.total += 1
      Done { ..done, inner: holder.region(@inner) }
    }) catch _ {
      Done { ..done, was_refused: true }
    }
  }
}

pub fn run<R: Copy + Owned, E: Copy>(
  threads: Int,
  work: concurrent fn(edit Worker<Job>) -> R fails E,
) -> List<R> fails E {
  Worker<Job>.on_threads(threads, work)
}

pub fn jobs(count: Size) -> List<Job> { List.filled_by(count, i => Job { name: "{i}" }) }

// Runs `work` on each thread, a millisecond after the one before, and says when each ended, in
// whole seconds.
pub fn seconds_taken(threads: Int, work: concurrent fn(edit Worker<Job>)) -> List<Int> {
  sim.set_max_delay(0ms)
  start = Clock.monotonic()
  run(threads, worker => {
    _ = tasks.sleep(1ms * worker.number)
    work(edit worker)
    (Clock.monotonic() - start).seconds()
  })
}
