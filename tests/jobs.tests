// Tasks for the tests, and a short way to start their workers.

import helperlock { Task, Worker }
import tasks

// A task that sleeps for a while.
pub data Job { name: Text, time: Duration = 1s }

// Says who ran a task.
pub data Done { name: Text, worker: Int }

pub Job is Task {
  Output = Done

  fn run(take self, edit worker: Worker<Job>) -> Done {
    _ = tasks.uncanceled(forever, () => tasks.sleep(@time))
    Done { name: @name, worker: worker.number }
  }
}

pub fn run<R: Copy + Owned, E: Copy>(
  threads: Int,
  work: concurrent fn(edit Worker<Job>) -> R fails E,
) -> List<R> fails E {
  Worker<Job>.on_threads(threads, work)
}
