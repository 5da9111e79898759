// Tasks for the tests, and short ways to start their workers.

import helperlock { Busy, Lock, OutOfOrder, Task, Worker }
import sim
import tasks
import ./counter { Counter }

// A task that sleeps, and then runs `inner` as a nested region. If it has a lock, it holds that
// around the region, and adds 1 to its counter.
pub data Job { name: Text, time: Duration = 1s, lock: Lock<Counter>? = none, inner: List<Job> = [] }

// Says who ran a task.
pub data Done { name: Text, worker: Int, inner: List<Done> = [], was_refused: Bool = false }

pub Job is Task {
  Output = Done

  fn run(take self, edit worker: Worker<Job>) -> Done {
    _ = tasks.uncanceled(forever, () => tasks.sleep(@time))
    done = Done { name: @name, worker: worker.number }
    lock = @lock else return Done { ..done, inner: worker.region(@inner) }
    worker.hold(lock, (holder, counter) => {
      counter.total += 1
      Done { ..done, inner: holder.region(@inner) }
    }) catch _ {
      Done { ..done, was_refused: true }
    }
  }
}

// A job's own failure, which the package only passes on.
pub data JobFailed {}

pub fn run<R: Copy + Owned, E: Copy>(
  threads: Int,
  work: concurrent fn(edit Worker<Job>) -> R fails E,
) -> List<R> fails E {
  Worker<Job>.on_threads(threads, work)
}

pub fn jobs(count: Size) -> List<Job> { List.filled_by(count, i => Job { name: "{i}" }) }

pub fn total_of(lock: Lock<Counter>) -> Int { run(1, worker => worker.brief(lock, 0))[0] }

// How a thread's work ended, and when.
pub type End = done(Duration) | busy(Duration)

// Runs `work` on a thread for each start, from that time on.
pub fn ends(
  starts: [Duration],
  work: concurrent fn(edit Worker<Job>) fails Busy | OutOfOrder,
) -> List<End> {
  sim.set_max_delay(0ms)
  start = Clock.monotonic()
  run(starts.size, worker => {
    _ = tasks.sleep(starts[worker.number])
    work(edit worker) catch Busy(_) { return End.busy(Clock.monotonic() - start) }
    End.done(Clock.monotonic() - start)
  })
}

// The same for threads that start a millisecond apart and never give up, in whole seconds.
pub fn seconds_taken(
  threads: Int,
  work: concurrent fn(edit Worker<Job>) fails OutOfOrder,
) -> List<Int> {
  ends(List.filled_by(threads, number => 1ms * number), work).map(end => {
    :done(time) = end else panic("no call has a limit")
    time.seconds()
  })
}
