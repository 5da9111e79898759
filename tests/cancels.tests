// Which deadlines and cancels reach a task. Unlike a Job, these tasks can be cut short.

import helperlock { Locks, Regions, Task, Worker, guard, regions }
import sim
import tasks
import ./counter { Counter, first }

with Locks = guard([Counter {}]), Regions = regions<Nap>()

data Nap { time: Duration }

// Says who ran a task, and whether it got to its end.
data Outcome { worker: Int, is_whole: Bool }

Nap is Task {
  Output = Outcome

  fn run(take self, edit worker: Worker<Nap>) -> Outcome {
    Outcome { worker: worker.number, is_whole: tasks.sleep(@time) is :woke }
  }
}

test "a waiter's deadline doesn't cut short the holder's tasks that it runs" {
  sim.set_max_delay(0ms)
  _ = Worker<Nap>.on_threads(2, worker => if worker.number == 0 {
    outcomes = worker.hold(first, (holder, _) => holder.region(List.filled(4, Nap { time: 1s })))
    expect outcomes.map(outcome => outcome.is_whole) == [true, true, true, true]
    expect outcomes.count(outcome => outcome.worker == 1) == 2
  } else {
    _ = tasks.sleep(1ms)
    _ = tasks.within(10ms, () => worker.brief(first, 0))
  })
}
