// Checks on real threads that waiters don't extend the time that a job's tasks have for cleaning
// up.

import ./helpers/busy_machine { Tries }
import ./simulated/rollbacks { late_region, rolled_back_saves }
import ./simulated/timed { Limit }

const tries = Tries.times(3)

fn main() {
  for limit in [Limit.deadline(100ms), Limit.cancel(100ms)] {
    tries.insist("the job ended late", () => ends_in_time(limit))
    late = late_region(limit, work: :compute(20ms), waiters: 1).named("rollback")
    if late.size != 2 or late.any(sleep => sleep.ended - sleep.began > 1s) {
      panic("a task had time for a cleanup, after its job's had run out")
    }
  }
}

fn ends_in_time(limit: Limit) -> Bool {
  report = rolled_back_saves(limit, work: :compute(1ms))
  Console.print("{limit}: the threads ended at {report.ends}")
  if report.named("save").size != 400 { panic("a task didn't run exactly once") }
  report.ends.all(end => end <= 6500ms)
}
