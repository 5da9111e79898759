// How long a job's tasks have for cleaning up, which is until 5 s after its deadline or its cancel.

import sim
import ./timed { Limit, Step, play }
import ./rollbacks { late_region, rolled_back_saves }

fn each_limit() -> Limit { each(Limit.deadline(100ms), Limit.cancel(100ms)) }

test "waiters don't give a job more time for cleaning up, however many regions it opens" {
  sim.set_max_delay(0ms)
  report = rolled_back_saves(each_limit(), work: :pause(1ms))
  expect report.named("save").size == 400
  expect report.named("rollback").all(sleep => sleep.ended <= max(sleep.began, 5100ms))
  expect report.ends.all(end => end <= 5500ms)
}

test "a region that's opened once that time has run out has none, with or without a waiter" {
  sim.set_max_delay(0ms)
  report = late_region(each_limit(), work: :pause(20ms), waiters: each(0, 1))
  expect report.named("rollback").map(sleep => sleep.ended - sleep.began) == [0s, 0s]
}
