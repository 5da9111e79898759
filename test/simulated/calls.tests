// What the tests of wait limits have their threads do.

import helperlock { Lock, Task, Worker }
import tasks
import ./counter { Counter, first }
import ./jobs { Job }

pub fn hold_for(edit worker: Worker<Job>, lock: Lock<Counter>, time: Duration) {
  _ = worker.hold(lock, (_, _) => tasks.sleep(time))
}

pub fn read_for(edit worker: Worker<Job>, time: Duration) {
  _ = worker.hold_shared(first, (_, _) => tasks.sleep(time))
}

pub type Way = brief | hold | share

pub data Tally { count: Int = 0 }

pub locked port JobsRun = Tally { add }

pub fn Tally.add(edit self, amount: Int) -> Int {
  @count += amount
  @count
}

// A writer adds 1. Either kind of hold counts its job too.
pub fn Way.ask<J: Task>(self, edit worker: Worker<J>, lock: Lock<Counter>, limit: Duration) {
  _ = match self {
    :brief => worker.brief_within(lock, limit, 1)
    :hold => worker.hold_within(lock, limit, (_, counter) => counter.apply(1) + JobsRun.add(1))
    :share => worker.hold_shared_within(lock, limit, (_, _) => JobsRun.add(1))
  }
}

pub fn tasks_of(seconds: [Int]) -> List<Job> {
  seconds.map(time => Job { name: "", time: 1s * time })
}
