// Stand-ins for a test that has no use for a task or a guarded value, but has to name their types.

import helperlock { Guarded, Task, Worker }

pub data NoTask {}

pub NoTask is Task {
  Output = Bool

  fn run(take self, edit _worker: Worker<NoTask>) -> Bool { true }
}

pub data Nothing {}

pub Nothing is Guarded {
  rank = 0

  fn apply(edit self, request: Bool) -> Bool { request }
}
