// A busy machine can make a run on real threads late, or change the order in which its threads ask.
// So a script tries such a run again. It panics at once for a wrong answer, which has no excuse.

import tasks

pub type Tries =
  // Each check gets this many.
  | times(Int)
  // All of a script's checks share the time until then, and rest for that long after a bad run.
  | until(MonotonicTime, Duration)

pub fn Tries.for_time(time: Duration, rest: Duration = 0s) -> Tries {
  :until(Clock.monotonic() + time, rest)
}

// Calls `is_good` until it returns true. If the tries run out first, this panics with `problem`.
pub fn Tries.insist<E>(self, problem: Str, is_good: fn() -> Bool fails E) fails E {
  var count = 1
  while not is_good() {
    if @are_used_up(count) {
      panic("{problem}, in all of {count.with_noun("try", "tries")}")
    }

    if self is :until(_, rest) and rest > 0s { _ = tasks.sleep(rest) }
    count += 1
  }
}

fn Tries.are_used_up(self, count: Int) -> Bool {
  match self {
    :times(most) => count >= most
    :until(deadline, _) => Clock.monotonic() > deadline
  }
}
