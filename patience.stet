// How long a call may wait for a lock. There are two types, so that a call with no limit never
// reads the clock, and its caller needn't list that port.

pub trait Patience {
  has_limit(self) -> Bool

  // This is never negative.
  time_left(self) -> Duration
}

pub data NoLimit {}

pub NoLimit is Patience {
  fn has_limit(self) -> Bool { false }

  fn time_left(self) -> Duration { forever }
}

pub type WaitLimit { limit: Duration, start: MonotonicTime }

pub fn WaitLimit.from_now(limit: Duration) -> WaitLimit {
  WaitLimit { limit, start: Clock.monotonic() }
}

pub WaitLimit is Patience {
  fn has_limit(self) -> Bool { true }

  fn time_left(self) -> Duration { max(@limit - (Clock.monotonic() - @start), 0s) }
}
