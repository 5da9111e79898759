// How long a call may wait for a lock. There are two types, so that a call with no limit never
// reads the clock, and its caller needn't list that port.

import ./notices { Notice }
import ./order { Position }
import ./scope { Bell }

pub trait Patience {
  has_limit(self) -> Bool

  // This is never negative.
  time_left(self) -> Duration

  // Sleeps until `test` holds or there's no time left, or else returns false after `most`.
  wait_until(self, bell: Bell, most: Duration, test: nonblocking fn() -> Bool) -> Bool
}

pub data NoLimit {}

pub NoLimit is Patience {
  fn has_limit(self) -> Bool { false }

  fn time_left(self) -> Duration { forever }

  fn wait_until(self, bell: Bell, most: Duration, test: nonblocking fn() -> Bool) -> Bool {
    bell.wait_until(most, test)
  }
}

// Its notice is up from `begin` to `end`, except while its call is asleep.
pub type WaitLimit { limit: Duration, pub readonly start: MonotonicTime, notice: Notice }

pub fn WaitLimit.begin(limit: Duration, worker: Int, lock: Position) -> WaitLimit {
  start = Clock.monotonic()
  notice = Notice.new(worker, lock, start, limit)
  notice.post()
  WaitLimit { limit, start, notice }
}

pub fn WaitLimit.end(self) { @notice.withdraw() }

pub WaitLimit is Patience {
  fn has_limit(self) -> Bool { true }

  fn time_left(self) -> Duration { max(@limit - (Clock.monotonic() - @start), 0s) }

  fn wait_until(self, bell: Bell, most: Duration, test: nonblocking fn() -> Bool) -> Bool {
    // A sleeper's thread may get busy in another task, and nobody should wait for that.
    is_over = bell.wait_until(min(most, @time_left()), () => {
      @notice.post()
      if test() or @time_left() == 0s { return true }
      @notice.withdraw()
      false
    })

    @notice.post()
    is_over
  }
}
