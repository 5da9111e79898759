// How long a call may wait for a lock. There are two types, so that a call with no limit can't give
// up, and never reads the clock. Its caller then needn't list `Busy` or that port.

import ./helperlock { Busy }
import ./notices { Lookout, Notice }
import ./order { Position }
import ./scope { Bell }

pub trait Patience {
  // A wait that runs out of time fails with a Timeout, and its call then gives up with a Failure.
  // The lock is only named in that, since a program's proofs can't see into the wait if its tasks
  // take locks.
  type Timeout
  type Failure

  has_limit(self) -> Bool

  // Fails if the limit has passed.
  check(self) fails Self.Timeout

  // Calls `ask`, which has to get the lock or time out. Any notice is up for that long.
  while_asking<V: Owned>(self, ask: fn() -> V fails Self.Timeout) -> V fails Self.Failure

  // Sleeps until `test` holds or the limit has passed, or else returns false after `most`.
  wait_until(self, bell: Bell, most: Duration, test: nonblocking fn() -> Bool) -> Bool

  // Waits for any other calls on the lock that are past their limits. Only a call with no limit
  // needs `clock`.
  let_late_calls_pass(
    self,
    edit lookout: Lookout,
    lock: Position,
    threads: Size,
    clock: fn() -> MonotonicTime,
  )
}

// Returns what to fail with, if the limit has passed.
pub inline fn Patience.timeout(self) -> Self.Timeout? {
  @check() catch timeout { return timeout }
  none
}

pub data NoLimit {}

pub NoLimit is Patience {
  fn has_limit(self) -> Bool { false }

  fn check(self) fails nothing {}

  inline fn while_asking<V: Owned>(self, ask: fn() -> V) -> V fails nothing { ask() }

  fn wait_until(self, bell: Bell, most: Duration, test: nonblocking fn() -> Bool) -> Bool {
    bell.wait_until(most, test)
  }

  inline fn let_late_calls_pass(
    self,
    edit lookout: Lookout,
    lock: Position,
    threads: Size,
    clock: fn() -> MonotonicTime,
  ) {
    lookout.before_call(lock, threads, clock)
  }
}

pub data TimedOut {}

pub type WaitLimit { lock: Position, limit: Duration, start: MonotonicTime, notice: Notice }

// The limit is counted from now.
pub fn WaitLimit.new(limit: Duration, worker: Int, lock: Position) -> WaitLimit {
  start = Clock.monotonic()
  WaitLimit { lock, limit, start, notice: Notice.new(worker, lock, start, limit) }
}

fn WaitLimit.time_left(self) -> Duration { max(@limit - (Clock.monotonic() - @start), 0s) }

pub WaitLimit is Patience {
  fn has_limit(self) -> Bool { true }

  fn check(self) fails TimedOut {
    if @time_left() == 0s { fail TimedOut {} }
  }

  inline fn while_asking<V: Owned>(self, ask: fn() -> V fails TimedOut) -> V fails Busy {
    @notice.post()
    value = ask() catch _ {
      @notice.withdraw()
      fail Busy { wanted: @lock }
    }

    @notice.withdraw()
    value
  }

  fn wait_until(self, bell: Bell, most: Duration, test: nonblocking fn() -> Bool) -> Bool {
    // A sleeper's thread may get busy in another task, and nobody should wait for that.
    is_over = bell.wait_until(min(most, @time_left()), () => {
      @notice.post()
      if test() or @time_left() == 0s { return true }
      @notice.withdraw()
      false
    })

    @notice.post()
    is_over
  }

  fn let_late_calls_pass(
    self,
    edit lookout: Lookout,
    lock: Position,
    threads: Size,
    _clock: fn() -> MonotonicTime,
  ) {
    lookout.before_limited_call(lock, threads, @start)
  }
}
