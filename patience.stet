// How long a call may wait for a lock. There are two types, so that a call with no limit can't give
// up, and never reads the clock. Its caller then needn't list `Busy` or that port.

import ./helperlock { Busy }
import ./notices { Lookout, Notice }
import ./order { Position }
import ./scope { Bell }

pub trait Patience {
  // What the call fails with if it gives up.
  type Failure

  has_limit(self) -> Bool

  // Fails if the limit has passed.
  check(self) fails Self.Failure

  // Sleeps until `test` holds or the limit has passed, or else returns false after `most`.
  wait_until(self, bell: Bell, most: Duration, test: nonblocking fn() -> Bool) -> Bool

  // Waits for any other calls on the lock that are past their limits. Only a call with no limit
  // needs `clock`.
  let_late_calls_pass(
    self,
    edit lookout: Lookout,
    lock: Position,
    threads: Size,
    clock: fn() -> MonotonicTime,
  )

  post_notice(self)
  withdraw_notice(self)
}

// Returns what to fail with, if the limit has passed.
pub inline fn Patience.timeout(self) -> Self.Failure? {
  @check() catch busy { return busy }
  none
}

// Has the call's notice up until `ask` has got the lock or given up, except while it's asleep.
pub inline fn Patience.while_asking<V: Owned, E>(self, ask: fn() -> V fails E) -> V fails E {
  @post_notice()
  value = ask() catch failure {
    @withdraw_notice()
    fail failure
  }

  @withdraw_notice()
  value
}

pub data NoLimit {}

pub NoLimit is Patience {
  fn has_limit(self) -> Bool { false }

  fn check(self) fails nothing {}

  fn wait_until(self, bell: Bell, most: Duration, test: nonblocking fn() -> Bool) -> Bool {
    bell.wait_until(most, test)
  }

  inline fn let_late_calls_pass(
    self,
    edit lookout: Lookout,
    lock: Position,
    threads: Size,
    clock: fn() -> MonotonicTime,
  ) {
    lookout.before_call(lock, threads, clock)
  }

  fn post_notice(self) {}

  fn withdraw_notice(self) {}
}

pub type WaitLimit { lock: Position, limit: Duration, start: MonotonicTime, notice: Notice }

// The limit is counted from now.
pub fn WaitLimit.new(limit: Duration, worker: Int, lock: Position) -> WaitLimit {
  start = Clock.monotonic()
  WaitLimit { lock, limit, start, notice: Notice.new(worker, lock, start, limit) }
}

fn WaitLimit.time_left(self) -> Duration { max(@limit - (Clock.monotonic() - @start), 0s) }

pub WaitLimit is Patience {
  fn has_limit(self) -> Bool { true }

  fn check(self) fails Busy {
    if @time_left() == 0s { fail Busy { wanted: @lock } }
  }

  fn wait_until(self, bell: Bell, most: Duration, test: nonblocking fn() -> Bool) -> Bool {
    // A sleeper's thread may get busy in another task, and nobody should wait for that.
    is_over = bell.wait_until(min(most, @time_left()), () => {
      @notice.post()
      if test() or @time_left() == 0s { return true }
      @notice.withdraw()
      false
    })

    @notice.post()
    is_over
  }

  fn let_late_calls_pass(
    self,
    edit lookout: Lookout,
    lock: Position,
    threads: Size,
    _clock: fn() -> MonotonicTime,
  ) {
    lookout.before_limited_call(lock, threads, @start)
  }

  fn post_notice(self) { @notice.post() }

  fn withdraw_notice(self) { @notice.withdraw() }
}
