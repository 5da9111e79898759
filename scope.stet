// What threads wait for.

import tasks

// One hold of a lock. No two scopes are ever equal, even if they're holds of the same lock.
pub type Scope { key: tasks.Notify }

pub fn Scope.new() -> Scope { Scope { key: tasks.Notify.new() } }

// Has the threads that are in `wait_until` run their tests again.
pub fn Scope.wake_waiters(self) { @key.wake_all() }

// Sleeps until `test` holds. As with an ordinary lock, a cancel or a deadline doesn't end the wait.
pub fn Scope.wait_until(self, test: nonblocking fn() -> Bool) {
  has_passed = tasks.uncanceled(forever, () => @key.wait_until(forever, test))
  if not has_passed {
    panic("nothing interrupts a wait that's uncanceled and has no time limit")
  }
}
