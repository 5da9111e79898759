// What threads wait for, and where a thread stands among them.

import tasks
import ./order { Position }

// One hold of a lock, or one region. No two scopes are ever equal, even if they're holds of the
// same lock.
// `board` is the number of the board that lists the regions inside it.
pub type Scope { key: tasks.Notify, pub readonly board: Int }

pub fn Scope.new(board: Int) -> Scope { Scope { key: tasks.Notify.new(), board } }

// Wakes one waiting thread, and stands for that thread in lists of waiters.
pub type Bell { key: tasks.Notify }

pub fn Bell.new() -> Bell { Bell { key: tasks.Notify.new() } }

// Has the thread run its test again, if it's in `wait_until`.
pub fn Bell.ring(self) { @key.wake_all() }

// Sleeps until `test` holds and returns true, or returns false once `limit` has passed. As with an
// ordinary lock, a cancel or a deadline doesn't end the wait.
pub fn Bell.wait_until(self, limit: Duration, test: nonblocking fn() -> Bool) -> Bool {
  tasks.uncanceled(forever, () => @key.wait_until(limit, test))
}

// Where some code runs. A region's tasks inherit their context from the code that opened it, and
// nothing from the thread that happens to run them.
pub data Context {
  // The holds and regions that can't end until this code has, outermost first.
  scopes: List<Scope> = [],
  // The last lock that one of those holds took.
  last_held: Position? = none,
}
