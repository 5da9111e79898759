// What threads wait for, and where a thread stands among them.

import tasks
import ./order { Position }

// One hold of a lock, or one region. No two scopes are ever equal, even if they're holds of the
// same lock.
// `board` is the number of the board that lists the regions inside it.
pub type Scope { key: tasks.Notify, pub readonly board: Int }

pub fn Scope.new(board: Int) -> Scope { Scope { key: tasks.Notify.new(), board } }

// Has the threads that are in `wait_until` run their tests again.
pub fn Scope.wake_waiters(self) { @key.wake_all() }

// Sleeps until `test` holds. As with an ordinary lock, a cancel or a deadline doesn't end the wait.
pub fn Scope.wait_until(self, test: nonblocking fn() -> Bool) {
  has_passed = tasks.uncanceled(forever, () => @key.wait_until(forever, test))
  if not has_passed {
    panic("nothing interrupts a wait that's uncanceled and has no time limit")
  }
}

// Where some code runs. A region's tasks inherit their context from the code that opened it, and
// nothing from the thread that happens to run them.
pub data Context {
  // The holds and regions that can't end until this code has, outermost first.
  scopes: List<Scope> = [],
  // The last lock that one of those holds took.
  last_held: Position? = none,
}
