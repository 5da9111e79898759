// What threads wait for, and where a thread stands among them.

import tasks
import ./order { Position }

// The most threads that `cores.each` can start. Each has a number, a board and a slot for its
// notice.
pub const max_threads = 256

// One hold of a lock. No two are ever equal, even if they're holds of the same lock.
// `board` is the number of the board that lists the regions inside it.
pub type Hold { key: tasks.Notify, pub readonly board: Int, pub readonly is_shared: Bool }

pub fn Hold.new(board: Int, is_shared: Bool = false) -> Hold {
  Hold { key: tasks.Notify.new(), board, is_shared }
}

// Names a region, and says where it is on its board. A later region may take that place, but it has
// a higher `serial`, so a board never uses an id twice. `depth` is how many regions are around it.
pub data RegionId { serial: Size, lane: Size, level: Size, depth: Size }

// What a thread is waiting for.
pub type Blocker = hold(Hold) | region(RegionId)

pub fn Blocker.is_reader(self) -> Bool { self is :hold(hold) and hold.is_shared }

// Wakes one waiting thread, and stands for that thread in lists of waiters.
// The bells of one line have the same key, and rising numbers.
pub type Bell { key: tasks.Notify, pub readonly number: Int }

pub fn Bell.new() -> Bell { Bell { key: tasks.Notify.new(), number: 0 } }

// Returns the bell for the waiter that joins so many after this one's.
pub fn Bell.after(self, places: Size) -> Bell { Bell { key: @key, number: @number + places } }

// Has the thread run its test again, if it's in `wait_until`.
pub fn Bell.ring(self) { @key.derive(@number).wake_all() }

// Sleeps until `test` holds and returns true, or returns false once `limit` has passed. As with an
// ordinary lock, a cancel or a deadline doesn't end the wait.
pub fn Bell.wait_until(self, limit: Duration, test: nonblocking fn() -> Bool) -> Bool {
  tasks.uncanceled(forever, () => @key.derive(@number).wait_until(limit, test))
}

// Where some code runs. A region's tasks inherit their context from the code that opened it, and
// nothing from the thread that happens to run them.
pub data Context {
  // A job's holds and regions all use the board of the worker that began it. So a helper has only
  // one board to search, and unrelated jobs don't compete for it.
  board: Int,
  // The innermost region on that board that can't end until this code has.
  region: RegionId? = none,
  // The holds that have been taken inside that region, outermost first.
  holds: List<Hold> = [],
  // The last lock that was taken by one of those, or by a hold further out.
  last_held: Position? = none,
}

// Returns the lock that was last before this one, which `leave_hold` needs.
pub inline fn Context.enter_hold(edit self, hold: Hold, lock: Position) -> Position? {
  @holds.push(hold)
  replace(edit @last_held, lock)
}

pub inline fn Context.leave_hold(edit self, held_before: Position?) {
  @holds.pop()
  @last_held = held_before
}
