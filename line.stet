// The threads that are waiting for one lock. Only the first watches the lock, so a release wakes
// one thread however many are waiting. The others sleep until they're first, or are called to help.

import ./scope { Bell }

pub type Line {
  // How many waiters have to be served before any newcomer is.
  owed: Size = 0,
  waiters: Deque<Bell> = Deque(),
  hold: CurrentHold = CurrentHold {},
}

// What the line has learned since the lock was last released.
data CurrentHold {
  // The first waiter has seen the hold, and may be asleep until it ends.
  is_awaited: Bool = false,
  is_long: Bool = false,
  // How many waiters have found work to help with. The one after them looks for more.
  helpers: Size = 0,
}

// What a waiter should do about a lock that's held.
pub type Duty = sleep | help

pub fn Line.new() -> Line { Line {} }

pub fn Line.is_open_to_newcomers(self) -> Bool { @owed == 0 }

pub fn Line.join(edit self, waiter: Bell) { @waiters.push_back(waiter) }

pub fn Line.is_first(self, waiter: Bell) -> Bool { @waiters.first() == waiter }

// The first waiter has been served. Returns the next, which has to be woken.
pub fn Line.advance(edit self) -> Bell? {
  @waiters.pop_front()
  if @owed > 0 { @owed -= 1 }
  @waiters.first()
}

pub fn Line.duty_of(edit self, waiter: Bell) -> Duty {
  for place in 0..min(@hold.helpers + 1, @waiters.size) {
    if @waiters[place] == waiter {
      @hold.is_awaited = true
      return :help
    }
  }

  :sleep
}

// A waiter has found work. If it's the last that was called, this returns another to wake.
pub fn Line.recruit(edit self, finder: Bell) -> Bell? {
  if @waiters.get(@hold.helpers) != finder { return none }
  @hold.helpers += 1
  @waiters.get(@hold.helpers)
}

pub fn Line.note_long_hold(edit self) { @hold.is_long = true }

// Returns the waiter to wake, if any. Those who helped with the hold, or sat through a long one, go
// ahead of newcomers, so that a holder can't keep them waiting by coming straight back.
pub fn Line.end_hold(edit self) -> Bell? {
  if not @hold.is_awaited { return none }
  hold = replace(edit @hold, CurrentHold {})
  @owed = max(@owed, if hold.is_long { @waiters.size } else { hold.helpers })
  @waiters.first()
}
