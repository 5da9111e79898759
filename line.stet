// The threads that are waiting for one lock. Only the first watches the lock, so a release wakes
// one thread however many are waiting. The others sleep until they're first, or are called to help.

import ./scope { Bell }

// If each thread starts this many tasks in a millisecond, none of them is waiting for anything.
const busy_starts_per_thread = 20

// The first waiter goes next once it has seen this many holds end. Waiters with a core each share
// that many between them, so that a longer line doesn't multiply the wait. With more threads than
// cores, the extra wakes would cost too much.
const most_holds_missed = 4

// Threads that hold a lock may go ahead of the first waiter so many times between them.
const most_passes = 4

// Waiters take numbered bells, so a line needs no list, and a lock needs no memory of its own.
pub type Line {
  pub readonly size: Size = 0,
  first: Bell? = none,
  holds_missed: Size = 0,
  // How often a thread that holds a lock has gone ahead of the first waiter.
  pub readonly passes: Size = 0,
  // How many helpers it takes to keep the cores busy.
  usual_helpers: Size = 0,
  has_core_each: Bool = false,
  hold: CurrentHold = CurrentHold {},
  // How many waiters have to be served before any newcomer is.
  owed: Size = 0,
}
  // Newcomers are only kept out for waiters who are really there.
  claim @owed <= @size
  claim @hold.helpers <= @size and (@size > 0 or not @hold.is_awaited)
  claim (@first is none) == (@size == 0)
  // README.md gives this number. The count starts again only when a waiter is served.
  claim @passes <= 4 and (@size > 0 or @passes == 0)
  claim every pub method except [advance] { @passes >= old @passes }

// What the line has learned since the lock was last released.
data CurrentHold {
  // The first waiter has seen the hold, and may be asleep until it ends.
  is_awaited: Bool = false,
  is_long: Bool = false,
  // How many waiters have found work to help with. The one after them looks for more.
  helpers: Size = 0,
  // The limit on helpers, if that has been raised, and the tasks' pace just before it was.
  raised_limit: Size = 0,
  pace_before_raise: Int = 0,
}

// What a waiter should do about a lock that's held. One that stands by would be a helper too many,
// and reports the tasks' pace in case it's needed after all.
pub type Duty = sleep | help | stand_by

pub fn Line.new() -> Line { Line {} }

pub fn Line.is_open_to_newcomers(self) -> Bool { @owed == 0 }

// Says whether a thread that holds another lock may have this one now. If not, the first waiter
// goes next.
pub fn Line.admit_holder(edit self) -> Bool {
  if @size == 0 { return true }
  if @passes == most_passes {
    @owed = max(@owed, 1)
    return false
  }

  @passes += 1
  true
}

// If nobody may pass the first waiter, returns a bell that's rung once it has been served.
pub fn Line.reopening_bell(self) -> Bell? {
  if @passes == most_passes and @owed > 0 { (try @first).after(1) } else { none }
}

fn Line.waiter_at(self, place: Size) -> Bell? {
  if place < @size { (try @first).after(place) } else { none }
}

// Returns the new waiter's bell. That's `spare` if the line was empty.
pub fn Line.join(edit self, spare: Bell, usual_helpers: Size, has_core_each: Bool) -> Bell {
  first = @first else spare
  @first = first
  @size += 1
  @usual_helpers = usual_helpers
  @has_core_each = has_core_each
  first.after(@size - 1)
}

pub fn Line.is_first(self, waiter: Bell) -> Bool { @first == waiter }

// The first waiter has been served. Returns the bell of the next, and of any who gave way to it.
pub fn Line.advance(edit self) -> Bell? {
  // Nobody is served during a hold that the line has seen.
  require not @hold.is_awaited, @hold.helpers == 0

  reopening = @reopening_bell()
  @first = @waiter_at(1)
  @size -= 1
  @holds_missed = 0
  @passes = 0
  if @owed > 0 { @owed -= 1 }
  @first else reopening
}

pub fn Line.duty_of(edit self, waiter: Bell) -> Duty {
  place = waiter.number - (@first else panic("a waiter is in the line")).number
  if place > @hold.helpers { return :sleep }
  @hold.is_awaited = true
  if place < max(@usual_helpers, @hold.raised_limit) { :help } else { :stand_by }
}

// A waiter has found work. If it's the last that was called, this returns another to wake.
pub fn Line.recruit(edit self, finder: Bell) -> Bell? {
  if @waiter_at(@hold.helpers) != finder { return none }
  @hold.helpers += 1
  @waiter_at(@hold.helpers)
}

// `pace` tasks were started in a millisecond, and more are waiting. More threads than cores only
// get in each other's way, unless the tasks wait for something. So the threads are doubled if the
// tasks are very long, or if they're slow and the last doubling sped them up.
pub fn Line.note_pace(edit self, pace: Int) {
  threads = @hold.helpers + 1
  is_worth_trying =
    pace < busy_starts_per_thread * threads and 2 * pace >= 3 * @hold.pace_before_raise
  if pace < threads or is_worth_trying {
    @hold.raised_limit = 2 * threads - 1
    @hold.pace_before_raise = pace
  }
}

pub fn Line.note_hold_seen(edit self) {
  require @size > 0

  @hold.is_awaited = true
}

pub fn Line.note_long_hold(edit self) { @hold.is_long = true }

// Returns the waiter to wake, if any. Those who helped with the hold, or sat through a long one, go
// ahead of newcomers, so that a holder can't keep them waiting by coming straight back.
pub fn Line.end_hold(edit self) -> Bell? {
  claim if old @hold.is_awaited { result is not none and result == @first }
  claim if old @hold.is_awaited and old @hold.is_long { @owed == @size }

  if not @hold.is_awaited { return none }
  hold = replace(edit @hold, CurrentHold {})
  @owed = max(@owed, if hold.is_long { @size } else { hold.helpers })
  @holds_missed += 1
  share = if @has_core_each { most_holds_missed / @size } else { most_holds_missed }
  if @holds_missed >= share { @owed = max(@owed, 1) }
  @first
}
