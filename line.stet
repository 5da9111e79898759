// The threads that are waiting for one lock. Only the first watches the lock, so a release wakes
// one thread however many are waiting. The others sleep until they're first, or are called to help.

import ./scope { Bell, Hold }

// If each thread starts this many tasks in a millisecond, none of them is waiting for anything.
const busy_starts_per_thread = 20

// The first waiter goes next once it has seen this many holds end. Waiters with a core each share
// that many between them, so that a longer line doesn't multiply the wait. With more threads than
// cores, the extra wakes would cost too much.
const most_holds_missed = 4

// Threads that hold a lock may go ahead of the first waiter so many times between them.
const most_passes = 4

// A reader's Hold is listed so that it can be let in while its thread is busy with a task.
pub type Access = reader(Hold) | writer

// One that has a wait limit never helps.
pub data Waiter { bell: Bell, access: Access, has_limit: Bool }

pub type Line {
  pub readonly waiters: List<Waiter> = [],
  // The bell for whoever joins next. No two waiters ever get the same one.
  next_bell: Bell? = none,
  pub readonly holds_missed: Size = 0,
  // How often a thread that holds a lock has gone ahead of the first waiter.
  pub readonly passes: Size = 0,
  // How many helpers it takes to keep the cores busy.
  usual_helpers: Size = 0,
  pub readonly has_core_each: Bool = false,
  hold: CurrentHold = CurrentHold {},
  // How many waiters have to be served before any newcomer is.
  pub readonly owed: Size = 0,
}
  // Newcomers are only kept out for waiters who are really there.
  claim @owed <= @waiters.size
  claim @hold.front <= @waiters.size and (@waiters.size > 0 or not @hold.is_awaited)
  claim every waiter in @waiters {
    @next_bell is some(next) and waiter.bell.number < next.number
  }
  // README.md gives this number. The count starts again only when the first waiter leaves.
  claim @passes <= 4 and (@waiters.size > 0 or @passes == 0)
  // Four missed holds are always enough to put the first waiter ahead of newcomers.
  claim (@holds_missed < 4 or @owed > 0) and (@waiters.size > 0 or @holds_missed == 0)
  // Until it leaves, the first waiter keeps its place, and all that it's due.
  claim every pub method except [advance, remove] {
    @passes >= old @passes
      and @holds_missed >= old @holds_missed
      and @owed >= old @owed
      and (old @waiters.size == 0 or @first() == (old self).first())
  }
  claim every pub method except [join, advance, remove] { @waiters == old @waiters }
  // Newcomers are kept out for no reasons but those that these three give.
  claim every pub method except [admit_holder, end_hold, count_missed_hold] { @owed <= old @owed }

// What the line has learned since the lock was last released.
data CurrentHold {
  // The first waiter has seen the hold, and may be asleep until it ends.
  is_awaited: Bool = false,
  is_long: Bool = false,
  // How many waiters there are up to the last that has found work to help with. Those among them
  // that have no limit are the helpers. The next that has none looks for more work.
  front: Size = 0,
  // The limit on helpers, if that has been raised, and the tasks' pace just before it was.
  raised_limit: Size = 0,
  pace_before_raise: Int = 0,
}

// What a waiter should do about a lock that's held.
pub type Duty =
  // It hasn't been called yet.
  | sleep
  | help
  // It would be a helper too many, so it reports the tasks' pace in case it's needed after all.
  | time_tasks
  // It has a wait limit, so it passes the call on to the next waiter that has none.
  | wait_without_helping

pub fn Line.new() -> Line { Line {} }

pub fn Line.is_open_to_newcomers(self) -> Bool { @owed == 0 }

pub fn Line.has_writer(self) -> Bool {
  claim result == any waiter in @waiters { waiter.access is :writer }

  @waiters.any(waiter => waiter.access is :writer)
}

pub fn Line.is_reader_first(self) -> Bool { @waiters.first()?.access is some(:reader(_)) }

pub fn Line.first(self) -> Bell? { @waiter_at(0) }

pub fn Line.place_of(self, bell: Bell) -> Size? {
  @waiters.find_where(waiter => waiter.bell == bell)
}

// Whether the first waiter has seen the current hold, so that its end will count as missed.
pub spec fn Line.awaits_hold(self) -> Bool { @hold.is_awaited }

// Says whether a thread that holds another lock may have this one now. If not, the first waiter
// goes next.
pub fn Line.admit_holder(edit self) -> Bool {
  claim @owed == if result { old @owed } else { max(old @owed, 1) }

  if @waiters.size == 0 { return true }
  if @passes == most_passes {
    @owed = max(@owed, 1)
    return false
  }

  @passes += 1
  true
}

// If nobody may pass the first waiter, returns a bell that's rung once it has left.
pub fn Line.reopening_bell(self) -> Bell? {
  if @passes == most_passes and @owed > 0 { @waiter_at(1) else @next_bell } else { none }
}

fn Line.waiter_at(self, place: Size) -> Bell? { @waiters.get(place)?.bell }

// Returns the new waiter. Its bell is `spare` if nobody has ever waited here.
pub fn Line.join(
  edit self,
  spare: Bell,
  access: Access,
  usual_helpers: Size,
  has_core_each: Bool,
  has_limit: Bool = false,
) -> Waiter {
  claim @waiters == old @waiters + [result]
  claim result.access == access and result.has_limit == has_limit
  claim every waiter in old @waiters { waiter.bell != result.bell }
  claim @has_core_each == has_core_each

  waiter = Waiter { bell: @next_bell else spare, access, has_limit }
  @next_bell = waiter.bell.after(1)
  @waiters.push(waiter)
  @usual_helpers = usual_helpers
  @has_core_each = has_core_each
  waiter
}

pub fn Line.is_first(self, waiter: Bell) -> Bool { @first() == waiter }

// The first waiter has been served. Returns the bell of the next, and of any who gave way to it.
pub fn Line.advance(edit self) -> Bell? {
  // Nobody is served during a hold that the line has seen.
  require not @hold.is_awaited, @hold.front == 0

  claim @waiters == (old @waiters)[1..]
  claim @owed == max(old @owed - 1, 0)
  claim @waiters.size == 0 or result == @first()
  claim if (old self).reopening_bell() is some(reopening) { result == reopening }

  reopening = @reopening_bell()
  @remove(0)
  @first() else reopening
}

// Takes a waiter out of the line, along with all that it's due. The others keep what's theirs.
pub fn Line.remove(edit self, place: Size) {
  require place < @waiters.size

  claim @waiters == (old @waiters)[..place] + (old @waiters)[place + 1..]
  claim @owed == old @owed - Int(place < old @owed)
  claim place == 0 or (@passes == old @passes and @holds_missed == old @holds_missed)
  claim @waiters.size == 0 or @awaits_hold() == (old self).awaits_hold()

  _ = @waiters.remove(place)
  if place < @owed { @owed -= 1 }
  if place < @hold.front { @hold.front -= 1 }
  if @waiters.is_empty() { @hold = CurrentHold {} }
  if place == 0 {
    @holds_missed = 0
    @passes = 0
  }
}

// Whom to wake if the waiter at that place gives up. Others may have to take over its duty, or
// have new readers to help, and holders may have given way to it.
pub fn Line.relying_on(self, place: Size) -> List<Bell> {
  var bells = List<Bell>()
  if place <= @hold.front {
    bells = @waiters.first_items(@hold.front + 2).map(waiter => waiter.bell)
  }

  if @reopening_bell() is some(reopening) { bells.push(reopening) }
  bells
}

pub fn Line.duty_of(edit self, waiter: Waiter) -> Duty {
  place = @place_of(waiter.bell) else panic("a waiter is in the line")

  // Until the first waiter has seen the hold, that may be its own, and it's about to leave the
  // line.
  is_called = place <= @hold.front or (@hold.is_awaited and @next_to_help() == waiter.bell)
  if not is_called { return :sleep }
  @hold.is_awaited = true
  if waiter.has_limit { return :wait_without_helping }
  if @helpers_before(place) < max(@usual_helpers, @hold.raised_limit) { :help } else { :time_tasks }
}

fn Line.helpers_before(self, place: Size) -> Size {
  @waiters[..place].count(waiter => not waiter.has_limit)
}

pub fn Line.next_to_help(self) -> Bell? {
  @waiters[@hold.front..].first_where(waiter => not waiter.has_limit)?.bell
}

// A waiter has found work. If it's the last that was called, this returns the one behind it to
// wake. If that has a limit, it passes the call on.
pub fn Line.recruit(edit self, finder: Bell) -> Bell? {
  if @next_to_help() != finder { return none }
  @hold.front = 1 + (@place_of(finder) else panic("a waiter is in the line"))
  @waiter_at(@hold.front)
}

// `pace` tasks were started in a millisecond, and more are waiting. More threads than cores only
// get in each other's way, unless the tasks wait for something. So the threads are doubled if the
// tasks are very long, or if they're slow and the last doubling sped them up.
pub fn Line.note_pace(edit self, pace: Int) {
  threads = @helpers_before(@hold.front) + 1
  is_worth_trying =
    pace < busy_starts_per_thread * threads and 2 * pace >= 3 * @hold.pace_before_raise
  if pace < threads or is_worth_trying {
    @hold.raised_limit = 2 * threads - 1
    @hold.pace_before_raise = pace
  }
}

pub fn Line.note_hold_seen(edit self) {
  require @waiters.size > 0

  @hold.is_awaited = true
}

pub fn Line.note_long_hold(edit self) { @hold.is_long = true }

// Returns the waiter to wake, if any. Those who helped with the hold, or sat through a long one, go
// ahead of newcomers, so that a holder can't keep them waiting by coming straight back.
pub fn Line.end_hold(edit self) -> Bell? {
  claim if old @hold.is_awaited { result is not none and result == @first() }
  claim if old @hold.is_awaited and old @hold.is_long { @owed == @waiters.size }
  claim @holds_missed == old @holds_missed + Int(old @hold.is_awaited)

  // The first waiter goes next once it has missed its share of holds, and no sooner.
  claim if not old @hold.is_awaited {
    @owed == old @owed
  } else if not old @hold.is_long {
    @owed == max(max(old @owed, old @hold.front), Int(@holds_missed >= @share_of_holds()))
  }

  if not @hold.is_awaited { return none }
  @count_missed_hold()
  hold = replace(edit @hold, CurrentHold {})
  @owed = max(@owed, if hold.is_long { @waiters.size } else { hold.front })
  @first()
}

// A hold has ended. If it was a reader's, others may still have the lock.
pub fn Line.count_missed_hold(edit self) {
  claim @holds_missed == old @holds_missed + Int(@hold.is_awaited)
  claim @owed == max(old @owed, Int(@hold.is_awaited and @holds_missed >= @share_of_holds()))

  if not @hold.is_awaited { return }
  @holds_missed += 1
  share = if @has_core_each { most_holds_missed / @waiters.size } else { most_holds_missed }
  if @holds_missed >= share { @owed = max(@owed, 1) }
}

// How many holds the first waiter may miss, as NOTES.md gives it.
spec fn Line.share_of_holds(self) -> Int {
  if not @has_core_each or @waiters.size == 1 { 4 } else if @waiters.size == 2 { 2 } else { 1 }
}
