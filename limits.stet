// The deadline and the cancel that a board records for a region, and when they end its help.
// cancels.stet carries them to the helpers.
//
// Stet counts the time for cleanups from when a thread's deadline or cancel comes, and that can't
// be set in the past. A thread that took on limits which had already come would start that time
// afresh. So once a region's have come, its board gives its tasks to nobody but its owner.

import tasks

// Stet rounds the time that's left up to a millisecond, both when a helper sets it and when a task
// there reads it again.
pub const most_rounding = 2ms

// Stet lets cleanups wait for this long after a deadline or a cancel.
pub const cleanup_time = 5s

// Why a region was canceled. A cleanup doesn't hear of a cancel until its own time is up.
pub type Cancel =
  // Its tasks still have their time for cleanups.
  | ordinary
  // It was opened in a cleanup whose time is up.
  | cleanup_ended
  // It was opened in a cleanup inside a task of such a region, on a helper's thread.
  | outer_cleanup_ended

// What ends the waits of a region's tasks. Whoever cancels them has to wake `on_cancel`.
pub data Limits {
  // If there's none, this is very far off.
  deadline: MonotonicTime,
  // From this time on, the region is left to its owner.
  help_ends: MonotonicTime? = none,
  // The first end of any cleanup that this region, or one around it, was opened in.
  cleanup_end: MonotonicTime = MonotonicTime.distant_future(),
  cancel: Cancel?,
  on_cancel: tasks.Notify,
}

pub fn Limits.new(deadline: MonotonicTime, is_canceled: Bool) -> Limits {
  cancel: Cancel? = if is_canceled { Cancel.ordinary } else { none }
  Limits { deadline, cancel, on_cancel: tasks.Notify.new() }
}

pub fn Limits.have_ended_help(self, now: MonotonicTime) -> Bool {
  @cancel is not none or (@help_ends is some(end) and end <= now)
}

// Whether the answer of `have_ended_help` can depend on the time.
pub fn Limits.need_clock(self) -> Bool { @help_ends is not none }

// What a region's owner has. `for_cleanups` is only read if there's a deadline, and no cancel yet.
pub data TimeLeft { for_waits: Duration, for_cleanups: Duration? = none }

pub fn TimeLeft.of_caller(is_canceled: Bool) -> TimeLeft {
  first_reading = tasks.deadline_left()
  if is_canceled or first_reading > forever { return TimeLeft { for_waits: first_reading } }

  // In this order, the time between the readings can't make a plain job look like a cleanup.
  for_cleanups = cleanup_time_left()
  TimeLeft { for_cleanups, for_waits: tasks.deadline_left() }
}

pub fn cleanup_time_left() -> Duration { as_cleanup(() => tasks.deadline_left()) }

// Returns the limits to record for a region, given those of the region around it.
pub fn TimeLeft.limits_at(self, now: MonotonicTime, is_canceled: Bool, outer: Limits?) -> Limits {
  limits = Limits.new(without_rounding(now + @for_waits, outer?.deadline), is_canceled)
  for_cleanups = @for_cleanups else return limits
  outer_end = outer?.cleanup_end else MonotonicTime.distant_future()
  Limits {
    ..limits,
    help_ends: if @may_be_helped(limits.deadline, outer_end) { limits.deadline } else { now },
    cleanup_end: if @is_cleanup() { min(now + for_cleanups, outer_end) } else { outer_end },
  }
}

// A plain job's cleanups may outlast its waits by the whole of their time. A cleanup's can't.
fn TimeLeft.is_cleanup(self) -> Bool {
  @for_cleanups is some(left) and left - @for_waits < cleanup_time
}

// Whether a region with a deadline may be helped until that comes. `outer_end` is the first end of
// any cleanup around the region that it's inside.
fn TimeLeft.may_be_helped(self, deadline: MonotonicTime, outer_end: MonotonicTime) -> Bool {
  has_deadline_come = @for_cleanups is some(left) and left <= cleanup_time

  // A cleanup's helper takes its end for a plain deadline, and so has 5 s too long for cleanups of
  // its own. The regions of those aren't helped, or that would add up through a nest.
  has_too_long = @is_cleanup() and deadline > outer_end
  not has_deadline_come and not has_too_long
}

// A deadline that only differs by rounding from that of the region around it is the same deadline,
// and would otherwise get later at each level of a nest.
fn without_rounding(deadline: MonotonicTime, outer: MonotonicTime?) -> MonotonicTime {
  if outer is some(original) and is_rounding(deadline - original) { original } else { deadline }
}

// Rounding adds the odd parts of a millisecond that were left at some moment. So a gap of whole
// milliseconds is taken as meant, which keeps simulated time exact, where nothing is rounded.
fn is_rounding(gap: Duration) -> Bool { 0s < gap < most_rounding and gap != gap.round_up(1ms) }
