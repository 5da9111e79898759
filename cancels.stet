// Gives a task the deadline, the cancels and the shield that were in force where its region was
// opened. Stet can't hand those to another thread. So a region's owner records them on the board,
// and any other thread that runs its tasks shuts out its own, and takes on the recorded ones. A
// shield needs no record, since it only decides which deadlines and cancels the owner sees.
//
// Stet counts the time for cleanups from when a thread's deadline or cancel comes, and that can't
// be set in the past. So once a region's has come, its board gives its tasks to nobody but its
// owner.
//
// The functions that take a closure are inline. A program's tasks can make them recursive, and its
// proofs couldn't then see into them.

part of helperlock

// Stet rounds the time that's left up to a millisecond, both when a helper sets it and when a task
// there reads it again.
const most_rounding = 2ms

// Stet lets cleanups wait for this long after a deadline or a cancel.
const cleanup_time = 5s

fn cleanup_time_left() -> Duration { as_cleanup(() => tasks.deadline_left()) }

// What a region's owner has. `for_cleanups` is only read if there's a deadline, and no cancel yet.
internal data TimeLeft { for_waits: Duration, for_cleanups: Duration? = none }

fn TimeLeft.of_caller(is_canceled: Bool) -> TimeLeft {
  first_reading = tasks.deadline_left()
  if is_canceled or first_reading > forever { return TimeLeft { for_waits: first_reading } }

  // In this order, the time between the readings can't make a plain job look like a cleanup.
  for_cleanups = cleanup_time_left()
  TimeLeft { for_cleanups, for_waits: tasks.deadline_left() }
}

// Returns the limits to record for a region, given those of the region around it.
fn TimeLeft.limits_at(self, now: MonotonicTime, is_canceled: Bool, outer: Limits?) -> Limits {
  var limits = Limits.new(now + @for_waits, is_canceled)
  if outer is some(around) {
    limits.deadline = unrounded(limits.deadline, around.deadline)
  }

  for_cleanups = @for_cleanups else return limits

  // A cleanup's helper takes its end for a plain deadline, and so has 5 s too long for cleanups of
  // its own. The regions of those aren't helped, or that would add up through a nest.
  is_cleanup = for_cleanups - @for_waits < cleanup_time
  outer_end = outer?.cleanup_end else MonotonicTime.distant_future()
  limits.cleanup_end = if is_cleanup { min(now + for_cleanups, outer_end) } else { outer_end }
  has_too_long = is_cleanup and limits.deadline > outer_end
  limits.help_ends = if for_cleanups <= cleanup_time or has_too_long {
    now
  } else {
    limits.deadline
  }

  limits
}

// Returns the deadline to record for a region, given that of the region around it. One that only
// differs by rounding is the same deadline, and would otherwise get later at each level of a nest.
// A gap of exactly 1 ms is taken as meant, so that simulated time, which isn't rounded, stays
// exact.
fn unrounded(deadline: MonotonicTime, outer: MonotonicTime) -> MonotonicTime {
  gap = deadline - outer
  if 0s < gap < most_rounding and gap != 1ms { outer } else { deadline }
}

// Carries one region's limits from its owner to its helpers.
type Relay<J: Task> { board: Int, region: RegionId, limits: Limits, on_run_out: tasks.Notify }

// Calls `work`, which has to close the region, and meanwhile passes on any cancel of the caller's.
// That takes a task of its own, since `work` may be shielded or waiting for a lock when it comes.
inline fn Relay.send_during<J: Task, R: Owned>(self, work: fn() -> R) -> R {
  // `cancel_when` would cancel `work` again for each level of a nest, which takes cubic time.
  (result, has_outer_run_out) = tasks.all(
    () => {
      closed = work()
      tasks.cancel_siblings()
      closed
    },
    () => @send_cancel(),
  )

  // The recorded deadline may have cut a task short just before the caller's own is due. The caller
  // has to meet that too, or a `tasks.within` around the region would call it whole. Having no
  // time left isn't enough, since Stet says so a moment before the deadline.
  if tasks.deadline_left() <= most_rounding and not tasks.is_canceled() and @time_left() <= 0s {
    _ = tasks.sleep(most_rounding)
  }

  // The same goes for a cancel that was sent while the caller still had time for its cleanup.
  if has_outer_run_out { _ = tasks.sleep(cleanup_time + most_rounding) }

  result
}

// A cleanup only hears of a cancel when its time runs out, and its helpers then get that time all
// over again. So that this doesn't add up through a nest, such a helper wakes its own thread's
// Relays, which pass the cancel on at once. This returns whether it did that.
fn Relay.send_cancel(self) -> Bool {
  if @limits.is_canceled { return false }

  // The end of the region's work ends this wait too, but one that has closed can't be canceled.
  while @on_run_out.wait() is :woke {
    // The helper's cancel only reaches this region if it has just started the time for cleanups.
    if cleanup_time - most_rounding < cleanup_time_left() <= cleanup_time {
      return @cancel(has_run_out: true)
    }
  }

  // The helpers have the deadline already, and a cancel would hide why their waits ended.
  if tasks.cancel_reason() is some(:timed_out) { return false }
  _ = @cancel(has_run_out: tasks.deadline_left() == 0s and cleanup_time_left() == 0s)
  false
}

// Returns false if the region has closed.
fn Relay.cancel(self, has_run_out: Bool) -> Bool {
  is_open = Regions<J>.cancel(@board, @region, has_run_out)
  if is_open { @limits.on_cancel.wake_all() }
  is_open
}

// Calls `work` under the region's limits, in place of the caller's.
inline fn Relay.receive_during(self, work: fn()) {
  time_left = @time_left()
  tasks.uncanceled(forever, () => tasks.limit_waits(time_left, () => {
    tasks.cancel_when(work, () => @receive_cancel())
  }))
}

fn Relay.receive_cancel(self) {
  // `cancel_on_wake` would be cheaper, but a wake that's meant for another key can set it off.
  is_canceled = @limits.on_cancel.wait_until(forever, () => Regions<J>.is_canceled(@board, @region))
  if is_canceled and Regions<J>.has_run_out(@board, @region) { @on_run_out.wake_all() }
}

fn Relay.time_left(self) -> Duration { @limits.deadline - Regions<J>.now(@board) }

// Has `run` carry out a task under its region's limits, and return the next step. Taking those on
// is slow, so this goes on for as long as that's a task of the same region.
inline fn under_its_limits<J: Task>(
  on_run_out: tasks.Notify,
  board: Int,
  take first: Assignment<J>,
  run: fn(take Assignment<J>) -> Step<J, J.Output>,
) -> Step<J, J.Output> {
  (id, limits) = (first.ticket.region, first.limits)
  var step: Step<J, J.Output> = :run(first)
  relay = Relay<J> { board, region: id, limits, on_run_out }
  relay.receive_during(() => {
    while take replace(edit step, :idle) is :run(assignment) {
      step = run(assignment)
      if step is not :run(next) or next.ticket.region != id { break }
    }
  })

  step
}
