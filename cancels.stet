// Gives a task the deadline, the cancels and the shield that were in force where its region was
// opened. Stet can't hand those to another thread. So a region's owner records them on the board,
// and any other thread that runs its tasks shuts out its own, and takes on the recorded ones. A
// shield needs no record, since it only decides which deadlines and cancels the owner sees.

part of helperlock

// Stet rounds the time that's left up to a millisecond, both when a helper sets it and when a task
// there reads it again.
const most_rounding = 2ms

// Returns the deadline to record for a region, given that of the region around it. One that only
// differs by rounding is the same deadline, and would otherwise get later at each level of a nest.
// A gap of exactly 1 ms is taken as meant, so that simulated time, which isn't rounded, stays
// exact.
fn unrounded(deadline: MonotonicTime, outer: MonotonicTime) -> MonotonicTime {
  gap = deadline - outer
  if 0s < gap < most_rounding and gap != 1ms { outer } else { deadline }
}

// Carries one region's limits from its owner to its helpers.
type Relay<J: Task> { board: Int, region: RegionId, limits: Limits, canceled: tasks.Notify }

fn Worker.relay_for(self, board: Int, region: RegionId, limits: Limits) -> Relay<J> {
  Relay { board, region, limits, canceled: @cancels.derive(board).derive(region.serial) }
}

// Calls `work`, which has to close the region, and meanwhile passes on any cancel of the caller's.
// That takes a task of its own, since `work` may be shielded or waiting for a lock when it comes.
fn Relay.send_during<J: Task, R: Owned>(self, work: fn() -> R) -> R {
  // A cancel that came earlier is on record, so there's nothing to wait for.
  if @limits.is_canceled { return work() }
  result = tasks.cancel_when(work, () => {
    // The end of `work` ends this wait too, but a region that has closed can't be canceled.
    _ = tasks.sleep(forever)

    // The helpers have the deadline already, and a cancel would hide why their waits ended.
    if tasks.cancel_reason() is some(:timed_out) { return }
    if Regions<J>.cancel(@board, @region) { @canceled.wake_all() }
  })

  // The recorded deadline may have cut a task short just before the caller's own is due. The caller
  // has to meet that too, or a `tasks.within` around the region would call it whole.
  if tasks.deadline_left() <= most_rounding and @time_left() <= 0s {
    _ = tasks.sleep(most_rounding)
  }

  result
}

// Calls `work` under the region's limits, in place of the caller's.
fn Relay.receive_during(self, work: fn()) {
  time_left = @time_left()

  // allow(may-not-terminate): a helper's task can only ask for later locks, or open inner regions.
  tasks.uncanceled(forever, () => tasks.limit_waits(time_left, () => tasks.cancel_when(work, () => {
    // `cancel_on_wake` would be cheaper, but a wake that's meant for another key can set it off.
    _ = @canceled.wait_until(forever, () => Regions<J>.is_canceled(@board, @region))
  })))
}

fn Relay.time_left(self) -> Duration { Regions<J>.time_until(@board, @limits.deadline) }
