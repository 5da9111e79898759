// Gives a task the deadline, the cancels and the shield that were in force where its region was
// opened. Stet can't hand those to another thread. So a region's owner records them on the board,
// and any other thread that runs its tasks shuts out its own, and takes on the recorded ones. A
// shield needs no record, since it only decides which deadlines and cancels the owner sees.
//
// The functions that take a closure are inline. A program's tasks can make them recursive, and its
// proofs couldn't then see into them.

part of helperlock

// Stet rounds the time that's left up to a millisecond, both when a helper sets it and when a task
// there reads it again.
const most_rounding = 2ms

// Returns the deadline to record for a region, given that of the region around it. One that only
// differs by rounding is the same deadline, and would otherwise get later at each level of a nest.
// A gap of exactly 1 ms is taken as meant, so that simulated time, which isn't rounded, stays
// exact.
fn unrounded(deadline: MonotonicTime, outer: MonotonicTime) -> MonotonicTime {
  gap = deadline - outer
  if 0s < gap < most_rounding and gap != 1ms { outer } else { deadline }
}

// Carries one region's limits from its owner to its helpers.
type Relay<J: Task> { board: Int, region: RegionId, limits: Limits }

// Calls `work`, which has to close the region, and meanwhile passes on any cancel of the caller's.
// That takes a task of its own, since `work` may be shielded or waiting for a lock when it comes.
inline fn Relay.send_during<J: Task, R: Owned>(self, work: fn() -> R) -> R {
  // `cancel_when` would cancel `work` again for each level of a nest, which takes cubic time.
  (result, _) = tasks.all(
    () => {
      closed = work()
      tasks.cancel_siblings()
      closed
    },
    () => @send_cancel(),
  )

  // The recorded deadline may have cut a task short just before the caller's own is due. The caller
  // has to meet that too, or a `tasks.within` around the region would call it whole. Having no
  // time left isn't enough, since Stet says so a moment before the deadline.
  if tasks.deadline_left() <= most_rounding and not tasks.is_canceled() and @time_left() <= 0s {
    _ = tasks.sleep(most_rounding)
  }

  result
}

fn Relay.send_cancel(self) {
  if @limits.is_canceled { return }

  // The end of the region's work ends this wait too, but one that has closed can't be canceled.
  _ = tasks.sleep(forever)

  // The helpers have the deadline already, and a cancel would hide why their waits ended.
  if tasks.cancel_reason() is some(:timed_out) { return }
  if Regions<J>.cancel(@board, @region) { @limits.on_cancel.wake_all() }
}

// Calls `work` under the region's limits, in place of the caller's.
inline fn Relay.receive_during(self, work: fn()) {
  time_left = @time_left()
  tasks.uncanceled(forever, () => tasks.limit_waits(time_left, () => tasks.cancel_when(work, () => {
    // `cancel_on_wake` would be cheaper, but a wake that's meant for another key can set it off.
    _ = @limits.on_cancel.wait_until(forever, () => Regions<J>.is_canceled(@board, @region))
  })))
}

fn Relay.time_left(self) -> Duration { Regions<J>.time_until(@board, @limits.deadline) }

// Has `run` carry out a task under its region's limits, and return the next step. Taking those on
// is slow, so this goes on for as long as that's a task with the same ones.
inline fn under_its_limits<J: Task>(
  board: Int,
  take first: Assignment<J>,
  run: fn(take Assignment<J>) -> Step<J, J.Output>,
) -> Step<J, J.Output> {
  (id, limits) = (first.ticket.region, first.limits)
  var step: Step<J, J.Output> = :run(first)
  relay = Relay<J> { board, region: id, limits }
  relay.receive_during(() => {
    while take replace(edit step, :idle) is :run(assignment) {
      step = run(assignment)

      // A thread whose tasks never wait would otherwise not hear of a cancel.
      if step is not :run(next) or next.ticket.region != id or next.limits != limits { break }
    }
  })

  step
}
