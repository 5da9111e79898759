// Gives a task the deadline, the cancels and the shield that were in force where its region was
// opened. Stet can't hand those to another thread. So a region's owner records them on the board,
// and any other thread that runs its tasks shuts out its own, and takes on the recorded ones. A
// shield needs no record, since it only decides which deadlines and cancels the owner sees.
//
// A region that's opened in a cleanup needs more. Its owner only hears of a cancel when the time
// for cleanups is up, and its helpers then get that time all over again. So that this doesn't add
// up through a nest, the cancel is hurried on:
//
// 1. The owner's Relay sends `cleanup_ended`.
// 2. A helper's Relay receives that, and wakes the other Relays on its thread.
// 3. Those whose regions were opened in the task's own cleanups send `outer_cleanup_ended` at once,
//    which their helpers treat as in step 2.
//
// The functions that take a closure are inline. A program's tasks can make them recursive, and its
// proofs couldn't then see into them.

part of helperlock

// Makes one thread's Relays. Only that thread's wakes reach them, and none that's meant for another
// key.
type Relays { on_cleanup_ended: tasks.Notify }

fn Relays.new() -> Relays { Relays { on_cleanup_ended: tasks.Notify.new().core_local() } }

fn Relays.for_region<J: Task>(self, board: Int, region: RegionId, limits: Limits) -> Relay<J> {
  Relay { board, region, limits, on_cleanup_ended: @on_cleanup_ended }
}

// Carries one region's limits from its owner to its helpers.
type Relay<J: Task> { board: Int, region: RegionId, limits: Limits, on_cleanup_ended: tasks.Notify }

// Calls `work`, which has to close the region, and meanwhile passes on any cancel of the caller's.
// That takes a task of its own, since `work` may be shielded or waiting for a lock when it comes.
inline fn Relay.send_during<J: Task, R: Owned>(self, work: fn() -> R) -> R {
  // `cancel_when` would cancel `work` again for each level of a nest, which takes cubic time.
  (result, sent) = tasks.all(
    () => {
      closed = work()
      tasks.cancel_siblings()
      closed
    },
    () => @send_cancel(),
  )

  // The recorded deadline may have cut a task short just before the caller's own is due. The caller
  // has to meet that too, or a `tasks.within` around the region would call it whole. Having no
  // time left isn't enough, since Stet says so a moment before the deadline.
  if tasks.deadline_left() <= most_rounding and not tasks.is_canceled() and @time_left() <= 0s {
    _ = tasks.sleep(most_rounding)
  }

  // The same goes for a cancel that was sent while the caller still had time for its cleanup.
  if sent is some(:outer_cleanup_ended) { _ = tasks.sleep(cleanup_time + most_rounding) }

  result
}

// Returns the cancel that it has sent, if one came while the region was open.
fn Relay.send_cancel(self) -> Cancel? {
  if @limits.cancel is not none { return none }

  // The end of the region's work ends this wait too, but one that has closed can't be canceled.
  cancel = try @wait_for_own_cancel()
  is_open = Regions<J>.cancel(@board, @region, cancel)
  if not is_open { return none }
  @limits.on_cancel.wake_all()
  cancel
}

// Returns none if the deadline comes first. The helpers have that already, and a cancel would hide
// why their waits ended.
fn Relay.wait_for_own_cancel(self) -> Cancel? {
  while @on_cleanup_ended.wait() is :woke {
    // The helper's cancel only reaches this region if it has just started the time for cleanups.
    if cleanup_time - most_rounding < cleanup_time_left() <= cleanup_time {
      return :outer_cleanup_ended
    }
  }

  if tasks.cancel_reason() is some(:timed_out) { return none }
  if tasks.deadline_left() == 0s and cleanup_time_left() == 0s { :cleanup_ended } else { :ordinary }
}

// Calls `work` under the region's limits, in place of the caller's.
inline fn Relay.receive_during(self, work: fn()) {
  time_left = @time_left()
  tasks.uncanceled(forever, () => tasks.limit_waits(time_left, () => {
    tasks.cancel_when(work, () => @receive_cancel())
  }))
}

fn Relay.receive_cancel(self) {
  // `cancel_on_wake` would be cheaper, but a wake that's meant for another key can set it off.
  is_canceled = @limits.on_cancel.wait_until(forever, () => @recorded_cancel() is not none)
  if is_canceled and @recorded_cancel() is some(:cleanup_ended | :outer_cleanup_ended) {
    @on_cleanup_ended.wake_all()
  }
}

fn Relay.recorded_cancel(self) -> Cancel? { Regions<J>.cancel_of(@board, @region) }

fn Relay.time_left(self) -> Duration { @limits.deadline - Regions<J>.now(@board) }

// Has `run` carry out a task under its region's limits, and return the next step. Taking those on
// is slow, so this goes on for as long as that's a task of the same region.
inline fn Relays.under_its_limits<J: Task>(
  self,
  board: Int,
  take first: Assignment<J>,
  run: fn(take Assignment<J>) -> Step<J, J.Output>,
) -> Step<J, J.Output> {
  (id, limits) = (first.ticket.region, first.limits)
  var step: Step<J, J.Output> = :run(first)
  relay = @for_region<J>(board, id, limits)
  relay.receive_during(() => {
    while take replace(edit step, :idle) is :run(assignment) {
      step = run(assignment)
      if step is not :run(next) or next.ticket.region != id { break }
    }
  })

  step
}
