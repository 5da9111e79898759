// Gives a task the deadline, the cancels and the shield that were in force where its region was
// opened. Stet can't hand those to another thread. So a region's owner records them on the board,
// and any other thread that runs its tasks shuts out its own, and takes on the recorded ones. A
// shield needs no record, since it only decides which deadlines and cancels the owner sees.

part of helperlock

// Carries one region's limits from its owner to its helpers.
type Relay<J: Task> { board: Int, region: RegionId, canceled: tasks.Notify }

fn Worker.relay_for(self, board: Int, region: RegionId) -> Relay<J> {
  Relay { board, region, canceled: @cancels.derive(board).derive(region.serial) }
}

// Calls `work`, which has to close the region, and meanwhile passes on any cancel of the caller's.
// That takes a task of its own, since `work` may be shielded or waiting for a lock when it comes.
fn Relay.send_during<J: Task, R: Owned>(self, work: fn() -> R) -> R {
  tasks.cancel_when(work, () => {
    // The end of `work` ends this wait too, but a region that has closed can't be canceled.
    _ = tasks.sleep(forever)

    // The helpers have the deadline already, and a cancel would hide why their waits ended.
    if tasks.cancel_reason() is some(:timed_out) { return }
    if Regions<J>.cancel(@board, @region) { @canceled.wake_all() }
  })
}

// Calls `work` under the region's limits, in place of the caller's.
fn Relay.receive_during(self, work: fn()) {
  time_left = Regions<J>.time_left(@board, @region)

  // `cancel_on_wake` would be cheaper, but a wake that's meant for another key can set it off.
  tasks.uncanceled(forever, () => tasks.limit_waits(time_left, () => tasks.cancel_when(work, () => {
    _ = @canceled.wait_until(forever, () => Regions<J>.is_canceled(@board, @region))
  })))
}
