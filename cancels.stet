// Which deadlines and cancels reach the tasks that a waiter runs. Those that it has around its own
// call mustn't, since the tasks are another thread's. Those of the whole run must, or a task could
// wait forever. Stet can only shut out all of them, so the run's are passed in again.

part of helperlock

// One thread's view of a call of `Worker.on_threads`. Its own board has the time that's left.
type Run<J: Task> { board: Int, canceled: tasks.Notify }

fn Run.new(board: Int) -> Run<J> { Run { board, canceled: tasks.Notify.new() } }

// Calls `work`, and takes the caller's deadline and cancels to be the run's.
fn Run.watch<J: Task, R: Owned, E>(self, work: fn() -> R fails E) -> R fails E {
  Regions<J>.set_time_left(@board, tasks.deadline_left())
  tasks.cancel_when(work, () => {
    _ = tasks.sleep(forever)
    Regions<J>.set_time_left(@board, 0s)
    @canceled.wake_all()
  })
}

// Calls `work` under the run's deadline and cancels, in place of the caller's.
fn Run.with_its_limits(self, work: fn()) {
  // allow(may-not-terminate): a task that a waiter runs can only ask for later locks.
  tasks.uncanceled(Regions<J>.time_left(@board), () => tasks.cancel_when(work, () => {
    _ = @canceled.wait_until(forever, () => Regions<J>.time_left(@board) <= 0s)
  }))
}
