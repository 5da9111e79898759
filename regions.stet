// Parallel regions, and how blocked threads help with them.

part of helperlock

// A piece of a large job. A helper may be given any task, so a program has one type for all of
// them, which is usually a variant.
pub trait Task: Owned {
  type Output: Owned

  // Does the work, on whichever thread got the task. That may take locks and open regions. It
  // can't fail, since the holder needs every piece back, so put any error in the output.
  run(take self, edit worker: Worker<Self>) -> Self.Output
}

// Publishes `pieces` as a parallel region, and returns their outputs, in order, once all have
// finished. This thread works on them, and so does any that's blocked by a lock that the caller
// holds. In a task, the region is nested, and the outer region's helpers join it too.
pub fn Worker.region(edit self, take pieces: List<J>) -> List<J.Output> uses Regions, tasks {
  scope = @new_scope()
  context = Context { ..@context, scopes: @context.scopes + [scope] }
  has_sleepers =
    Regions<J>.open(scope.board, Posting { scope, context, region: Region.new(pieces) })
  if has_sleepers {
    for outer in @context.scopes { outer.wake_waiters() }
  }

  loop {
    @help(scope)
    if take Regions<J>.close(scope.board, scope) is some(region) { return region.into_outputs() }
    @sleep_until(scope, () => Regions<J>.has_task_or_is_finished(scope.board, scope))
  }
}

// Runs the tasks that `blocker` is waiting for, until none is left to start.
fn Worker.help(edit self, blocker: Scope) {
  var next = Regions<J>.start(blocker.board, blocker)
  while take next is some(assignment) {
    Assignment { ticket, context, task } = take assignment

    // The worker enters the task's region, and then returns to where it was blocked.
    return_to = replace(edit @context, context)
    output = task.run(edit self)
    @context = return_to

    (should_wake_owner, another) =
      Regions<J>.finish_and_start(blocker.board, ticket, output, blocker)
    if should_wake_owner { ticket.region.wake_waiters() }
    next = another
  }
}

// Wakes are only sent while a board has sleepers. None can be missed, because a thread is counted
// before it first runs `test`.
fn Worker.sleep_until(self, blocker: Scope, test: nonblocking fn() -> Bool) {
  Regions<J>.add_sleepers(blocker.board, 1)
  blocker.wait_until(test)
  Regions<J>.add_sleepers(blocker.board, -1)
}

// The open regions whose tasks have type J. Provide it with `regions`, around the call of
// `Worker.on_threads`.
pub port Regions<J: Task> {
  // Returns whether the board has sleepers.
  internal open(board: Int, take posting: Posting<J, J.Output>) -> Bool
  internal start(board: Int, blocker: Scope) -> Assignment<J>?

  // This is one operation so that each task takes the board's lock only once. The Bool says that
  // the ticket's region has finished, and that its owner may be asleep.
  internal finish_and_start(
    board: Int,
    ticket: Ticket,
    take output: J.Output,
    blocker: Scope,
  ) -> (Bool, Assignment<J>?)

  internal close(board: Int, region: Scope) -> Region<J, J.Output>?
  internal add_sleepers(board: Int, change: Int)
  internal has_task(board: Int, blocker: Scope) -> Bool
  internal has_task_or_is_finished(board: Int, region: Scope) -> Bool
}

// Returns a provider of `Regions`, which has an empty board for each worker.
pub fn regions<J: Task>() -> List<BoardCell<J>> uses nothing {
  List.filled_by(max_threads, _ => BoardCell<J> { board: Board.new() })
}

pub locked type BoardCell<J: Task> {
  board: Board<J, J.Output>,
  sleepers: Int = 0,
  padding: Padding = Padding {},
}

pub BoardCell<J> is Regions<J> {
  fn open(edit self, _board: Int, take posting: Posting<J, J.Output>) -> Bool {
    @board.open(posting)
    @sleepers > 0
  }

  fn start(edit self, _board: Int, blocker: Scope) -> Assignment<J>? { @board.start(blocker) }

  fn finish_and_start(
    edit self,
    _board: Int,
    ticket: Ticket,
    take output: J.Output,
    blocker: Scope,
  ) -> (Bool, Assignment<J>?) {
    was_last = @board.finish(ticket, output)
    (was_last and @sleepers > 0, @board.start(blocker))
  }

  fn close(edit self, _board: Int, region: Scope) -> Region<J, J.Output>? { @board.close(region) }

  fn add_sleepers(edit self, _board: Int, change: Int) { @sleepers += change }

  fn has_task(self, _board: Int, blocker: Scope) -> Bool { @board.has_task_for(blocker) }

  fn has_task_or_is_finished(self, _board: Int, region: Scope) -> Bool {
    @board.has_task_for(region) or @board.is_finished(region)
  }
}
