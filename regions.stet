// Parallel regions, and how blocked threads help with them.

part of helperlock

// A piece of a large job. A helper may be given any task, so a program has one type for all of
// them, which is usually a variant.
pub trait Task: Owned {
  type Output: Owned

  // Does the work, on whichever thread got the task. That may take locks and open regions. It
  // can't fail, since the holder needs every piece back, so put any error in the output.
  run(take self, edit worker: Worker<Self>) -> Self.Output
}

// Publishes `pieces` as a parallel region, and returns their outputs, in order, once all have
// finished. This thread works on them, and so does any that's blocked by a lock that the caller
// holds. In a task, the region is nested, and the outer region's helpers join it too.
pub fn Worker.region(edit self, take pieces: List<J>) -> List<J.Output> uses Regions, tasks {
  scope = @new_scope()
  context = Context { ..@context, scopes: @context.scopes + [scope] }
  posting = Posting<J, J.Output> { scope, context, region: Region.new(pieces) }
  for listener in Regions<J>.open(scope.board, posting) { listener.ring() }

  loop {
    if take Regions<J>.start(scope.board, scope) is some(assignment) { @help(scope, assignment) }
    if take Regions<J>.close(scope.board, scope) is some(region) { return region.into_outputs() }
    bell = Bell.new()
    _ = bell.wait_until(forever, () => Regions<J>.has_task_or_listen(scope.board, scope, bell))
    Regions<J>.stop_listening(scope.board, bell)
  }
}

// Runs `first`, and then the other tasks that `blocker` is waiting for, until none is left to
// start.
fn Worker.help(edit self, blocker: Scope, take first: Assignment<J>) {
  var next: Assignment<J>? = first
  while take next is some(assignment) {
    Assignment { ticket, context, task } = take assignment

    // The worker enters the task's region, and then returns to where it was blocked.
    return_to = replace(edit @context, context)
    output = task.run(edit self)
    @context = return_to

    (owner, another) = Regions<J>.finish_and_start(blocker.board, ticket, output, blocker)
    ring(owner)
    next = another
  }
}

// The open regions whose tasks have type J. Provide it with `regions`, around the call of
// `Worker.on_threads`.
pub port Regions<J: Task> {
  // Returns the listeners that may help with the region, which have to be woken.
  internal open(board: Int, take posting: Posting<J, J.Output>) -> List<Bell>
  internal start(board: Int, blocker: Scope) -> Assignment<J>?

  // This is one operation so that each task takes the board's lock only once. The Bell is the
  // owner's, if it's asleep and the ticket's region has now finished.
  internal finish_and_start(
    board: Int,
    ticket: Ticket,
    take output: J.Output,
    blocker: Scope,
  ) -> (Bell?, Assignment<J>?)

  internal close(board: Int, region: Scope) -> Region<J, J.Output>?

  // Returns whether there's a task for `blocker`, or it's a region that has finished. If not, the
  // bell is rung once there is, so no wake can be missed.
  internal has_task_or_listen(board: Int, blocker: Scope, bell: Bell) -> Bool
  internal stop_listening(board: Int, bell: Bell)
  internal tasks_started(board: Int) -> Int
}

// Returns a provider of `Regions`, which has an empty board for each worker.
pub fn regions<J: Task>() -> List<BoardCell<J>> uses nothing {
  List.filled_by(max_threads, _ => BoardCell<J> { board: Board.new() })
}

pub locked type BoardCell<J: Task> { board: Board<J, J.Output>, padding: Padding = Padding {} }

pub BoardCell<J> is Regions<J> {
  fn open(edit self, _board: Int, take posting: Posting<J, J.Output>) -> List<Bell> {
    @board.open(posting)
  }

  fn start(edit self, _board: Int, blocker: Scope) -> Assignment<J>? { @board.start(blocker) }

  fn finish_and_start(
    edit self,
    _board: Int,
    ticket: Ticket,
    take output: J.Output,
    blocker: Scope,
  ) -> (Bell?, Assignment<J>?) {
    owner = @board.finish(ticket, output)
    (owner, @board.start(blocker))
  }

  fn close(edit self, _board: Int, region: Scope) -> Region<J, J.Output>? { @board.close(region) }

  fn has_task_or_listen(edit self, _board: Int, blocker: Scope, bell: Bell) -> Bool {
    has_news = @board.has_task_for(blocker) or @board.is_finished(blocker)
    if not has_news { @board.listen(blocker, bell) }
    has_news
  }

  fn stop_listening(edit self, _board: Int, bell: Bell) { @board.stop_listening(bell) }

  fn tasks_started(self, _board: Int) -> Int { @board.tasks_started }
}
