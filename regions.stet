// Parallel regions, and how blocked threads help with them.

part of helperlock

// A piece of a large job. A helper may be given any task, so a program has one type for all of
// them, which is usually a variant.
pub trait Task: Owned {
  type Output: Owned

  // Does the work, on whichever thread got the task. That may take locks and open regions. It
  // can't fail, since the holder needs every piece back, so put any error in the output.
  run(take self, edit worker: Worker<Self>) -> Self.Output
}

// A region that's inside more than this many others isn't helped. Every search for a task looks at
// all that are on the board, so in a long chain the helpers would only get in the way.
const deepest_helped = 500

// A chain of regions that have different owners ends one owner at a time, and to wake each can take
// far longer than its tasks did. So from this depth on, one with its own core first spins.
const least_depth_to_spin = 8
const looks_before_sleep = 100
const nanoseconds_between_spins = 5_000

// Publishes `pieces` as a parallel region, and returns their outputs, in order, once all have
// finished. This thread works on them, and so does any that's blocked by a lock that the caller
// holds. In a task, the region is nested, and the outer region's helpers join it too.
pub fn Worker.region(edit self, take pieces: List<J>) -> List<J.Output> uses Regions, tasks {
  // It posts just these tasks, where its caller is, and returns the outputs that come back under
  // that id. proofs/one_board.stet shows that those are the tasks' own.
  claim if pieces.size <= 1 or (old self).is_too_deep() {
    result.size == pieces.size
  } else {
    any closed: Region<J, J.Output> {
      was_shared<J>(pieces, old @context, closed) and keeps_outputs(closed, result)
    }
  }

  if @is_too_deep() { return @run_alone(pieces) }
  var region = if pieces.size > 1 { @share(pieces) } else { Region<J, J.Output>.new(pieces) }
  if region.has_waiting_task() {
    (index, task) = region.start()
    region.finish(index, @run_task(task, @context))
  }

  region.into_outputs()
}

fn Worker.is_too_deep(self) -> Bool {
  @context.region is some(outer) and outer.depth >= deepest_helped
}

fn Worker.run_alone(edit self, take pieces: List<J>) -> List<J.Output> {
  claim result.size == (old pieces).size

  var outputs = List<J.Output>()
  for task in take pieces { outputs.push(@run_task(task, @context)) }
  outputs
}

// Keeps a region of the tasks on the board until it needs no more help, and works on it meanwhile.
fn Worker.share(edit self, take pieces: List<J>) -> Region<J, J.Output> {
  claim result.needs_no_help()
  claim was_shared<J>(pieces, old @context, result)

  var region = Region<J, J.Output>.new(pieces)
  board = @context.board
  (index, task) = region.start()
  is_canceled = tasks.is_canceled()
  (id, limits, listeners) =
    Regions<J>.open(board, @number, @context, region, TimeLeft.of_caller(is_canceled), is_canceled)
  for at, listener in listeners {
    invariant every bell in listeners[..at] { Bell.ring(bell) called }

    listener.ring()
  }

  ticket = Ticket { region: id, index }
  var first: Assignment<J>? = Assignment { ticket, last_held: @context.last_held, limits, task }
  relay = @relays.for_region<J>(board, id, limits)

  // allow(may-not-terminate): the recursion is the program's own, whose tasks open further regions.
  relay.send_during(() => @work_until_closed(board, first.take() else panic("this is called once")))
}

// Runs the first task of the caller's own region, and then whatever that region is waiting for.
fn Worker.work_until_closed(
  edit self,
  board: Int,
  take first: Assignment<J>,
) -> Region<J, J.Output> {
  claim result.needs_no_help()
  claim was_given<J>(board, :region(old first.ticket.region), :closed(result))

  id = first.ticket.region
  blocker: Blocker = :region(id)
  var step = report<J>(board, blocker, @carry_out(board, first))
  loop {
    invariant step.is_sound() and was_given<J>(board, blocker, step)

    step = match take step {
      :closed(closed) => return closed
      // The owner already has its own region's limits, but one that's nested may have others.
      :run(assignment) => if assignment.ticket.region == id {
        report<J>(board, blocker, @carry_out(board, assignment))
      } else {
        (copy @relays).under_its_limits(
          board,
          assignment,
          next => report<J>(board, blocker, @carry_out(board, next)),
        )
      }
      :idle => {
        @wait_for_news(board, id, Bell.new())
        Regions<J>.next_step(board, blocker)
      }
    }
  }
}

fn Worker.wait_for_news(edit self, board: Int, id: RegionId, bell: Bell) {
  // A bell that was left on the board would use up a wake that another thread needs.
  claim Regions<J>.stop_listening(board, bell) called

  blocker: Blocker = :region(id)
  if id.depth >= least_depth_to_spin and @threads <= @cores {
    for _ in 0..looks_before_sleep {
      if Regions<J>.has_news_or_listen(board, blocker, bell) { break }
      @pause(nanoseconds_between_spins)
    }
  }

  _ = bell.wait_until(forever, () => Regions<J>.has_news_or_listen(board, blocker, bell))
  Regions<J>.stop_listening(board, bell)
}

// Runs a task in its own region, and returns its ticket and its output.
inline fn Worker.carry_out(
  edit self,
  board: Int,
  take assignment: Assignment<J>,
) -> (Ticket, J.Output) {
  claim result.0 == assignment.ticket

  Assignment { ticket, last_held, task, .. } = take assignment
  (ticket, @run_task(task, Context { board, region: ticket.region, last_held }))
}

// Puts an output on the board, and returns the next step for a thread with that blocker. One that
// has stopped helping gives none.
inline fn report<J: Task>(
  board: Int,
  blocker: Blocker?,
  take done: (Ticket, J.Output),
) -> Step<J, J.Output> {
  (ticket, output) = take done
  (owner, next) = Regions<J>.finish(board, ticket, output, blocker)
  ring(owner)
  next
}

// The worker enters the task's context, and then returns to its own.
inline fn Worker.run_task(edit self, take task: J, take context: Context) -> J.Output {
  return_to = replace(edit @context, context)
  output = task.run(edit self)
  @context = return_to
  output
}

// Whether the tasks were posted in that context, with the first running, and `closed` came back.
spec fn was_shared<J: Task>(pieces: [J], context: Context, closed: Region<J, J.Output>) -> Bool {
  any Regions<J>.open(board, _, opened_in, posted, _, _) returned (id, _, _) {
    board == context.board
      and identical(opened_in, context)
      and posted.slots.size == pieces.size
      and every i, slot in posted.slots {
        identical(slot, if i == 0 { :running } else { :waiting(pieces[i]) })
      }
      and was_given<J>(board, :region(id), :closed(closed))
  }
}

// Whether the board has given that step to a thread with that blocker.
spec fn was_given<J: Task>(board: Int, blocker: Blocker, step: Step<J, J.Output>) -> Bool {
  any Regions<J>.next_step(at, asker) returned given {
    at == board and asker == blocker and identical(given, step)
  }
    or any Regions<J>.finish(at, _, _, asker) returned (_, given) {
      at == board and asker == blocker and identical(given, step)
    }
}

// Whether each output is in its place. The owner fills in that of a task that's still waiting.
spec fn keeps_outputs<J: Owned, O: Owned>(region: Region<J, O>, outputs: [O]) -> Bool {
  region.slots.size == outputs.size and every i, slot in region.slots {
    slot is :waiting(_) or identical(slot, :finished(outputs[i]))
  }
}

// What a blocked thread should do next. Only a region's owner is ever given `closed`.
internal type Step<J: Owned, O: Owned> = run(Assignment<J>) | closed(Region<J, O>) | idle

// A region only goes back to its owner when the owner can finish it alone.
spec fn Step.is_sound(self) -> Bool {
  if self is :closed(region) { region.needs_no_help() } else { true }
}

// A thread only gets what its blocker is waiting for, and a task has its region's locks and limits.
spec fn Step.is_for(self, asker: Blocker?, board: Board<J, O>) -> Bool {
  blocker = asker else return self is :idle
  match self {
    :run(Assignment { ticket, last_held, limits, .. }) => board.belongs_to(ticket.region, blocker)
      and last_held == board.opened_in(ticket.region).last_held
      and limits == board.limits(ticket.region)
    :closed(_) => blocker is :region(_)
    :idle => true
  }
}

// Whether giving this step to a thread is all that has happened to a region's slots.
spec fn Step.explains(
  self,
  id: RegionId,
  blocker: Blocker?,
  before: [Slot<J, O>],
  after: [Slot<J, O>],
) -> Bool {
  match self {
    :run(Assignment { ticket, task, .. }) if ticket.region == id => ticket.index < before.size
      and identical(before[ticket.index], :waiting(task))
      and identical(after, before.with_item_at(ticket.index, :running))
    :closed(region) if blocker == :region(id) =>
      identical(region.slots, before) and before.all(slot => slot is not :running)
    else => identical(after, before)
  }
}

// The open regions whose tasks have type J. Provide it with `regions`, around the call of
// `Worker.on_threads`.
pub port Regions<J: Task> {
  // Also returns the limits as they were recorded, and the listeners that may help with the region,
  // which have to be woken.
  internal open(
    board: Int,
    owner: Int,
    take opened_in: Context,
    take region: Region<J, J.Output>,
    time_left: TimeLeft,
    is_canceled: Bool,
  ) -> (RegionId, Limits, List<Bell>)

  internal next_step(board: Int, blocker: Blocker) -> Step<J, J.Output>
    claim result.is_sound()

  // This returns the next step too, so that each task takes the board's lock only once. The Bell is
  // the owner's, if it's asleep and the ticket's region has now finished. With no blocker, the
  // next step is `idle`.
  internal finish(
    board: Int,
    ticket: Ticket,
    take output: J.Output,
    blocker: Blocker?,
  ) -> (Bell?, Step<J, J.Output>)
    claim result.1.is_sound()

  internal has_news_or_listen(board: Int, blocker: Blocker, bell: Bell) -> Bool
  internal stop_listening(board: Int, bell: Bell)
  internal tasks_started(board: Int) -> Int

  // This spares a call with no wait limit from listing the Clock.
  internal now(board: Int) -> MonotonicTime

  // Once the region has closed, these return none and false.
  internal cancel_of(board: Int, id: RegionId) -> Cancel?
  internal cancel(board: Int, id: RegionId, cancel: Cancel) -> Bool
}

// Returns a provider of `Regions`, which has an empty board for each worker.
pub fn regions<J: Task>() -> List<BoardCell<J>> uses nothing {
  List.filled_by(max_threads, _ => BoardCell<J> { board: Board.new() })
}

// The padding keeps neighboring boards out of each other's cache lines.
pub locked type BoardCell<J: Task> { board: Board<J, J.Output>, padding: [u8; 64] = [0; 64] }
  claim every method except [open, next_step, finish, step_for] {
    @board.differs_only_at(none, old @board)
  }
  claim every method except [cancel] { @board.keeps_limits_but(none, old @board) }

pub BoardCell<J> is Regions<J> {
  fn open(
    edit self,
    _board: Int,
    owner: Int,
    take opened_in: Context,
    take region: Region<J, J.Output>,
    time_left: TimeLeft,
    is_canceled: Bool,
  ) -> (RegionId, Limits, List<Bell>) uses Clock, tasks {
    claim @board.has(result.0) and identical(@board.opened_in(result.0), old opened_in)
    claim not (old @board).has(result.0) and @board.differs_only_at(result.0, old @board)
    claim result.1 == @board.limits(result.0) and (result.1.cancel is not none) == is_canceled

    outer = opened_in.region.map(id => @board.limits(id))
    limits = time_left.limits_at(Clock.monotonic(), is_canceled, outer)
    id = @board.open(owner, opened_in, region, limits)
    (id, limits, @board.call_listeners(id))
  }

  fn next_step(edit self, _board: Int, blocker: Blocker) -> Step<J, J.Output> uses Clock {
    claim result.is_for(blocker, old @board)
    claim if result is :idle { not @board.has_task_for(blocker) }
    claim every id: RegionId {
      result.explains(id, blocker, (old @board).slots(id), @board.slots(id))
    }

    @step_for(blocker)
  }

  fn finish(
    edit self,
    _board: Int,
    ticket: Ticket,
    take output: J.Output,
    blocker: Blocker?,
  ) -> (Bell?, Step<J, J.Output>) uses Clock {
    claim (result.0 is not none) == (old @board).owner_sleeps_until(ticket)
    claim result.1.is_for(blocker, old @board)
    claim if result.1 is :idle and blocker is some(asker) { not @board.has_task_for(asker) }
    claim every id: RegionId {
      slots = (old @board).slots(id)
      if id != ticket.region {
        result.1.explains(id, blocker, slots, @board.slots(id))
      } else {
        ticket.index < slots.size
          and slots[ticket.index] is :running
          and result.1.explains(
            id,
            blocker,
            slots.with_item_at(ticket.index, :finished(output)),
            @board.slots(id),
          )
      }
    }

    spec before = @board
    owner = @board.finish(ticket, output)
    asker = blocker else return (owner, :idle)
    prove every id: RegionId {
      if @board.belongs_to(id, asker) { before.belongs_to(id, asker) }
    } by {
      never_moves_inside(before, @board, id, asker)
    }

    (owner, @step_for(asker))
  }

  fn has_news_or_listen(edit self, _board: Int, blocker: Blocker, bell: Bell) -> Bool uses Clock {
    @read_clock()
    @board.has_news_or_listen(blocker, bell)
  }

  fn stop_listening(edit self, _board: Int, bell: Bell) { @board.stop_listening(bell) }

  fn tasks_started(self, _board: Int) -> Int { @board.tasks_started() }

  fn now(self, _board: Int) -> MonotonicTime uses Clock { Clock.monotonic() }

  fn cancel_of(self, _board: Int, id: RegionId) -> Cancel? {
    if @board.has(id) { @board.limits(id).cancel } else { none }
  }

  fn cancel(edit self, _board: Int, id: RegionId, cancel: Cancel) -> Bool {
    claim @board.keeps_limits_but(id, old @board)
    claim result == (old @board).has(id)
    claim if result { @board.limits(id).cancel == cancel }

    @board.cancel(id, cancel)
  }
}

fn BoardCell.step_for(edit self, blocker: Blocker) -> Step<J, J.Output> {
  claim result.is_sound()
  claim result.is_for(blocker, old @board)
  claim if result is :idle { not @board.has_task_for(blocker) }
  claim every id: RegionId {
    result.explains(id, blocker, (old @board).slots(id), @board.slots(id))
  }

  if blocker is :region(id) and take @board.close(id) is some(region) { return :closed(region) }
  @read_clock()
  if take @board.start(blocker) is some(assignment) { :run(assignment) } else { :idle }
}

fn BoardCell.read_clock(edit self) {
  if @board.needs_clock() { @board.set_time(Clock.monotonic()) }
}
