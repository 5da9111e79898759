// What's true of the calls that one thread makes, whatever its locks and boards answer.

part of helperlock

// One thing that a thread, a job or a task can do with its Worker.
type Action =
  | brief(Size)
  | hold(Size, List<Action>)
  | share(Size, List<Action>)
  | brief_within(Size, Duration)
  | hold_within(Size, Duration, List<Action>)
  | share_within(Size, Duration, List<Action>)
  | region(List<Script>)
  | fail_here

data Script { actions: List<Action> }

Script is Task {
  Output = Bool

  fn run(take self, edit worker: Worker<Script>) -> Bool uses Locks, Regions, Clock, tasks {
    // allow(may-not-terminate): only the prover runs this.
    record_is_restored(edit worker, @actions) catch _ { return false }
    true
  }
}

data JobFailed {}

// Any nesting of calls leaves the record as it was, whether they return, fail or are refused.
fn record_is_restored(edit worker: Worker<Script>, actions: [Action])
    fails JobFailed | OutOfOrder | Busy {
  claim identical(worker.context, old worker.context)

  for action in actions {
    match action {
      :brief(index) => _ = worker.brief(Lock<History>.at(index), 0)
      :hold(index, inner) =>
        worker.hold(Lock<History>.at(index), (holder, _) => record_is_restored(edit holder, inner))
      :share(index, inner) => worker.hold_shared(
        Lock<History>.at(index),
        (reader, _) => record_is_restored(edit reader, inner),
      )
      :brief_within(index, limit) => _ = worker.brief_within(Lock<History>.at(index), limit, 0)
      :hold_within(index, limit, inner) => worker.hold_within(
        Lock<History>.at(index),
        limit,
        (holder, _) => record_is_restored(edit holder, inner),
      )
      :share_within(index, limit, inner) => worker.hold_shared_within(
        Lock<History>.at(index),
        limit,
        (reader, _) => record_is_restored(edit reader, inner),
      )
      :region(scripts) => _ = worker.region(scripts)
      :fail_here => fail JobFailed {}
    }
  }
}

// A task that calls nothing, so that a claim can count a thread's own calls.
data Numbered { number: Int }

Numbered is Task {
  Output = Int

  fn run(take self, edit _worker: Worker<Numbered>) -> Int { @number }
}

// A job runs once, on the value that was taken and with its hold on record. Only then is the lock
// released, once, with the job's edits, whether that returns or fails. A call that gives up was
// never given the value, and doesn't run its job.
fn job_runs_under_its_lock(
  edit worker: Worker<Numbered>,
  lock: Lock<History>,
  limit: Duration?,
  job_fails: Bool,
) fails JobFailed | OutOfOrder | Busy {
  spec outside = old worker.context
  spec is_in_order = (old worker).may_take(lock)
  claim (fails OutOfOrder) == (not is_in_order)
  claim (fails JobFailed) == (is_in_order and job_fails and not fails Busy)
  claim if fails Busy(_) {
    limit is not none
      and Locks<History>.take_out called
      and Locks<History>.take_out never returned :got(_)
  }

  claim if not is_in_order {
    Locks<History>.take_out never called and Worker.wait_for never called
  }

  claim note_job.calls.size == Int(is_in_order and not fails Busy)
  claim Locks<History>.put_back.calls.size == Int(is_in_order and not fails Busy)
  claim before Locks<History>.take_out(index, _, _) { index == lock.index }
  claim before note_job(inside, value) {
    last Locks<History>.take_out(_, _, hold) returned :got(taken)
      and taken.into_value() == value
      and hold.board == outside.board
      and identical(inside, Context {
        ..outside,
        holds: outside.holds + [hold],
        last_held: lock.position(),
      })
  }

  claim before Locks<History>.put_back(index, value) {
    index == lock.index
      and last note_job(_, lent) returned _
      and value.changes == lent.changes + [1]
  }

  time = limit else return worker.hold(
    lock,
    (holder, value) => edit_once(holder.context, edit value, job_fails),
  )
  worker.hold_within(
    lock,
    time,
    (holder, value) => edit_once(holder.context, edit value, job_fails),
  )
}

fn edit_once(inside: Context, edit value: History, job_fails: Bool) fails JobFailed {
  note_job(inside, value)
  value.changes.push(1)
  if job_fails { fail JobFailed {} }
}

// The same goes for a reader's job, which releases just its own hold.
fn reader_runs_under_its_lock(
  edit worker: Worker<Numbered>,
  lock: Lock<History>,
  limit: Duration?,
  job_fails: Bool,
) fails JobFailed | OutOfOrder | Busy {
  spec outside = old worker.context
  spec is_in_order = (old worker).may_take(lock)
  claim (fails OutOfOrder) == (not is_in_order)
  claim (fails JobFailed) == (is_in_order and job_fails and not fails Busy)
  claim if fails Busy(_) {
    limit is not none
      and Locks<History>.share called
      and Locks<History>.share never returned :got(_)
  }

  claim if not is_in_order {
    Locks<History>.share never called and Worker.wait_for never called
  }

  claim note_job.calls.size == Int(is_in_order and not fails Busy)
  claim Locks<History>.stop_sharing.calls.size == Int(is_in_order and not fails Busy)
  claim before Locks<History>.share(index, _, _, _) {
    index == lock.index and Locks<History>.share never returned :got(_)
  }

  claim before note_job(inside, value) {
    last Locks<History>.share(_, _, hold, _) returned :got(lent)
      and lent.value == value
      and hold.board == outside.board
      and identical(inside, Context {
        ..outside,
        holds: outside.holds + [hold],
        last_held: lock.position(),
      })
  }

  claim before Locks<History>.stop_sharing(index, ended) {
    index == lock.index
      and note_job returned _
      and last Locks<History>.share(_, _, hold, _) returned _
      and ended == hold
  }

  time = limit else return worker.hold_shared(
    lock,
    (reader, value) => read_once(reader.context, value.value, job_fails),
  )
  worker.hold_shared_within(
    lock,
    time,
    (reader, value) => read_once(reader.context, value.value, job_fails),
  )
}

fn read_once(inside: Context, value: History, job_fails: Bool) fails JobFailed {
  note_job(inside, value)
  if job_fails { fail JobFailed {} }
}

fn note_job(_inside: Context, _value: History) {}

// A brief section is refused before its lock is asked for, or gives up with its request unanswered,
// or else that's answered once.
fn request_is_answered_once(
  edit worker: Worker<Numbered>,
  lock: Lock<History>,
  limit: Duration?,
  change: Int,
) -> Int fails OutOfOrder | Busy {
  claim (fails OutOfOrder) == not (old worker).may_take(lock)
  claim if fails Busy(_) {
    limit is not none
      and Locks<History>.apply called
      and Locks<History>.apply never returned :got(_)
  }

  claim if fails OutOfOrder {
    Locks<History>.apply never called and Worker.wait_for never called
  }

  claim if succeeds {
    last Locks<History>.apply returned :got(reply) and result == reply
  }

  claim before Locks<History>.apply(index, _, request) {
    index == lock.index and request == change and Locks<History>.apply never returned :got(_)
  }

  if limit is some(time) {
    worker.brief_within(lock, time, change)
  } else {
    worker.brief(lock, change)
  }
}

type Kind = brief | hold | share
data Way { kind: Kind, limit: Duration? }

fn take_once(edit worker: Worker<Numbered>, lock: Lock<History>, way: Way) fails OutOfOrder | Busy {
  match (way.kind, way.limit) {
    (:brief, none) => _ = worker.brief(lock, 0)
    (:hold, none) => worker.hold(lock, (_, _) => {})
    (:share, none) => worker.hold_shared(lock, (_, _) => {})
    (:brief, some(limit)) => _ = worker.brief_within(lock, limit, 0)
    (:hold, some(limit)) => worker.hold_within(lock, limit, (_, _) => {})
    (:share, some(limit)) => worker.hold_shared_within(lock, limit, (_, _) => {})
  }
}

// A call that gives up has seen its limit pass on the clock, and names its lock.
fn waiter_never_gives_up_early(edit worker: Worker<Numbered>, lock: Lock<History>, way: Way)
    fails OutOfOrder | Busy {
  claim if fails Busy(_) { way.limit is some(limit) and has_passed(limit) }
  claim if fails Busy(busy) { busy.wanted == lock.position() }

  take_once(edit worker, lock, way)
}

spec fn has_passed(limit: Duration) -> Bool {
  any Clock.monotonic returned start {
    any Clock.monotonic returned now { now - start >= limit }
  }
}

// A program whose own tasks take locks can still prove which lock a `Busy` names.
fn busy_names_its_lock(edit worker: Worker<Script>, lock: Lock<History>, limit: Duration)
    fails OutOfOrder | Busy {
  claim if fails Busy(busy) { busy.wanted == lock.position() }

  worker.hold_within(lock, limit, (_, _) => {})
  worker.hold_shared_within(lock, limit, (_, _) => {})
}

// A task can take any time, or need what its thread has. So a call with a limit runs none, and
// takes none that it would leave undone.
fn waiter_with_a_limit_runs_no_task(edit worker: Worker<Numbered>, lock: Lock<History>, way: Way)
    fails OutOfOrder | Busy {
  claim before Numbered.run { way.limit is none }
  claim before Regions<Numbered>.next_step { way.limit is none }

  take_once(edit worker, lock, way)
}

// What's proved of a lock's line rests on what its callers tell it.
fn waiter_keeps_to_the_line(edit worker: Worker<Numbered>, lock: Lock<History>, way: Way)
    fails OutOfOrder | Busy {
  claim before Locks<History>.apply(_, asker, _) { is_honest(asker, old worker, way) }
  claim before Locks<History>.take_out(_, asker, _) { is_honest(asker, old worker, way) }
  claim before Locks<History>.share(_, asker, _, _) { is_honest(asker, old worker, way) }

  // It joins the lock's line at most once, and moves that up just when it has been served.
  claim before Locks<History>.join_line(index, _, access, helpers, has_core_each, _) {
    index == lock.index
      and (access is :reader(_)) == (way.kind is :share)
      and helpers == max(old worker.cores - 1, 3)
      and has_core_each == (old worker.threads <= old worker.cores)
      and Locks<History>.join_line never called
  }

  claim before Locks<History>.leave_line(index, _) {
    index == lock.index
      and (last Locks<History>.apply returned :got(_)
        or last Locks<History>.take_out returned :got(_)
        or last Locks<History>.share returned :got(_))
  }

  // Otherwise it has been let in, or takes just itself out of the line.
  claim before Locks<History>.give_up(index, waiter) {
    index == lock.index
      and way.limit is not none
      and last Locks<History>.join_line(_, _, access, _, _, _) returned own
      and waiter == own
      and waiter.access == access
  }

  claim Locks<History>.join_line.calls.size
    == Locks<History>.leave_line.calls.size
      + Locks<History>.give_up.calls.size
      + Int(succeeds and last Locks<History>.role_of returned :collect)

  take_once(edit worker, lock, way)
}

// It waits out one other thread's turn at most, and none if it holds a lock or has its own core.
fn waiter_watches_one_turn(edit worker: Worker<Numbered>, lock: Lock<History>, way: Way)
    fails OutOfOrder | Busy {
  claim before Worker.watch_turn {
    old worker.context.last_held is none
      and old worker.threads > old worker.cores
      and Worker.watch_turn never called
  }

  take_once(edit worker, lock, way)
}

// A holder that's refused a free lock lets the line move up before it joins, so that the line can
// empty. No real Worker has 0 threads, but its type allows that.
fn refused_holder_gives_way(edit worker: Worker<Numbered>, lock: Lock<History>, way: Way)
    fails OutOfOrder | Busy {
  claim before Locks<History>.join_line {
    old worker.context.last_held is none
      or Locks<History>.reopening_bell(lock.index) called
      or last Locks<History>.apply returned :held
      or last Locks<History>.take_out returned :held
      or last Locks<History>.share returned :held
      or old worker.threads == 0
  }

  take_once(edit worker, lock, way)
}

// Those further down the line are asleep, and rely on it to say when a hold has become long.
fn waiter_reports_a_long_hold(edit worker: Worker<Numbered>, lock: Lock<History>, way: Way)
    fails OutOfOrder | Busy {
  claim before Worker.wait_for_task_within(_, _, _, role, _, limit) {
    limit <= 1ms
      or (role is :help(holder) | :time_tasks(holder)
        and Locks<History>.note_long_hold(lock.index, holder) called)
  }

  take_once(edit worker, lock, way)
}

// Whoever it leaves something to do is woken.
fn waiter_wakes_others(edit worker: Worker<Numbered>, lock: Lock<History>, way: Way)
    fails OutOfOrder | Busy {
  claim after Locks<History>.leave_line returned some(next) { Bell.ring(next) called }
  claim after Locks<History>.put_back returned some(next) { Bell.ring(next) called }
  claim after Locks<History>.stop_sharing returned some(next) { Bell.ring(next) called }
  claim after Locks<History>.give_up returned others {
    every bell in others { Bell.ring(bell) called }
  }

  claim after Locks<History>.recruit returned some(next) { Bell.ring(next) called }
  claim after Locks<History>.next_to_help returned some(next) { Bell.ring(next) called }

  take_once(edit worker, lock, way)
}

fn waiter_helps_its_blocker(edit worker: Worker<Numbered>, lock: Lock<History>, way: Way)
    fails OutOfOrder | Busy {
  // It only asks for the tasks of holds that have blocked it.
  claim before Regions<Numbered>.next_step(board, blocker) { is_blocked_by(lock, board, blocker) }
  claim before Regions<Numbered>.finish(board, _, _, asker) {
    asker is not some(blocker) or is_blocked_by(lock, board, blocker)
  }

  // Each task is run in its own region, and only by the function that the next claims are about.
  claim before Numbered.run(task, helper) { was_handed_out(task, helper.context) }
  claim never uses Worker.run_task except [Worker.help_holder]
  claim never uses Regions.next_step except [Worker.help_holder]
  claim never uses Regions.finish except [Worker.help_holder]

  take_once(edit worker, lock, way)
}

// Each task's output is reported under its own ticket, even if it's the helper's last. An owner
// that was waiting for that is woken.
fn helper_reports_each_task(
  edit worker: Worker<Numbered>,
  lock: Lock<History>,
  waiter: Waiter,
  holder: Hold,
) {
  claim before Regions<Numbered>.finish(_, ticket, output, _) { is_output_for(ticket, output) }
  claim Numbered.run.calls.size == Regions<Numbered>.finish.calls.size
  claim after Regions<Numbered>.finish returned (some(owner), _) { Bell.ring(owner) called }

  worker.help_holder(lock, waiter, holder)
}

// A thread only says that it's first in line when the lock has just told it so, or has let it in.
// One with a limit may say that it has its own core for a last try, which turns mustn't stop.
spec fn is_honest(asker: Asker, worker: Worker<Numbered>, way: Way) -> Bool {
  asker.worker == worker.number
    and (asker.has_own_core == (worker.threads <= worker.cores)
      or (asker.has_own_core and way.limit is not none))
    and match asker.standing {
      :newcomer => worker.context.last_held is none and Locks<History>.join_line never called
      :holder => worker.context.last_held is not none and Locks<History>.join_line never called
      :first_in_line => last Locks<History>.join_line returned own
        and last Locks<History>.role_of(_, waiter) returned role
        and waiter == own
        and role is :ask | :watch | :collect
    }
}

spec fn is_blocked_by(lock: Lock<History>, board: Int, blocker: Blocker) -> Bool {
  any Locks<History>.holds_of(index, holder) returned holds {
    index == lock.index
      and blocker is :hold(hold)
      and holds.has(hold)
      and board == hold.board
      and Locks<History>.role_of(lock.index, _) returned :help(holder)
  }
}

// `each_task_runs_once` shows that a board closes a region as this assumes, if its threads report
// each output under its task's ticket. That's shown here for the owner, and above for a helper.
fn outputs_are_in_order(edit worker: Worker<Numbered>, pieces: [Numbered]) -> List<Int> {
  spec outside = old worker.context
  claim if closes_with_outcome_of(pieces) { result == pieces.map(piece => piece.number) }
  claim Regions<Numbered>.open.calls.size == Int(pieces.size > 1 and not (old worker).is_too_deep())
  claim before Regions<Numbered>.finish(_, ticket, output, _) {
    is_output_for(ticket, output)
      or (is_own_region(:region(ticket.region))
        and ticket.index == 0
        and output == pieces[0].number)
  }

  // The owner only asks for the tasks inside its region, and its own count as holding its locks.
  claim before Regions<Numbered>.next_step(board, blocker) {
    board == outside.board and is_own_region(blocker)
  }

  claim before Regions<Numbered>.finish(board, _, _, asker) {
    board == outside.board and asker is some(blocker) and is_own_region(blocker)
  }

  claim before Numbered.run(task, owner) {
    was_handed_out(task, owner.context)
      or identical(owner.context, outside)
      or (last Regions<Numbered>.open returned (id, _, _) and identical(owner.context, Context {
        board: outside.board,
        region: id,
        last_held: outside.last_held,
      }))
  }

  worker.region(pieces)
}

// The sleepers that a new region picks are no longer listed, so no other region would wake them.
fn owner_wakes_its_helpers(edit worker: Worker<Numbered>, pieces: [Numbered]) {
  claim before Numbered.run {
    every Regions<Numbered>.open returned opened {
      every bell in opened.2 { Bell.ring(bell) called }
    }
  }

  _ = worker.region(pieces)
}

// Whatever limits a thread has, the only region that it ever cancels is one that it has opened.
fn only_owners_cancel(
  edit worker: Worker<Numbered>,
  pieces: [Numbered],
  lock: Lock<History>,
  way: Way,
) fails OutOfOrder | Busy {
  claim before Regions<Numbered>.cancel(board, id, _) {
    board == old worker.context.board and is_own_region(:region(id))
  }

  take_once(edit worker, lock, way)
  _ = worker.region(pieces)
}

spec fn is_own_region(blocker: Blocker) -> Bool {
  last Regions<Numbered>.open returned (id, _, _) and blocker == :region(id)
}

spec fn closes_with_outcome_of(pieces: [Numbered]) -> Bool {
  every Regions<Numbered>.next_step returned step {
    if step is :closed(region) { is_outcome_of(pieces, region.slots) }
  }
    and every Regions<Numbered>.finish returned answer {
      if answer.1 is :closed(region) { is_outcome_of(pieces, region.slots) }
    }
}

spec fn is_output_for(ticket: Ticket, output: Int) -> Bool {
  any Regions<Numbered>.next_step returned :run(given) {
    given.ticket == ticket and given.task.number == output
  }
    or any Regions<Numbered>.finish returned (_, :run(given)) {
      given.ticket == ticket and given.task.number == output
    }
}

// Whether a board has handed out the task, and the context has its region's locks and no others.
spec fn was_handed_out(task: Numbered, context: Context) -> Bool {
  any Regions<Numbered>.next_step(board, _) returned :run(given) {
    is_inside(context, board, given) and given.task == task
  }
    or any Regions<Numbered>.finish(board, _, _, _) returned (_, :run(given)) {
      is_inside(context, board, given) and given.task == task
    }
}

spec fn is_inside(context: Context, board: Int, given: Assignment<Numbered>) -> Bool {
  identical(context, Context { board, region: given.ticket.region, last_held: given.last_held })
}
