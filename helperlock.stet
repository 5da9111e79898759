// Locks whose waiters help: a thread that's blocked by a large job joins it.

pub module

part cancels, locks, regions, waiting, proofs/one_board, proofs/one_lock, proofs/one_thread

import cores
import tasks
import ./board { Assignment, Board, Ticket, never_moves_inside }
import ./limits { Cancel, Limits, TimeLeft, cleanup_time, cleanup_time_left, most_rounding }
import ./line { Access, Line, Waiter }
import ./notices { Lookout }
import ./order
import ./patience { NoLimit, Patience, WaitLimit }
import ./region { Region, Slot }
import ./scope { Bell, Blocker, Context, Hold, RegionId }
import ./sharing { Sharing, Unfreezer }
import ./turns { Turns }

pub type OutOfOrder = order.OutOfOrder
pub type Position = order.Position

// A call gave up, since it hadn't got the lock when its wait limit passed.
pub data Busy { wanted: Position }

pub Busy is Shown {
  fn text(self) -> Text {
    "gave up waiting for lock {@wanted.index} of rank {@wanted.rank}"
  }
}

// One thread's way to take locks, which knows what that thread holds. Only `Worker.on_threads`
// makes one, and a thread can't get a second, so there's no way around the order.
pub unique type Worker<J: Task> {
  pub readonly number: Int,
  threads: Size,
  cores: Size,
  context: Context,
  relays: Relays,
  lookout: Lookout = Lookout.new(),
  // What `pause` has computed, which is kept so that the compiler can't skip it.
  noise: u64 = 1,
}
  // Whatever it helps with, a thread comes back to where it was. What `hold` leaves depends on its
  // job too, so proofs/one_thread.stet has the rest.
  claim every method except [
    hold,
    hold_within,
    hold_shared,
    hold_shared_within,
    run_hold,
    run_shared_hold,
    run_on_record,
  ] { identical(@context, old @context) }

// The most threads that `Worker.on_threads` can start.
pub const max_threads = scope.max_threads

// Calls `work` on `threads` threads at once, each with a Worker of its own, and returns their
// results in the order of the workers' numbers. Only main's own task can call this.
//
// If one call fails, the others are canceled, and this fails once they have all ended.
pub fn Worker.on_threads<J: Task, R: Copy + Owned, E: Copy>(
  threads: Int,
  work: concurrent fn(edit Worker<J>) -> R fails E,
) -> List<R> fails E uses tasks {
  require 1 <= threads <= max_threads

  core_count = cores.count()
  with Results = ResultList<R> { results: List.filled_by(threads, _ => none) } {
    cores.each(threads, number => {
      var worker = Worker<J> {
        number,
        threads,
        cores: core_count,
        context: Context { board: number },
        relays: Relays.new(),
      }

      Results<R>.put(number, work(edit worker))
    })

    Results<R>.take_all()
  }
}

// Has the lock's value answer `request`, as one brief critical section. If a long job holds the
// lock, this helps with that job's regions until it's released.
pub inline fn Worker.brief<J: Task, T: Guarded>(
  edit self,
  lock: Lock<T>,
  request: T.Request,
) -> T.Reply fails OutOfOrder uses Locks, Regions, tasks {
  claim fails == not (old self).may_take(lock)

  // Unless `brief` is marked inline, an uncontended call takes a tenth more instructions.
  @run_brief(lock, request, NoLimit {})
}

// The same as `brief`, but it gives up if it hasn't got the lock within `limit` of the call, and
// the request is then never answered. With a limit of zero or less, it doesn't wait. It never
// helps, however long its limit is.
pub fn Worker.brief_within<J: Task, T: Guarded>(
  edit self,
  lock: Lock<T>,
  limit: Duration,
  request: T.Request,
) -> T.Reply fails OutOfOrder | Busy uses Locks, Regions, Clock, tasks {
  claim (fails OutOfOrder) == not (old self).may_take(lock)

  @run_brief(lock, request, WaitLimit.new(limit, @number, lock.position()))
}

// Holds the lock for as long as `job` runs, and lends it the lock's value. Threads that ask for the
// lock meanwhile help with the regions that the job opens. If the job fails, the lock is released,
// and the edits that it has made stay.
pub inline fn Worker.hold<J: Task, T: Guarded, R: Owned, E>(
  edit self,
  lock: Lock<T>,
  job: fn(edit Worker<J>, edit T) -> R fails E | OutOfOrder,
) -> R fails E | OutOfOrder uses Locks, Regions, tasks {
  // proofs/one_thread.stet has the claims that depend on the job, such as that it's run.
  claim if not (old self).may_take(lock) { fails }
  claim @context.last_held == old @context.last_held

  @run_hold(lock, NoLimit {}, job)
}

// The same as `hold`, but it gives up as `brief_within` does, and the job is then never run. A job
// that has got in takes as long as it needs.
pub inline fn Worker.hold_within<J: Task, T: Guarded, R: Owned, E>(
  edit self,
  lock: Lock<T>,
  limit: Duration,
  job: fn(edit Worker<J>, edit T) -> R fails E | OutOfOrder | Busy,
) -> R fails E | OutOfOrder | Busy uses Locks, Regions, Clock, tasks {
  claim if not (old self).may_take(lock) { fails }
  claim @context.last_held == old @context.last_held

  @run_hold(lock, WaitLimit.new(limit, @number, lock.position()), job)
}

// Holds the lock together with any other readers for as long as `job` runs, and lends it the lock's
// value to read. Storing that in a task doesn't copy the value. Threads that have to wait for the
// lock meanwhile help with the regions that the job opens.
//
// Careful: if what was lent outlives the job, it never changes, so the next writer makes a copy.
pub fn Worker.hold_shared<J: Task, T: Guarded + Copy, R: Owned, E>(
  edit self,
  lock: Lock<T>,
  job: fn(edit Worker<J>, Frozen<T>) -> R fails E | OutOfOrder,
) -> R fails E | OutOfOrder uses Locks, Regions, tasks {
  claim if not (old self).may_take(lock) { fails }
  claim @context.last_held == old @context.last_held

  @run_shared_hold(lock, NoLimit {}, job)
}

// The same as `hold_shared`, but it gives up as `hold_within` does.
pub fn Worker.hold_shared_within<J: Task, T: Guarded + Copy, R: Owned, E>(
  edit self,
  lock: Lock<T>,
  limit: Duration,
  job: fn(edit Worker<J>, Frozen<T>) -> R fails E | OutOfOrder | Busy,
) -> R fails E | OutOfOrder | Busy uses Locks, Regions, Clock, tasks {
  claim if not (old self).may_take(lock) { fails }
  claim @context.last_held == old @context.last_held

  @run_shared_hold(lock, WaitLimit.new(limit, @number, lock.position()), job)
}

spec fn Worker.may_take<J: Task, T: Guarded>(self, lock: Lock<T>) -> Bool {
  if @context.last_held is some(held) {
    (held.rank, held.index) < (T.rank, lock.index)
  } else {
    true
  }
}

// The rest of each call is the same with or without a limit. It's inline, both for speed and so
// that the claims above can be proved of a program's own jobs.

inline fn Worker.run_brief<J: Task, T: Guarded, P: Patience>(
  edit self,
  lock: Lock<T>,
  request: T.Request,
  patience: P,
) -> T.Reply fails OutOfOrder | P.Failure {
  claim (fails OutOfOrder) == not (old self).may_take(lock)

  order.check(@context.last_held, lock.position())
  patience.while_asking(() => {
    // Only a brief section runs under the underlying lock, where a wait has no limit, so only that
    // has to let late calls go first. A hold leaves it at once, and its waiters can then give up.
    patience.let_late_calls_pass(edit @lookout, lock.position(), @threads, () => {
      Regions<J>.now(@number)
    })

    // allow(may-not-terminate): a task that's run during the wait can only ask for later locks.
    @acquire(lock, :writer, patience, asker => Locks<T>.apply(lock.index, asker, request))
  })
}

inline fn Worker.run_hold<J: Task, T: Guarded, P: Patience, R: Owned, E>(
  edit self,
  lock: Lock<T>,
  patience: P,
  job: fn(edit Worker<J>, edit T) -> R fails E,
) -> R fails E | OutOfOrder | P.Failure {
  order.check(@context.last_held, lock.position())
  hold = Hold.new(@context.board)
  taken = patience.while_asking(() => {
    @acquire(lock, :writer, patience, asker => Locks<T>.take_out(lock.index, asker, hold))
  })

  var value = taken.into_value()
  result = @run_on_record(lock, hold, holder => job(edit holder, edit value)) catch failure {
    release(lock, value)
    fail failure
  }

  release(lock, value)
  result
}

inline fn release<T: Guarded>(lock: Lock<T>, take value: T) {
  ring(Locks<T>.put_back(lock.index, value))
}

inline fn Worker.run_shared_hold<J: Task, T: Guarded + Copy, P: Patience, R: Owned, E>(
  edit self,
  lock: Lock<T>,
  patience: P,
  job: fn(edit Worker<J>, Frozen<T>) -> R fails E,
) -> R fails E | OutOfOrder | P.Failure {
  order.check(@context.last_held, lock.position())
  hold = Hold.new(@context.board, is_shared: true)
  value = patience.while_asking(() => {
    @acquire(
      lock,
      :reader(hold),
      patience,
      asker => Locks<T>.share(lock.index, asker, hold, Unfreezer.new()),
    )
  })

  result = @run_on_record(lock, hold, reader => job(edit reader, value)) catch failure {
    release_shared(lock, hold, value)
    fail failure
  }

  release_shared(lock, hold, value)
  result
}

inline fn release_shared<T: Guarded>(lock: Lock<T>, hold: Hold, take value: Frozen<T>) {
  // This has to go first, or a writer that came at once would have to copy the value.
  _ = take value
  ring(Locks<T>.stop_sharing(lock.index, hold))
}

// Has the hold on the thread's record for as long as `job` runs, for the order and for its regions.
inline fn Worker.run_on_record<J: Task, T: Guarded, R: Owned, E>(
  edit self,
  lock: Lock<T>,
  hold: Hold,
  job: fn(edit Worker<J>) -> R fails E,
) -> R fails E {
  held_before = @context.enter_hold(hold, lock.position())
  result = job(edit self) catch failure {
    @context.leave_hold(held_before)
    fail failure
  }

  @context.leave_hold(held_before)
  result
}

// Carries the threads' results back to the caller of `Worker.on_threads`.
port Results<R: Owned> {
  put(number: Int, take result: R)
  take_all() -> List<R>
}

locked type ResultList<R: Owned> { results: List<R?> }

ResultList<R> is Results<R> {
  fn put(edit self, number: Int, take result: R) { @results[number] = result }

  fn take_all(edit self) -> List<R> {
    var all = List<R>()
    for edit result in @results { all.push(result.take() else panic("every thread has ended")) }
    all
  }
}
