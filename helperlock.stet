// Locks whose waiters help: a thread that's blocked by a large job joins it.

pub module

part locks

import cores
import tasks
import ./order
import ./scope { Scope }

pub type OutOfOrder = order.OutOfOrder
pub type Position = order.Position

// One thread's way to take locks, which knows what that thread holds. Only `run` makes one, and
// a thread can't get a second, so there's no way around the order.
pub unique type Worker { pub readonly number: Int, last_held: Position? = none }

// The most threads that `cores.each` can start.
pub const max_threads = 256

// Calls `work` on `threads` threads at once, each with a Worker of its own, and returns their
// results in the order of the workers' numbers. Only main's own task can call this.
//
// If one call fails, the others are canceled, and this fails once they have all ended.
pub fn run<R: Copy + Owned, E: Copy>(
  threads: Int,
  work: concurrent fn(edit Worker) -> R fails E,
) -> List<R> fails E uses tasks {
  require 1 <= threads <= max_threads

  with Results = ResultList<R> { results: List.filled_by(threads, _ => none) } {
    cores.each(threads, number => {
      var worker = Worker { number }
      Results<R>.put(number, work(edit worker))
    })

    Results<R>.take_all()
  }
}

// Has the lock's value answer `request`, as one brief critical section.
pub fn Worker.brief<T: Guarded>(edit self, lock: Lock<T>, request: T.Request) -> T.Reply
    fails OutOfOrder uses Locks, tasks {
  order.check(@last_held, lock.position())
  loop {
    match take Locks<T>.apply(lock.index, request) {
      :got(reply) => return reply
      :held_by(holder) => @wait_for_release(lock, holder)
    }
  }
}

// Holds the lock for as long as `job` runs, and lends it the lock's value. If the job fails, the
// lock is released, and the edits that it has made stay.
pub fn Worker.hold<T: Guarded, R: Owned, E>(
  edit self,
  lock: Lock<T>,
  job: fn(edit Worker, edit T) -> R fails E | OutOfOrder,
) -> R fails E | OutOfOrder uses Locks, tasks {
  order.check(@last_held, lock.position())
  hold = Scope.new()
  var value = @acquire(lock, hold)
  held_before = replace(edit @last_held, lock.position())
  result = job(edit self, edit value) catch failure {
    @last_held = held_before
    release(lock, hold, value)
    fail failure
  }

  @last_held = held_before
  release(lock, hold, value)
  result
}

fn Worker.acquire<T: Guarded>(edit self, lock: Lock<T>, hold: Scope) -> T {
  loop {
    match take Locks<T>.take_out(lock.index, hold) {
      :got(value) => return value
      :held_by(holder) => @wait_for_release(lock, holder)
    }
  }
}

fn release<T: Guarded>(lock: Lock<T>, hold: Scope, take value: T) {
  Locks<T>.put_back(lock.index, value)
  hold.wake_waiters()
}

fn Worker.wait_for_release<T: Guarded>(edit self, lock: Lock<T>, holder: Scope) {
  holder.wait_until(() => not Locks<T>.is_held_by(lock.index, holder))
}

// Carries the threads' results back to the caller of `run`.
port Results<R: Owned> {
  put(number: Int, take result: R)
  take_all() -> List<R>
}

locked type ResultList<R: Owned> { results: List<R?> }

ResultList<R> is Results<R> {
  fn put(edit self, number: Int, take result: R) { @results[number] = result }

  fn take_all(edit self) -> List<R> {
    var all = List<R>()
    for edit result in @results { all.push(result.take() else panic("every thread has ended")) }
    all
  }
}
