// Locks whose waiters help: a thread that's blocked by a large job joins it.

pub module

part locks

import cores

// One thread's way to take locks. Only `run` makes one.
pub unique type Worker { pub readonly number: Int }

// The most threads that `cores.each` can start.
pub const max_threads = 256

// Calls `work` on `threads` threads at once, each with a Worker of its own, and returns their
// results in the order of the workers' numbers. Only main's own task can call this.
//
// If one call fails, the others are canceled, and this fails once they have all ended.
pub fn run<R: Copy + Owned, E: Copy>(
  threads: Int,
  work: concurrent fn(edit Worker) -> R fails E,
) -> List<R> fails E uses tasks {
  require 1 <= threads <= max_threads

  with Results = ResultList<R> { results: List.filled_by(threads, _ => none) } {
    cores.each(threads, number => {
      var worker = Worker { number }
      Results<R>.put(number, work(edit worker))
    })

    Results<R>.take_all()
  }
}

// Has the lock's value answer `request`, as one brief critical section.
pub fn Worker.brief<T: Guarded>(edit self, lock: Lock<T>, request: T.Request) -> T.Reply
    uses Locks {
  Locks<T>.apply(lock.index, request)
}

// Carries the threads' results back to the caller of `run`.
port Results<R: Owned> {
  put(number: Int, take result: R)
  take_all() -> List<R>
}

locked type ResultList<R: Owned> { results: List<R?> }

ResultList<R> is Results<R> {
  fn put(edit self, number: Int, take result: R) { @results[number] = result }

  fn take_all(edit self) -> List<R> {
    var all = List<R>()
    for edit result in @results { all.push(result.take() else panic("every thread has ended")) }
    all
  }
}
