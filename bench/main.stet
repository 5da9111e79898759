// Times the package's own costs, with critical sections and tasks that do next to nothing.

import helperlock { Guarded, Lock, Locks, Regions, Task, Worker }

const rounds = 15
const calls = 100_000

// The padding keeps neighboring locks out of each other's cache lines.
data Counter { total: Int = 0, padding: [u8; 128] = [0; 128] }

fn Counter.add(edit self, _index: Int, amount: Int) -> Int {
  @total += amount
  @total
}

locked port Ordinary = Counter { add }

Counter is Guarded {
  rank = 0

  fn apply(edit self, amount: Int) -> Int { @add(0, amount) }
}

// A task that forks into two, `depth` times over.
data Fork { depth: Size }

Fork is Task {
  Output = Int

  fn run(take self, edit worker: Worker<Fork>) -> Int {
    if @depth == 0 { return 1 }

    // allow(may-not-terminate): the depth falls at each level.
    worker.region(List.filled(2, Fork { depth: @depth - 1 })).sum()
  }
}

fn main() {
  with Ordinary = List.filled(4, Counter {}),
      Locks = helperlock.guard(List.filled(4, Counter {})),
      Regions = helperlock.regions<Fork>() {
    // A program with one thread skips the underlying lock, so the uncontended case has two.
    compare_sections("uncontended", threads: 2, locks: 2)
    compare_sections("4 threads on one lock", threads: 4, locks: 1)
    time_lone_regions()
    time_tasks("one region", List.filled(1 << 15, Fork { depth: 0 }), 1 << 15)
    time_tasks("nested regions", [Fork { depth: 14 }], (1 << 15) - 1)
  }
}

fn compare_sections(name: Str, threads: Int, locks: Int) {
  var ordinary = List<Duration>(), brief = List<Duration>(), hold = List<Duration>()
  var shared = List<Duration>(), limited = List<Duration>()
  for _ in 0..rounds {
    ordinary.push(time_calls(threads, locks, (_, lock) => Ordinary.add(lock.index, 1)))
    brief.push(time_calls(threads, locks, (worker, lock) => worker.brief(lock, 1)))
    limited.push(time_calls(threads, locks, (worker, lock) => worker.brief_within(lock, 1m, 1)))
    hold.push(time_calls(threads, locks, (worker, lock) => {
      worker.hold(lock, (_, counter) => counter.add(0, 1))
    }))

    shared.push(time_calls(threads, locks, (worker, lock) => {
      worker.hold_shared(lock, (_, counter) => counter.total)
    }))
  }

  for (kind, times) in [
    ("ordinary", ordinary),
    ("brief", brief),
    ("limited", limited),
    ("hold", hold),
    ("shared", shared),
  ] {
    print_median("{name}, {kind}", times, calls)
  }
}

// Returns the mean time that a thread took for its calls.
fn time_calls<E: Copy>(
  threads: Int,
  locks: Int,
  call: concurrent fn(edit Worker<Fork>, Lock<Counter>) -> Int fails E,
) -> Duration fails E {
  Worker<Fork>
      .on_threads(threads, worker => {
        lock = Lock<Counter>.at(worker.number % locks)
        start = Clock.monotonic()
        for _ in 0..calls { _ = call(edit worker, lock) }
        Clock.monotonic() - start
      })
      .sum()
    / threads
}

// Has two threads each open regions of two tasks, which nobody helps with.
fn time_lone_regions() {
  times =
    List.filled_by(rounds, _ => time_calls(2, 2, (worker, _) => Fork { depth: 1 }.run(edit worker)))
  print_median("a region of two, with no help", times, calls)
}

// Has four threads each hold one lock in turn, so that those who are still waiting help.
fn time_tasks(name: Str, pieces: [Fork], task_count: Int) {
  times = List.filled_by(rounds, _ => {
    Worker<Fork>
      .on_threads(4, worker => worker.hold(Lock<Counter>.at(0), (holder, _) => {
        start = Clock.monotonic()
        _ = holder.region(copy pieces)
        Clock.monotonic() - start
      }))
      .sum()
  })

  print_median("4 threads, a task of {name}", times, 4 * task_count)
}

fn print_median(name: Str, times: [Duration], count: Int) {
  nanoseconds = F64(times.sorted()[times.size / 2].micros()) * 1000.0 / F64(count)
  Console.print("{"{name}:".pad_end(40)}{nanoseconds.to_fixed(1).pad_start(7)} ns")
}
