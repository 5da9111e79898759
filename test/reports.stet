// Checks on real threads that readers don't stall each other, and that 20 million prices aren't
// copied for a reader, for its tasks or for the next writer. It prints the times that README.md
// gives.

import cores
import helperlock { Guarded, Lock, Locks, Regions, Task, Worker }
import tasks
import ./helpers/busy_machine { Tries }

const price_count = 20_000_000
const lock = Lock<Prices>.at(0)

data Prices { cents: List<Int> }

Prices is Guarded {
  rank = 0

  // Raises one price.
  fn apply(edit self, at: Int) { @cents[at] += 1 }
}

data Subtotal { prices: Frozen<Prices>, from: Size, count: Size }

Subtotal is Task {
  Output = Int

  fn run(take self, edit _worker: Worker<Subtotal>) -> Int {
    @prices.cents[@from..@from + @count].sum()
  }
}

type Count { finished: Int = 0 }

locked port Reporters = Count { add }

fn Count.add(edit self, amount: Int) -> Int {
  @finished += amount
  @finished
}

fn new_prices() -> Prices { Prices { cents: List.filled(price_count, 1) } }

fn main() {
  tries = Tries.for_time(90s, rest: 1s)
  with Locks = helperlock.guard([new_prices()]), Regions = helperlock.regions<Subtotal>() {
    if cores.count() >= 4 {
      unlocked = new_prices()
      tries.insist("readers stall each other", () => do_reports_overlap(unlocked))
    } else {
      Console.print("reports: not tried, with fewer than four cores")
    }

    for threads in [1, 4] {
      tries.insist("the prices are copied", () => time_to_alternate(threads) < 1s)
    }

    time_split_reports()
  }
}

// Each report starts at another place, so that the compiler can't use one's total for the next.
fn total(prices: Prices, from: Int) -> Int { prices.cents[from..].sum() }

fn do_reports_overlap(unlocked: Prices) -> Bool {
  (plain, _) = time_reports((_, from) => total(unlocked, from))
  (shared, lookup) =
    time_reports((worker, from) => worker.hold_shared(lock, (_, prices) => total(prices, from)))
  Console.print(
    "twenty reports: {shared.ms()} ms, or {plain.ms()} ms with no lock; longest lookup {lookup}"
  )
  shared <= plain * 5 / 4 and lookup < shared / 20 / 2
}

// Three threads make twenty reports each, while a fourth looks up prices. Returns the time that the
// slowest of the three took, and the longest lookup.
fn time_reports<E: Copy>(
  report: concurrent fn(edit Worker<Subtotal>, Int) -> Int fails E,
) -> (Duration, Duration) fails E | helperlock.OutOfOrder {
  with Reporters = Count {} {
    times = Worker<Subtotal>.on_threads(4, worker => {
      if worker.number == 3 { return longest_lookup(edit worker) }
      start = Clock.monotonic()
      for from in 0..20 {
        if report(edit worker, from) != price_count - from { panic("a total is wrong") }
      }

      _ = Reporters.add(1)
      Clock.monotonic() - start
    })

    (max(times[0], max(times[1], times[2])), times[3])
  }
}

fn longest_lookup(edit worker: Worker<Subtotal>) -> Duration {
  var longest = 0s, at = 0
  while Reporters.add(0) < 3 {
    start = Clock.monotonic()
    at = (at + worker.hold_shared(lock, (_, prices) => prices.cents[at])) % price_count
    longest = max(longest, Clock.monotonic() - start)
  }

  longest
}

// Each thread makes 1,000 shared holds with a region of two, and a brief section after each.
fn time_to_alternate(threads: Int) -> Duration {
  start = Clock.monotonic()
  _ = Worker<Subtotal>.on_threads(
    threads,
    worker => for at in 0..1_000 {
      _ = worker.hold_shared(lock, (reader, prices) => {
        reader.region(List.filled_by(2, i => Subtotal { prices, from: at + i, count: 1 }))
      })

      worker.brief(lock, at)

      // With a copy each time, the rest would take minutes.
      if Clock.monotonic() - start > 1s { break }
    },
  )

  time = Clock.monotonic() - start
  Console.print("{threads.with_noun("thread", "threads")} reading and writing by turns: {time}")
  time
}

// One reader makes a report of 200 tasks, alone and then with three writers waiting.
fn time_split_reports() {
  for threads in [1, 4] {
    times = List.filled_by(15, _ => time_split_report(threads)).sorted()
    Console.print("a split report, with {threads - 1} writers waiting: {times[times.size / 2]}")
  }
}

fn time_split_report(threads: Int) -> Duration {
  Worker<Subtotal>.on_threads(threads, worker => if worker.number == 0 {
    worker.hold_shared(lock, (reader, prices) => {
      _ = tasks.sleep(5ms)
      start = Clock.monotonic()
      _ = reader.region(List.filled_by(200, i => Subtotal {
        prices,
        from: i * 100_000,
        count: 100_000,
      }))

      Clock.monotonic() - start
    })
  } else {
    _ = tasks.sleep(2ms)
    worker.brief(lock, 0)
    0s
  })[0]
}
