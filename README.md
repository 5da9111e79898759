# helperlock
Locks whose waiters help. A thread that has a large job to do under a lock publishes it as a *region*, which is a list of tasks. Threads that are blocked by that lock run those tasks, and so get their turn sooner. A task may take further locks and open regions of its own.

## Using it
    stet add PATH/TO/helperlock local/helperlock

Then write `trusted` at the end of the package's line in package.stet. Stet asks that of any package that starts threads. This is examples/basic.stet:

```stet
import local/helperlock { Guarded, Lock, Locks, Regions, Task, Worker }

data Prices { cents: List<Int> = [] }

Prices is Guarded {
  rank = 1

  // A brief section adds a price, and says how many there are.
  fn apply(edit self, price: Int) -> Int {
    @cents.push(price)
    @cents.size
  }
}

// One task of the large job.
data Raise { cents: List<Int> }

Raise is Task {
  Output = List<Int>

  fn run(take self, edit _worker: Worker<Raise>) -> List<Int> { @cents.map(price => price + 5) }
}

const prices_lock = Lock<Prices>.at(0)

fn main() {
  with Locks = helperlock.guard([Prices {}]), Regions = helperlock.regions<Raise>() {
    _ = Worker<Raise>.on_threads(
      4,
      worker => for _ in 0..500_000 {
        if worker.brief(prices_lock, 100) == 1_000_000 {
          worker.hold(prices_lock, (holder, prices) => {
            pieces = prices.cents.chunks(10_000).map(cents => Raise { cents })
            prices.cents = holder.region(pieces).flatten()
            Console.print("raised the prices")
          })
        }
      },
    )
  }
}
```

| Call | What it does |
|-|-|
| `helperlock.guard(values)` | Provides `Locks`, with `Lock<T>.at(i)` guarding `values[i]`. Provide it once for each guarded type. |
| `helperlock.regions<J>()` | Provides `Regions`. All tasks have the one type J, so make it a variant if there are several kinds. |
| `Worker<J>.on_threads(n, work)` | Runs `work` on 1 to 256 threads, and returns their results. Call it in main's own task, inside those providers. |
| `worker.brief(lock, request)` | Runs the value's `apply` as a brief critical section, and returns its reply. |
| `worker.hold(lock, job)` | Lends the value to `job`, and keeps the lock until that returns or fails. |
| `worker.region(tasks)` | Runs the tasks with whoever they block, and returns their outputs in order. |

- **Order.** Locks are taken by rising `rank`, and within a rank by rising index. Otherwise `brief` and `hold` fail at once with `OutOfOrder`. A task counts as holding its region's locks.
- **Tasks own their pieces.** Move a part of the value into each task, and put the outputs back together. A task can't fail, so return any error in its output. A trip through a region costs up to a few hundred nanoseconds, so give a task some microseconds of work.
- **Every lock is exclusive,** even for a request that only reads.
- **A panic ends the process,** so no lock is left held.

## The demo
demo/ has a search tree that rebuilds any subtree that has grown lopsided. A large rebuild splits into nested regions, whose tasks take a second lock to record who did the work.

    stet build demo/main.stet -o tmp/demo && tmp/demo        # or tmp/demo KEYS THREADS
    stet build bench/main.stet -o tmp/bench && tmp/bench

These are for four threads on four cores, inserting rising keys. The rows for 4 million are medians of five runs, in which the longest stall varied by a factor of three. Helpers need cores to run on, so with 256 threads there was no gain.

| Keys | Lock | Longest stall | Stalls over 1 ms, per thread | Whole run |
|-|-|-:|-:|-:|
| 4 million | ordinary | 45 ms | 308 ms | 1.1 s |
| 4 million | helper | 19 ms | 63 ms | 1.0 s |
| 50 million | ordinary | 1,166 ms | 7,572 ms | 21.4 s |
| 50 million | helper | 216 ms | 1,992 ms | 20.9 s |

| Adding 1 under a lock | Ordinary lock | `brief` | `hold` |
|-|-:|-:|-:|
| Uncontended | 18 ns | 19 ns | 43 ns |
| Four threads on one lock | 93 ns | 98 ns | 285 ns |

## What's proved, and what's tested
These are proved, for the task and value types that this project uses:
- A region hands out each task at most once, and returns each output in its task's place. It can't be closed until all of its tasks have finished.
- A thread that asks for work is only given a task of a region that's listed as inside what blocks it, and it's given one if any is waiting. Keeping those lists right is only tested.
- `brief` and `hold` fail if the lock doesn't come after the last one that's recorded as held, and `brief` fails at no other time. That order has no circles. Keeping the record, and refusing before any wait, are only tested.

The rest is tested: that one thread has a value at a time, that a lock is released only after its regions close, that helpers return to where they were, that nobody waits forever, and the demo's tree. The tests use exact simulated time, many orders of threads, and random programs that a model and a referee judge, on real threads too. A script checks that an uncontended `brief` costs at most 1.5 times an ordinary lock. The shorter stalls are tested in simulated time, and measured by the demo.

A lock's index is checked at run time, and one that was never guarded panics.
