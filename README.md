# helperlock
This package has locks whose waiters help. Now and then a thread has to rebuild a large shared value, and everyone else would normally just wait at its lock. Here that thread can publish the job as a *region*, which is a list of tasks. The threads that it's blocking run those tasks, and so they get their turn sooner. Ordinary short uses of the lock, called *brief sections*, stay nearly as cheap as under any other lock.

## A first example
This is examples/basic.stet. Four threads add prices to a list. The one that adds the millionth price then raises them all, with the help of whoever is waiting for the lock.

```stet
import helperlock { Guarded, Lock, Locks, Regions, Task, Worker }

data Prices { cents: List<Int> = [] }

Prices is Guarded {
  rank = 1

  // A brief section adds a price, and says how many there are.
  fn apply(edit self, price: Int) -> Int {
    @cents.push(price)
    @cents.size
  }
}

// One task of the large job.
data Raise { cents: List<Int> }

Raise is Task {
  Output = List<Int>

  fn run(take self, edit _worker: Worker<Raise>) -> List<Int> { @cents.map(price => price + 5) }
}

const prices_lock = Lock<Prices>.at(0)

fn main() {
  with Locks = helperlock.guard([Prices {}]), Regions = helperlock.regions<Raise>() {
    _ = Worker<Raise>.on_threads(
      4,
      worker => for _ in 0..500_000 {
        if worker.brief(prices_lock, 100) == 1_000_000 {
          worker.hold(prices_lock, (holder, prices) => {
            pieces = prices.cents.chunks(10_000).map(cents => Raise { cents })
            prices.cents = holder.region(pieces).flatten()
            Console.print("raised the prices")
          })
        }
      },
    )
  }
}
```

Run it from this folder:

```sh
stet run examples/basic.stet
```

It prints:

```text
raised the prices
```

To use the package in your own program, run `stet add PATH/TO/helperlock local/helperlock` in that program's folder. Stet then asks you to write `trusted` at the end of the package's line in package.stet, as it does for any package that starts threads. Once you have, import it as `local/helperlock`.

## The calls
| Call | What it does |
|-|-|
| `helperlock.guard(values)` | It provides `Locks`, with `Lock<T>.at(i)` guarding `values[i]`. |
| `helperlock.regions<J>()` | It provides `Regions`, for tasks of type J. |
| `Worker<J>.on_threads(n, work)` | It runs `work` on n threads, and returns their results. |
| `worker.brief(lock, request)` | It runs the value's `apply` under the lock, and returns the reply. |
| `worker.hold(lock, job)` | It lends the value to `job`, and keeps the lock until that returns or fails. |
| `worker.hold_shared(lock, job)` | It lends a `Frozen<T>` to a job that only reads. |
| `worker.region(tasks)` | It runs the tasks with whoever they block, and returns their outputs in order. A task may take further locks and open regions of its own. |

A job that has a shared hold is a *reader*, and any number of those can be in at once. Brief sections and other holds are *writers*, and have the lock alone even if they only read. examples/report.stet splits a reader's report into tasks that all refer to the same value, without copying it.

`brief_within`, `hold_within` and `hold_shared_within` take a *wait limit* after the lock. If they haven't got the lock by then, they *give up* and fail with `Busy`, and their request or job is never run. The thread keeps its other locks, and may ask again. examples/lookup.stet uses one to say "busy" after 50 ms.

Locks have to be taken in order of rising `rank`, and within a rank, of rising index. Otherwise the call fails at once with `OutOfOrder`. A task counts as holding its region's locks.

## What's proved, and what's only tested
These rules are proved, for calls with or without a wait limit:
- **No change is lost.** A writer has the value alone, and each reader and writer finds every change that was made before it.
- **A request or a job runs once,** unless its call is refused or gives up. A hold is released once, after its job has returned or failed, and a writer's edits are kept either way.
- **Each task runs once.** A region returns only when all of its tasks have finished, with their outputs in order.
- **A helper only runs its blocker's tasks,** or those of regions inside them. It gives a task the locks of that task's job, and has just its own again afterward.
- **The order is enforced.** A call is refused just when its lock doesn't come after the last one that's held, and before it waits. That order has no circles.
- **Giving up is clean.** Only a call with a limit gives up, and never early. It has run no task, the value is unchanged, its failure names the lock, and the other waiters keep their order.
- **The first waiter is seldom passed.** Threads that hold an earlier lock go ahead of it at most four times. Of the holds that it sees, it misses at most eight, and only four of those can be by threads that hold nothing else. Readers who are in together count as one. It's never refused a free lock, and sits out at most one more thread's turn. No reader passes a waiting writer to join other readers.
- **The right threads are woken.** A release wakes the first waiter if that has seen the hold, and that wakes the next once it's served or gives up. A new region wakes one of the threads that are asleep for its tasks, if there are any, for each hold or region around it. A waiter that finishes a region's last task wakes its owner.
- **A task comes with the deadline and the cancel that were recorded for its region.** Only a region's owner cancels it. Once a cancel is recorded, or the time that was recorded for help to end has come, only the owner gets its tasks.

The proofs come in two halves, and no proof joins them. One is about a lock or a job's open regions, for any order of calls. The other is about the calls that one thread makes. They assume that Stet runs one call at a time on each lock and on each job's regions, and they say nothing of how long a wait lasts. They're for the task and value types that this project uses, and those that count or order calls use a task that takes no locks.

These things are only tested:
- Nobody waits forever, a wake reaches the thread that it's for, and no two holds are mistaken for each other.
- Waiters really do help, even from behind a call with a limit. So it's only tested how many help, which tasks they take first, and that a reader stops once it's let in.
- A call gives up soon after its limit, and is granted a lock that nobody else wants.
- A long hold puts its whole line first, turns start and stop when they should, and a thread that gave way to the first waiter is woken again.
- A value isn't copied, and what a reader keeps never changes.
- The deadline and the cancels that are recorded are those that were in force, a helper takes them on and then gets its own back, and cleanups end on time.
- `on_threads` sets up its workers and gathers their results correctly, and the demo's tree is right.
- Calls are as fast as NOTES.md asks. Some of that is only tried on four cores or more, and the scripts in slow/, which need idle ones, are run by hand.

The tests use exact simulated time, many orders of threads, and random programs that are judged against plain models. Scripts check the same things on real threads. `stet prove` runs the proofs, and `stet test --scripts` the tests.

A lock's index that was never guarded is caught at run time, by a panic. So are a few slips that only the package itself could make, such as releasing a lock that isn't held.

## Limits
### Setting up
- Provide `Locks` once for each guarded type, with at least one value. All tasks have one type, so make it a variant if there are several kinds.
- `on_threads` starts 1 to 256 threads. Call it in main's own task, inside those providers.
- A guarded value or a task can't contain a type with a `cleanup`. A shared hold also needs a type that could be copied.
- A value that's one large array is moved by each hold, so keep it in a List or a Box.
- With more than 256 locks of a type, some wait for each other's brief sections.
- Under `must only panic explicitly`, Stet can't prove that `helperlock.regions<J>()` isn't empty. Write `boards = helperlock.regions<J>()`, panic if `boards.is_empty()`, and then provide it by `with Regions = take boards`.
- A panic ends the process, so no lock is left held.
- The package uses up to 512 of the process's 4,096 `serving.Counters`.

### Tasks and regions
- A task owns its piece of the work, so move a part of the value into each, and put the outputs back together. A task can't fail, so return any error in its output.
- Give a task some microseconds of work, and a region ten or more, or help can make the job slower. Each open region takes about 2 KB, and adds up to 6 ns to a helper's search for a task.
- A region that's inside more than 500 open ones isn't helped, even under a lock of its own. A chain of any depth then takes about as long as it would with no waiters.
- A task uses the providers of whichever thread runs it. A `with` around `region` doesn't reach the helpers, and a waiter's own `with` gets the calls of the tasks that it helps with. So provide what tasks share around `on_threads`.

### Waiting in line
- Waiters form one line, for readers and writers alike. As many help as there are cores to spare, and more join if the tasks are long or wait for something.
- Those who helped with a hold go before any newcomer that holds no lock. So does the whole line, once the waiter that's next to help, or one with a wait limit ahead of that, has sat through a millisecond of the hold.
- Threads that hold a lock, or run a task under one, may go ahead of a later lock's first waiter four times between them. Other threads' brief sections aren't counted, so any number of those may go ahead. These bounds only protect a waiter once it's first.
- Don't keep a waiting thread busy in another task of its own. A free lock that's being kept for its first waiter stays unused until that thread gets to run, even past its wait limit, and everyone behind it waits too. Brief sections can also wait for such a thread if it's in `brief_within`, and was waiting for another call that was late.
- With more threads than cores, writers use a busy lock by turns, which last from 0.1 ms to a few. The first in line spins meanwhile, and the rest sleep. Readers never take turns.
- Sections that are made inside another lock have to stop for each waiter, so they're slower on a busy lock.
- Stalls are only reliably shorter than under an ordinary lock with a core for each thread. With more threads, the longest is shorter, but they can add up to more. If a virtual machine's host takes much of the cores' time, they can be as long or longer.

### Readers
- A reader can't take its own lock again in any way.
- Give a task the `Frozen` itself, since storing one of its fields would copy that.
- Don't keep the `Frozen` once the job has ended. If you do, it never changes and keeps nobody out, but the next writer copies the whole value while it has the lock. Other calls' wait limits still work while a hold makes that copy, but not while a brief section does.
- Once a writer is in line, later readers wait behind it, and those that are next to each other go in together. They go in as soon as the writers ahead have given up, though one that's helping finishes its task first. Each shared hold counts as a hold in the bounds on going ahead of the line.
- Only waiters help. Writers that wait, and readers behind them, run the tasks of any reader that's in. With no writer waiting, each reader runs its own.
- Readers take the underlying lock to get in and out, so very short lookups gain nothing from running side by side. Reading and writing by turns costs a little more, since the value changes form each time.

### Wait limits
- A limit is counted from the call, and is only on getting in. A job that has got in takes as long as it needs, and is helped like any other.
- With a limit of zero or less, a call doesn't wait. A lock that nobody else has or wants is granted, whatever the limit, and `OutOfOrder` still comes at once.
- A call with a limit never helps, however long that limit is, since a task could make it late.
- A `Busy` may be the job's own, for a later lock, after the job has made changes. So a loop that retries must compare the failure's `wanted` with its lock's `position()`. A retry starts at the back of the line.
- A call can give up late. If it has a core, that's by at most one brief section for each other thread, plus about a millisecond. A long limit is also about 0.1% late.
- Brief sections that are asked for later wait for a late call, with one exception. A thread whose calls have no limit, and come many to the millisecond, only checks for late calls before every 16th. If its sections suddenly get long, up to 16 of those may go first.

### Deadlines and cancels
- A task has the deadline, the cancels and the shield that were in force where its region was opened, and never those of its helper. So the whole run's deadline and cancels reach it unless its job is inside `tasks.uncanceled`.
- A task that's cut short still runs once and returns its output. No deadline or cancel ends a wait for a lock or a region.
- A cancel reaches the helpers once the opener's thread next waits, and a running task only hears of it at a wait of its own. A helper's deadline can be off by up to 2 ms.
- Cleanups end 5 s after the deadline or the cancel, whoever runs them. So once that has come, a region isn't helped, nor is one that's then opened inside `as_cleanup`. A helper counts from when it hears of a cancel, which is later if it or the opener is computing then.
- A region that's opened inside `as_cleanup` *before* the deadline or the cancel is helped until that cleanup's time is up. Its tasks' waits end then, but their own cleanups may go on until 10 s after the deadline or the cancel, however many regions there are. If they're under several, that's counted from the last to come.
- `tasks.within` around a region returns `:cut_short` if any task was. It may also do so if the limit came while the region was open and cut nothing short, so look at the outputs before you throw them away.

## Times
These are medians on a virtual machine with four cores, where times drift by a third or more within an hour. To time a program, build it first, as in `stet build bench/main.stet -o tmp/bench && tmp/bench`.

bench/main.stet times calls that do next to nothing:

| | Ordinary lock | `brief` | `brief_within` | `hold` | `hold_shared` |
|-|-:|-:|-:|-:|-:|
| Uncontended | 23 ns | 33 ns | 140 ns | 71 ns | 77 ns |
| Four threads on one lock | 120 ns | 210 ns | 910 ns | 520 ns | 450 ns |

A region of two tasks costs 830 ns with no help. With four threads, each task costs 80 ns in one large region, and 440 ns in nested regions of two.

demo/main.stet has a search tree that rebuilds any subtree that has grown lopsided, and takes the numbers of keys and threads as arguments. Tiny leaves make long rebuilds, and large ones leave nothing to help with. A stall here is any call of 1 ms or more. Each cell has the ordinary lock's figure and then the helper lock's, for 4 million rising keys:

| Leaves | Threads | Longest stall, ms | Stalls per thread, ms | Whole run, s |
|-|-:|-:|-:|-:|
| tiny | 4 | 32 / 15 | 274 / 78 | 1.7 / 1.7 |
| large | 4 | 2 / 2 | 2 / 2 | 0.8 / 0.9 |
| tiny | 16 | 35 / 17 | 1,309 / 1,580 | 2.2 / 1.8 |
| large | 16 | 30 / 4 | 535 / 809 | 0.9 / 0.9 |

test/reports.stet adds up 20 million prices. Three readers make twenty reports each in 240 ms, as they do with no lock. One report that's split into 200 tasks takes 11 ms alone, and 3.3 ms with three writers waiting.
