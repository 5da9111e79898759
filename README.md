# helperlock
Locks whose waiters help. A thread that has a large job to do under a lock publishes it as a *region*, which is a list of tasks. Threads that are blocked by that lock run those tasks, and so get their turn sooner. A task may take further locks and open regions of its own. Jobs that only read can share a lock, and a call can limit its wait.

## Using it
    stet add PATH/TO/helperlock local/helperlock

Then write `trusted` at the end of the package's line in package.stet. Stet asks that of any package that starts threads. This is examples/basic.stet:

```stet
import local/helperlock { Guarded, Lock, Locks, Regions, Task, Worker }

data Prices { cents: List<Int> = [] }

Prices is Guarded {
  rank = 1

  // A brief section adds a price, and says how many there are.
  fn apply(edit self, price: Int) -> Int {
    @cents.push(price)
    @cents.size
  }
}

// One task of the large job.
data Raise { cents: List<Int> }

Raise is Task {
  Output = List<Int>

  fn run(take self, edit _worker: Worker<Raise>) -> List<Int> { @cents.map(price => price + 5) }
}

const prices_lock = Lock<Prices>.at(0)

fn main() {
  with Locks = helperlock.guard([Prices {}]), Regions = helperlock.regions<Raise>() {
    _ = Worker<Raise>.on_threads(
      4,
      worker => for _ in 0..500_000 {
        if worker.brief(prices_lock, 100) == 1_000_000 {
          worker.hold(prices_lock, (holder, prices) => {
            pieces = prices.cents.chunks(10_000).map(cents => Raise { cents })
            prices.cents = holder.region(pieces).flatten()
            Console.print("raised the prices")
          })
        }
      },
    )
  }
}
```

| Call | What it does |
|-|-|
| `helperlock.guard(values)` | Provides `Locks`, with `Lock<T>.at(i)` guarding `values[i]`. Provide it once for each guarded type, with at least one value. |
| `helperlock.regions<J>()` | Provides `Regions`. All tasks have the one type J, so make it a variant if there are several kinds. |
| `Worker<J>.on_threads(n, work)` | Runs `work` on 1 to 256 threads, and returns their results. Call it in main's own task, inside those providers. |
| `worker.brief(lock, request)` | Runs the value's `apply` as a brief critical section, and returns its reply. |
| `worker.hold(lock, job)` | Lends the value to `job`, and keeps the lock until that returns or fails. |
| `worker.hold_shared(lock, job)` | The same for a job that only reads, which is lent a `Frozen<T>`. Any number can be in at once. T has to be a type that could be copied. |
| `worker.brief_within(lock, limit, request)`, `hold_within(lock, limit, job)`, `hold_shared_within(lock, limit, job)` | The same three with a wait limit. They fail with `Busy` if they don't get the lock in time. |
| `worker.region(tasks)` | Runs the tasks with whoever they block, and returns their outputs in order. |

- **Order.** Locks are taken by rising `rank`, and within a rank by rising index. Otherwise `brief`, `hold` and `hold_shared` fail at once with `OutOfOrder`, so a reader can't take its own lock again in any way. A task counts as holding its region's locks.
- **Tasks own their pieces.** Move a part of the value into each task, and put the outputs back together. A task can't fail, so return any error in its output. A region costs about 0.6 microseconds, and each task's trip through it up to a few hundred nanoseconds, so give a task some microseconds of work, and a region ten or more, or help can make the job slower. A helper's trip also costs up to 6 ns for each region that the job has open, so **a region that's inside more than 500 open ones isn't helped.** Waiters then make a chain of any depth take about as long as it does alone.
- **A task uses the providers of whichever thread runs it.** A `with` around `region` doesn't reach the helpers, so provide what the tasks share around `on_threads`.
- **A task has the deadline, the cancels and the shield that were in force where its region was opened,** whichever thread runs it, and no others. So the whole run's limits reach it unless its job is inside `tasks.uncanceled`, and a waiter's own never do. A task that's cut short still runs once and returns its output, and no deadline or cancel ends a wait for a lock or a region.
  - A cancel reaches the helpers once the opener's thread next waits. As anywhere in Stet, a task that's already running only hears of it at a wait of its own. A helper's deadline can be off by up to 2 ms.
  - **Cleanups end 5 s after the deadline or the cancel, whoever runs them.** So once that has come, a region isn't helped, nor is one that's then opened inside `as_cleanup`. A helper counts from when it hears of a cancel, which is later if it or the opener is computing then.
  - The exception is a region that's opened inside `as_cleanup` *before* the deadline or the cancel comes, which is helped until that cleanup's time is up. Its tasks' waits still end then, but their own cleanups may go on until **10 s** after the deadline or the cancel, however many regions there are, in a row or nested. If they're under several, that's counted from the last to come.
  - `tasks.within` around a region returns `:cut_short` if any task was, on any thread. It may also do so if the limit came while the region was open and cut nothing short, so look at the outputs before you throw them away.
- **Waiters form a line.** As many help as there are cores to spare, and more join if the tasks are long or wait for something. Those who helped with a hold go before any newcomer that holds no lock. So does the whole line, once the waiter that's next to help, or one with a wait limit ahead of that, has sat through a millisecond of the hold.
- **Don't keep a waiting thread busy in another task of its own.** A lock that's being kept for its first waiter stays unused until that thread gets to run, though it's free, and everyone behind waits too. An ordinary lock never does that. Brief sections can also wait for such a thread if it's in `brief_within`, and was waiting for another call that was late.
- **Nobody is kept out.** Threads that hold a lock, or run a task under one, may go ahead of a later lock's line, but only **four** times between them before its first waiter is served or gives up.
- **With more threads than cores, a lock in constant use is used by turns,** so that its value stays in one core's cache. A turn lasts from 0.1 ms to a few, depending on the sections' length. The first in line spins meanwhile, and the rest sleep. With a core for each thread there are no turns, and readers never take them.
- **`brief` and `hold` are exclusive,** even if they only read.
- **A panic ends the process,** so no lock is left held.

## Readers
A job that has a shared hold is a *reader*, and brief sections and other holds are *writers*. A reader sees every change that was made before it got in, and none while it's in. This report, from examples/report.stet, is split into tasks that all refer to the same prices:

```stet
data Subtotal { prices: Frozen<Prices>, from: Size }

const prices_per_task = 100_000

Subtotal is Task {
  Output = Int

  fn run(take self, edit _worker: Worker<Subtotal>) -> Int {
    @prices.cents[@from..].first_items(prices_per_task).sum()
  }
}

fn report(edit worker: Worker<Subtotal>) -> Int {
  worker.hold_shared(prices_lock, (reader, prices) => {
    count = prices.cents.size.ceil_div(prices_per_task)
    pieces = List.filled_by(count, i => Subtotal { prices, from: i * prices_per_task })
    reader.region(pieces).sum()
  })
}
```

- **Nothing is copied,** for a reader, its tasks or the next writer. Give a task the `Frozen` itself, since storing one of its fields would copy that.
- **Don't keep the `Frozen` once the job has ended.** If you do, it never changes and keeps nobody out, but the next writer copies the whole value while it has the lock. Other calls' limits still work while a hold does that. A brief section's copy counts as part of that section, so they wait it out.
- **Readers and writers wait in one line.** Once a writer is in it, later readers wait behind that, and readers that are next to each other go in together. Each shared hold counts as a hold in the limits on going ahead of the line.
- **Only waiters help.** Writers that wait, and readers behind them, run the tasks of any reader that's in. With no writer waiting, each reader runs its own.

test/reports.stet times 20 million prices. These are medians of five runs on four cores:

| | Time |
|-|-:|
| Three readers make twenty reports each | 397 ms |
| The same with no lock | 395 ms |
| The longest lookup by a fourth reader meanwhile | 0.05 ms |
| One report of 200 tasks, alone | 20 ms |
| The same, with three writers waiting | 5.3 ms |
| 1,000 shared holds with a region of two, and a brief section after each | 1.1 ms |

## Giving up
This lookup, from examples/lookup.stet, says "busy" if it hasn't got the lock after 50 ms:

```stet
fn look_up(edit worker: Worker<NoTask>, item: Size) -> Text {
  cents = worker.brief_within(prices_lock, 50ms, item) catch Busy(_) { return "busy" }
  "{cents} cents"
}
```

- **The limit is counted from the call, and is only on getting in.** Until then the call waits in the line, as any waiter does. A job that has got in takes as long as it needs, and is helped like any other.
- **A call with a limit never helps,** however long that is, since a task could keep it past its limit. Waiters with no limit help from behind it.
- **A call that gives up has done nothing.** Its request or job is never run, and the thread keeps its other locks and may ask again. `Busy.wanted` is the lock's `position()`. A job's own failure passes through, even a `Busy` for a later lock. `OutOfOrder` still comes at once.
- **With a limit of zero or less, it doesn't wait.** A lock that nobody else has or wants is granted, whatever the limit.
- **It never gives up early, but it can be late.** If it has a core, that's by at most one brief section for each other thread, plus about a millisecond. Sections that are asked for later wait for it.
  - One case is slower. A thread whose calls have no limit, and come many to the millisecond, only checks for late calls before every 16th. So if its sections suddenly get long, up to **16** of those may go first. Checking every time cut such threads from 12 million sections to 3.3 million in half a second, beside one that kept asking with a limit.
- **Readers go in as soon as the writers ahead of them have given up.** One that's helping finishes its task first.

## The demo
demo/ has a search tree that rebuilds any subtree that has grown lopsided. A large rebuild splits into nested regions, whose tasks take a second lock to record who did the work.

    stet build demo/main.stet -o tmp/demo && tmp/demo        # or tmp/demo KEYS THREADS

The first table that it prints has tiny leaves of four keys, which make long rebuilds. The second has the tree's usual large leaves of up to 2,000 keys, where at these sizes there's no rebuild to help with, and the demo says so. A stall is a wait of 1 ms or more, but these figures time the whole call, so they include a job's own time too.

Each cell has the ordinary lock's figure and then the helper lock's, for rising keys on four idle cores. The first four rows are medians of five runs, and the rest of three.

| Keys | Leaves | Threads | Longest stall, ms | Stalls per thread, ms | Whole run, s |
|-|-|-:|-:|-:|-:|
| 4 million | tiny | 3 | 18 / 10 | 221 / 72 | 1.2 / 1.1 |
| 4 million | tiny | 4 | 18 / 12 | 303 / 93 | 1.5 / 1.3 |
| 4 million | large | 3 | 0 / 0 | 0 / 0 | 0.6 / 0.6 |
| 4 million | large | 4 | 1 / 1 | 2 / 1 | 0.7 / 0.7 |
| 20 million | tiny | 4 | 124 / 38 | 1,966 / 451 | 7.6 / 5.6 |
| 20 million | large | 4 | 2 / 7 | 6 / 28 | 3.2 / 3.4 |

With more threads than cores, both locks stall their threads for much of the run. The helper lock's longest stall is shorter, but its stalls can add up to more:

| Keys | Leaves | Threads | Longest stall, ms | Stalls per thread, ms | Whole run, s |
|-|-|-:|-:|-:|-:|
| 4 million | tiny | 8 | 27 / 8 | 711 / 983 | 1.7 / 1.1 |
| 4 million | tiny | 16 | 32 / 13 | 1,275 / 1,182 | 1.7 / 1.3 |
| 4 million | tiny | 64 | 81 / 49 | 2,034 / 1,294 | 2.5 / 1.4 |
| 4 million | tiny | 256 | 273 / 206 | 2,829 / 2,021 | 3.7 / 2.3 |
| 4 million | large | 8 | 12 / 4 | 284 / 502 | 0.6 / 0.6 |
| 4 million | large | 16 | 22 / 6 | 510 / 635 | 0.7 / 0.7 |
| 4 million | large | 64 | 155 / 18 | 535 / 648 | 0.7 / 0.7 |
| 4 million | large | 256 | 312 / 64 | 5,123 / 632 | 5.9 / 0.7 |

The rows for 256 threads are a single run. The ordinary lock varies widely there, and once took a minute. On a virtual machine whose host was taking much of the cores' time, the helper lock stalled as much as the ordinary one or more, even with four threads.

## Speed
    stet build bench/load.stet -o tmp/load && tmp/load 16    # 16 threads

bench/load.stet has 22 million short sections, half of them on one lock; 20 rebuilds of about 130 ms each, which all the other threads wait for; and the tree, given 4 million keys with a lookup for each. Each cell has the whole run and the longest stall, as medians of three runs on four cores. Times there drift by a fifth from hour to hour.

| Threads | Sections | Rebuilds | Rising keys | Random keys | Peak memory |
|-:|-:|-:|-:|-:|-:|
| 4 | 1.3 s, 2 ms | 2.4 s, 155 ms | 1.5 s, 1 ms | 3.5 s, 2 ms | 18 MB |
| 16 | 0.7 s, 5 ms | 2.4 s, 151 ms | 1.4 s, 5 ms | 3.5 s, 14 ms | 24 MB |
| 64 | 0.7 s, 18 ms | 2.4 s, 151 ms | 1.5 s, 40 ms | 2.0 s, 44 ms | 29 MB |
| 256 | 1.0 s, 104 ms | 2.9 s, 176 ms | 2.2 s, 242 ms | 3.5 s, 350 ms | 54 MB |

Those keys lie close together, so each takes two bytes. Keys that are far apart take about a third longer in random order, and 53 MB.

bench/main.stet times single calls, as below, and bench/stalls.stet compares the stalls of sections made back to back. bench/unusual.stet times loads that don't suit the line or the turns, such as sections made inside another lock, which have to stop for each waiter.

| Adding 1 under a lock, or reading | Ordinary lock | `brief` | `hold` | `hold_shared` |
|-|-:|-:|-:|-:|
| Uncontended | 25 ns | 35 ns | 74 ns | 94 ns |
| Four threads on one lock | 143 ns | 211 ns | 509 ns | 576 ns |

Those are medians of seven runs, on a slower machine than the rest of this section's. Readers still take the underlying lock to get in and out, so lookups this short gain nothing from running side by side. A read and a write by turns cost about 70 ns more, since the value changes form each time. Since shared holds were added, a lock on a value that owns no memory, like this counter, costs about 2 ns more a call, and 10 to 20% more with four threads on it. Stet charges that to any lock that can own memory, so one on a list always paid it.

A wait limit costs a reading of the clock, and a notice to other threads of when it will pass. That takes an uncontended `brief` from 21 ns to 90, and four threads on one lock from 100 ns to 600. A `brief` with no limit pays 1 to 2 ns to look for notices, which use up to 512 of the process's 4,096 `serving.Counters`.

Most of a region's cost is the Stet task that passes on its cancels, which also takes about 2 KB while the region is open. A helper starts one too, each time that it moves to another region. These are medians of five runs, with tasks that do nothing:

| | Time |
|-|-:|
| A region of two tasks, with no help | 620 ns |
| Each task of one large region, with four threads | 49 ns |
| Each task of nested regions of two, with four threads | 370 ns |

## What's proved, and what's tested
A *board* is the list of a job's open regions, where helpers look for tasks. A *holder* is a thread that has an earlier lock, or runs a task under one, and a *newcomer* is any other. `brief`, `hold` and `hold_shared` include their `_within` forms here.

The proofs share these gaps:
- They come in two halves, and no proof joins them. One is about a lock or a board, for any order of calls by any threads. The other is about one thread's calls, whatever the answers.
- They assume that Stet runs one call at a time on each lock and each board. They say nothing of how long a call waits for that, or of how long any other wait lasts.
- They're for the task and value types that this project uses. Those that count or order calls use a value that lists its changes and a task that takes no locks.

**A writer alone, or readers together**
- While a writer has a lock's value, nobody else gets it, and no writer gets it while any reader is in. Each reader and writer finds every change that was made before it.
- Unless it's refused or gives up, a `brief` has its request applied once and returns the reply, and a `hold` or a `hold_shared` runs its job once.
- A hold is released once, and only after its job has returned or failed. A writer's edits are kept either way, and a reader releases just its own hold.

**Giving up**
- A call that gives up has asked for the lock, but its request or job isn't run, and the value is unchanged. So one whose request or job is run never gives up.
- Only a call with a limit gives up, and never before that has passed. The failure names its lock.
- A call with a limit takes no task and runs none while it waits.
- The step that copies a value which a reader kept is only taken under the underlying lock for a brief section. That limits work during a hold's copy is only tested.
- A waiter that gives up leaves the line, and the others keep their order.
- If it was first, the next is woken, and the readers just behind it join any who are in. If it wasn't, the first waiter's counts of passes and missed holds don't start again.

**Each task once**
- `region` puts just the tasks that it's given on the board, and returns their outputs in order, once all have finished. It runs a lone task itself, or the last if nobody has started that, or all of them if the region is too deep to be helped.
- A board hands out each task at most once, and never closes a region while one is running. Each output is put in its own task's place, whoever ran that.

**Only the blocker's tasks**
- A waiter only asks for the tasks of jobs that it has found holding its lock, and only helps readers if a writer is first in line. A region's owner only asks for that region's tasks.
- A board only gives a task from inside the hold or the region that was asked for, and gives one if any is waiting in a region that may still be helped. A region never comes to be inside something that it wasn't.
- A thread keeps a record of what it holds. A job's hold is on that while the job runs, and a task runs with its region's locks. Any nesting of calls leaves the record as it was, even if they fail.

**A region's deadline and cancel**
- A board hands out each task with the deadline and the cancel that it has recorded for that task's region. Only a cancel of that region changes them, and a thread only cancels a region that it has opened.
- Once it has recorded a cancel, or its clock has reached the time that it recorded for help to end, it gives that region's tasks only to their owner. Working out that time, reading the clock, and when cleanups then end are only tested.

**The order**
- `brief`, `hold` and `hold_shared` are refused just when the lock doesn't come after the last one that's held, and before they ask for it or wait. That order has no circles.

**Who may go ahead of the line**

These bounds protect the first waiter, until it's served or gives up. A call that's made again starts afresh.
- Holders go ahead of it at most four times.
- It misses at most four newcomers' holds, and eight holds in all. Only those that it sees are counted, and readers who are in together count as one. **Newcomers' brief sections aren't counted, so any number may go ahead.**
- Newcomers are kept out once it has missed its share of holds, which NOTES.md gives. There each reader counts.
- It's never refused a free lock, and if it's a reader, it only has to wait for a writer. With more threads than cores, it sits out one more turn at most, and none if it's a holder.
- With a core for each thread, a free lock is only refused for the sake of a waiter that's due.
- A reader that asks joins those who are in just when it's first in line, or no writer is in line.
- No thread cheats. It tells the lock truly whether it's a holder, whether it's a reader, and whether it has its own core, though a call with a limit may claim a core to get past a turn. Once in line, it asks only when it's first or has been let in, and it leaves the line just once.

**Who is woken**
- A release that frees the lock wakes the first waiter, if that has seen the hold. A waiter that's served wakes the next.
- A waiter that finishes a region's last task wakes the region's owner.
- A board forgets no thread that's asleep until there's a task. For a new region, it picks at least one of those for each hold or region around it, and the owner wakes whoever it's told to before it runs a task.
- Until it has told the lock that a hold is long, a waiter sleeps for that hold's tasks at most a millisecond at a time.

**Only tested**
- That nobody waits forever. The proofs say who's woken, and not that every wait ends.
- That waiters do help. The proofs only say whose tasks they may run. So it's only tested how many help, that they help every one of the readers, and which task they take first.
- That a call that's waiting for a hold gives up soon after its limit, and doesn't wait with a limit of zero. A script checks on real threads that, behind brief sections that come back to back, nine calls in ten are on time.
- That a lock which nobody else wants is granted even in another thread's turn. That others help from behind a call with a limit, and that a reader stops helping once it's let in.
- That a value isn't copied, and that what a reader keeps never changes.
- That a wake reaches the thread that it's for, and that no two holds are mistaken for each other.
- That a holder that was refused a free lock is woken once the first waiter is served or gives up. That a long hold puts its whole line first, and when turns start and stop.
- That a board records the deadline and the cancels that were in force, and that a helper takes them on and then gets its own back. Random programs check every wait against the limits and the cleanups that it's written inside, and scripts check shields, deadlines, cancels and cleanups on real threads, even 1,000 regions deep.
- How `on_threads` sets up each Worker and gathers the results, and the demo's tree.
- Speed. A script checks that an uncontended `brief` costs at most 1.5 times an ordinary lock, and a `hold_shared` at most twice a `hold`. One checks that three readers take at most a quarter longer than with no lock, on four cores or more. Another checks on real threads that three helpers cut a stall to a third or less, or to half with tasks of 20 microseconds, even 500 regions deep, which it tries only on four cores or more. A third checks that a search for a task takes time in proportion to the open regions, and a fourth that waiters make a chain of 5,000 to 60,000 take at most twice as long. Shorter chains are left to slow/nests.stet. That stalls are little longer when there's nothing to help with is left to slow/stalls.sh. Both are run by hand on four idle cores.

The board, the line and the tree are each compared with a plain version. The tests use exact simulated time, many orders of threads, and random programs that a model and a referee judge, on real threads too.

**Checked at run time,** by a panic: a lock's index that was never guarded. So are four slips that only the package itself could make: using the id of a region that has closed, reporting on a task that isn't running, releasing a hold that doesn't have the lock, and a writer giving up a place that it doesn't have.
