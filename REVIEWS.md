# Reviews

## 2027-01-09, after wait limits were added
Two bugs, both about a call with a wait limit that answers late. I saw no lost change, hang, panic or early `Busy`.

### What I tried
All on four cores, with callers that aren't committed.
- 6,000 simulated timelines of 3 to 11 readers and writers, with limits, regions, earlier locks and many ties. A separate judge checked each for overlap, the time of each `Busy`, tasks begun after a limit, a free lock with waiters, readers that wait needlessly or jump the line, and idle helpers.
- About 11,000 of the project's random programs on 2 to 256 real threads, with limits from -1 s to 1 s, and the core count set to 1, 4, 16 and 256.
- As an importer: the least and greatest limits, waiters that go on helping 8 s past their own deadline or cancel, 60,000 limited holds after another thread has failed, regions 30,000 deep, 300 locks, and the demo with odd arguments.

### Bugs
**1. A limit doesn't bound a wait behind brief sections that come one after another.**
- Input: two real threads and one lock. One makes `brief` calls back to back, each of which computes for the time below. The other calls `brief_within` every 5 ms, for 4 s. There are no holds or regions.
- Right answer: served or `Busy` by the limit, plus the one section that's running then, plus about 1 ms. README.md says that a call "waits out any brief section that's running. Otherwise it's up to about a millisecond late", and that with a limit of zero "it doesn't wait".
- What it did: it waited for about eight sections whatever its limit, even those that were asked for after that had passed. It never gave up, and its request was applied late.

| Each section | Limit | Median wait | Sections that were asked for after the limit and went first, in the longest wait |
|-:|-:|-:|-:|
| 0.1 ms | 0 | 0.9 ms | 34 |
| 0.9 ms | 0 | 7.4 ms | 8 |
| 0.9 ms | 1 ms | 7.3 ms | 7 |
| 9.7 ms | 0 | 82 ms | 8 |
| 9.7 ms | 50 ms | 82 ms | 3 |

With eight threads making sections of 4.5 ms, one call with a limit of 50 ms said `Busy` after 124 ms. With sections of a microsecond or less, no wait was over 0.3 ms.

**2. A limit doesn't end a wait for a `hold` that has to copy a value that a reader kept.**
- Input: the value is a list of 10 million short texts. One thread returns the `Frozen` from its `hold_shared` and keeps it. At 100 ms it makes a `hold` that sleeps for 1 s. At 110 ms a second thread calls `brief_within` with a limit of 50 ms.
- Right answer: `Busy` after about 51 ms, by the same sentence of README.md, since it ran no task and no brief section was running. README.md warns that keeping the value costs a copy, but not that others' limits stop working meanwhile.
- What it did: `Busy` after 354 ms in one run, and 683 ms in another. If the `Frozen` is dropped first, it's 50.2 ms.

### For the owner to decide
Each was seen on real threads. All but the last two follow from rules that README.md or NOTES.md gives.
- **Helping can make a limit useless, even with tiny pieces of work** (the open question in NOTES.md). Behind a job that splits in halves down to 0.1 ms pieces, as the demo's rebuild does, a 50 ms lookup took half of the job and said `Busy` after 832 ms. Another took a task that only makes one brief section on a later lock, which was held, and said `Busy` after 2 s.
- **A writer that's past its limit keeps readers out while it helps.** During one reader's report, a writer with a limit of 50 ms took a task of 1.5 s. A reader that asked 50 ms after that limit, with 300 ms of its own, got `Busy`, though only a reader was ever in.
- **A reader that's let in on time can still get `Busy`.** One asked at 0.2 s with a limit of 0.3 s, and was let in at 0.3 s while it ran a task. It gave up when that ended at 1.2 s. The ticket says that a call that gets the lock in time goes on.
- **Asking again with a short limit can fail almost forever,** since each call starts afresh in the line. Against holds of 0.9 ms back to back, a limit of 2 ms was served once in 739 tries, though the lock was released twice in each.
- **`Busy` from a `hold_within` doesn't always mean that nothing was done.** A job added 1 and then gave up on a later lock. A loop that retried on `Busy(_)` added 4. Only comparing `Busy.wanted` tells the two apart, and README.md's example doesn't.
- **A first waiter that's busy in another task of its own holds up a free lock, even past its limit.** Another thread got `Busy` after 300 ms on a lock that was free throughout.
- **Helpers slow a very deep nest.** A chain of regions 30,000 deep took 0.1 s alone, and 7.4 s with three waiters. At 10,000 it was 0.06 s and 1.3 s.
- **With more than 256 locks of a type, some wait for each other's brief sections.** A call on unused lock 256, with a limit of zero, waited 75 ms for a long section on lock 0. On lock 255 it took 0.01 ms.
- **A long limit is about 0.1% late,** as a plain sleep is here. A limit of 20 s was 19 ms late, where README.md says about 1 ms.

## 2027-01-09, a second look
One new bug, in which help makes a job run far past its deadline or its cancel. The code hasn't changed since the review above, and I didn't try its two bugs again. I saw no lost change, overlap or wrong reply.

### What I tried
All on real threads and four cores, with callers that aren't committed.
- Jobs with and without waiters, compared task by task, under deadlines, cancels, shields, `cancel_on_wake`, SIGTERM and SIGINT. Their tasks used `as_cleanup`, `yield_now`, `cores.compute` and `tasks.isolated`. A waiter's own limits never reached a task, even when it waited inside a cleanup.
- As an importer, with `stet prove` and `stet release`: optional and empty replies, optional outputs, floats, Maps, unique values and large arrays.
- Size: regions of 5 million tasks, a million regions in one hold, 3 million tasks that are cut short, 300,000 locks, 3,000 nested holds, and 20,000 runs of `on_threads`. I saw no leak.
- About a million mixed calls on a list of 240 MB, on 4 to 256 threads, with readers that fail or give up. Peak memory shows that it was never copied.
- Each kind of call, with and without an earlier lock, against 20 kinds of constant traffic, such as polling with a limit of zero. Nobody was kept out: the longest wait was 7 ms on 4 threads, and 46 ms on 16.
- slow/stalls.sh, which passed, and the demo's tree against a Set on 4 and 32 threads, with 300,000 keys in eight orders, including both ends of Int.

### Bug
**Help makes a job whose tasks clean up run far past its deadline or its cancel.**
- Input: one thread makes a `hold` inside `tasks.limit_waits(100ms, …)`, and its job opens 50 regions of eight tasks, one after another. Each task computes for 1 ms, and then does this, which stands for a save that's rolled back if it's cut short: `if tasks.sleep(1s) is not :woke { _ = as_cleanup(() => tasks.sleep(2s)) }`. The other threads each call `brief` at 5 ms.
- Right answer: the hold ends by about 5.5 s, with or without waiters. `as_cleanup` may only wait until 5 s after the deadline or the cancel. Rule 9 of NOTES.md gives a task the deadline and the cancels that were in force where its region was opened, whoever runs it, and rule 7 says that help shortens a stall.
- What it did: with waiters it kept the lock for over 100 s, and they were stalled for all of that. The time grows with the number of regions.

| Limit at 100 ms | Regions | No waiter | Three waiters |
|-|-:|-:|-:|
| A deadline | 10 | 5.2 s | 22 s |
| A deadline | 50 | 5.5 s | 102 s (103 s with one waiter) |
| A cancel, by `cancel_when` | 10 | 5.2 s | 22 s |
| A cancel, by `cancel_when` | 50 | 5.5 s | 102 s |

One task shows it too. In a region that's opened 6 s after the deadline, `as_cleanup(() => tasks.sleep(10s))` returns `:canceled` at once on the owner's thread. On a helper's it waits for 5 s, and returns `:timed_out`. And in a job that's itself a cleanup, a task's cleanup ended 5 s after the cancel on the owner's thread, and 10 s after on a helper's.

### For the owner to decide
- **Helping can turn a call with a wait limit into a deadlock.** A thread had the only permit of a pool, and called `brief_within` with 50 ms, meaning to give the permit back on `Busy`. The holder's tasks each need that permit. With a region of one task, it said `Busy` and all ended in 67 ms. With two, it took one, and both threads were still stuck when I stopped them after 20 s. This bears on the open question in NOTES.md, and README.md doesn't warn of it.
- **A waiter's own providers get another job's calls.** A waiter had a ledger of its own in a `with` around its `brief`. Ten of the holder's 20 entries went into that, and only ten into the shared one, with no failure. README.md gives the rule, and the compiler warns of that `with`, but README.md's example is only a `with` around `region`.
- **A program under `must only panic explicitly` doesn't build if it provides `Regions` as README.md shows.** Stet can't prove that `helperlock.regions<J>()` isn't empty. It's released if the program first tests that list, and panics if it's empty. README.md doesn't say so.
- **A guarded value or a task can't contain a type with a `cleanup`.** Providing `Locks` or `Regions` for it fails with `unmet-trait`, whose first fix is a change to this package. README.md doesn't say so.
- **A value that's one large array is in effect copied,** despite rule 12. A `hold`, and a read and a write by turns, took 0.9 and 1.7 microseconds with `[Int; 4096]`, and 44 and 90 with `[Int; 131072]`. A `brief` alone stayed at 25 ns. README.md could say to keep such a value in a List or a Box.
- **The deep nest above can take minutes, even with tasks of the size that README.md asks for.** Each region had a task of 20 microseconds, and one for the rest of the job. With three waiters, 20,000 levels took 4 s, 60,000 took 30 s and 150,000 took 382 s. Alone they took 0.4, 1.2 and 3.4 s.
