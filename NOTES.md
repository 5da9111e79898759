# Notes

## Rules that must always hold
A reader is a job that has a shared hold. Brief sections and other holds are writers, even if they change nothing.

1. A writer has a lock alone, and no change to its value is lost. So a reader sees every change that was made before it got in, and none while it's in.
2. A lock stays held, by a writer or a reader, until every task of its regions has finished. Each task runs exactly once, even if it's cut short.
3. A lock's waiter runs only the tasks of jobs that have that lock, and a region's owner only those of that region. Both also run those of regions nested inside. So if a task is blocked by an unrelated job, its thread helps that job, and the other helpers of its own region don't.
4. Taking a lock against the declared order is refused before anyone waits. That includes asking for a lock that you already have, whichever way you have it or ask for it. A task has its own job's locks, whoever runs it.
5. No thread waits forever for a lock or a region. Neither readers nor writers can keep a waiter out by coming again and again, whatever else they hold.
6. Once a writer is in line, no reader that asks later joins those who are in, whatever else it holds. A reader with no writer ahead of it never waits for another reader's job to end.
7. A value isn't copied for a reader, for its tasks or for the next writer, unless the program has kept what it was lent. What's kept never changes, and keeps nobody out.
8. Whoever runs a task, it has the deadline, the cancels and the shield that were in force where its region was opened, and no others. That goes for a region that's opened in a task too. A cancel may take until the opener's thread next waits to reach the helpers. A helper then goes back to what it was doing, with its own locks and limits.
9. Waiters don't extend the time that a job's tasks have for cleaning up, which ends 5 s after its deadline or its cancel. It's enough that a helper counts those 5 s from when it hears of a cancel. README.md gives the bound for a cleanup that had opened a region before either came, which doesn't grow with the number of regions.
10. Only a call with a wait limit gives up, and never before that has passed since the call. A lock that nobody else has or wants is granted, whatever the limit.
11. A call that gives up has changed nothing in the lock's value, and its request or job is never run, then or later. It holds nobody up afterward. Those behind it keep their order, and are passed no more often than if it had been served.
12. A call with a wait limit runs no task while it waits, however long that limit. Waiters with no limit help from behind it, as many as if it weren't there.
13. A call with a wait limit that has a core is served or gives up within that limit, plus one brief section for each other thread, plus about 1 ms and 0.1% of the limit. Rule 14 comes first, so README.md gives one exception, for long sections that come straight after tiny ones.
14. A brief critical section costs nearly the same as one under an ordinary lock. An uncontended shared hold costs at most twice what a hold does.
15. With a core for each thread, waiters spend less time stalled than under an ordinary lock if there's a large job to help with, and little more if there isn't. A stall is a wait of 1 ms or more, and a job's own time doesn't count. This covers only calls with no wait limit, and tasks and regions of the sizes that README.md asks for. This outranks making brief sections faster than an ordinary lock's.
16. Waiters make a chain of regions with tasks of 20 microseconds take at most twice as long, at any depth.

## Other rules
A holder is a thread that has an earlier lock, or runs a task under one. A newcomer is any other.

- A thread that still hasn't got a lock after some 10 microseconds joins its line, which is served in order. Every waiter there has the same protection from being passed, whether it reads, writes or has a wait limit.
- A newcomer may take a free lock ahead of the line, but not ahead of those who helped with the last hold or stand before those, or of a first waiter that has seen four holds end. With a core for each thread, those four are divided among the waiters: two each if there are two, and one each if there are more.
- A holder's four passes count its brief sections and both kinds of hold. One that's refused waits until the first waiter is served or gives up, and then asks again.
- A reader that joins others isn't taking a free lock, so it only needs a line with no writer in it.
- A call whose limit has passed has one last try, which no other thread's turn stops, so it may be served a moment late. With a limit of zero or less it never joins the line, so it keeps no reader out.
- At least three waiters with no limit help at once, even on a machine with fewer cores.
- A region's tasks start in order, and a helper takes from the oldest region that it may help. A reader's waiter takes from the least nested, and then the oldest. With several readers, it tries them in the order that they got in, and stays with one until that has no task left to start.
- A waiter spins for about 20 microseconds before it first helps readers, so that the helper before it can split its task.
- With a core for each thread, the owner of a region that's inside eight or more spins for about half a millisecond before it sleeps.
- A region may be opened with no lock held. Outside a task, its owner then runs all of it.
- A shielded region is helped even if the deadline or the cancel of the region around it has come. But a shield that's due less than 2 ms after that deadline may end with it.
- A region that's opened in a cleanup isn't helped if its deadline comes after the end of a cleanup further out.
