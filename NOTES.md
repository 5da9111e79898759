# Notes

## Open questions
- **May `tasks.within` call a region cut short when none of its tasks was?** It does if the deadline or a cancel comes while the region is open, even if its tasks only compute or are shielded. Stet counts any look at a limit that has passed, and the owner has to look in order to pass it on.

## Rules that must always hold
1. Only one thread uses a lock's value at a time, and no change to it is lost.
2. A helper runs only tasks of the region that blocks it, or of regions nested inside.
3. A lock stays held until every task of its regions has finished, and each task runs exactly once, even if it's cut short.
4. Taking a lock against the declared order is refused before anyone waits, even in a task that a helper runs.
5. No thread waits forever for a lock or a region, and a helper goes back to what it was doing.
6. A brief critical section costs nearly the same as one under an ordinary lock.
7. With a core for each thread, waiters spend less time stalled than under an ordinary lock if there's a large job to help with, and little more if there isn't. A stall is a wait of 1 ms or more, and a job's own time doesn't count. This covers only tasks and regions of the sizes that README.md asks for. This outranks making brief sections faster than an ordinary lock's.
8. No thread can keep a waiter out by taking the lock again and again, whatever else it holds.
9. Whoever runs a task, it has the deadline, the cancels and the shield that were in force where its region was opened, and no others. That goes for a region that's opened in a task too. So the whole run's limits reach every task unless its job is shielded. A cancel may take until the opener's thread next waits to reach the helpers.
10. A helper has its own limits back once it stops helping, and a job's limits never reach another job's tasks.

## Other rules
- A brief critical section is a request that the guarded value answers. Closures are for long jobs.
- If a task of region R is blocked by an unrelated region S, that task's thread helps S. R's other helpers don't.
- The package starts the threads, so that each has exactly one Worker. A program therefore adds it as `trusted`.
- A release doesn't go to whoever asks first, since waiters form a line.
- A cancel or a deadline doesn't end a wait for a lock or a region, as it doesn't for an ordinary lock.
- A thread that still hasn't got a lock after some 10 microseconds joins its line, which is served in order. A newcomer may take a free lock ahead of the line, but not ahead of those who helped with the last hold, or of a first waiter that has seen four holds end. With a core for each thread, those four are divided among the waiters: two each if there are two, and one each if there are more.
- A thread that holds a lock, or runs a task under one, may take a later lock that's free ahead of its line. Such threads get four passes between them, for brief sections or holds, until the first waiter is served. One that's refused waits for that, and then asks again.
- A first waiter whose thread is busy in another task may hold up a free lock, and those behind it wait too.
- A task uses the providers of the thread that runs it, and not those of its region's opener.
- At least three waiters help at once, even on a machine with fewer cores.
- A region's tasks start in order, and a helper takes from the oldest region that it may help.
- A region may be opened with no lock held. Outside a task, its owner then runs all of it.
- A deadline is passed on to within 2 ms, however deep the nest. So a shield that's due less than 2 ms after the deadline of the region around it may end with that.
