# Notes

## Open questions
- **Is it enough that a helper counts the 5 s for cleanups from when it hears of a cancel?** Rule 9 lets a cancel wait for the opener's thread. So if that computes for 3 s just after its cancel, its helpers' cleanups end 8 s after it, which bends rule 18. Stet can't start that time in the past, so only never helping a job that could be canceled would close the gap.

## Rules that must always hold
A reader is a job that has a shared hold. Brief sections and other holds are writers, even if they change nothing.

1. A writer has a lock alone, and no change to its value is lost. No writer has it while a reader does, or while any task of a reader's regions is unfinished. So a reader sees every change that was made before it got in, and none while it's in.
2. A lock's waiter runs only the tasks of jobs that have that lock, and a region's owner only those of that region. Both also run those of regions nested inside, and each task has its own job's locks and limits.
3. A lock stays held until every task of its regions has finished, and each task runs exactly once, even if it's cut short.
4. Taking a lock against the declared order is refused before anyone waits, even in a task that a helper runs. That includes asking for a lock that you already have, whichever way you have it or ask for it.
5. No thread waits forever for a lock or a region, and a helper goes back to what it was doing.
6. A brief critical section costs nearly the same as one under an ordinary lock.
7. With a core for each thread, waiters spend less time stalled than under an ordinary lock if there's a large job to help with, and little more if there isn't. A stall is a wait of 1 ms or more, and a job's own time doesn't count. This covers only calls with no wait limit, and tasks and regions of the sizes that README.md asks for. This outranks making brief sections faster than an ordinary lock's.
8. Neither readers nor writers can keep a waiter out by coming again and again, whatever else they hold.
9. Whoever runs a task, it has the deadline, the cancels and the shield that were in force where its region was opened, and no others. That goes for a region that's opened in a task too. So the whole run's limits reach every task unless its job is shielded. A cancel may take until the opener's thread next waits to reach the helpers.
10. A helper has its own limits back once it stops helping, and a job's limits never reach another job's tasks.
11. Once a writer is in line, no reader that asks later joins those who are in, whatever else it holds. A reader with no writer ahead of it never waits for another reader's job to end.
12. A value isn't copied for a reader, for its tasks or for the next writer, unless the program has kept what it was lent. What's kept never changes, and keeps nobody out.
13. An uncontended shared hold costs at most twice what a hold does.
14. A call that gives up has changed nothing in the lock's value, and its request or job is never run, then or later. A call whose request or job is run never gives up.
15. Only a call with a wait limit gives up, and never before that has passed since the call. A lock that nobody else has or wants is granted, whatever the limit.
16. A waiter that gives up holds nobody up afterward. Those behind it keep their order, and are passed no more often than if it had been served.
17. A call with a wait limit runs no task while it waits, however long that limit. It keeps its place in the line and its protection from being passed. Waiters with no limit help from behind it, as many as if it weren't there.
18. Waiters don't extend the time that a job's tasks have for cleaning up, which ends 5 s after its deadline or its cancel. README.md gives the bound for a cleanup that had opened a region before either came, which doesn't grow with the number of regions.
19. A call with a wait limit that has a core is served or gives up within that limit, plus one brief section for each other thread, plus about 1 ms. Rule 6 comes first, so README.md gives one exception, for long sections that come straight after tiny ones.
20. Waiters make a chain of regions with tasks of 20 microseconds take at most twice as long, at any depth.

## Other rules
- A brief critical section is a request that the guarded value answers. Closures are for long jobs.
- If a task of region R is blocked by an unrelated region S, that task's thread helps S. R's other helpers don't.
- The package starts the threads, so that each has exactly one Worker. A program therefore adds it as `trusted`.
- A release doesn't go to whoever asks first, since waiters form a line.
- A cancel or a deadline doesn't end a wait for a lock or a region, as it doesn't for an ordinary lock. That goes for a call with a wait limit too.
- A call with a limit of zero or less never joins the line, so it keeps no reader out.
- A call whose limit has passed has one last try, which no other thread's turn stops, so it may be served a moment late.
- A limit doesn't end a wait for a brief section that's running, since that has the underlying lock. A brief section that's asked for while a call is past its limit waits for that call to end.
- When the first waiter gives up while readers are in, the readers just behind it are in from then on. One that's helping finishes its task, and takes no other.
- A thread that still hasn't got a lock after some 10 microseconds joins its line, which is served in order. A newcomer may take a free lock ahead of the line, but not ahead of those who helped with the last hold or stand before those, or of a first waiter that has seen four holds end. With a core for each thread, those four are divided among the waiters: two each if there are two, and one each if there are more.
- Readers and writers wait in the same line, and each reader's shared hold counts as one of those holds. A reader that joins others isn't taking a free lock, so it only needs a line with no writer in it.
- A thread that holds a lock, or runs a task under one, may take a later lock that's free ahead of its line. Such threads get four passes between them, for brief sections or either kind of hold, until the first waiter is served or gives up. One that's refused waits for that, and then asks again.
- A waiting reader may be passed as often as a writer in its place would be.
- Readers take no turns, even with more threads than cores.
- A first waiter whose thread is busy in another task may hold up a free lock, and those behind it wait too.
- A task uses the providers of the thread that runs it, and not those of its region's opener.
- At least three waiters with no limit help at once, even on a machine with fewer cores.
- A region's tasks start in order, and a helper takes from the oldest region that it may help. A reader's waiter takes from the least nested, and then the oldest. With several readers, it tries them in the order that they got in, and stays with one until that has no task left to start.
- A waiter spins for about 20 microseconds before it first helps readers, so that the helper before it can split its task.
- A reader only helps other readers while it's waiting behind a writer.
- Once a region's deadline or cancel has come, only its owner starts its tasks. That goes for a region that's then opened in a cleanup too, though it has 5 s left. A shielded region inside it is still helped.
- A region that's opened in a cleanup isn't helped if its deadline comes after the end of a cleanup further out.
- A region that's inside more than 500 open ones is run by its owner alone, even under a lock of its own.
- With a core for each thread, the owner of a region that's inside eight or more spins for about half a millisecond before it sleeps.
- A region may be opened with no lock held. Outside a task, its owner then runs all of it.
- A deadline is passed on to within 2 ms, however deep the nest. So a shield that's due less than 2 ms after the deadline of the region around it may end with that.
- A region may be reported as cut short if a limit came while it was open, even though none of its tasks was.
