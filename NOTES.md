# Notes

## Open questions
- **What does a brief critical section look like?** SPEC.md doesn't say. Here it's a request that the guarded value answers, as a method of an ordinary Stet lock is, since that takes the underlying lock once. A closure would take it twice, so closures are kept for long jobs.
- **May a helper follow a task into another lock's region?** Say that a task of region R is blocked by an unrelated region S. That task's thread helps S. R's other helpers don't, since S isn't nested inside R.
- **Is it acceptable that a program has to add this package as `trusted`?** Stet asks that of a package that starts threads. This one starts them so that each has exactly one Worker. If callers made their own, a second Worker could take locks out of order, and a panic that's caught could leave a lock held forever.
- **Is it acceptable that a release no longer goes to whoever asks first?** That rule let a holder that came straight back keep its waiters out for many rebuilds, and the tuning ticket counts their stalls. So waiters now form a line. It costs up to a half more time when far more threads than cores make holds of some tens of microseconds.

## Rules that must always hold
1. Only one thread uses a lock's value at a time, and no change to it is lost.
2. A helper runs only tasks of the region that blocks it, or of regions nested inside.
3. A lock stays held until every task of its regions has finished, and each task runs exactly once.
4. Taking a lock against the declared order is refused before anyone waits, even in a task that a helper runs.
5. No thread waits forever for a lock or a region, and a helper goes back to what it was doing.
6. A brief critical section costs nearly the same as one under an ordinary lock.

## Other rules
- A cancel or a deadline doesn't end a wait for a lock or a region, as it doesn't for an ordinary lock.
- A thread that still hasn't got a lock after some 10 microseconds joins its line, which is served in order. A newcomer may take a free lock ahead of the line, but not ahead of those who helped with the last hold, or of a first waiter that has seen four holds end.
- A thread that holds a lock, or runs a task under one, always gets a later lock that's free.
- A waiter's thread has to get to run, or those behind it wait too. So don't block that thread in another task of its own.
- At least three waiters help at once, even on a machine with fewer cores.
- A region's tasks start in order, and a helper takes from the oldest region that it may help.
- A region may be opened with no lock held. Outside a task, its owner then runs all of it.
