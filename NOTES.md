# Notes

## Open questions
- **What does a brief critical section look like?** SPEC.md doesn't say. Here it's a request that the guarded value answers, as a method of an ordinary Stet lock is, since that takes the underlying lock once. A closure would take it twice, so closures are kept for long jobs.
- **May a helper follow a task into another lock's region?** Say that a task of region R is blocked by an unrelated region S. That task's thread helps S. R's other helpers don't, since S isn't nested inside R.
- **Is it acceptable that a program has to add this package as `trusted`?** Stet asks that of a package that starts threads. This one starts them so that each has exactly one Worker. If callers made their own, a second Worker could take locks out of order, and a panic that's caught could leave a lock held forever.

## Rules that must always hold
1. Only one thread uses a lock's value at a time, and no change to it is lost.
2. A helper runs only tasks of the region that blocks it, or of regions nested inside.
3. A lock stays held until every task of its regions has finished, and each task runs exactly once.
4. Taking a lock against the declared order is refused before anyone waits, even in a task that a helper runs.
5. No thread waits forever for a lock or a region, and a helper goes back to what it was doing.
6. A brief critical section costs nearly the same as one under an ordinary lock.

## Other rules
- A cancel or a deadline doesn't end a wait for a lock or a region, as it doesn't for an ordinary lock.
- Waiters aren't served in order. When a lock is released, whoever asks first gets it.
- A region's tasks start in order, and a helper takes from the oldest region that it may help.
- A region may be opened with no lock held. Outside a task, its owner then runs all of it.
