# helperlock
Locks whose waiters help. SPEC.md describes the package, which is being built.
