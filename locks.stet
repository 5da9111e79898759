// The locks themselves. Each one owns the value that it guards.

part of helperlock

// A value that a helper lock can guard.
pub trait Guarded: Owned {
  type Request: Owned
  type Reply: Owned

  // The body of a brief critical section. Nobody can help with it, so keep it short.
  apply(edit self, request: Self.Request) -> Self.Reply uses nothing
}

// Names the lock on one of the values that were given to `guard`.
pub type Lock<T: Guarded> { pub readonly index: Size }

pub fn Lock.at(index: Size) -> Lock<T> uses nothing { Lock { index } }

// The locks on the values of type T. Provide it with `guard`, around the call of `run`.
pub port Locks<T: Guarded> {
  internal apply(index: Int, request: T.Request) -> T.Reply
}

// Puts each value under a lock of its own, so that `Lock<T>.at(i)` guards `values[i]`.
pub fn guard<T: Guarded>(take values: List<T>) -> List<LockCell<T>> uses nothing {
  require not values.is_empty()

  var cells = List<LockCell<T>>()
  for value in take values { cells.push(LockCell { index: cells.size, value }) }
  cells
}

pub locked type LockCell<T: Guarded> { index: Int, value: T }

pub LockCell<T> is Locks<T> {
  fn apply(edit self, index: Int, request: T.Request) -> T.Reply {
    // A port's key wraps around its list, which would give one lock several names.
    if index != @index { panic("no value was given to `guard` for this lock's index") }

    @value.apply(request)
  }
}
