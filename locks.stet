// The locks themselves. Each one is an ordinary Stet lock around the value that it guards. A brief
// section runs under that lock. A long job moves the value out, and leaves its Scope there instead.

part of helperlock

// A value that a helper lock can guard.
pub trait Guarded: Owned {
  // Locks have to be taken in order of rising rank, and within a rank, of rising index.
  const rank: Int
  type Request: Owned
  type Reply: Owned

  // The body of a brief critical section. Nobody can help with it, so keep it short.
  apply(edit self, request: Self.Request) -> Self.Reply uses nothing
}

// Names the lock on one of the values that were given to `guard`.
pub type Lock<T: Guarded> { pub readonly index: Size }

pub fn Lock.at(index: Size) -> Lock<T> uses nothing { Lock { index } }

pub fn Lock.position(self) -> Position uses nothing { Position { rank: T.rank, index: @index } }

// The locks on the values of type T. Provide it with `guard`, around the call of
// `Worker.on_threads`.
pub port Locks<T: Guarded> {
  internal apply(index: Int, request: T.Request) -> Attempt<T.Reply>
  internal take_out(index: Int, hold: Scope) -> Attempt<T>

  // Returns whether any thread asked for the lock while the value was out.
  internal put_back(index: Int, take value: T) -> Bool
  internal is_held_by(index: Int, hold: Scope) -> Bool
}

// What came of asking for a lock.
internal type Attempt<V: Owned> = got(V) | held_by(Scope)

// Puts each value under a lock of its own, so that `Lock<T>.at(i)` guards `values[i]`.
pub fn guard<T: Guarded>(take values: List<T>) -> List<LockCell<T>> uses nothing {
  require not values.is_empty()

  var cells = List<LockCell<T>>()
  for value in take values {
    cells.push(LockCell { index: cells.size, contents: :got(value) })
  }

  cells
}

// Keeps the cells of a list out of each other's cache lines.
data Padding { bytes: [u8; 64] = [0; 64] }

pub locked type LockCell<T: Guarded> {
  index: Int,
  // What the next thread to ask for the value will find.
  contents: Attempt<T>,
  has_waiters: Bool = false,
  padding: Padding = Padding {},
}

pub LockCell<T> is Locks<T> {
  fn apply(edit self, index: Int, request: T.Request) -> Attempt<T.Reply> {
    @check_index(index)
    match edit @contents {
      :got(value) => :got(value.apply(request))
      :held_by(holder) => {
        @has_waiters = true
        :held_by(holder)
      }
    }
  }

  fn take_out(edit self, index: Int, hold: Scope) -> Attempt<T> {
    @check_index(index)
    if @contents is :held_by(holder) {
      @has_waiters = true
      return :held_by(holder)
    }

    replace(edit @contents, :held_by(hold))
  }

  fn put_back(edit self, _index: Int, take value: T) -> Bool {
    @contents = :got(value)
    replace(edit @has_waiters, false)
  }

  fn is_held_by(self, _index: Int, hold: Scope) -> Bool {
    @contents is :held_by(holder) and holder == hold
  }
}

// A port's key wraps around its list, which would otherwise give one lock several names.
fn LockCell.check_index(self, index: Int) {
  if index != @index { panic("no value was given to `guard` for this lock's index") }
}
