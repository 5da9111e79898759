// The locks themselves. Each one is an ordinary Stet lock around the value that it guards. A brief
// section runs under that lock. A long job moves the value out, and leaves its Hold there instead.

part of helperlock

// A value that a helper lock can guard.
pub trait Guarded: Owned {
  // Locks have to be taken in order of rising rank, and within a rank, of rising index.
  const rank: Int
  type Request: Owned
  type Reply: Owned

  // The body of a brief critical section. Nobody can help with it, so keep it short.
  apply(edit self, request: Self.Request) -> Self.Reply uses nothing
}

// Names the lock on one of the values that were given to `guard`.
pub type Lock<T: Guarded> { pub readonly index: Size }

pub fn Lock.at(index: Size) -> Lock<T> uses nothing { Lock { index } }

pub fn Lock.position(self) -> Position uses nothing { Position { rank: T.rank, index: @index } }

// The locks on the values of type T. Provide it with `guard`, around the call of
// `Worker.on_threads`.
pub port Locks<T: Guarded> {
  internal apply(index: Int, asker: Asker, request: T.Request) -> Attempt<T.Reply>
  internal take_out(index: Int, asker: Asker, hold: Hold) -> Attempt<T>

  // A Bell that one of these returns has to be rung, which is too slow to do under the lock.
  internal put_back(index: Int, take value: T) -> Bell?
  internal join_line(index: Int, waiter: Bell, usual_helpers: Size)
  internal role_of(index: Int, waiter: Bell) -> Role
  internal recruit(index: Int, finder: Bell) -> Bell?
  internal note_long_hold(index: Int, hold: Hold)
  internal note_pace(index: Int, hold: Hold, pace: Int)
  internal leave_line(index: Int) -> Bell?
}

internal data Asker { may_skip_line: Bool }

// What came of asking for a lock. A lock that's free turns a thread away if others come first.
internal type Attempt<V: Owned> = got(V) | held | turned_away

// What a thread in a lock's line should do next.
internal type Role = sleep | ask | help(Hold) | stand_by(Hold)

// Puts each value under a lock of its own, so that `Lock<T>.at(i)` guards `values[i]`.
pub fn guard<T: Guarded>(take values: List<T>) -> List<LockCell<T>> uses nothing {
  require not values.is_empty()

  var cells = List<LockCell<T>>()
  for value in take values {
    cells.push(LockCell { index: cells.size, contents: :free(value) })
  }

  cells
}

type Contents<T: Owned> = free(T) | held_by(Hold)

// Keeps the cells of a list out of each other's cache lines.
data Padding { bytes: [u8; 64] = [0; 64] }

pub locked type LockCell<T: Guarded> {
  index: Int,
  contents: Contents<T>,
  line: Line = Line.new(),
  padding: Padding = Padding {},
}

pub LockCell<T> is Locks<T> {
  fn apply(edit self, index: Int, asker: Asker, request: T.Request) -> Attempt<T.Reply> {
    @check_index(index)
    :free(value) = edit @contents else return :held
    if not asker.may_skip_line and not @line.is_open_to_newcomers() { return :turned_away }
    :got(value.apply(request))
  }

  fn take_out(edit self, index: Int, asker: Asker, hold: Hold) -> Attempt<T> {
    @check_index(index)
    if @contents is :held_by(_) { return :held }
    if not asker.may_skip_line and not @line.is_open_to_newcomers() { return :turned_away }
    :free(value) = take replace(edit @contents, :held_by(hold)) else panic("the lock was free")
    :got(value)
  }

  fn put_back(edit self, _index: Int, take value: T) -> Bell? {
    @contents = :free(value)
    @line.end_hold()
  }

  fn join_line(edit self, _index: Int, waiter: Bell, usual_helpers: Size) {
    @line.join(waiter, usual_helpers)
  }

  fn role_of(edit self, _index: Int, waiter: Bell) -> Role {
    :held_by(holder) = @contents else return if @line.is_first(waiter) { :ask } else { :sleep }
    match @line.duty_of(waiter) {
      :sleep => :sleep
      :help => :help(holder)
      :stand_by => :stand_by(holder)
    }
  }

  fn recruit(edit self, _index: Int, finder: Bell) -> Bell? { @line.recruit(finder) }

  fn note_long_hold(edit self, _index: Int, hold: Hold) {
    if @contents is :held_by(holder) and holder == hold { @line.note_long_hold() }
  }

  fn note_pace(edit self, _index: Int, hold: Hold, pace: Int) {
    if @contents is :held_by(holder) and holder == hold { @line.note_pace(pace) }
  }

  fn leave_line(edit self, _index: Int) -> Bell? { @line.advance() }
}

// A port's key wraps around its list, which would otherwise give one lock several names.
fn LockCell.check_index(self, index: Int) {
  if index != @index { panic("no value was given to `guard` for this lock's index") }
}
