// A lock's value in the form that readers share, and who is reading it. The value stays in this
// form until a writer needs it, so a reader that follows another has nothing to allocate.

import ./scope { Hold }

// Turns the value back into one that can be changed. That needs a type that could be copied, which
// only a reader knows it to be, so the first reader leaves this function for the next writer.
pub type Unfreezer<T: Owned> { call: fn(take Frozen<T>) -> T }

pub fn Unfreezer.new<T: Owned + Copy>() -> Unfreezer<T> { Unfreezer { call: unfreeze } }

// This only copies the value if the program has kept what it was lent.
fn unfreeze<T: Owned + Copy>(take frozen: Frozen<T>) -> T { frozen.into_owned() }

pub type Sharing<T: Owned> {
  pub readonly value: Frozen<T>,
  pub readonly unfreezer: Unfreezer<T>,
  // The holds of the readers who are in, oldest first.
  pub readonly readers: List<Hold> = [],
  // The hold that found the lock free, or was last let in. To waiters, it stands for all the
  // readers, even if that one has left.
  pub readonly leader: Hold? = none,
}
  claim (@leader is none) == @readers.is_empty()

pub fn Sharing.new(take value: T, take unfreezer: Unfreezer<T>) -> Sharing<T> {
  Sharing { value: Frozen.of(value), unfreezer }
}

pub spec fn Sharing.has_value_of(self, other: Sharing<T>) -> Bool {
  identical(@value, other.value) and identical(@unfreezer, other.unfreezer)
}

pub fn Sharing.enter(edit self, hold: Hold) -> Frozen<T> {
  if @leader is none { @leader = hold }
  @readers.push(hold)
  @value
}

// Adds a reader that has been waiting. The new leader tells other waiters to look at the readers
// again.
pub fn Sharing.let_in(edit self, hold: Hold) {
  @leader = hold
  @readers.push(hold)
}

pub fn Sharing.leave(edit self, hold: Hold) {
  _ = @readers.remove(@readers.find(hold) else panic("only a reader that's in can leave"))
  if @readers.is_empty() { @leader = none }
}

pub fn Sharing.into_value(take self) -> T { @unfreezer.call(take @value) }
