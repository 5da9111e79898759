// The declared order of locks. Threads that all keep to it can't wait for each other in a circle.

// Where a lock comes in the order: by its type's rank, and then by its index.
pub data Position { rank: Int, index: Int }

// A thread asked for a lock that doesn't come after the last one that it, or its region, holds.
pub data OutOfOrder { held: Position, wanted: Position }

pub OutOfOrder is Shown {
  fn text(self) -> Text {
    (
      "can't take lock {@wanted.index} of rank {@wanted.rank} "
        + "while lock {@held.index} of rank {@held.rank} is held"
    )
  }
}

pub fn Position.is_before(self, other: Position) -> Bool {
  claim result == ((@rank, @index) < (other.rank, other.index))

  @rank < other.rank or (@rank == other.rank and @index < other.index)
}

// Fails unless a thread whose last lock is `last_held` may go on to take `wanted`.
pub fn check(last_held: Position?, wanted: Position) fails OutOfOrder {
  claim fails == (last_held is some(held) and not held.is_before(wanted))

  if last_held is some(held) and not held.is_before(wanted) { fail OutOfOrder { held, wanted } }
}

// No thread waits for itself, and no two wait for each other.
claim every a: Position { not a.is_before(a) }

claim every a: Position {
  every b: Position { not (a.is_before(b) and b.is_before(a)) }
}

// Checking only the last lock that's held covers the earlier ones, and rules out longer circles.
pub proof fn order_is_transitive(a: Position, b: Position, c: Position) {
  claim if a.is_before(b) and b.is_before(c) { a.is_before(c) }
}
