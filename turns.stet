// Whose turn it is at a lock that's in constant use. Moving a lock and its value to another core
// costs more than a brief section does, so such a lock goes faster if each thread has it for a
// while, and the others sleep in its line.
//
// Only threads that outnumber the cores take turns, since some of those have to wait anyway. For
// threads with a core each, a few turns and wakes would add up to a stall.

// A lock tries turns once it has changed hands this often.
const handovers_before_turns = 32

// It also waits for a number of uses. That adapts, so a lock that doesn't gain from turns seldom
// tries them.
const least_patience = 32
const most_patience = 1 << 16

// One idle turn proves little, since its thread may have ended or lost its core.
const idle_turns_before_stop = 3

// How many uses in a row other threads may have during a turn.
const most_intrusions = 4

pub type Turns {
  idle_turns: u8 = 0,
  patience: u32 = least_patience,
  asks_at_next_try: Int = 0,
  // The worker whose turn it is. With none, the lock is open to all.
  pub readonly whose: u8? = none,
  last_user: u8 = 0,
  intrusions: u8 = 0,
  handovers: u32 = 0,
  // How often the lock has been asked for while it was free.
  pub readonly asks: Int = 0,
}

pub fn Turns.new() -> Turns { Turns {} }

// Says whether a worker may have the lock now. Others can slip in a few times after each use by the
// one whose turn it is, so a thread that seldom asks doesn't have to wait for a turn.
pub fn Turns.admit(edit self, worker: u8, may_skip_line: Bool) -> Bool {
  // Only another thread's turn turns a thread away, and never one that others may be waiting for.
  claim result or (not may_skip_line and old @whose is some(owner) and owner != worker)

  @asks += 1
  if @whose is some(owner) {
    if worker == owner {
      @intrusions = 0
    } else if not may_skip_line {
      if @intrusions >= most_intrusions { return false }
      @intrusions += 1
    }
  } else if worker != @last_user {
    @handovers += 1
    if @handovers >= handovers_before_turns and @asks >= @asks_at_next_try { @whose = worker }
  }

  @last_user = worker
  true
}

// The first in the line has been served, so if threads are taking turns, this is its turn.
pub fn Turns.pass_to(edit self, worker: u8) {
  if @whose is not none { @whose = worker }
}

// One thread kept the lock busy for a whole turn.
pub fn Turns.note_busy_turn(edit self) {
  @idle_turns = 0
  @patience = max(@patience / 2, least_patience)
}

// A turn left the lock idle, so threads may do better to use it side by side.
pub fn Turns.note_idle_turn(edit self, are_others_waiting: Bool) {
  @idle_turns += 1
  if are_others_waiting and @idle_turns < idle_turns_before_stop { return }
  @whose = none
  @idle_turns = 0
  @handovers = 0
  @patience = min(4 * @patience, most_patience)
  @asks_at_next_try = @asks + @patience
}
