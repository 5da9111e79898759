// What a thread does when it can't have a lock at once.

part of helperlock

// Most holds are over sooner than a thread could go to sleep, so a few more tries come first.
const quick_tries = 4
const nanoseconds_between_tries = 200

// Everyone who waits through a hold of this length is served before any newcomer.
const long_hold = 1ms

// So many waiters help at once even on a small machine, in case the tasks wait for something.
const min_helpers = 3

// Returns what `ask` gets from the lock, once it gets anything.
fn Worker.wait_for<J: Task, T: Guarded, V: Owned>(
  edit self,
  lock: Lock<T>,
  ask: fn(Asker) -> Attempt<V>,
) -> V {
  for _ in 0..quick_tries {
    @pause(nanoseconds_between_tries)
    match take ask(@asker()) {
      :got(value) => return value
      :held => {}
      :turned_away => break
    }
  }

  bell = Bell.new()
  Locks<T>.join_line(lock.index, bell, max(@cores - 1, min_helpers))
  loop {
    match Locks<T>.role_of(lock.index, bell) {
      :sleep => _ = bell.wait_until(forever, () => Locks<T>.role_of(lock.index, bell) != :sleep)
      :help(holder) => @help_holder(lock, bell, holder)
      :stand_by(holder) => @stand_by(lock, bell, holder)
      :ask => if take ask(Asker { may_skip_line: true }) is :got(value) {
        ring(Locks<T>.leave_line(lock.index))
        return value
      }
    }
  }
}

// A thread that others may be waiting for isn't kept from a lock that's free.
fn Worker.asker(self) -> Asker { Asker { may_skip_line: @context.last_held is not none } }

// Waits until the hold has tasks and runs those, or until this waiter's role changes.
fn Worker.help_holder<J: Task, T: Guarded>(edit self, lock: Lock<T>, bell: Bell, holder: Hold) {
  role: Role = :help(holder)
  if not @wait_for_task(lock, bell, role, holder, long_hold) {
    Locks<T>.note_long_hold(lock.index, holder)
    _ = @wait_for_task(lock, bell, role, holder, forever)
  }

  step = Regions<J>.next_step(holder.board, :hold(holder))
  if step is :run(_) { ring(Locks<T>.recruit(lock.index, bell)) }
  _ = @work_through(holder.board, :hold(holder), step)
}

// Waits until the hold has tasks, and then times them for a millisecond, unless its role changes.
fn Worker.stand_by<J: Task, T: Guarded>(self, lock: Lock<T>, bell: Bell, holder: Hold) {
  role: Role = :stand_by(holder)
  _ = @wait_for_task(lock, bell, role, holder, forever)
  before = Regions<J>.tasks_started(holder.board)
  if not bell.wait_until(1ms, () => Locks<T>.role_of(lock.index, bell) != role) {
    Locks<T>.note_pace(lock.index, holder, Regions<J>.tasks_started(holder.board) - before)
  }
}

// Returns false if `limit` passed with no task to run, and no change of role.
fn Worker.wait_for_task<J: Task, T: Guarded>(
  self,
  lock: Lock<T>,
  bell: Bell,
  role: Role,
  holder: Hold,
  limit: Duration,
) -> Bool {
  has_news = bell.wait_until(limit, () => {
    Locks<T>.role_of(lock.index, bell) != role
      or Regions<J>.has_news_or_listen(holder.board, :hold(holder), bell)
  })

  Regions<J>.stop_listening(holder.board, bell)
  has_news
}

// Keeps the processor busy for about that long, and touches no shared memory.
fn Worker.pause(edit self, nanoseconds: Size) {
  for _ in 0..nanoseconds * 2 / 3 { @noise = (@noise ^ (@noise >> 29)) *% 0x9e37_79b9_7f4a_7c15 }
}

fn ring(bell: Bell?) {
  if bell is some(sleeper) { sleeper.ring() }
}
