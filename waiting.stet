// What a thread does when it can't have a lock at once.

part of helperlock

// Most holds are over sooner than a thread could go to sleep, so a few more tries come first.
const nanoseconds_before_tries = [200, 200, 400, 400, 800, 800, 1600, 1600, 1600, 1600]

// Once a waiter has sat through this much of a hold, its whole line is served before any newcomer.
// Tasks are timed for this long too, and `Line.note_pace` takes it to be a millisecond.
const long_hold = 1ms

// A waiter waits this long before it first helps readers. That gives the helper that called it the
// time to split its own task, whose parts may be larger than any that were on offer.
const nanoseconds_for_a_split = 20_000

// So many waiters help at once even on a small machine, in case the tasks wait for something.
const min_helpers = 3

// A turn lasts for this many looks by the first in line. That's a tenth of a millisecond, or a
// few times more if the lock is so seldom free that each look has to wait for it.
const looks_per_turn = 7
const nanoseconds_between_looks = 12_000

// A lock that's used less often than this has the time to move between cores.
const busy_asks_per_look = 60
const most_slack = 2 * busy_asks_per_look

// Returns what `ask` gets from the lock. The first try is inline, since most calls need no other.
inline fn Worker.acquire<J: Task, T: Guarded, P: Patience, V: Owned>(
  edit self,
  lock: Lock<T>,
  access: Access,
  patience: P,
  ask: fn(Asker) -> Attempt<V>,
) -> V fails P.Timeout {
  // With an `else` in place of this return, a value that's a large array is moved once more.
  if take ask(@asker()) is :got(value) { return value }
  @wait_for(lock, access, patience, ask)
}

fn Worker.wait_for<J: Task, T: Guarded, P: Patience, V: Owned>(
  edit self,
  lock: Lock<T>,
  access: Access,
  patience: P,
  ask: fn(Asker) -> Attempt<V>,
) -> V fails P.Timeout {
  match take @wait_outside_line(lock, patience, ask) {
    :got(value) => value
    :timed_out(timeout) => @last_try(ask) else fail timeout
    :must_join_line => @wait_in_line(lock, access, patience, ask)
  }
}

type ShortWait<V: Owned, F> = got(V) | timed_out(F) | must_join_line

// A holder that's turned away lets the line move up, for as long as it could take to empty. If
// holders joined it instead it might never empty, and every few sections would cost a wake.
fn Worker.wait_outside_line<J: Task, T: Guarded, P: Patience, V: Owned>(
  edit self,
  lock: Lock<T>,
  patience: P,
  ask: fn(Asker) -> Attempt<V>,
) -> ShortWait<V, P.Timeout> {
  for _ in 0..@threads {
    patience.check() catch timeout { return :timed_out(timeout) }
    match take @try_briefly(ask) {
      :got(value) => return :got(value)
      :turned_away if @asker().standing is :holder => give_way(lock, patience)
      :held | :turned_away => return :must_join_line
    }
  }

  patience.check() catch timeout { return :timed_out(timeout) }
  :must_join_line
}

// This ignores turns, since the thread whose turn it is may no longer want the lock.
fn Worker.last_try<J: Task, V: Owned>(self, ask: fn(Asker) -> Attempt<V>) -> V? {
  :got(value) = take ask(Asker { ..@asker(), has_own_core: true }) else return none
  value
}

// Joins the lock's line, and leaves it again once it's served or gives up.
fn Worker.wait_in_line<J: Task, T: Guarded, P: Patience, V: Owned>(
  edit self,
  lock: Lock<T>,
  access: Access,
  patience: P,
  ask: fn(Asker) -> Attempt<V>,
) -> V fails P.Timeout {
  waiter = Locks<T>.join_line(
    lock.index,
    Bell.new(),
    access,
    max(@cores - 1, min_helpers),
    @asker().has_own_core,
    patience.has_limit(),
  )

  (role, value) = @follow_roles(lock, waiter, patience, ask) catch timeout {
    ring_all(Locks<T>.give_up(lock.index, waiter))
    fail timeout
  }

  if role is not :collect { ring(Locks<T>.leave_line(lock.index, u8(@number))) }
  value
}

// Does as the lock says until `ask` gets something, and returns that with the waiter's last role.
fn Worker.follow_roles<J: Task, T: Guarded, P: Patience, V: Owned>(
  edit self,
  lock: Lock<T>,
  waiter: Waiter,
  patience: P,
  ask: fn(Asker) -> Attempt<V>,
) -> (Role, V) fails P.Timeout {
  asker = @asker()
  var may_cut_in = asker.standing is :holder or asker.has_own_core, has_helped = false
  loop {
    timeout = patience.timeout()
    has_time = timeout is none
    role = Locks<T>.role_of(lock.index, waiter)
    match role {
      :sleep | :wait_without_helping(_) if take timeout is some(failure) => fail failure
      :sleep => _ = wait_for_new_role(lock, waiter, role, patience, forever)
      :wait_without_helping(holder) => wait_without_helping(lock, waiter, holder, patience)
      :help(holder) => {
        if holder.is_shared and not has_helped { @pause(nanoseconds_for_a_split) }
        has_helped = true

        // allow(may-not-terminate): a task that's run here can only ask for later locks.
        @help_holder(lock, waiter, holder)
      }
      :time_tasks(holder) => @time_tasks(lock, waiter, holder)
      :watch if not may_cut_in and has_time => {
        @watch_turn(lock)
        may_cut_in = true
      }
      :watch | :ask | :collect => if take ask(Asker { ..asker, standing: :first_in_line })
          is :got(value) {
        return (role, value)
      }
    }
  }
}

// Keeps asking for some microseconds, if the lock is held.
fn Worker.try_briefly<J: Task, V: Owned>(edit self, ask: fn(Asker) -> Attempt<V>) -> Attempt<V> {
  for nanoseconds in nanoseconds_before_tries {
    @pause(nanoseconds)
    attempt = ask(@asker())
    if attempt is not :held { return attempt }
  }

  :held
}

// Waits until the first in line has left it, if the lock is being kept for it.
fn give_way<T: Guarded>(lock: Lock<T>, patience: any Patience) {
  bell = Locks<T>.reopening_bell(lock.index) else return
  _ = patience.wait_until(bell, forever, () => Locks<T>.reopening_bell(lock.index) != bell)
}

fn Worker.asker(self) -> Asker {
  claim result.worker == @number and result.has_own_core == (@threads <= @cores)
  claim result.standing is not :first_in_line
  claim (result.standing is :holder) == (@context.last_held is not none)

  standing: Standing = if @context.last_held is none { :newcomer } else { :holder }
  Asker { worker: u8(@number), standing, has_own_core: @threads <= @cores }
}

// Waits for another thread's turn to end, which is early if that doesn't keep the lock busy, or
// takes a hold that this one may have to sleep through.
fn Worker.watch_turn<J: Task, T: Guarded>(edit self, lock: Lock<T>) {
  var latest = Locks<T>.activity(lock.index).asks, slack = most_slack
  for _ in 0..looks_per_turn {
    @pause(nanoseconds_between_looks)
    Activity { asks, is_held } = Locks<T>.activity(lock.index)
    if asks == latest and is_held { return }
    slack = min(slack + asks - latest - busy_asks_per_look, most_slack)
    latest = asks
    if slack <= 0 { break }
  }

  Locks<T>.note_turn(lock.index, was_busy: slack > 0)
}

// Calls the next waiter that may help, and then sleeps until this one's role changes or its limit
// passes.
fn wait_without_helping<T: Guarded>(
  lock: Lock<T>,
  waiter: Waiter,
  holder: Hold,
  patience: any Patience,
) {
  role: Role = :wait_without_helping(holder)
  ring(Locks<T>.next_to_help(lock.index))
  if report_if_long(lock, holder, most => wait_for_new_role(lock, waiter, role, patience, most)) {
    _ = wait_for_new_role(lock, waiter, role, patience, forever)
  }
}

// Waits until the writer or one of the readers has tasks and runs those, or until this waiter's
// role changes. It does if a reader joins while a writer is first in line, so `holds` misses none.
fn Worker.help_holder<J: Task, T: Guarded>(edit self, lock: Lock<T>, waiter: Waiter, holder: Hold) {
  holds = Locks<T>.holds_of(lock.index, holder)
  @wait_for_task(lock, waiter, :help(holder), holder, holds)

  // Asking the lock after each task is slow, so only a reader that could be let in does.
  may_be_let_in = waiter.access is :reader(_)
    and holder.is_shared
    and Locks<T>.may_be_let_in(lock.index, waiter.bell)
  if may_be_let_in and is_let_in(lock, waiter) { return }
  (hold, first) = take start_a_task<J>(holds) else return
  ring(Locks<T>.recruit(lock.index, waiter.bell))
  var step: Step<J, J.Output> = :run(first)
  while take step is :run(assignment) {
    step = (copy @relays).under_its_limits(hold.board, assignment, next => {
      done = @carry_out(hold.board, next)
      stops = may_be_let_in and is_let_in(lock, waiter)
      report<J>(hold.board, if stops { none } else { Blocker.hold(hold) }, done)
    })
  }
}

fn is_let_in<T: Guarded>(lock: Lock<T>, reader: Waiter) -> Bool {
  Locks<T>.role_of(lock.index, reader) is :collect
}

// Takes a task from the first of the holds that has one waiting.
fn start_a_task<J: Task>(holds: [Hold]) -> (Hold, Assignment<J>)? {
  for hold in holds {
    if take Regions<J>.next_step(hold.board, :hold(hold)) is :run(assignment) {
      return (hold, assignment)
    }
  }

  none
}

// Waits until the hold has tasks, and then times them for a millisecond, unless its role changes.
fn Worker.time_tasks<J: Task, T: Guarded>(self, lock: Lock<T>, waiter: Waiter, holder: Hold) {
  // Having sat through that millisecond, the line goes before any newcomer.
  claim before Locks<T>.note_pace { Locks<T>.note_long_hold(lock.index, holder) called }

  role: Role = :time_tasks(holder)
  holds = Locks<T>.holds_of(lock.index, holder)
  @wait_for_task(lock, waiter, role, holder, holds)
  before = tasks_started<J>(holds)
  is_long =
    report_if_long(lock, holder, most => wait_for_new_role(lock, waiter, role, NoLimit {}, most))

  // A slow pace says nothing if the tasks have run out.
  if is_long and @wait_for_task_within(lock, waiter, role, holds, 0s) {
    Locks<T>.note_pace(lock.index, holder, tasks_started<J>(holds) - before)
  }
}

// Readers that are tasks of one job have the same board, which is only counted once.
fn tasks_started<J: Task>(holds: [Hold]) -> Int {
  Set.of(holds.map(hold => hold.board)).keys().sum(board => Regions<J>.tasks_started(board))
}

// Every wait for a hold begins with this. It gives `wait` the time that makes a hold long, and if
// that runs out, tells the lock and returns true.
inline fn report_if_long<T: Guarded>(
  lock: Lock<T>,
  holder: Hold,
  wait: fn(Duration) -> Bool,
) -> Bool {
  if wait(long_hold) { return false }
  Locks<T>.note_long_hold(lock.index, holder)
  true
}

// Returns false if `most` passed with no change of role, and before the call's own limit.
fn wait_for_new_role<T: Guarded>(
  lock: Lock<T>,
  waiter: Waiter,
  role: Role,
  patience: any Patience,
  most: Duration,
) -> Bool {
  patience.wait_until(waiter.bell, most, () => Locks<T>.role_of(lock.index, waiter) != role)
}

// Waits for a task to run or a change of role, however long that takes.
fn Worker.wait_for_task<J: Task, T: Guarded>(
  self,
  lock: Lock<T>,
  waiter: Waiter,
  role: Role,
  holder: Hold,
  holds: [Hold],
) {
  if report_if_long(lock, holder, most => @wait_for_task_within(lock, waiter, role, holds, most)) {
    _ = @wait_for_task_within(lock, waiter, role, holds, forever)
  }
}

// Returns false if `most` passed with no task to run, and no change of role.
fn Worker.wait_for_task_within<J: Task, T: Guarded>(
  self,
  lock: Lock<T>,
  waiter: Waiter,
  role: Role,
  holds: [Hold],
  most: Duration,
) -> Bool {
  claim every hold in holds { Regions<J>.stop_listening(hold.board, waiter.bell) called }

  bell = waiter.bell
  has_news = bell.wait_until(most, () => {
    Locks<T>.role_of(lock.index, waiter) != role
      or holds.any(hold => Regions<J>.has_news_or_listen(hold.board, :hold(hold), bell))
  })

  for hold in holds { Regions<J>.stop_listening(hold.board, bell) }
  has_news
}

// Keeps the processor busy for about that long, and touches no shared memory.
fn Worker.pause(edit self, nanoseconds: Size) {
  for _ in 0..nanoseconds * 2 / 3 { @noise = (@noise ^ (@noise >> 29)) *% 0x9e37_79b9_7f4a_7c15 }
}

fn ring(bell: Bell?) {
  if bell is some(sleeper) { sleeper.ring() }
}

fn ring_all(bells: [Bell]) {
  claim every bell in bells { Bell.ring(bell) called }

  for bell in bells { bell.ring() }
}
