// The locks themselves. Each one is an ordinary Stet lock around the value that it guards. A brief
// section runs under that lock. A long job moves the value out, and leaves its Hold there instead.
// Readers leave their Holds beside the value, and each takes a reference to it.

part of helperlock

// A value that a helper lock can guard.
pub trait Guarded: Owned {
  // Locks have to be taken in order of rising rank, and within a rank, of rising index.
  const rank: Int
  type Request: Owned
  type Reply: Owned

  // The body of a brief critical section. Nobody can help with it, so keep it short.
  apply(edit self, request: Self.Request) -> Self.Reply uses nothing
}

// Names the lock on one of the values that were given to `guard`.
pub type Lock<T: Guarded> { pub readonly index: Size }

pub fn Lock.at(index: Size) -> Lock<T> uses nothing { Lock { index } }

pub fn Lock.position(self) -> Position uses nothing { Position { rank: T.rank, index: @index } }

// The locks on the values of type T. Provide it with `guard`, around the call of
// `Worker.on_threads`.
pub port Locks<T: Guarded> {
  internal apply(index: Int, asker: Asker, request: T.Request) -> Attempt<T.Reply>
  internal take_out(index: Int, asker: Asker, hold: Hold) -> Attempt<Contents<T>>

  internal share(
    index: Int,
    asker: Asker,
    hold: Hold,
    take unfreezer: Unfreezer<T>,
  ) -> Attempt<Frozen<T>>

  // A Bell that one of these returns has to be rung, which is too slow to do under the lock.
  internal put_back(index: Int, take value: T) -> Bell?
  internal stop_sharing(index: Int, hold: Hold) -> Bell?

  internal join_line(
    index: Int,
    spare: Bell,
    access: Access,
    usual_helpers: Size,
    has_core_each: Bool,
    has_limit: Bool,
  ) -> Waiter
    claim result.access == access and result.has_limit == has_limit

  internal role_of(index: Int, waiter: Waiter) -> Role
    claim if waiter.has_limit { result is not :help(_) | :time_tasks(_) }

  internal reopening_bell(index: Int) -> Bell?
  internal holds_of(index: Int, holder: Hold) -> List<Hold>
  internal may_be_let_in(index: Int, reader: Bell) -> Bool
  internal recruit(index: Int, finder: Bell) -> Bell?
  internal next_to_help(index: Int) -> Bell?
  internal note_long_hold(index: Int, hold: Hold)
  internal note_pace(index: Int, hold: Hold, pace: Int)
  internal activity(index: Int) -> Activity
  internal note_turn(index: Int, was_busy: Bool)
  internal leave_line(index: Int, worker: u8) -> Bell?
  internal give_up(index: Int, waiter: Waiter) -> List<Bell>
}

internal data Asker { worker: u8, standing: Standing, has_own_core: Bool }

// A holder has an earlier lock, or is running a task under one, so others may be waiting for it.
internal type Standing = newcomer | holder | first_in_line

internal data Activity { asks: Int, is_held: Bool }

// What came of asking for a lock. A lock that's free turns a thread away if others come first.
internal type Attempt<V: Owned> = got(V) | held | turned_away

// What a thread in a lock's line should do next.
internal type Role =
  | sleep
  // It's first, and could have the lock. If it's to watch, another thread's turn may end first.
  | ask
  | watch
  // These are its Duty toward the hold that blocks the line.
  | help(Hold)
  | time_tasks(Hold)
  | wait_without_helping(Hold)
  // It's a reader that has been let in, so it's no longer in the line, and only needs the value.
  | collect

// Puts each value under a lock of its own, so that `Lock<T>.at(i)` guards `values[i]`.
pub fn guard<T: Guarded>(take values: List<T>) -> List<LockCell<T>> uses nothing {
  require not values.is_empty()

  claim result.size == (old values).size
  claim every i, cell in result {
    cell.index == i
      and identical(cell.contents, :free((old values)[i]))
      and cell.line.waiters.size == 0
  }

  var cells = List<LockCell<T>>()
  for value in take values {
    cells.push(LockCell { index: cells.size, contents: :free(value) })
  }

  cells
}

// A lock that's `shared` is free too, if it has no readers. It's only `changing_form` in the middle
// of a call, while the value is moved.
internal type Contents<T: Owned> = free(T) | held_by(Hold) | shared(Sharing<T>) | changing_form

// The hold that has the lock, or that stands for its readers. A lock that's free has none.
fn Contents.holder(self) -> Hold? {
  match self {
    :free(_) | :changing_form => none
    :held_by(hold) => hold
    :shared(shared) => shared.leader
  }
}

fn Contents.is_free(self) -> Bool {
  self is :free(_) or (self is :shared(shared) and shared.readers.is_empty())
}

spec fn Contents.has_value(self, value: T) -> Bool {
  match self {
    :free(inside) => identical(inside, value)
    :shared(shared) => identical(shared.value.value, value)
    :held_by(_) | :changing_form => false
  }
}

spec fn Contents.readers(self) -> [Hold] {
  if self is :shared(shared) { shared.readers } else { [] }
}

// Whether a writer or any reader has the lock.
spec fn Contents.is_in_use(self) -> Bool { self is :held_by(_) or @readers().size > 0 }

// Returns the value in the form that a writer needs, which is a copy if a reader has kept it.
fn Contents.into_value(take self) -> T {
  match take self {
    :free(value) => value
    :shared(shared) => shared.into_value()
    :held_by(_) | :changing_form => panic("the lock was free")
  }
}

// Puts the value in the form that a brief section needs.
fn Contents.unshare(edit self) {
  self = :free(replace(edit self, :changing_form).into_value())
}

// Puts the value in the form that readers need.
fn Contents.make_shared(edit self, take unfreezer: Unfreezer<T>) {
  :free(value) = take replace(edit self, :changing_form) else panic("it was free")
  self = :shared(Sharing.new(value, unfreezer))
}

// What every section touches is kept together, after the line, which keeps it out of the cache line
// of the cell before.
pub locked type LockCell<T: Guarded> {
  line: Line = Line.new(),
  index: Int,
  turns: Turns = Turns.new(),
  contents: Contents<T>,
}
  claim @contents is not :changing_form
  // Nothing else touches the value, or ends a hold.
  claim every method except [
    apply,
    take_out,
    share,
    put_back,
    stop_sharing,
    let_reader_out,
    give_up,
    let_readers_in,
  ] { identical(@contents, old @contents) }
  // A wait for this lock has no limit, so only a brief section may copy the value under it.
  claim every method except [apply] { Sharing.into_value never called }
  // Nothing else lets a holder go ahead of the line, or starts the count of those again.
  claim every method except [
    apply,
    take_out,
    share,
    admits,
    line_admits,
    leave_line,
    give_up,
    let_readers_in,
  ] { @line.passes == old @line.passes }

pub LockCell<T> is Locks<T> {
  fn apply(edit self, index: Int, asker: Asker, request: T.Request) -> Attempt<T.Reply> {
    claim (result is :held) == (old @contents).is_in_use()
    claim if result is not :held { is_fair(asker, result is :got(_), old @line, @line) }
    claim if result is :got(_) {
      @contents is :free(_)
    } else {
      identical(@contents, old @contents)
    }

    @check_index(index)
    if not @contents.is_free() { return @refuse_during_hold(asker) }
    if not @admits(asker) { return :turned_away }
    if @contents is :shared(_) { @contents.unshare() }
    :free(value) = edit @contents else panic("the lock is free")
    :got(value.apply(request))
  }

  fn take_out(edit self, index: Int, asker: Asker, hold: Hold) -> Attempt<Contents<T>> {
    claim (result is :held) == (old @contents).is_in_use()
    claim if result is not :held { is_fair(asker, result is :got(_), old @line, @line) }

    // Whoever gets the latest value leaves their Hold in its place, so nobody else can get it.
    claim if result is :got(taken) {
      identical(taken, old @contents) and identical(@contents, :held_by(hold))
    } else {
      identical(@contents, old @contents)
    }

    @check_index(index)
    if not @contents.is_free() { return @refuse_during_hold(asker) }
    if not @admits(asker) { return :turned_away }
    :got(replace(edit @contents, :held_by(hold)))
  }

  fn share(
    edit self,
    index: Int,
    asker: Asker,
    hold: Hold,
    take unfreezer: Unfreezer<T>,
  ) -> Attempt<Frozen<T>> {
    spec readers = (old @contents).readers()
    spec was_let_in = asker.standing is :first_in_line and readers.has(hold)

    // A writer keeps every reader out, and one that's in line keeps out those who aren't ahead of
    // it.
    claim if old @contents is :held_by(_) {
      result is :held
    } else if readers.size > 0 {
      (result is :got(_)) == (asker.standing is :first_in_line or not (old @line).has_writer())
        and result is not :turned_away
        and identical(@line, old @line)
    } else {
      result is not :held
        and is_fair(Asker { ..asker, has_own_core: true }, result is :got(_), old @line, @line)
    }

    // It's lent the latest value, and its Hold stays on record beside that.
    claim if result is :got(lent) {
      (old @contents).has_value(lent.value)
        and @contents.has_value(lent.value)
        and @contents.readers() == if was_let_in { readers } else { readers + [hold] }
    } else {
      identical(@contents, old @contents)
    }

    @check_index(index)
    if @contents is :held_by(_) { return @refuse_during_hold(asker) }
    if @contents.is_free() {
      // Turns are for writers, since a reader mustn't wait for the jobs of another.
      if not @line_admits(asker) { return :turned_away }
    } else if asker.standing is not :first_in_line and @line.has_writer() {
      return :held
    }

    if @contents is :free(_) { @contents.make_shared(unfreezer) }
    :shared(shared) = edit @contents else panic("no writer has the lock")
    if asker.standing is :first_in_line and shared.readers.has(hold) { return :got(shared.value) }
    :got(shared.enter(hold))
  }

  fn put_back(edit self, _index: Int, take value: T) -> Bell? {
    claim identical(@contents, :free(old value))
    claim if (old @line).awaits_hold() { result is not none and result == @line.first() }

    if @contents is not :held_by(_) { panic("only a lock that's held is released") }
    @contents = :free(value)
    @line.end_hold()
  }

  fn stop_sharing(edit self, _index: Int, hold: Hold) -> Bell? {
    // Just that reader leaves, and the last one frees the lock.
    spec readers = (old @contents).readers()
    claim readers.find(hold) is some(at)
      and @contents.readers() == readers[..at] + readers[at + 1..]
    claim @contents is :shared(shared) and (old @contents).has_value(shared.value.value)
    claim if (old @line).awaits_hold() and readers.size == 1 {
      result is not none and result == @line.first()
    }

    claim @line.holds_missed == old @line.holds_missed + Int((old @line).awaits_hold())

    @let_reader_out(hold)
  }

  fn join_line(
    edit self,
    _index: Int,
    spare: Bell,
    access: Access,
    usual_helpers: Size,
    has_core_each: Bool,
    has_limit: Bool,
  ) -> Waiter {
    claim @line.has_core_each == has_core_each
    claim @line.waiters == old @line.waiters + [result]

    @line.join(spare, access, usual_helpers, has_core_each, has_limit)
  }

  fn reopening_bell(self, _index: Int) -> Bell? {
    // Nobody gives way during a hold, which they could be helping with.
    claim if @contents.is_in_use() { result is none }

    if @contents.is_free() { @line.reopening_bell() } else { none }
  }

  fn role_of(edit self, _index: Int, waiter: Waiter) -> Role {
    spec is_reader_first =
      old @line.waiters.size > 0 and (old @line.waiters)[0].access is :reader(_)
    spec is_blocked =
      old @contents is :held_by(_) or ((old @contents).is_in_use() and not is_reader_first)

    // Only the first waiter may ask ahead of the line, and it never sleeps while it could get in.
    claim (result is :ask | :watch) == (not is_blocked and @line.first() == waiter.bell)
    claim if is_reader_first { result is not :watch }
    claim (result is :collect) == ((old @line).place_of(waiter.bell) is none)

    // If it waits for a hold, the end of that hold will wake it.
    claim if is_blocked and @line.first() == waiter.bell {
      result is not :sleep and @line.awaits_hold()
    }

    // A waiter only helps the hold that blocks it, so it only helps readers from behind a writer.
    claim if result is :help(holder) | :time_tasks(holder) | :wait_without_helping(holder) {
      is_blocked and @contents.holder() == holder
    }

    if @line.place_of(waiter.bell) is none { return :collect }
    holder = @first_waiters_blocker() else {
      if not @line.is_first(waiter.bell) { return :sleep }
      if @line.is_reader_first() { return :ask }
      return if @turns.whose is not none and @line.is_open_to_newcomers() { :watch } else { :ask }
    }

    match @line.duty_of(waiter) {
      :sleep => :sleep
      :help => :help(holder)
      :time_tasks => :time_tasks(holder)
      :wait_without_helping => :wait_without_helping(holder)
    }
  }

  // The holds that `holder` stands for, or none if the lock has been free since.
  fn holds_of(self, _index: Int, holder: Hold) -> List<Hold> {
    claim every hold in result {
      identical(@contents, :held_by(hold)) or @contents.readers().has(hold)
    }

    claim if @contents.holder() == holder {
      result == if @contents is :held_by(_) { [holder] } else { @contents.readers() }
    }

    if @contents.holder() != holder { return [] }
    if @contents is :shared(shared) { shared.readers } else { [holder] }
  }

  // Whether a reader that's behind a writer has been let in, or could be while others are still in.
  fn may_be_let_in(self, _index: Int, reader: Bell) -> Bool {
    @line.place_of(reader) is none or @line.waiters[0].has_limit
  }

  fn recruit(edit self, _index: Int, finder: Bell) -> Bell? { @line.recruit(finder) }

  fn next_to_help(self, _index: Int) -> Bell? { @line.next_to_help() }

  fn note_long_hold(edit self, _index: Int, hold: Hold) {
    claim @contents.holder() == hold or identical(@line, old @line)

    if @contents.holder() == hold { @line.note_long_hold() }
  }

  fn note_pace(edit self, _index: Int, hold: Hold, pace: Int) {
    if @contents.holder() == hold { @line.note_pace(pace) }
  }

  fn activity(self, _index: Int) -> Activity {
    Activity { asks: @turns.asks, is_held: not @contents.is_free() }
  }

  fn note_turn(edit self, _index: Int, was_busy: Bool) {
    if was_busy { @turns.note_busy_turn() } else { @turns.note_idle_turn(@line.waiters.size > 1) }
  }

  fn leave_line(edit self, _index: Int, worker: u8) -> Bell? {
    claim @line.waiters.size == old @line.waiters.size - 1
      and (@line.waiters.size == 0 or result == @line.first())
    claim @turns.whose is none or @turns.whose == worker

    @turns.pass_to(worker)
    @line.advance()
  }

  fn give_up(edit self, _index: Int, waiter: Waiter) -> List<Bell> {
    spec waiters = old @line.waiters
    spec readers = (old @contents).readers()

    // The value is left alone, and so is a lock that no reader has.
    claim if readers.size == 0 {
      identical(@contents, old @contents)
    } else {
      @contents is :shared(shared)
        and old @contents is :shared(before)
        and shared.has_value_of(before)
    }

    claim match (old @line).place_of(waiter.bell) {
      // The readers that were next go in, if others are in, and whoever is then first is woken.
      some(0) => were_let_in(waiters[1..], @line.waiters, readers, @contents.readers(), result)
        and (readers.size == 0 or not @line.is_reader_first())
        and (@line.first() is not some(next) or result.has(next))
      // The others keep their order, and the first keeps all that it's due.
      some(place) => @line.waiters == waiters[..place] + waiters[place + 1..]
        and identical(@contents, old @contents)
        and @line.passes == old @line.passes
        and @line.holds_missed == old @line.holds_missed
      // A reader that had been let in goes out again.
      none => @line.waiters == waiters
        and @line.passes == old @line.passes
        and waiter.access is :reader(hold)
        and readers.find(hold) is some(at)
        and @contents.readers() == readers[..at] + readers[at + 1..]
    }

    claim if (old @line).reopening_bell() is some(reopening) and (old @line).is_first(waiter.bell) {
      result.has(reopening)
    }

    place = @line.place_of(waiter.bell) else {
      :reader(hold) = waiter.access else panic("only a reader is let in")
      return if @let_reader_out(hold) is some(next) { [next] } else { [] }
    }

    var bells = @line.relying_on(place)
    @line.remove(place)
    if place == 0 { bells.append(@let_readers_in()) }
    bells
  }
}

fn LockCell.let_reader_out(edit self, hold: Hold) -> Bell? {
  :shared(shared) = edit @contents else panic("only a reader that's in can leave")
  shared.leave(hold)
  if shared.readers.is_empty() { return @line.end_hold() }
  @line.count_missed_hold()
  none
}

// Has the readers at the front of the line join any who are in, and returns whom to wake. They
// can't be left to ask in turn, since one may be busy with a long task, and would hold up the rest.
fn LockCell.let_readers_in(edit self) -> List<Bell> {
  spec waiters = old @line.waiters
  spec readers = (old @contents).readers()
  claim if readers.size == 0 {
    identical(@contents, old @contents) and identical(@line, old @line)
  } else {
    @contents is :shared(shared)
      and old @contents is :shared(before)
      and shared.has_value_of(before)
      and were_let_in(waiters, @line.waiters, readers, shared.readers, result)
      and not @line.is_reader_first()
      and (@line.first() is not some(next) or result.has(next))
  }

  var bells = List<Bell>()
  if @contents.is_free() { return bells }
  :shared(shared) = edit @contents else return bells
  while @line.waiters.first() is some(Waiter { bell, access, .. }) {
    invariant were_let_in(waiters, @line.waiters, readers, shared.readers, bells)

    bells.push(bell)
    :reader(hold) = access else break
    shared.let_in(hold)
    @line.remove(0)
  }

  bells
}

// Whether the first few waiters have left the line, are now the last readers, and are being woken.
spec fn were_let_in(
  waited: [Waiter],
  waiting: [Waiter],
  were_in: [Hold],
  are_in: [Hold],
  woken: [Bell],
) -> Bool {
  count = are_in.size - were_in.size
  0 <= count <= waited.size
    and waiting == waited[count..]
    and are_in[..were_in.size] == were_in
    and every i in 0..count {
      waited[i].access == :reader(are_in[were_in.size + i]) and woken.has(waited[i].bell)
    }
}

// Readers only block a writer. While a reader is first, the rest of the line sleeps until it's in.
fn LockCell.first_waiters_blocker(self) -> Hold? {
  if @contents is :shared(_) and @line.is_reader_first() { none } else { @contents.holder() }
}

// A hold that the first waiter loses to counts as missed, even if it ends before that can sleep.
fn LockCell.refuse_during_hold<T: Guarded, V: Owned>(edit self, asker: Asker) -> Attempt<V> {
  if asker.standing is :first_in_line { @line.note_hold_seen() }
  :held
}

// Says whether the lock, which is free, goes to a writer.
fn LockCell.admits(edit self, asker: Asker) -> Bool {
  claim is_fair(asker, result, old @line, @line)

  may_skip_line = asker.standing is not :newcomer
  @line_admits(asker) and (asker.has_own_core or @turns.admit(asker.worker, may_skip_line))
}

fn LockCell.line_admits(edit self, asker: Asker) -> Bool {
  match asker.standing {
    :newcomer => @line.is_open_to_newcomers()
    :holder => @line.admit_holder()
    :first_in_line => true
  }
}

// Whether it was right to give a free lock to the asker, or to refuse it, with the line so changed.
spec fn is_fair(asker: Asker, is_granted: Bool, before: Line, after: Line) -> Bool {
  match asker.standing {
    :first_in_line => is_granted and identical(after, before)
    // A holder goes ahead of the first waiter four times, and no more.
    :holder => is_granted == (before.passes < 4)
      and after.passes == before.passes + Int(is_granted and before.waiters.size > 0)
      and (is_granted or after.owed > 0)
    // With a core for each thread, a free lock is only refused for the sake of a waiter that's due.
    :newcomer => identical(after, before)
      and if before.owed > 0 { not is_granted } else { is_granted or not asker.has_own_core }
  }
}

// A port's key wraps around its list, which would otherwise give one lock several names.
fn LockCell.check_index(self, index: Int) {
  if index != @index { panic("no value was given to `guard` for this lock's index") }
}
