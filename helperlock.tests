import cores
import sim
import ./test/helpers/stubs { Nothing }

// Has a rival hold the lock whenever the first waiter asks for it, and returns how many holds it
// got, up to 100. `is_seen` says whether a hold lasts until the waiter has asked what to do next.
fn holds_ahead_of_waiter(standing: fn() -> Standing, is_seen: fn() -> Bool) -> Int {
  var cell = LockCell<Nothing> { index: 0, contents: :free(Nothing {}) }
  first = Asker { worker: 0, standing: :first_in_line, has_own_core: true }
  waiter = cell.line_up(:writer)
  for holds in 0..100 {
    expect cell.role_of(0, waiter) == :ask
    rival = Asker { worker: 1, standing: standing(), has_own_core: true }
    :got(taken) = take cell.take_out(0, rival, Hold.new(1)) else {
      expect cell.apply(0, first, true) == :got(true)
      return holds
    }

    if holds % 2 == 0 {
      expect cell.apply(0, first, true) is :held
    } else {
      expect cell.take_out(0, first, Hold.new(0)) is :held
    }

    if is_seen() { _ = cell.role_of(0, waiter) }
    _ = cell.put_back(0, taken.into_value())
  }

  100
}

test "the first waiter isn't kept out by holds that end before it can sleep" {
  expect holds_ahead_of_waiter(() => :newcomer, () => false) == 4
}

test "the first waiter loses to at most eight holds, whoever takes them" (_seed: u8) {
  standings: List<Standing> = [:newcomer, :holder]
  expect holds_ahead_of_waiter(() => sim.one_of(standings), () => Sim.below(16) == 0) <= 8
}

test "each worker has its own board, and a core of its own unless there are too few" {
  cores.at_most(2)
  threads = each(1, 2, 3)
  workers = Worker<Numbered>.on_threads(threads, worker => (worker.context, worker.asker()))
  for number, (context, asker) in workers {
    expect context == Context { board: number }
    expect asker == Asker { worker: u8(number), standing: :newcomer, has_own_core: threads <= 2 }
  }
}

test "a lock's turns go on after a busy one, and stop after an idle one" {
  was_busy = each(true, false)
  var cell = LockCell<Nothing> { index: 0, contents: :free(Nothing {}) }
  for use in 0..40 {
    _ = cell.apply(0, Asker { worker: u8(use % 2), standing: :newcomer, has_own_core: false }, true)
  }

  waiter = cell.line_up(:writer, has_core_each: false)
  expect cell.role_of(0, waiter) == :watch
  cell.note_turn(0, was_busy)
  expect cell.role_of(0, waiter) == if was_busy { :watch } else { :ask }
}

fn asker_of(standing: Standing) -> Asker { Asker { worker: 0, standing, has_own_core: true } }

fn LockCell.let_read<T: Guarded + Copy>(edit self, standing: Standing, hold: Hold) -> Bool {
  @share(0, asker_of(standing), hold, Unfreezer.new()) is :got(_)
}

fn reader_on(board: Int) -> Access { :reader(Hold.new(board)) }

fn LockCell.line_up(
  edit self,
  access: Access,
  has_core_each: Bool = true,
  has_limit: Bool = false,
) -> Waiter {
  @join_line(0, Bell.new(), access, 3, has_core_each, has_limit)
}

test "each reader that leaves is one of the holds that the first waiter may miss" {
  count = each(1..7)
  var cell = LockCell<Nothing> { index: 0, contents: :free(Nothing {}) }
  holds = List.filled_by(count, board => Hold.new(board))
  for hold in holds { expect cell.let_read(:newcomer, hold) }
  waiter = cell.line_up(:writer)
  expect cell.role_of(0, waiter) is :help(_)

  for at, hold in holds {
    expect not cell.let_read(each(Standing.newcomer, Standing.holder), Hold.new(9))
    expect cell.stop_sharing(0, hold) == if at == count - 1 { waiter.bell } else { none }
  }

  expect cell.let_read(:newcomer, Hold.new(9)) == (count < 4)
}

test "readers in line join a reader that got in ahead of them, and don't help it" {
  var cell = LockCell<Nothing> { index: 0, contents: :free(Nothing {}) }
  accesses = [reader_on(0), reader_on(1), Access.writer, reader_on(3)]
  waiters = accesses.map(access => cell.line_up(access))
  passer = Hold.new(9)
  expect cell.let_read(:holder, passer)

  for at in 0..2 {
    expect waiters[at..].map(waiter => cell.role_of(0, waiter))
      == [Role.ask] + List.filled(3 - at, Role.sleep)
    expect cell.let_read(:first_in_line, Hold.new(at))
      and cell.leave_line(0, 0) == waiters[at + 1].bell
  }

  expect cell.role_of(0, waiters[2]) == :help(passer)
}

test "a reader doesn't wait for a writer's turn to end" {
  var cell = LockCell<Nothing> { index: 0, contents: :free(Nothing {}) }
  for use in 0..40 {
    _ = cell.apply(0, Asker { worker: u8(use % 2), standing: :newcomer, has_own_core: false }, true)
  }

  expect cell.turns.whose is not none
  for _ in 0..10 {
    hold = Hold.new(2)
    reader = Asker { worker: 2, standing: :newcomer, has_own_core: false }
    expect cell.share(0, reader, hold, Unfreezer.new()) is :got(_)
    _ = cell.stop_sharing(0, hold)
  }

  waiter = cell.line_up(reader_on(2), has_core_each: false)
  expect cell.role_of(0, waiter) == :ask
}

test "readers are let in when the writer ahead gives up, and the next writer helps them too" {
  var cell = LockCell<Nothing> { index: 0, contents: :free(Nothing {}) }
  holds = List.filled_by(3, board => Hold.new(board))
  expect cell.let_read(:newcomer, holds[0])
  accesses: List<Access> = [:writer, :reader(holds[1]), :reader(holds[2]), :writer, reader_on(3)]
  waiters = accesses.map(access => cell.line_up(access))
  expect cell.role_of(0, waiters[0]) == :help(holds[0])

  woken = cell.give_up(0, waiters[0])
  expect waiters[1..4].all(waiter => woken.has(waiter.bell))
  expect waiters[1..].map(waiter => cell.role_of(0, waiter))
    == [Role.collect, Role.collect, Role.help(holds[2]), Role.sleep]
  expect cell.holds_of(0, holds[2]) == holds

  // One collects the value, and the other gives up after all. The last to leave frees the lock.
  expect cell.stop_sharing(0, holds[0]) is none
  expect cell.let_read(:first_in_line, holds[1]) and cell.stop_sharing(0, holds[1]) is none
  expect cell.give_up(0, waiters[2]) == [waiters[3].bell]
  expect cell.role_of(0, waiters[3]) == :ask
}

test "a reader isn't let in to a lock that's free, or that a writer has" {
  var cell = LockCell<Nothing> { index: 0, contents: :free(Nothing {}) }
  (earlier, is_held) = (Hold.new(0), each(false, true))
  expect cell.let_read(:newcomer, earlier) and cell.stop_sharing(0, earlier) is none
  if is_held { _ = cell.take_out(0, asker_of(:newcomer), earlier) }
  (writer, reader) = (cell.line_up(:writer), cell.line_up(reader_on(1)))
  expect cell.give_up(0, writer).has(reader.bell)
  expect cell.role_of(0, reader) == if is_held { :help(earlier) } else { :ask }
}

test "holders that have given way are woken when the first waiter gives up, or the second" {
  (count, place) = each((1, 0), (3, 0), (3, 1))
  var cell = LockCell<Nothing> { index: 0, contents: :free(Nothing {}) }
  waiters = List.filled_by(count, _ => cell.line_up(:writer))
  while cell.apply(0, asker_of(:holder), true) is :got(_) {}
  reopening = try cell.reopening_bell(0)
  expect cell.give_up(0, waiters[place]).has(reopening) and cell.reopening_bell(0) != reopening
}

test "a reader only has to watch for being let in if the first waiter has a limit" {
  has_limit = each(false, true)
  var cell = LockCell<Nothing> { index: 0, contents: :free(Nothing {}) }
  expect cell.let_read(:newcomer, Hold.new(0))
  (writer, reader) = (cell.line_up(:writer, has_limit: has_limit), cell.line_up(reader_on(1)))
  expect cell.may_be_let_in(0, reader.bell) == has_limit
  _ = cell.give_up(0, writer)
  expect cell.may_be_let_in(0, reader.bell)
}
