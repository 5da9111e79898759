import cores
import sim

data Nothing {}

Nothing is Guarded {
  rank = 0

  fn apply(edit self, request: Bool) -> Bool { request }
}

// Has a rival hold the lock whenever the first waiter asks for it, and returns how many holds it
// got, up to 100. `is_seen` says whether a hold lasts until the waiter has asked what to do next.
fn holds_ahead_of_waiter(standing: fn() -> Standing, is_seen: fn() -> Bool) -> Int {
  var cell = LockCell<Nothing> { index: 0, contents: :free(Nothing {}) }
  waiter = Asker { worker: 0, standing: :first_in_line, has_own_core: true }
  bell = cell.join_line(0, Bell.new(), :writer, usual_helpers: 3, has_core_each: true)
  for holds in 0..100 {
    expect cell.role_of(0, bell) == :ask
    rival = Asker { worker: 1, standing: standing(), has_own_core: true }
    :got(value) = take cell.take_out(0, rival, Hold.new(1)) else {
      expect cell.apply(0, waiter, true) == :got(true)
      return holds
    }

    if holds % 2 == 0 {
      expect cell.apply(0, waiter, true) is :held
    } else {
      expect cell.take_out(0, waiter, Hold.new(0)) is :held
    }

    if is_seen() { _ = cell.role_of(0, bell) }
    _ = cell.put_back(0, value)
  }

  100
}

test "the first waiter isn't kept out by holds that end before it can sleep" {
  expect holds_ahead_of_waiter(() => :newcomer, () => false) == 4
}

test "the first waiter loses to at most eight holds, whoever takes them" (_seed: u8) {
  standings: List<Standing> = [:newcomer, :holder]
  expect holds_ahead_of_waiter(() => sim.one_of(standings), () => Sim.below(16) == 0) <= 8
}

test "each worker has its own board, and a core of its own unless there are too few" {
  cores.at_most(2)
  threads = each(1, 2, 3)
  workers = Worker<Numbered>.on_threads(threads, worker => (worker.context, worker.asker()))
  for number, (context, asker) in workers {
    expect context == Context { board: number }
    expect asker == Asker { worker: u8(number), standing: :newcomer, has_own_core: threads <= 2 }
  }
}

test "a lock's turns go on after a busy one, and stop after an idle one" {
  was_busy = each(true, false)
  var cell = LockCell<Nothing> { index: 0, contents: :free(Nothing {}) }
  for use in 0..40 {
    _ = cell.apply(0, Asker { worker: u8(use % 2), standing: :newcomer, has_own_core: false }, true)
  }

  bell = cell.join_line(0, Bell.new(), :writer, usual_helpers: 3, has_core_each: false)
  expect cell.role_of(0, bell) == :watch
  cell.note_turn(0, was_busy)
  expect cell.role_of(0, bell) == if was_busy { :watch } else { :ask }
}
