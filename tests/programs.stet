// Runs random programs of locks and regions, and panics if the package breaks one of its rules.
// The model and the referee are written from SPEC.md, and use only the package's public calls.

import helperlock { Guarded, Lock, Locks, Regions, Task, Worker }
import random
import tasks

const lock_count = 4

// Each `brief` or `hold` that isn't refused adds 1 under its lock. A `share` is a shared hold.
pub type Step =
  | pause
  | brief(Size)
  | hold(Size, List<Step>)
  | share(Size, List<Step>)
  | region(List<List<Step>>)

pub fn random_steps(edit rng: random.Rng, depth: Int, has_readers: Bool) -> List<Step> {
  List.filled_by(1 + rng.below(2), _ => {
    lock = rng.below(lock_count)
    match rng.below(if depth == 0 { 2 } else if has_readers { 9 } else { 6 }) {
      0 => Step.pause
      1 => Step.brief(lock)
      // allow(may-not-terminate): the depth falls, and a step at depth 0 has no inner ones.
      2 | 3 => Step.hold(lock, random_steps(edit rng, depth - 1, has_readers))
      4 | 5 => Step.region(
        List.filled_by(rng.below(4), _ => random_steps(edit rng, depth - 1, has_readers))
      )
      else => Step.share(lock, random_steps(edit rng, depth - 1, has_readers))
    }
  })
}

// Runs each program on a thread of its own, and compares the locks' totals with the model's.
pub fn check(programs: [List<Step>]) {
  var expected = List.filled(lock_count, 0)
  for steps in programs { run_model(steps, [], edit expected) }

  with Locks = helperlock.guard(List.filled(lock_count, Total {})),
      Regions = helperlock.regions<Piece>(),
      Referee = Watched { waits: List.filled(programs.size, []) } {
    _ = Worker<Piece>.on_threads(programs.size, worker => {
      run_steps(edit worker, programs[worker.number], Surroundings {})
      true
    })

    totals = Worker<Piece>.on_threads(1, worker => {
      List.filled_by(lock_count, lock => worker.brief(Lock<Total>.at(lock), 0))
    })

    insist(totals[0] == expected, "the totals differ from the model's")
  }
}

// The plain version: one thread, and no locks.
fn run_model(steps: [Step], held: [Size], edit totals: [Int]) {
  for step in steps {
    match step {
      :pause => {}
      :brief(lock) => if is_in_order(held, lock) { totals[lock] += 1 }
      :hold(lock, inner) => if is_in_order(held, lock) {
        totals[lock] += 1
        run_model(inner, held + [lock], edit totals)
      }
      :share(lock, inner) => if is_in_order(held, lock) {
        run_model(inner, held + [lock], edit totals)
      }
      :region(pieces) => for piece in pieces { run_model(piece, held, edit totals) }
    }
  }
}

fn is_in_order(held: [Size], lock: Size) -> Bool { held.all(earlier => earlier < lock) }

data Total { count: Int = 0 }

Total is Guarded {
  rank = 0

  fn apply(edit self, amount: Int) -> Int {
    @count += amount
    @count
  }
}

// The locks and regions that some steps are written inside.
data Surroundings { locks: List<Size> = [], regions: List<Int> = [] }

data Piece { number: Int, steps: List<Step>, around: Surroundings }

Piece is Task {
  Output = Int

  fn run(take self, edit worker: Worker<Piece>) -> Int {
    Referee.begin_task(worker.number, @around)
    run_steps(edit worker, @steps, @around)
    Referee.end_task(@around)
    @number
  }
}

fn run_steps(edit worker: Worker<Piece>, steps: [Step], around: Surroundings) {
  for step in steps {
    match step {
      :pause => _ = tasks.sleep(20us)
      :brief(lock) => ask_for(
        edit worker,
        lock,
        around,
        asker => Referee.note_count(lock, asker.brief(Lock<Total>.at(lock), 1)),
      )
      :hold(lock, inner) => ask_for(edit worker, lock, around, asker => {
        asker.hold(Lock<Total>.at(lock), (holder, total) => {
          insist(Referee.is_unused(lock), "a lock was taken while its region had a task running")
          total.count += 1
          Referee.note_count(lock, total.count)
          var inside = copy around
          inside.locks.push(lock)
          run_steps(edit holder, inner, inside)
          insist(Referee.is_unused(lock), "a lock is being released while its task runs")
        })
      })
      :share(lock, inner) => ask_for(edit worker, lock, around, asker => {
        asker.hold_shared(Lock<Total>.at(lock), (reader, total) => {
          insist(Referee.latest_count(lock) <= total.count, "a reader missed a change")
          var inside = copy around
          inside.locks.push(lock)
          run_steps(edit reader, inner, inside)
          insist(Referee.latest_count(lock) <= total.count, "a writer got in beside a reader")
        })
      })
      :region(pieces) => run_region(edit worker, pieces, around)
    }
  }
}

fn ask_for(
  edit worker: Worker<Piece>,
  lock: Size,
  around: Surroundings,
  ask: fn(edit Worker<Piece>) fails helperlock.OutOfOrder,
) {
  Referee.begin_wait(worker.number, :lock(lock))
  was_granted = {
    ask(edit worker)
    true
  } catch _ {
    false
  }

  Referee.end_wait(worker.number)
  insist(was_granted == is_in_order(around.locks, lock), "the order wasn't applied")
}

fn run_region(edit worker: Worker<Piece>, pieces: [List<Step>], around: Surroundings) {
  id = Referee.new_region()
  inside = Surroundings { ..around, regions: around.regions + [id] }
  Referee.begin_wait(worker.number, :region(id))
  numbers = worker.region(List.filled_by(pieces.size, number => {
    Piece { number, steps: pieces[number], around: inside }
  }))

  Referee.end_wait(worker.number)
  insist(numbers == List.filled_by(pieces.size, number => number), "the outputs are out of order")
  insist(Referee.tasks_ended(id) == pieces.size, "a task didn't finish exactly once")
}

type Blocker = lock(Size) | region(Int)

type Watched {
  // For each worker, the calls that it's inside, innermost last.
  waits: List<List<Blocker>>,
  running_under_lock: List<Int> = List.filled(lock_count, 0),
  ended_in_region: List<Int> = [],
  // The highest count that a writer of each lock has reported.
  counts: List<Int> = List.filled(lock_count, 0),
}

locked port Referee = Watched {
  begin_wait,
  end_wait,
  begin_task,
  end_task,
  is_unused,
  note_count,
  latest_count,
  new_region,
  tasks_ended,
}

fn Watched.begin_wait(edit self, worker: Int, blocker: Blocker) { @waits[worker].push(blocker) }

fn Watched.end_wait(edit self, worker: Int) { _ = @waits[worker].pop() }

fn Watched.begin_task(edit self, worker: Int, around: Surroundings) {
  belongs = match @waits[worker].last() else panic("a worker that isn't blocked ran a task") {
    :lock(lock) => around.locks.has(lock)
    :region(id) => around.regions.has(id)
  }

  insist(belongs, "a helper ran a task from outside what blocks it")
  for lock in around.locks { @running_under_lock[lock] += 1 }
}

fn Watched.end_task(edit self, around: Surroundings) {
  for lock in around.locks { @running_under_lock[lock] -= 1 }
  @ended_in_region[around.regions[around.regions.size - 1]] += 1
}

fn Watched.is_unused(self, lock: Size) -> Bool { @running_under_lock[lock] == 0 }

fn Watched.note_count(edit self, lock: Size, count: Int) {
  @counts[lock] = max(@counts[lock], count)
}

fn Watched.latest_count(self, lock: Size) -> Int { @counts[lock] }

fn Watched.new_region(edit self) -> Int {
  @ended_in_region.push(0)
  @ended_in_region.size - 1
}

fn Watched.tasks_ended(self, region: Int) -> Int { @ended_in_region[region] }

fn insist(holds: Bool, problem: Str) {
  if not holds { panic("{problem}") }
}
