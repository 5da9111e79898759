// Runs random programs of locks and regions, and panics if the package breaks one of its rules.
// The model and the referee are written from SPEC.md, and use only the package's public calls.

import helperlock { Busy, Guarded, Lock, Locks, OutOfOrder, Regions, Task, Worker }
import random
import tasks

const lock_count = 4

// Each `brief` or `hold` that isn't refused adds 1 under its lock. A `share` is a shared hold.
// `within` gives one of those three a wait limit.
pub type Step =
  | pause
  | brief(Size)
  | hold(Size, List<Step>)
  | share(Size, List<Step>)
  | region(List<List<Step>>)
  | within(Duration, Step)

pub fn random_steps(edit rng: random.Rng, depth: Int, has_readers: Bool) -> List<Step> {
  List.filled_by(1 + rng.below(2), _ => {
    lock = rng.below(lock_count)
    match rng.below(if depth == 0 { 2 } else if has_readers { 9 } else { 6 }) {
      0 => Step.pause
      1 => Step.brief(lock)
      // allow(may-not-terminate): the depth falls, and a step at depth 0 has no inner ones.
      2 | 3 => Step.hold(lock, random_steps(edit rng, depth - 1, has_readers))
      4 | 5 => Step.region(
        List.filled_by(rng.below(4), _ => random_steps(edit rng, depth - 1, has_readers))
      )
      else => Step.share(lock, random_steps(edit rng, depth - 1, has_readers))
    }
  })
}

// Gives about half of the calls one of the limits.
pub fn with_limits(edit rng: random.Rng, steps: [Step], limits: [Duration]) -> List<Step> {
  steps.map(step => {
    call = match step {
      :pause | :within(_, _) => return step
      :region(pieces) => return :region(pieces.map(piece => with_limits(edit rng, piece, limits)))
      :brief(_) => step
      :hold(lock, inner) => Step.hold(lock, with_limits(edit rng, inner, limits))
      :share(lock, inner) => Step.share(lock, with_limits(edit rng, inner, limits))
    }

    if rng.below(2) == 0 { call } else { Step.within(limits[rng.below(limits.size)], call) }
  })
}

// Runs each program on a thread of its own, and compares the locks' totals with the model's.
pub fn check(programs: [List<Step>]) {
  var expected = List.filled(lock_count, 0)
  for steps in programs { run_model(steps, [], edit expected) }

  with Locks = helperlock.guard(List.filled(lock_count, Total {})),
      Regions = helperlock.regions<Piece>(),
      Referee = Watched { waits: List.filled(programs.size, []) } {
    _ = Worker<Piece>.on_threads(programs.size, worker => {
      run_steps(edit worker, programs[worker.number], Surroundings {})
      true
    })

    var totals = Worker<Piece>.on_threads(1, worker => {
      List.filled_by(lock_count, lock => worker.brief(Lock<Total>.at(lock), 0))
    })

    // Only what the calls that gave up would have added may be missing.
    for (step, held) in Referee.calls_given_up() { run_model([step], held, edit totals[0]) }
    insist(totals[0] == expected, "the totals differ from the model's")
  }
}

// The plain version: one thread, and no locks.
fn run_model(steps: [Step], held: [Size], edit totals: [Int]) {
  for step in steps {
    match step {
      :pause => {}
      :brief(lock) => if is_in_order(held, lock) { totals[lock] += 1 }
      :hold(lock, inner) => if is_in_order(held, lock) {
        totals[lock] += 1
        run_model(inner, held + [lock], edit totals)
      }
      :share(lock, inner) => if is_in_order(held, lock) {
        run_model(inner, held + [lock], edit totals)
      }
      :region(pieces) => for piece in pieces { run_model(piece, held, edit totals) }
      :within(_, call) => run_model([call], held, edit totals)
    }
  }
}

fn is_in_order(held: [Size], lock: Size) -> Bool { held.all(earlier => earlier < lock) }

data Total { count: Int = 0 }

Total is Guarded {
  rank = 0

  fn apply(edit self, amount: Int) -> Int {
    @count += amount
    @count
  }
}

// The locks and regions that some steps are written inside.
data Surroundings { locks: List<Size> = [], regions: List<Int> = [] }

data Piece { number: Int, steps: List<Step>, around: Surroundings }

Piece is Task {
  Output = Int

  fn run(take self, edit worker: Worker<Piece>) -> Int {
    Referee.begin_task(worker.number, @around)
    run_steps(edit worker, @steps, @around)
    Referee.end_task(@around)
    @number
  }
}

fn run_steps(edit worker: Worker<Piece>, steps: [Step], around: Surroundings) {
  for step in steps {
    match step {
      :pause => _ = tasks.sleep(20us)
      :brief(_) | :hold(_, _) | :share(_, _) => ask_for(edit worker, step, none, around)
      :within(limit, call) => ask_for(edit worker, call, limit, around)
      :region(pieces) => run_region(edit worker, pieces, around)
    }
  }
}

fn ask_for(edit worker: Worker<Piece>, call: Step, limit: Duration?, around: Surroundings) {
  (:brief(index) | :hold(index, _) | :share(index, _)) = call else panic("it isn't a call")
  start = Clock.monotonic()
  Referee.begin_wait(worker.number, if limit is none { :lock(index) } else { :limited })
  was_refused = {
    make_call(edit worker, call, limit, Surroundings { ..around, locks: around.locks + [index] })
    false
  } catch failure {
    if failure is Busy(busy) {
      insist(busy.wanted.index == index, "a failure named the wrong lock")
      insist(limit is some(time) and Clock.monotonic() - start >= time, "a call gave up early")
      Referee.note_given_up(call, around.locks)
    }

    failure is OutOfOrder(_)
  }

  Referee.end_wait(worker.number)
  insist(was_refused != is_in_order(around.locks, index), "the order wasn't applied")
}

fn make_call(edit worker: Worker<Piece>, call: Step, limit: Duration?, inside: Surroundings) {
  index = inside.locks[inside.locks.size - 1]
  lock = Lock<Total>.at(index)
  match (call, limit) {
    (:hold(_, inner), none) =>
      worker.hold(lock, (holder, total) => write(edit holder, index, edit total, inner, inside))
    (:hold(_, inner), some(time)) => worker.hold_within(
      lock,
      time,
      (holder, total) => write(edit holder, index, edit total, inner, inside),
    )
    (:share(_, inner), none) => worker.hold_shared(
      lock,
      (reader, total) => read(edit reader, index, total.count, inner, inside),
    )
    (:share(_, inner), some(time)) => worker.hold_shared_within(
      lock,
      time,
      (reader, total) => read(edit reader, index, total.count, inner, inside),
    )
    (_, none) => Referee.note_count(index, worker.brief(lock, 1))
    (_, some(time)) => Referee.note_count(index, worker.brief_within(lock, time, 1))
  }
}

fn write(
  edit holder: Worker<Piece>,
  lock: Size,
  edit total: Total,
  steps: [Step],
  inside: Surroundings,
) {
  insist(Referee.is_unused(lock), "a lock was taken while its region had a task running")
  total.count += 1
  Referee.note_count(lock, total.count)
  run_steps(edit holder, steps, inside)
  insist(Referee.is_unused(lock), "a lock is being released while its task runs")
}

fn read(edit reader: Worker<Piece>, lock: Size, count: Int, steps: [Step], inside: Surroundings) {
  insist(Referee.latest_count(lock) <= count, "a reader missed a change")
  run_steps(edit reader, steps, inside)
  insist(Referee.latest_count(lock) <= count, "a writer got in beside a reader")
}

fn run_region(edit worker: Worker<Piece>, pieces: [List<Step>], around: Surroundings) {
  id = Referee.new_region()
  inside = Surroundings { ..around, regions: around.regions + [id] }
  Referee.begin_wait(worker.number, :region(id))
  numbers = worker.region(List.filled_by(pieces.size, number => {
    Piece { number, steps: pieces[number], around: inside }
  }))

  Referee.end_wait(worker.number)
  insist(numbers == List.filled_by(pieces.size, number => number), "the outputs are out of order")
  insist(Referee.tasks_ended(id) == pieces.size, "a task didn't finish exactly once")
}

type Blocker = lock(Size) | limited | region(Int)

type Watched {
  // For each worker, the calls that it's inside, innermost last.
  waits: List<List<Blocker>>,
  running_under_lock: List<Int> = List.filled(lock_count, 0),
  ended_in_region: List<Int> = [],
  // The highest count that a writer of each lock has reported.
  counts: List<Int> = List.filled(lock_count, 0),
  // Each call that gave up, with the locks that it was made under.
  given_up: List<(Step, List<Size>)> = [],
}

locked port Referee = Watched {
  begin_wait,
  end_wait,
  begin_task,
  end_task,
  is_unused,
  note_count,
  latest_count,
  new_region,
  tasks_ended,
  note_given_up,
  calls_given_up,
}

fn Watched.begin_wait(edit self, worker: Int, blocker: Blocker) { @waits[worker].push(blocker) }

fn Watched.end_wait(edit self, worker: Int) { _ = @waits[worker].pop() }

fn Watched.begin_task(edit self, worker: Int, around: Surroundings) {
  belongs = match @waits[worker].last() else panic("a worker that isn't blocked ran a task") {
    :lock(lock) => around.locks.has(lock)
    :limited => panic("a call with a wait limit ran a task")
    :region(id) => around.regions.has(id)
  }

  insist(belongs, "a helper ran a task from outside what blocks it")
  for lock in around.locks { @running_under_lock[lock] += 1 }
}

fn Watched.end_task(edit self, around: Surroundings) {
  for lock in around.locks { @running_under_lock[lock] -= 1 }
  @ended_in_region[around.regions[around.regions.size - 1]] += 1
}

fn Watched.is_unused(self, lock: Size) -> Bool { @running_under_lock[lock] == 0 }

fn Watched.note_count(edit self, lock: Size, count: Int) {
  @counts[lock] = max(@counts[lock], count)
}

fn Watched.latest_count(self, lock: Size) -> Int { @counts[lock] }

fn Watched.new_region(edit self) -> Int {
  @ended_in_region.push(0)
  @ended_in_region.size - 1
}

fn Watched.tasks_ended(self, region: Int) -> Int { @ended_in_region[region] }

fn Watched.note_given_up(edit self, call: Step, held: [Size]) { @given_up.push((call, held)) }

fn Watched.calls_given_up(self) -> List<(Step, List<Size>)> { @given_up }

fn insist(holds: Bool, problem: Str) {
  if not holds { panic("{problem}") }
}
