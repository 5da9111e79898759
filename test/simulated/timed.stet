// Runs programs of sleeps, locks and regions under deadlines, cancels and shields, and reports how
// each sleep went. Both the simulated tests and a script on real threads use it.

import helperlock { Lock, Locks, OutOfOrder, Regions, Task, Worker }
import tasks
import /test/helpers/stubs { Nothing }

pub type Limit = open | deadline(Duration) | cancel(Duration) | shield(Duration)

pub fn Limit.around<E>(self, work: fn() fails E) fails E {
  match self {
    :open => work()
    :deadline(time) => tasks.limit_waits(time, work)
    :cancel(time) => tasks.cancel_when(work, () => { _ = tasks.sleep(time) })
    :shield(time) => tasks.uncanceled(time, work)
  }
}

pub const lock_count = 3

// A sleep has a name for the report. A pause isn't reported, and no limit ends it. A spin is
// reported as a sleep, but watches the clock and never waits, so it's only for real threads. So is
// `compute`, which is a pause that never waits.
pub type Step =
  | sleep(Text, Duration)
  | spin(Text, Duration)
  | pause(Duration)
  | compute(Duration)
  | under(Limit, List<Step>)
  | cleanup(List<Step>)
  | if_canceled(Step)
  | brief(Size)
  | hold(Size, List<Step>)
  | share(Size, List<Step>)
  | region(List<List<Step>>)
  | fail_job

// When the limits that some steps are written inside will end their waits. This is the model, which
// knows nothing of threads or locks.
pub data Written {
  deadline: Duration? = none,
  cancel: Duration? = none,
  cleanup: Cleanup? = none,
  // When each deadline and cancel since the last shield comes.
  all_limits: List<Duration> = [],
}

pub const cleanup_time = 5s

// The cleanups that some steps are inside, with no shield between.
pub data Cleanup {
  end: Duration,
  // There's a region inside one of them that was opened before its deadline or its cancel.
  has_early_region: Bool = false,
  // There's a further cleanup inside such a region, which README.md lets end late on a helper.
  may_be_late: Bool = false,
}

fn Written.inside_cleanup(self) -> Written {
  outer = @cleanup else Cleanup { end: forever }
  end = min(outer.end, min(@deadline else forever, @cancel else forever) + cleanup_time)
  Written {
    deadline: end,
    all_limits: @all_limits,
    cleanup: Cleanup { ..outer, end, may_be_late: outer.has_early_region },
  }
}

fn Written.inside_region(self, now: Duration) -> Written {
  cleanup = @cleanup else return self
  has_early_region = cleanup.has_early_region or now + cleanup_time <= cleanup.end < forever
  Written { ..self, cleanup: Cleanup { ..cleanup, has_early_region } }
}

fn Written.inside(self, limit: Limit, now: Duration) -> Written {
  match limit {
    :open => self
    :deadline(time) => Written {
      ..self,
      deadline: min(now + time, @deadline else forever),
      all_limits: @all_limits + [now + time],
    }
    :cancel(time) => Written {
      ..self,
      cancel: min(now + time, @cancel else forever),
      all_limits: @all_limits + [now + time],
    }
    :shield(time) => Written { deadline: now + time }
  }
}

pub data Sleep {
  name: Text,
  worker: Int,
  written: Written,
  began: Duration,
  due: Duration,
  // What Stet said as the sleep began.
  time_left: Duration,
  was_canceled: Bool,
  ended: Duration,
  is_whole: Bool,
  reason: tasks.CancelReason?,
}

// Times are counted from the start. `ends` says when each thread finished its program.
pub data Report { sleeps: List<Sleep> = [], ends: List<Duration> }

// How the sleeps with that name went, in the order that they ended.
pub fn Report.named(self, name: Str) -> List<Sleep> { @sleeps.filter(sleep => sleep.name == name) }

// Runs each program on a thread of its own, with `limit` around the whole run.
pub fn play(limit: Limit, programs: [List<Step>]) -> Report {
  with Locks = helperlock.guard(List.filled(lock_count, Nothing {})),
      Regions = helperlock.regions<Piece>(),
      Record = Report { ends: List.filled(programs.size, 0s) } {
    start = Clock.monotonic()
    written = Written {}.inside(limit, 0s)
    limit.around(() => {
      _ = Worker<Piece>.on_threads(programs.size, worker => {
        run_steps(edit worker, programs[worker.number], start, written)
        Record.note_end(worker.number, Clock.monotonic() - start)
      })
    }) catch failure {
      if failure is OutOfOrder(refusal) { panic("{refusal}") }
    }

    Record.so_far()
  }
}

data JobFailed {}

data Piece { number: Int, steps: List<Step>, start: MonotonicTime, written: Written }

Piece is Task {
  Output = (Int, Bool)

  fn run(take self, edit worker: Worker<Piece>) -> (Int, Bool) {
    // allow(may-not-terminate): the inner steps are parts of this task.
    outcome = tasks.within(forever, () => run_steps(edit worker, @steps, @start, @written) catch _ {
      panic("a task can't fail")
    })

    (@number, outcome is :whole(_))
  }
}

fn run_steps(edit worker: Worker<Piece>, steps: [Step], start: MonotonicTime, written: Written)
    fails JobFailed | OutOfOrder {
  for step in steps {
    now = Clock.monotonic() - start
    match step {
      :sleep(name, time) | :spin(name, time) => Record.note_sleep(Sleep {
        name,
        worker: worker.number,
        written: copy written,
        began: now,
        due: now + time,
        time_left: tasks.deadline_left(),
        was_canceled: tasks.is_canceled(),
        is_whole: if step is :spin(_, _) { spin(time) } else { tasks.sleep(time) is :woke },
        reason: tasks.cancel_reason(),
        ended: Clock.monotonic() - start,
      })
      :pause(time) => _ = tasks.uncanceled(forever, () => tasks.sleep(time))
      :compute(time) => while Clock.monotonic() - start < now + time {}
      :cleanup(inner) =>
        as_cleanup(() => run_steps(edit worker, inner, start, written.inside_cleanup()))
      :if_canceled(inner) => if tasks.is_canceled() {
        run_steps(edit worker, [inner], start, written)
      }
      :under(limit, inner) =>
        limit.around(() => run_steps(edit worker, inner, start, written.inside(limit, now)))
      :brief(lock) => _ = worker.brief(Lock<Nothing>.at(lock), true)
      :hold(lock, inner) => worker.hold(
        Lock<Nothing>.at(lock),
        (holder, _) => run_steps(edit holder, inner, start, written),
      )
      :share(lock, inner) => worker.hold_shared(
        Lock<Nothing>.at(lock),
        (reader, _) => run_steps(edit reader, inner, start, written),
      )
      :region(pieces) => run_region(edit worker, List.filled_by(pieces.size, number => Piece {
        number,
        steps: pieces[number],
        start,
        written: written.inside_region(now),
      }))
      :fail_job => fail JobFailed {}
    }
  }
}

fn run_region(edit worker: Worker<Piece>, take pieces: List<Piece>) {
  count = pieces.size
  var outputs = List<(Int, Bool)>()
  outcome = tasks.within(forever, () => outputs = worker.region(replace(edit pieces, [])))
  if outputs.map(output => output.0) != List.filled_by(count, number => number) {
    panic("the outputs are out of order")
  }

  if outcome is :whole(_) and outputs.any(((_, is_whole)) => not is_whole) {
    panic("a task was cut short, and its region's owner wasn't told")
  }
}

// Returns false if it stopped early, for a deadline or a cancel.
fn spin(time: Duration) -> Bool {
  due = Clock.monotonic() + time
  while not tasks.is_canceled() {
    if Clock.monotonic() >= due { return true }
  }

  false
}

locked port Record = Report { note_sleep, note_end, so_far }

fn Report.note_sleep(edit self, take sleep: Sleep) { @sleeps.push(sleep) }

fn Report.note_end(edit self, worker: Int, time: Duration) { @ends[worker] = time }

fn Report.so_far(self) -> Report { self }
