// Which deadlines and cancels reach a task. Unlike a Job, these tasks can be cut short.

import helperlock { Locks, Regions, Task, Worker, guard, regions }
import sim
import tasks
import ./counter { Counter, first }
import ./jobs { JobFailed }
import ./timed { Limit }

with Locks = guard([Counter {}]), Regions = regions<Nap>()

// Sleeps, and then runs `inner` as a nested region.
data Nap { time: Duration, inner: List<Nap> = [] }

// Says who ran a task, and how its sleep went.
data Outcome {
  worker: Int,
  due: MonotonicTime,
  deadline: MonotonicTime,
  began: MonotonicTime,
  ended: MonotonicTime,
  is_whole: Bool,
}

Nap is Task {
  Output = List<Outcome>

  fn run(take self, edit worker: Worker<Nap>) -> List<Outcome> {
    // This stands for computing, so a run that has ended still has tasks for its helpers.
    _ = tasks.uncanceled(forever, () => tasks.sleep(5ms))
    began = Clock.monotonic()
    outcome = Outcome {
      worker: worker.number,
      began,
      due: began + @time,
      deadline: began + tasks.deadline_left(),
      is_whole: tasks.sleep(@time) is :woke,
      ended: Clock.monotonic(),
    }

    // allow(may-not-terminate): the inner tasks are parts of this one.
    worker.region(@inner).flatten() + [outcome]
  }
}

fn hold_with_region(edit worker: Worker<Nap>, naps: [Nap]) -> List<Outcome> {
  worker.hold(first, (holder, _) => holder.region(naps).flatten())
}

test "a waiter's deadline doesn't cut short the holder's tasks that it runs" {
  sim.set_max_delay(0ms)
  _ = Worker<Nap>.on_threads(2, worker => if worker.number == 0 {
    outcomes = hold_with_region(edit worker, List.filled(4, Nap { time: 1s }))
    expect outcomes.map(outcome => outcome.is_whole) == [true, true, true, true]
    expect outcomes.count(outcome => outcome.worker == 1) == 2
  } else {
    _ = tasks.sleep(1ms)
    _ = tasks.within(10ms, () => worker.brief(first, 0))
  })
}

fn draw_naps(depth: Int) -> List<Nap> {
  List.filled_by(Sim.below(4), _ => Nap {
    time: sim.one_of([1s, 2s, 1h]),
    inner: if depth == 0 { [] } else { draw_naps(depth - 1) },
  })
}

test "a task is cut short just when the whole run is, whatever limits its helper has" (_seed: u8) {
  sim.set_max_delay(0ms)
  naps = draw_naps(2) + draw_naps(2)
  limits: List<Limit> = [
    :open,
    :shield(forever),
    :deadline(0s),
    :deadline(1200ms),
    :cancel(0s),
    :cancel(1200ms),
  ]
  waiters = List.filled_by(1 + Sim.below(3), _ => (sim.one_of(limits), Sim.below(2) == 0))

  // The run is ended by a deadline, a cancel or a worker's failure, or not until all is done.
  time = sim.one_of([1ms, 500ms, 2500ms, 1000h])
  outer: Limit = sim.one_of([Limit.deadline(time), Limit.cancel(time), Limit.open])
  end = Clock.monotonic() + time
  outer.around(() => {
    _ = Worker<Nap>.on_threads(waiters.size + 2, worker => if worker.number == 0 {
      for task in hold_with_region(edit worker, naps) {
        expect task.is_whole == (task.due < end)
        expect task.ended == max(task.began, min(task.due, end))
        if outer is :deadline(_) and task.began < end { expect task.deadline == end }
      }
    } else if waiters.get(worker.number - 1) is some((limit, is_brief)) {
      _ = tasks.uncanceled(forever, () => tasks.sleep(2ms))
      limit.around(() => if is_brief {
        _ = worker.brief(first, 0)
      } else {
        _ = hold_with_region(edit worker, [])
      })
    } else if outer is :open {
      _ = tasks.sleep(time)
      fail JobFailed {}
    }) catch JobFailed(_) {
      []
    }
  })
}

test "`within` tells a holder if a helper's task was cut short, and never tells the helper" {
  sim.set_max_delay(0ms)
  time = each(50ms, 1s)
  _ = Worker<Nap>.on_threads(2, worker => if worker.number == 0 {
    outcomes =
      tasks.within(100ms, () => hold_with_region(edit worker, [Nap { time: 1ms }, Nap { time }]))
    expect (outcomes is :whole(_)) == (time < 100ms)
  } else {
    _ = tasks.sleep(1ms)
    expect tasks.within(each(10ms, 1h), () => worker.brief(first, 0)) is :whole(_)
  })
}

test "a job that's a cleanup has its five seconds on every thread" {
  sim.set_max_delay(0ms)
  limit = each(Limit.deadline(100ms), Limit.cancel(100ms))
  end = Clock.monotonic() + 5100ms
  _ = Worker<Nap>.on_threads(2, worker => if worker.number == 0 {
    limit.around(() => {
      outcomes = as_cleanup(() => hold_with_region(edit worker, List.filled(4, Nap { time: 3s })))
      expect outcomes.map(outcome => outcome.is_whole) == [true, true, false, false]
      expect outcomes[2..].all(outcome => outcome.ended == end)
    })
  } else {
    _ = tasks.sleep(1ms)
    _ = worker.brief(first, 0)
  })
}
