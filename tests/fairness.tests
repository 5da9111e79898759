// No thread can keep a waiter out by taking a lock again and again. The second counter's total says
// how many holds of its lock have begun.

import helperlock { Locks, Regions, Worker, guard, regions }
import sim
import tasks
import ./counter { Counter, first, second }
import ./jobs { Job, run }

with Locks = guard([Counter {}, Counter {}]), Regions = regions<Job>()

fn hold_second(edit worker: Worker<Job>) {
  worker.hold(second, (_, counter) => {
    counter.total += 1
    _ = tasks.sleep(2ms)
  })
}

fn holds_of_second() -> Int { run(1, worker => worker.brief(second, 0))[0] }

test "a waiter isn't kept out by a thread that takes its lock inside another" {
  sim.set_max_delay(0ms)
  _ = run(2, worker => if worker.number == 0 {
    for _ in 0..1_000 { worker.hold(first, (holder, _) => hold_second(edit holder)) }
  } else {
    _ = tasks.sleep(2ms)
    expect worker.brief(second, 0) < 20
  })

  expect holds_of_second() == 1_000
}

test "three waiters aren't kept out by a thread that holds an earlier lock throughout" {
  sim.set_max_delay(0ms)
  _ = run(4, worker => if worker.number == 0 {
    worker.hold(first, (holder, _) => for _ in 0..1_000 { hold_second(edit holder) })
  } else {
    _ = tasks.sleep(2ms)
    holds_ended = if worker.number == 2 {
      worker.hold(second, (_, counter) => counter.total)
    } else {
      worker.brief(second, 0)
    }

    expect holds_ended < 60
  })

  expect holds_of_second() == 1_000
}

test "a waiter isn't kept out by a region whose tasks all take its lock" {
  sim.set_max_delay(0ms)
  pieces = List.filled_by(1_000, i => {
    Job { name: "{i}", time: 0s, lock: second, inner: [Job { name: "", time: 2ms }] }
  })

  _ = run(4, worker => {
    _ = tasks.sleep(1ms * worker.number)
    match worker.number {
      0 => {
        done = worker.hold(first, (holder, _) => holder.region(pieces))
        expect done.map(job => job.name) == pieces.map(job => job.name)
        expect Set.of(done.map(job => job.worker)) == Set.of([0, 1, 2])
      }
      1 | 2 => _ = worker.brief(first, 0)
      else => { expect worker.brief(second, 0) < 60 }
    }
  })

  expect holds_of_second() == 1_000
}
