// Corners of the rules that a user could come to rely on. Simulated time is exact here.

import helperlock { Busy, Guarded, Lock, Locks, OutOfOrder, Regions, guard, regions }
import sim
import tasks
import ./counter { Counter, first, second }
import ./jobs { End, Job, ends, run }
import ./timed { Step, play }

with Regions = regions<Job>()

// It has the same rank as a Counter.
data Twin { total: Int = 0 }

Twin is Guarded {
  rank = Counter.rank

  fn apply(edit self, amount: Int) -> Int {
    @total += amount
    @total
  }
}

test "locks of two types with the same rank are ordered by their indexes" {
  (first_twin, second_twin) = (Lock<Twin>.at(0), Lock<Twin>.at(1))
  with Locks = guard([Counter {}]), Locks = guard([Twin {}, Twin {}]) {
    _ = run(1, worker => {
      worker.hold(first, (holder, _) => {
        expect holder.brief(first_twin, 1) fails OutOfOrder { .. }
        expect holder.brief(second_twin, 1) == 1
      })

      worker.hold(second_twin, (holder, _) => {
        expect holder.brief(first, 1) fails OutOfOrder { .. }
      })
    })
  }
}

test "a hold doesn't block the lock that's 256 places after its own" {
  with Locks = guard(List.filled(300, Counter {})) {
    seen = ends([0s, 1s, 2s], worker => match worker.number {
      0 => _ = worker.hold(first, (_, _) => tasks.sleep(5s))
      1 => {
        expect worker.brief_within(Lock<Counter>.at(256), 0s, 1) == 1
      }
      else => { expect worker.brief(first, 0) == 0 }
    })

    expect seen == [End.done(5s), :done(1s), :done(5s)]
  }
}

test "a job that fails with a later lock's `Busy` keeps the changes that it has made" {
  with Locks = guard([Counter {}, Counter {}]) {
    seen = ends([0s, 1s, 2s], worker => match worker.number {
      0 => _ = worker.hold(second, (_, _) => tasks.sleep(5s))
      1 => {
        expect worker.hold_within(first, 1s, (holder, counter) => {
          counter.total += 1
          holder.brief_within(second, 2s, 1)
        }) fails Busy { wanted: second.position() }
      }
      else => { expect worker.brief(first, 0) == 1 }
    })

    expect seen == [End.done(5s), :done(3s), :done(3s)]
  }
}

test "a call that's made again starts at the back of the line" {
  start = Clock.monotonic()
  with Locks = guard([Counter {}]) {
    seen = ends([0s, 1s, 2s], worker => match worker.number {
      0 => _ = worker.hold(first, (_, _) => tasks.sleep(5s))
      1 => {
        expect worker.brief_within(first, 2s, 1) fails Busy { .. }
        expect Clock.monotonic() - start == 3s
        expect worker.brief_within(first, 60s, 1) == 2
      }
      else => { expect worker.brief(first, 1) == 1 }
    })

    expect seen == [End.done(5s), :done(5s), :done(5s)]
  }
}

test "a region that's too deep to be helped still has its job's deadline" {
  sim.set_max_delay(0ms)
  var nest: Step = :region(List.filled(6, [:sleep("deep", 1s)]))
  for _ in 0..600 { nest = :region([[nest], []]) }
  waiter: List<Step> = [:pause(1ms), :brief(0)]
  report = play(:open, [[:under(:deadline(2500ms), [:hold(0, [nest])])], waiter, waiter])

  expect report.sleeps.map(sleep => sleep.worker) == List.filled(6, 0)
  expect report.sleeps.map(sleep => sleep.is_whole) == [true, true, false, false, false, false]
  expect report.ends == [2500ms, 2500ms, 2500ms]
}
