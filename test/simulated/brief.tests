import cores
import helperlock { Locks, Regions, guard, regions }
import tasks
import ./counter { Counter, first, second }
import ./jobs { Job, run }

with Regions = regions<Job>()

test "each lock guards a value of its own" {
  with Locks = guard([Counter {}, Counter { total: 100 }]) {
    totals = run(1, worker => [worker.brief(first, 1), worker.brief(second, 2)].list())
    expect totals == [[1, 102]]
  }
}

test "results come back in the order of the workers' numbers" {
  expect simulate(only: [], () => run(3, worker => worker.number * 10)) == [0, 10, 20]
}

test "brief sections that race each see the one before" {
  with Locks = guard([Counter {}]) {
    seen =
      simulate(only: [], () => run(3, worker => { List.filled_by(2, _ => worker.brief(first, 1)) }))

    expect seen.flatten().sorted() == [1, 2, 3, 4, 5, 6]
  }
}

test "no change is lost and nobody is left waiting once a busy lock is used by turns" {
  cores.at_most(2)
  with Locks = guard([Counter {}]) {
    // The sleeps make the threads alternate, which is what starts the turns.
    seen = simulate(only: [], () => run(3, worker => List.filled_by(20, round => {
      if round < 14 { _ = tasks.sleep(1s) }
      if round % 4 == 0 {
        worker.hold(first, (_, counter) => counter.apply(1))
      } else {
        worker.brief(first, 1)
      }
    })))

    expect seen.flatten().sorted() == List.filled_by(60, i => i + 1)
  }
}
