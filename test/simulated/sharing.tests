// Readers share a lock, and wait in one line with writers.

import cores
import helperlock { Locks, Regions, guard, regions }
import sim
import tasks
import ./counter { Counter, first }
import ./jobs { Job, run }
import ./visits { Visit, mixed_line, visit }

with Locks = guard([Counter {}]), Regions = regions<Job>()

test "readers are in together, and a writer waits for the last to return or fail" {
  sim.set_max_delay(0ms)
  cores.at_most(each(8, 1))
  failing = each(-1..4)
  readers = List.filled_by(4, i => {
    (0s, if i == failing { Visit.failing_reader(500ms) } else { Visit.reader(1s) })
  })

  seen = visit([0], readers + [(100ms, :brief)])
  for i, reader in seen[..4] {
    expect reader.prices == [0] and reader.has_failed == (i == failing)
    expect reader.ended == if i == failing { 500ms } else { 1s }
  }

  expect seen[4].ended == 1s
}

test "a lone reader that fails leaves the lock free" {
  sim.set_max_delay(0ms)
  seen = visit([0], [(0s, :failing_reader(500ms)), (100ms, :brief)])
  expect seen[0].has_failed and seen[1].ended == 500ms
}

test "readers don't pass a writer, and those next to each other in line go in together" {
  sim.set_max_delay(0ms)
  cores.at_most(each(8, 1))
  seen = simulate(only: [], mixed_line)
  expect seen.map(job => job.got_in) == [0s, 1s, 2s, 2s, 3s, 4s]
  expect seen.map(job => job.prices[0]) == [0, 0, 1, 1, 1, 2]
}

// The plain version of the line: when each visit gets in, if they ask at different times.
fn plain_entries(visits: [(Duration, Visit)]) -> List<Duration> {
  var entries = List<Duration>(), writers_end = 0s, all_end = 0s
  for (asks_at, kind) in visits {
    is_reader = kind is :reader(_) | :failing_reader(_)
    entry = max(asks_at, if is_reader { writers_end } else { all_end })
    time = match kind {
      :reader(time) | :failing_reader(time) | :hold(time) => time
      :brief => 0s
      :report(_) => panic("a report's time depends on its helpers")
    }

    entries.push(entry)
    all_end = max(all_end, entry + time)
    if not is_reader { writers_end = all_end }
  }

  entries
}

test "visits get in when a plain queue would let them, and see the changes before them" (size: u8) {
  sim.set_max_delay(0ms)
  cores.at_most(sim.one_of([16, 1]))

  // No visit asks just as another ends, when it might take the free lock ahead of the line.
  visits = List.filled_by(1 + size % 12, i => {
    time = sim.one_of([100ms, 300ms, 1s])
    kinds: List<Visit> = [:reader(time), :reader(time), :failing_reader(time), :hold(time), :brief]
    (101ms * i, sim.one_of(kinds))
  })

  seen = visit([0], visits)
  expect seen.map(job => job.got_in) == plain_entries(visits)
  for i, job in seen {
    expect job.prices == [visits[..i].count(((_, kind)) => kind is :hold(_) | :brief)]
  }
}

test "a reader sees no change while it's in, in every order that's tried" {
  cores.at_most(each(4, 1))
  _ = simulate(
    only: [],
    () => run(
      4,
      worker => for _ in 0..2 {
        match worker.number {
          0 => _ = worker.brief(first, 2)
          1 => worker.hold(
            first,
            (_, counter) => for _ in 0..2 {
              counter.total += 1
              _ = tasks.sleep(1ms)
            },
          )
          else => worker.hold_shared(first, (_, counter) => {
            _ = tasks.sleep(1ms)
            expect counter.total % 2 == 0
          })
        }
      },
    ),
  )

  expect run(1, worker => worker.hold_shared(first, (_, counter) => counter.total)) == [8]
}

test "what a reader keeps never changes, and keeps nobody out" {
  _ = run(1, worker => {
    kept = worker.hold_shared(first, (_, counter) => counter)
    expect worker.brief(first, 1) == 1
    kept_later = worker.hold_shared(first, (_, counter) => counter)
    worker.hold(first, (_, counter) => counter.total += 1)
    expect (kept.total, kept_later.total) == (0, 1)
    expect worker.hold_shared(first, (_, counter) => counter.total) == 2
  })
}
