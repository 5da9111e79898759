// Readers and writers that each make one visit to a lock on some prices. Both the simulated tests
// and a script on real threads use it.

import helperlock { Guarded, Lock, Locks, Regions, Task, Worker }
import tasks

data Prices { cents: List<Int> }

Prices is Guarded {
  rank = 0

  // Raises every price, and returns the old ones.
  fn apply(edit self, raise: Int) -> List<Int> {
    replace(edit @cents, @cents.map(price => price + raise))
  }
}

const lock = Lock<Prices>.at(0)

// A reader or a hold sleeps for so long. A hold or a brief section adds 1 to every price. A report
// is a reader that has a task for each price, in a nest of regions that each have so many tasks.
pub type Visit = reader(Duration) | failing_reader(Duration) | hold(Duration) | brief | report(Size)

// Times are counted from the start. A reader looks at the prices last, and a writer first.
pub data Seen { got_in: Duration, ended: Duration, prices: List<Int>, has_failed: Bool = false }

data JobFailed { prices: List<Int> }

// Reads `count` prices. It takes 2 s to read one, and gives any more to a region of `parts` tasks.
data Reading { prices: Frozen<Prices>, from: Size, count: Size, parts: Size }

Reading is Task {
  Output = List<Int>

  fn run(take self, edit worker: Worker<Reading>) -> List<Int> {
    if @count == 1 {
      _ = tasks.sleep(2s)
      return [@prices.cents[@from]]
    }

    count = @count / @parts
    pieces = List.filled_by(@parts, i => Reading { ..self, from: @from + i * count, count })

    // allow(may-not-terminate): the count falls at each level.
    worker.region(pieces).flatten()
  }
}

// Makes each visit on a thread of its own, at the time that's given with it.
pub fn visit(prices: [Int], visits: [(Duration, Visit)]) -> List<Seen> {
  with Locks = helperlock.guard([Prices { cents: prices }]),
      Regions = helperlock.regions<Reading>() {
    start = Clock.monotonic()
    Worker<Reading>.on_threads(visits.size, worker => {
      (asks_at, kind) = visits[worker.number]
      _ = tasks.sleep(asks_at - (Clock.monotonic() - start))
      var got_in: Duration? = none, has_failed = false
      seen = kind.make(
        edit worker,
        () => got_in = Clock.monotonic() - start,
      ) catch JobFailed(failure) {
        has_failed = true
        failure.prices
      }

      ended = Clock.monotonic() - start
      Seen { got_in: got_in else ended, ended, prices: seen, has_failed }
    })
  }
}

fn Visit.make(self, edit worker: Worker<Reading>, note_entry: fn()) -> List<Int> {
  match self {
    :reader(time) | :failing_reader(time) => worker.hold_shared(lock, (_, prices) => {
      note_entry()
      _ = tasks.sleep(time)
      if self is :failing_reader(_) { fail JobFailed { prices: prices.cents } }
      prices.cents
    })
    :hold(time) => worker.hold(lock, (_, prices) => {
      note_entry()
      before = prices.apply(1)
      _ = tasks.sleep(time)
      before
    })
    :brief => worker.brief(lock, 1)
    :report(parts) => worker.hold_shared(lock, (reader, prices) => {
      note_entry()
      Reading { prices, from: 0, count: prices.cents.size, parts }.run(edit reader)
    })
  }
}

// Six jobs of a second each, which ask 0.1 s apart.
pub fn mixed_line() -> List<Seen> {
  (reader, writer) = (Visit.reader(1s), Visit.hold(1s))
  kinds = [reader, writer, reader, reader, writer, reader]
  visit([0], List.filled_by(6, i => (100ms * i, kinds[i])))
}

pub const eight_prices: List<Int> = [10, 20, 30, 40, 50, 60, 70, 80]

// A report, and then either three writers, or a writer and two readers.
pub fn helped_report(parts: Size, has_readers: Bool) -> List<Seen> {
  other = if has_readers { (20ms, Visit.reader(0s)) } else { (10ms, Visit.hold(0s)) }
  visit(eight_prices, [(0s, :report(parts)), (10ms, :brief), other, other])
}
