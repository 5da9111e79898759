// Four threads add prices to a list, and one of them then raises every price with the others' help.

import helperlock { Guarded, Lock, Locks, Regions, Task, Worker }

data Prices { cents: List<Int> = [] }

Prices is Guarded {
  rank = 1

  // A brief section adds a price, and says how many there are.
  fn apply(edit self, price: Int) -> Int {
    @cents.push(price)
    @cents.size
  }
}

// One task of the large job.
data Raise { cents: List<Int> }

Raise is Task {
  Output = List<Int>

  fn run(take self, edit _worker: Worker<Raise>) -> List<Int> { @cents.map(price => price + 5) }
}

const prices_lock = Lock<Prices>.at(0)

fn main() {
  with Locks = helperlock.guard([Prices {}]), Regions = helperlock.regions<Raise>() {
    _ = Worker<Raise>.on_threads(
      4,
      worker => for _ in 0..500_000 {
        if worker.brief(prices_lock, 100) == 1_000_000 {
          worker.hold(prices_lock, (holder, prices) => {
            pieces = prices.cents.chunks(10_000).map(cents => Raise { cents })
            prices.cents = holder.region(pieces).flatten()
            Console.print("raised the prices")
          })
        }
      },
    )
  }
}
