// Readers share a lock, and split their reports into tasks that a waiting writer helps with.

import helperlock { Guarded, Lock, Locks, Regions, Task, Worker }

data Prices { cents: List<Int> }

Prices is Guarded {
  rank = 1

  fn apply(edit self, price: Int) { @cents.push(price) }
}

// One task of a report. Each refers to the same prices.
data Subtotal { prices: Frozen<Prices>, from: Size }

const prices_per_task = 100_000

Subtotal is Task {
  Output = Int

  fn run(take self, edit _worker: Worker<Subtotal>) -> Int {
    @prices.cents[@from..].first_items(prices_per_task).sum()
  }
}

const prices_lock = Lock<Prices>.at(0)

fn report(edit worker: Worker<Subtotal>) -> Int {
  worker.hold_shared(prices_lock, (reader, prices) => {
    count = prices.cents.size.ceil_div(prices_per_task)
    pieces = List.filled_by(count, i => Subtotal { prices, from: i * prices_per_task })
    reader.region(pieces).sum()
  })
}

fn main() {
  with Locks = helperlock.guard([Prices { cents: List.filled(2_000_000, 5) }]),
      Regions = helperlock.regions<Subtotal>() {
    _ = Worker<Subtotal>.on_threads(4, worker => if worker.number == 0 {
      worker.brief(prices_lock, 0)
    } else {
      Console.print("the total is {report(edit worker)}")
    })
  }
}
