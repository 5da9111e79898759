// A small guarded value for the tests.

import helperlock { Guarded, Lock }

pub data Counter { total: Int = 0 }

pub Counter is Guarded {
  fn apply(edit self, amount: Int) -> Int {
    @total += amount
    @total
  }
}

pub const first = Lock<Counter>.at(0)
pub const second = Lock<Counter>.at(1)
