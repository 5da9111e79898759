// Small guarded values for the tests.

import helperlock { Guarded, Lock }

pub data Counter { total: Int = 0 }

pub Counter is Guarded {
  rank = 1

  fn apply(edit self, amount: Int) -> Int {
    @total += amount
    @total
  }
}

pub const first = Lock<Counter>.at(0)
pub const second = Lock<Counter>.at(1)

// Its lock comes after all of the counters'.
pub data Journal { lines: List<Text> = [] }

pub Journal is Guarded {
  rank = 2

  fn apply(edit self, line: Text) -> List<Text> {
    @lines.push(line)
    @lines
  }
}

pub const journal = Lock<Journal>.at(0)
