// Checks on real threads that waiters make a very deep nest take at most twice as long.
//
// A busy machine only makes it longer, so a slow run is tried again.

import random
import tasks
import ./helpers/nests { Nest }

const time_for_tries = 150s

fn main() -> u8 {
  deadline = Clock.monotonic() + time_for_tries
  var rng = random.new(1), nests = [5_000, 20_000, 60_000].map(depth => Nest { depth })
  for _ in 0..8 { nests.push(Nest.draw(edit rng, 20_000)) }
  for nest in nests {
    loop {
      time = nest.time_with_waiters()
      Console.print("{nest} took {time}, against {nest.time_alone()}")
      if time <= 2 * nest.time_alone() { break }
      if Clock.monotonic() > deadline { return 1 }
      _ = tasks.sleep(1s)
    }
  }

  0
}
