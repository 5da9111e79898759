// Checks on real threads that waiters make a very deep nest take at most twice as long.

import random
import ./helpers/nests { Nest }
import ./helpers/busy_machine { Tries }

fn main() {
  tries = Tries.for_time(150s, rest: 1s)
  var rng = random.new(1), nests = [5_000, 20_000, 60_000].map(depth => Nest { depth })
  for _ in 0..8 { nests.push(Nest.draw(edit rng, 20_000)) }
  for nest in nests {
    tries.insist("{nest} took over twice as long", () => {
      time = nest.time_with_waiters()
      Console.print("{nest} took {time}, against {nest.time_alone()}")
      time <= 2 * nest.time_alone()
    })
  }
}
