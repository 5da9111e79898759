// Runs the random programs on real threads, whose locks and wakes a simulation only imitates.

import random
import /tests/programs

fn main() {
  var rng = random.new(1)

  // The last of these has more threads than most machines have cores.
  for threads in [2, 4, 32] {
    for _ in 0..20 {
      programs.check(List.filled_by(threads, _ => {
        List.filled_by(400 / threads, _ => programs.random_steps(edit rng, 5)).flatten()
      }))
    }
  }
}
