// Runs the random programs on real threads, whose locks and wakes a simulation only imitates.

import random
import /tests/programs { Step }

fn main() {
  var rng = random.new(1)

  // The last of these has more threads than most machines have cores.
  for threads in [2, 4, 32] {
    for _ in 0..20 {
      programs.check(List.filled_by(threads, _ => {
        List.filled_by(400 / threads, _ => programs.random_steps(edit rng, 5)).flatten()
      }))
    }
  }

  with_three_waiters(:region(List.filled(1_000_000, [:brief(1)])))

  var deep: Step = :hold(1, [:pause])
  for _ in 0..2_000 { deep = :region([[:brief(1)], [deep], [:brief(0)]]) }
  with_three_waiters(deep)
}

fn with_three_waiters(job: Step) {
  holder: List<Step> = [:hold(0, [job])]
  waiter: List<Step> = [:pause, :pause, :brief(0)]
  programs.check([holder, waiter, waiter, waiter])
}
