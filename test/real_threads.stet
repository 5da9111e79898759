// Runs the random programs on real threads, whose locks and wakes a simulation only imitates.

import random
import ./simulated/programs { Step }

fn main() {
  var rng = random.new(1)

  // The last of these has more threads than most machines have cores.
  for threads in [2, 4, 32] {
    for round in 0..40 {
      programs.check(List.filled_by(threads, _ => {
        List
          .filled_by(
            400 / threads,
            _ => programs.random_steps(edit rng, 5, has_readers: round >= 20),
          )
          .flatten()
      }))
    }
  }

  for threads in [3, 8, 32] {
    for _ in 0..20 {
      programs.check(List.filled_by(threads, _ => {
        steps =
          List.filled_by(400 / threads, _ => programs.random_steps(edit rng, 5, has_readers: true))
        programs.with_limits(edit rng, steps.flatten(), [0s, 20us, 100us, 300us, 2ms])
      }))
    }
  }

  with_three_waiters(:region(List.filled(1_000_000, [:brief(1)])))
  with_the_most_threads(edit rng)

  var deep: Step = :hold(1, [:pause])
  for _ in 0..2_000 { deep = :region([[:brief(1)], [deep], [:brief(0)]]) }
  with_three_waiters(deep)
}

fn with_three_waiters(job: Step) {
  holder: List<Step> = [:hold(0, [job])]
  waiter: List<Step> = [:pause, :pause, :brief(0)]
  programs.check([holder, waiter, waiter, waiter])
}

// Every other thread is a reader with a region, and the rest are writers. They run again with
// limits.
fn with_the_most_threads(edit rng: random.Rng) {
  reader: Step = :share(0, [:region(List.filled(20, [:pause, :share(1, []), :brief(1)]))])
  all = List.filled_by(256, i => List.filled(5, if i % 2 == 0 { reader } else { Step.brief(0) }))
  programs.check(all)
  programs.check(all.map(steps => programs.with_limits(edit rng, steps, [0s, 200us, 2ms, 20ms])))
}
