// Checks that waiters make a nest of any shape take at most twice as long, at the depths where it's
// still helped. Such a run is short, so this takes the median of 15. Build it, and run it on four
// cores that have nothing else to do.

import /test/helpers/nests { Nest }

fn main() -> u8 {
  var status: u8 = 0
  for depth in [100, 250, 500, 1_000, 2_000] {
    for (before, after) in [(1, 0), (0, 1), (1, 1), (2, 0)] {
      for is_shared in [false, true] {
        nest = Nest { depth, before, after, is_shared }
        time = List.filled_by(15, _ => nest.time_with_waiters()).sorted()[7]
        is_ok = time <= 2 * nest.time_alone()
        if not is_ok { status = 1 }
        Console.print(
          "{if is_ok { "ok" } else { "FAILED" }}: {nest} took {time}, against {nest.time_alone()}"
        )
      }
    }
  }

  status
}
