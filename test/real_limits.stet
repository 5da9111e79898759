// Checks on real threads that a job keeps its own time limits when waiters help it.
//
// A busy machine can make a run late, or keep a waiter from helping, so such a run is tried again.
// A sleep that goes the wrong way never is.

import /tests/saves { everyone_helped, limited_job, shielded_job, slept }
import /tests/timed { Limit, Report }

const tries = 10

fn main() {
  for by_failure in [false, true] {
    check(
      "shielded, by_failure {by_failure}",
      is_whole: true,
      4100ms,
      () => shielded_job(by_failure),
    )
  }

  for limit in [Limit.deadline(100ms), Limit.cancel(100ms)] {
    for is_nested in [false, true] {
      check(
        "{limit}, is_nested {is_nested}",
        is_whole: false,
        200ms,
        () => limited_job(limit, is_nested),
      )
    }
  }
}

fn check(name: Str, is_whole: Bool, latest_end: Duration, run: fn() -> Report) {
  for _ in 0..tries {
    report = run()
    Console.print("{name}: the threads ended at {report.ends}")
    if not slept(report, "save", 8, is_whole) { panic("{name}: {report.sleeps}") }
    if everyone_helped(report, "save") and report.ends.all(end => end <= latest_end) { return }
  }

  panic("{name}: no run had every waiter's help and ended by {latest_end}")
}
