// Checks on real threads that readers share a lock, keep to its line, and are helped by its
// waiters.

import ./helpers/busy_machine { Tries }
import ./simulated/visits { eight_prices, helped_report, mixed_line }

const tries = Tries.times(10)

fn main() {
  tries.insist("a mixed line was late or out of order", () => {
    seen = mixed_line()
    Console.print("a mixed line got in at {seen.map(job => job.got_in)}")
    (seen.map(job => job.got_in.ms() / 100) == [0, 10, 20, 20, 30, 40]
      and seen.map(job => job.prices[0]) == [0, 0, 1, 1, 1, 2])
  })

  for parts in [8, 2] {
    for has_readers in [false, true] {
      tries.insist("a report was late or out of order", () => is_report_helped(parts, has_readers))
    }
  }
}

fn is_report_helped(parts: Size, has_readers: Bool) -> Bool {
  seen = helped_report(parts, has_readers)
  report = seen[0]
  Console.print("regions of {parts}, has_readers {has_readers}: ended at {report.ended}")

  // A thread that started late has let the writers go first.
  if report.got_in >= 10ms { return false }
  if report.prices != eight_prices { panic("the report read {report.prices}") }
  raised = eight_prices.map(price => price + 1)
  report.ended <= 4100ms and (not has_readers or seen[2..].all(reader => reader.prices == raised))
}
