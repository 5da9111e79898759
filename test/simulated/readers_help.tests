// Who helps readers with their regions. Simulated time is exact here.

import cores
import sim
import ./saves { everyone_helped, saves, slept, waiter }
import ./timed { Report, Step, play }
import ./visits { eight_prices, helped_report }

fn Report.end_of(self, name: Str) -> Duration? { @named(name).map(sleep => sleep.ended).max() }

fn Report.workers_of(self, name: Str) -> Set<Int> {
  Set.of(@named(name).map(sleep => sleep.worker))
}

test "a report's tasks read the old prices, and are helped by the writers and readers that wait" {
  sim.set_max_delay(0ms)
  has_readers = each(false, true)
  seen = helped_report(each(8, 2), has_readers)
  expect seen[0].prices == eight_prices and seen[0].ended <= 4100ms
  for waited in seen[1..] { expect waited.got_in == seen[0].ended }
  if has_readers {
    for reader in seen[2..] { expect reader.prices == eight_prices.map(price => price + 1) }
  }
}

// One reader has a region at once and stays in until 10 s, and the other has one at 3 s.
fn early_and_late_readers(is_early_first: Bool) -> List<List<Step>> {
  early: Step = :share(0, [saves("early", 4), :pause(8s)])
  late: Step = :share(0, [:pause(3s), saves("late", 4)])
  if is_early_first { [[early], [:pause(1ms), late]] } else { [[:pause(1ms), early], [late]] }
}

test "waiters help each reader, even with a region that's opened later" {
  sim.set_max_delay(0ms)
  report = play(:open, early_and_late_readers(each(true, false)) + List.filled(3, waiter))
  expect (try report.end_of("early")) <= 2100ms and (try report.end_of("late")) <= 5100ms
  expect slept(report, "early", 4, is_whole: true) and slept(report, "late", 4, is_whole: true)
  for served in report.ends[2..] { expect served >= 10s }
}

test "readers that share a lock don't run each other's tasks" {
  sim.set_max_delay(0ms)
  report = play(:open, early_and_late_readers(each(true, false)))
  expect report.workers_of("early") == Set.of([0]) and report.workers_of("late") == Set.of([1])
  expect report.end_of("early")?.seconds() == 8 and report.end_of("late")?.seconds() == 11
}

test "waiters go on helping once the first reader has left" {
  sim.set_max_delay(0ms)
  first: List<Step> = [:share(0, [:pause(each(5ms, 1s))])]
  second: List<Step> = [:pause(1ms), :share(0, [:pause(2s), saves("save", 8)])]
  report = play(:open, [first, second, waiter, waiter, waiter])
  expect report.end_of("save") == 6001ms
}

test "a reader that waits for a writer's hold helps it" {
  sim.set_max_delay(0ms)
  reader: List<Step> = [:pause(10ms), :share(0, [])]
  report = play(:open, [[:hold(0, [saves("save", 8)])], reader, reader, reader])
  expect everyone_helped(report, "save") and report.ends == List.filled(4, 4010ms)
}

test "a reader's deadline reaches its own tasks, and not those of another reader" {
  sim.set_max_delay(0ms)
  limited: List<Step> = [:under(:deadline(100ms), [:share(0, [saves("limited", 8)])])]
  open: List<Step> = [:share(0, [saves("open", 8)])]
  readers = if each(true, false) { [limited, open].list() } else { [open, limited].list() }
  report = simulate(only: [], () => play(:open, readers + List.filled(3, waiter)))
  expect slept(report, "limited", 8, is_whole: false) and slept(report, "open", 8, is_whole: true)
  expect everyone_helped(report, "open") and (try report.end_of("open")) <= 4100ms
}

test "waiters help readers that are tasks of one job, but not with that job's other tasks" {
  sim.set_max_delay(0ms)
  reader: List<Step> = [:share(1, [saves("read", 4)])]
  job: List<Step> = [:hold(0, [:region([reader, reader, [:sleep("other", 2s)]])])]
  writer: List<Step> = [:pause(20ms), :brief(1)]
  report = play(:open, [job, waiter, writer, writer])
  expect everyone_helped(report, "read") and (try report.end_of("read")) <= 4100ms
  expect Set.of([0, 1]).has_all(report.workers_of("other"))
}

test "every waiter helps readers whose tasks sleep, though there are more of them than cores" {
  sim.set_max_delay(0ms)
  cores.at_most(4)
  idle: List<Step> = [:share(0, [:pause(1s)])]
  busy: List<Step> = [:pause(1ms), :share(0, [saves("save", 40)])]
  report = play(:open, [idle, busy] + List.filled(39, waiter))
  expect (try report.end_of("save")) <= 2100ms
}

test "no waiter sleeps through a task when several readers open regions at once" {
  sim.set_max_delay(0ms)

  // The first region calls all three waiters, which then listen to every reader.
  first: List<Step> = [:share(0, [saves("first", 4), :pause(990ms), saves("save", 2)])]
  other: List<Step> = [:share(0, [:pause(3s), saves("save", 2)])]
  report = simulate(only: [], () => play(:open, [first, other, other] + List.filled(3, waiter)))
  expect report.end_of("save") == 5s
}
