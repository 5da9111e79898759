import sim

test "help doesn't cut short a job that's shielded from the end of the run" {
  sim.set_max_delay(0ms)
  report = shielded_job(by_failure: each(false, true))
  expect slept(report, "save", 8, is_whole: true) and everyone_helped(report, "save")
  expect 4s <= report.ends[0] <= 4100ms
}

test "help doesn't make a job overrun its deadline or its cancel" {
  sim.set_max_delay(0ms)
  report = limited_job(each(Limit.deadline(100ms), Limit.cancel(100ms)), each(false, true))
  expect slept(report, "save", 8, is_whole: false) and everyone_helped(report, "save")
  expect report.ends == [100ms, 100ms, 100ms, 100ms]
}

test "a task that starts late has only the time that's left" {
  sim.set_max_delay(0ms)
  report = limited_job(:deadline(3s), is_nested: false)
  expect report.sleeps.size == 8
  expect report.sleeps[..4].all(sleep => sleep.is_whole)
  expect report.sleeps[4..].all(sleep => not sleep.is_whole and sleep.ended == 3s)
}

test "a region's limit doesn't reach the next region of the same hold" {
  sim.set_max_delay(0ms)
  limit = each(Limit.deadline(100ms), Limit.cancel(100ms))
  report =
    play(:open, with_waiters(:hold(0, [:under(limit, [saves("first", 8)]), saves("second", 8)])))
  expect slept(report, "first", 8, is_whole: false)
  expect slept(report, "second", 8, is_whole: true) and everyone_helped(report, "second")
}

test "a task's limit reaches the region that it opens, and not its neighbor's" {
  sim.set_max_delay(0ms)
  limit = each(Limit.deadline(100ms), Limit.cancel(100ms))
  job: Step = :region([[:under(limit, [saves("limited", 4)])], [saves("free", 4)]])
  report = play(:open, with_waiters(:hold(0, [job])))
  expect slept(report, "limited", 4, is_whole: false) and slept(report, "free", 4, is_whole: true)
}

test "a task that helps another job keeps its limit to itself, and has it back afterward" {
  sim.set_max_delay(0ms)
  limit = each(Limit.deadline(100ms), Limit.cancel(100ms))
  asker: List<Step> = [:pause(10ms), :brief(1), :sleep("own", 2s)]

  // The second job's holder runs its first task, and its waiter runs the other.
  other: List<Step> = [:pause(20ms)]
  pieces: List<List<Step>> = if each(true, false) { [asker, other] } else { [other, asker] }
  job: Step = :under(limit, [:hold(0, [:region(pieces)])])
  report = play(:open, [[:hold(1, [saves("save", 8)])], [job], [:pause(1ms), :brief(0)]])
  expect slept(report, "save", 8, is_whole: true) and slept(report, "own", 1, is_whole: false)

  own = report.named("own")[0]
  expect own.ended == report.ends[0]
  expect report.named("save").any(sleep => sleep.worker == own.worker)
}

test "waiters have their own limits back once they're served" {
  sim.set_max_delay(0ms)
  report = play(:open, [
    [:under(each(Limit.deadline(100ms), Limit.cancel(100ms)), [:hold(0, [saves("save", 8)])])],
    waiter + [:sleep("free", 2s)],
    [:under(:deadline(1s), waiter + [:sleep("limited", 2s)])],
    waiter,
  ])

  expect slept(report, "free", 1, is_whole: true) and slept(report, "limited", 1, is_whole: false)
  expect report.ends == [100ms, 2100ms, 1s, 100ms]
}

test "a shield that ends just after its job's deadline isn't taken for that deadline" {
  sim.set_max_delay(0ms)
  end = 100ms + each(1ms, 2ms, 3ms)
  job: Step = :region([[:under(:shield(end), [saves("save", 4)])], []])
  report = play(:open, with_waiters(:under(:deadline(100ms), [:hold(0, [job])])))
  expect report.sleeps.all(sleep => sleep.ended == end) and everyone_helped(report, "save")
}
