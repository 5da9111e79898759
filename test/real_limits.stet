// Checks on real threads that a job keeps its own time limits when waiters help it.

import ./helpers/busy_machine { Tries }
import ./simulated/saves { everyone_helped, limited_job, saves, shielded_job, slept, with_waiters }
import ./simulated/timed { Limit, Report, Step, play }

const tries = Tries.times(10)

fn main() {
  for by_failure in [false, true] {
    check(
      "shielded, by_failure {by_failure}",
      is_whole: true,
      4100ms,
      () => shielded_job(by_failure),
    )
  }

  for limit in [Limit.deadline(100ms), Limit.cancel(100ms)] {
    for is_nested in [false, true] {
      check(
        "{limit}, is_nested {is_nested}",
        is_whole: false,
        200ms,
        () => limited_job(limit, is_nested),
      )
    }
  }

  deadline_is_not_a_cancel()
  cancel_reaches_busy_helpers()
  deadline_holds_in_a_deep_nest()
  nested_owner_hears_of_the_deadline()
  deep_nest_ends_soon_after_a_cancel()
}

fn check(name: Str, is_whole: Bool, latest_end: Duration, run: fn() -> Report) {
  tries.insist("{name}: a waiter didn't help, or the run ended after {latest_end}", () => {
    report = run()
    Console.print("{name}: the threads ended at {report.ends}")
    if not slept(report, "save", 8, is_whole) { panic("{name}: {report.sleeps}") }
    everyone_helped(report, "save") and report.ends.all(end => end <= latest_end)
  })
}

// A helper's deadline is rounded up by an amount that depends on when it starts. The owner's comes
// first, and mustn't reach it as a cancel.
fn deadline_is_not_a_cancel() {
  for delay in 0..10 {
    waiter: List<Step> = [:pause(5ms), :spin("delay", 100us * delay), :brief(0)]
    report = play(:open, [[:under(:deadline(20ms), [:hold(0, [saves("save", 2)])])], waiter])
    if report.named("save").any(sleep => sleep.reason is not some(:timed_out)) {
      panic("a task took its deadline for a cancel")
    }
  }
}

// The owner sleeps, and so hears of the cancel at once. Its helpers never wait. They have seconds
// of work left, and the owner can't use that up for them, since its own task is shielded.
fn cancel_reaches_busy_helpers() {
  pieces: List<List<Step>> = [[:pause(2s)]] + List.filled(1_000, [:spin("spin", 5ms)])
  report = play(:open, with_waiters(:under(:cancel(100ms), [:hold(0, [:region(pieces)])])))
  if report.sleeps.any(spin => spin.began > 1s and spin.is_whole) {
    panic("a helper went on starting tasks that weren't canceled")
  }
}

// Each level is likely to move to another thread. However often the deadline is passed on, it may
// only be late by Stet's rounding, or if the machine stops a thread while it's being passed on.
fn deadline_holds_in_a_deep_nest() {
  var nest = List<Step>()
  for _ in 0..1_000 {
    nest = [:region([[:spin("level", 600us)], replace(edit nest, [])])]
  }

  programs = with_waiters(:under(:deadline(100ms), [:hold(0, nest)]))
  tries.insist("the deadline came late", () => {
    report = play(:open, programs)
    latest = report.sleeps.filter(spin => spin.is_whole).map(spin => spin.ended).max() else 0s
    Console.print("deep nest: the last task that wasn't cut short ended at {latest}")
    latest <= 110ms
  })
}

// One helper opens a region and another runs its long task, each with the deadline rounded its own
// way. `play` panics if that task is cut short and `tasks.within` calls the region whole.
fn nested_owner_hears_of_the_deadline() {
  inner: Step = :region([[:pause(5ms)], [:sleep("save", 2s)]])
  holder: List<Step> = [:under(:deadline(30ms), [:hold(0, [:region([[:pause(40ms)], [inner]])])])]
  for delay in 0..20 {
    _ = play(:open, [
      copy holder,
      [:pause(5ms), :spin("delay", 50us * delay), :brief(0)],
      [:pause(8ms), :spin("delay", 1ms - 50us * delay), :brief(0)],
    ])
  }
}

// The holder opens every level itself, and only hears of the cancel when it waits in the innermost.
fn deep_nest_ends_soon_after_a_cancel() {
  var nest = List<Step>()
  for _ in 0..1_000 {
    nest = [:region([replace(edit nest, []), [:sleep("save", 2s)]])]
  }

  programs = with_waiters(:under(:cancel(100ms), [:hold(0, nest)]))
  tries.insist("a canceled nest ended late", () => {
    report = play(:open, programs)
    Console.print("a canceled nest: the threads ended at {report.ends}")
    slept(report, "save", 1_000, is_whole: false) and report.ends[0] <= 1500ms
  })
}
