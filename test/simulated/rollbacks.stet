// Jobs whose tasks clean up after a deadline or a cancel. `work` stands for a task's computing.

import ./timed { Limit, Report, Step, play }

const waiter: List<Step> = [:pause(5ms), :brief(0)]

// A hold opens 50 regions of eight saves, each of which is rolled back if it's cut short.
pub fn rolled_back_saves(limit: Limit, work: Step) -> Report {
  save: List<Step> = [work, :sleep("save", 1s), :if_canceled(rollback(2s))]
  job = List.filled(50, Step.region(List.filled(8, save)))
  play(:open, [[:under(limit, [:hold(0, job)])], waiter, waiter, waiter])
}

// A hold opens a region of two cleanups at 6.1 s.
pub fn late_region(limit: Limit, work: Step, waiters: Size) -> Report {
  job: List<Step> = [:pause(6100ms), :region(List.filled(2, [work, rollback(10s)]))]
  holder: List<Step> = [:under(limit, [:hold(0, job)])]
  play(:open, [holder].list() + List.filled(waiters, waiter))
}

fn rollback(time: Duration) -> Step { :cleanup([:sleep("rollback", time)]) }
