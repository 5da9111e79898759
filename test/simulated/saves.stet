// A holder opens a region of eight slow saves, and three waiters ask for its lock 10 ms later.

import ./timed { Limit, Report, Step, play }

pub const waiter: List<Step> = [:pause(10ms), :brief(0)]

// A region of sleeps of 2 s, which all have that name.
pub fn saves(name: Str, count: Size) -> Step { :region(List.filled(count, [:sleep(name, 2s)])) }

pub fn with_waiters(take holder: Step) -> List<List<Step>> { [[holder], waiter, waiter, waiter] }

// The run is ended at 0.1 s, by its deadline or by a thread's failure, but the job is shielded.
pub fn shielded_job(by_failure: Bool) -> Report {
  programs = with_waiters(:under(:shield(60s), [:hold(0, [saves("save", 8)])]))
  if by_failure {
    play(:open, programs + [[:pause(100ms), :fail_job]])
  } else {
    play(:deadline(100ms), programs)
  }
}

pub fn limited_job(limit: Limit, is_nested: Bool) -> Report {
  job: Step = if is_nested { :region(List.filled(4, [saves("save", 2)])) } else { saves("save", 8) }
  play(:open, with_waiters(:under(limit, [:hold(0, [job])])))
}

// Whether there were just so many sleeps with that name, and each went as `is_whole` says.
pub fn slept(report: Report, name: Str, count: Size, is_whole: Bool) -> Bool {
  report.named(name).map(sleep => sleep.is_whole) == List.filled(count, is_whole)
}

pub fn everyone_helped(report: Report, name: Str) -> Bool {
  Set.of(report.named(name).map(sleep => sleep.worker)).size == 4
}
