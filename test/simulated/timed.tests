import sim

fn draw_limit() -> Limit {
  time = sim.one_of([0s, 3ms, 150ms, 1200ms, 1h])
  sim.one_of([Limit.deadline(time), Limit.cancel(time), Limit.shield(time)])
}

// Draws steps that take only the locks from `lowest` on, so that none is refused.
fn draw_steps(depth: Int, lowest: Size) -> List<Step> {
  List.filled_by(1 + Sim.below(2), _ => {
    lock = lowest + Sim.below(2)
    match Sim.below(if depth == 0 { 4 } else { 12 }) {
      0 => Step.pause(sim.one_of([5ms, 400ms]))
      1 if lock < lock_count => Step.brief(lock)
      1..=3 => Step.sleep("", sim.one_of([7ms, 100ms, 2s]))
      4..=6 => Step.under(draw_limit(), draw_steps(depth - 1, lowest))
      7 | 8 if lock < lock_count => Step.hold(lock, draw_steps(depth - 1, lock + 1))
      else => draw_region(depth - 1, lowest)
    }
  })
}

fn draw_region(depth: Int, lowest: Size) -> Step {
  :region(List.filled_by(1 + Sim.below(4), _ => draw_steps(depth, lowest)))
}

// A thread either has a job for the others to help with, or waits for one. Then it goes on.
fn draw_program() -> List<Step> {
  lock = Sim.below(2)
  call: Step = if Sim.below(2) == 0 {
    :hold(lock, [draw_region(2, lock + 1)])
  } else {
    :brief(lock)
  }

  [:under(draw_limit(), [call, :sleep("", 2s)]), call, :sleep("", 2s)]
}

fn count_sleeps(steps: [Step]) -> Int {
  steps.sum(step => match step {
    :sleep(_, _) | :spin(_, _) => 1
    :if_canceled(_) => panic("it isn't drawn")
    :under(_, inner) | :cleanup(inner) | :hold(_, inner) | :share(_, inner) => count_sleeps(inner)
    :region(pieces) => pieces.sum(piece => count_sleeps(piece))
    :pause(_) | :compute(_) | :brief(_) | :fail_job => 0
  })
}

// A cleanup that may be late has 5 s more, or until 10 s after any further limit that came in time.
fn latest_end(end: Duration, limits: [Duration]) -> Duration {
  var latest = end
  for limit in limits.sorted() {
    if limit <= latest { latest = max(latest, limit + cleanup_time) }
  }

  latest + cleanup_time
}

fn expect_written_limits(limit: Limit, programs: [List<Step>]) {
  sim.set_max_delay(0ms)
  report = play(limit, programs)
  expect report.sleeps.size == programs.sum(steps => count_sleeps(steps))
  for sleep in report.sleeps {
    Written { deadline, cancel, cleanup, all_limits } = sleep.written
    end = min(deadline else forever, cancel else forever)
    if cleanup is some(Cleanup { may_be_late: true, .. }) {
      expect min(sleep.due, end) <= sleep.ended
      expect sleep.ended <= max(sleep.began, min(sleep.due, latest_end(end, all_limits)))
      continue
    }

    expect sleep.ended == max(sleep.began, min(sleep.due, end))

    // What happens at the very moment of the end can go either way.
    expect sleep.due == end or sleep.is_whole == (sleep.due < end)
    expect sleep.began == end or sleep.was_canceled == (sleep.began > end)

    // A cleanup's time left depends on whether its cancel has come.
    if cleanup is not none { continue }
    if deadline is some(time) {
      expect sleep.time_left == max(time - sleep.began, 0s)
    } else {
      expect sleep.time_left > 1000h
    }
  }
}

test "every wait has just the limits that it's written inside, whoever runs it" (_seed: u8) {
  limit = sim.one_of([Limit.open, draw_limit()])
  expect_written_limits(limit, List.filled_by(2 + Sim.below(4), _ => draw_program()))
}

// Makes most of the holds shared ones.
fn with_readers(steps: [Step]) -> List<Step> {
  steps.map(step => match step {
    :hold(lock, inner) => if Sim.below(4) == 0 {
      Step.hold(lock, with_readers(inner))
    } else {
      Step.share(lock, with_readers(inner))
    }
    :under(limit, inner) => Step.under(limit, with_readers(inner))
    :region(pieces) => Step.region(pieces.map(piece => with_readers(piece)))
    else => step
  })
}

test "every wait has just those limits when readers share the locks" (_seed: u8) {
  limit = sim.one_of([Limit.open, draw_limit()])
  expect_written_limits(limit, List.filled_by(3 + Sim.below(4), _ => with_readers(draw_program())))
}

// Makes about a third of the steps cleanups, and some of the sleeps outlast those.
fn with_cleanups(steps: [Step]) -> List<Step> {
  steps.map(step => {
    changed = match step {
      :sleep(name, time) => Step.sleep(name, sim.one_of([time, 20s]))
      :under(limit, inner) => Step.under(limit, with_cleanups(inner))
      :hold(lock, inner) => Step.hold(lock, with_cleanups(inner))
      :share(lock, inner) => Step.share(lock, with_cleanups(inner))
      :region(pieces) => Step.region(pieces.map(piece => with_cleanups(piece)))
      else => step
    }

    if Sim.below(3) == 0 { Step.cleanup([changed]) } else { changed }
  })
}

test "every cleanup has just the time that it's written with, whoever runs it" (_seed: u8) {
  limit = sim.one_of([Limit.open, draw_limit()])
  programs = List.filled_by(2 + Sim.below(4), _ => draw_program())
  expect_written_limits(limit, programs.map(steps => {
    with_cleanups(if Sim.below(2) == 0 { steps } else { with_readers(steps) })
  }))
}

test "cleanups inside each other's regions get no more time, however deep they go" {
  limit = each(Limit.deadline(100ms), Limit.cancel(100ms))
  (pause, has_plain_levels, has_own_levels) = (each(1ms, 1s), each(false, true), each(false, true))

  // Most levels are taken by a helper, and each begins before the limit comes or else after it.
  var nest: Step = :cleanup([:sleep("", 1h)])
  for level in 0..12 {
    (own, other) = ([Step.pause(2 * pause)].list(), [Step.pause(pause), nest].list())
    region: Step =
      :region(if has_own_levels and level % 3 == 0 { [other, own] } else { [own, other] })
    nest = if has_plain_levels and level % 2 == 0 { region } else { :cleanup([region]) }
  }

  waiters = List.filled(3, [Step.pause(1ms), Step.brief(0)].list())
  expect_written_limits(:open, [[Step.under(limit, [:hold(0, [nest])])].list()] + waiters)
}

test "every wait has just those limits in every order that's tried" {
  saves: Step = :region(List.filled(3, [:sleep("", 2s)]))
  job: Step = :region([
    [:under(:shield(3s), [saves])],
    [:brief(1), saves],
    [:under(:deadline(50ms), [saves]), saves],
  ])

  programs: List<List<Step>> = [
    [:under(:cancel(100ms), [:hold(0, [job])])],
    [:hold(1, [saves])],
    [:under(:cancel(20ms), [:pause(1ms), :brief(0), :sleep("", 2s)])],
    [:pause(1ms), :brief(0), :sleep("", 2s)],
  ]

  simulate(only: [], () => expect_written_limits(:open, programs))
}

test "a shield keeps its time when the cleanup around it runs out" {
  shielded: Step = :region(List.filled(2, [:sleep("", 20s), :cleanup([:sleep("", 20s)])]))
  task: Step = :under(:shield(each(4s, 8s, 1h)), [each(shielded, Step.cleanup([shielded]))])
  job: Step = :cleanup([:hold(0, [:region([[:pause(10ms)], [task]])])])
  waiter: List<Step> = [:pause(1ms), :brief(0)]
  simulate(only: [], () => expect_written_limits(:open, [
    [:under(:cancel(100ms), [job])],
    waiter,
    waiter,
  ]))
}
