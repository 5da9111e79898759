const now = MonotonicTime.distant_past() + 1h

fn plain_job(left: Duration) -> TimeLeft {
  TimeLeft { for_waits: max(left, 0s), for_cleanups: left + cleanup_time }
}

fn in_cleanup(left: Duration) -> TimeLeft { TimeLeft { for_waits: left, for_cleanups: left } }

test "a deadline that's just after the outer one is that, unless it's by whole milliseconds" {
  outer = plain_job(1s).limits_at(now, false, none)
  (gap, is_same) = each(
    (-1us, false),
    (1us, true),
    (999us, true),
    (1ms, false),
    (1999us, true),
    (2ms, false),
    (2001us, false),
  )

  deadline = plain_job(1s + gap).limits_at(now, false, outer).deadline
  expect deadline == if is_same { outer.deadline } else { outer.deadline + gap }
}

test "a region is helped until its deadline, and only then needs the clock" {
  expect plain_job(1s).limits_at(now, false, none).help_ends == now + 1s
  expect plain_job(-1s).limits_at(now, false, none).have_ended_help(now)

  is_canceled = each(false, true)
  limits = TimeLeft { for_waits: forever }.limits_at(now, is_canceled, none)
  expect not limits.need_clock() and limits.have_ended_help(now + 1000h) == is_canceled
}

test "a cleanup's region is only helped before its deadline, and if it ends with those around it" {
  expect in_cleanup(5s).limits_at(now, false, none).have_ended_help(now)
  outer = in_cleanup(6s).limits_at(now, false, none)
  expect outer.help_ends == now + 6s

  // A plain region in between passes the cleanup's end on.
  around = each(outer, plain_job(6s).limits_at(now, false, outer))
  expect in_cleanup(6s).limits_at(now, false, around).help_ends == now + 6s
  expect in_cleanup(11s).limits_at(now, false, around).have_ended_help(now)
}
