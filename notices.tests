import sim

const lock = Position { rank: 1, index: 2 }

// Worker 0 posts a notice now, and withdraws it after a second. Returns when worker 1, which asks
// for `wanted` at `asks_at`, gets to go on.
fn time_of_entry(limit: Duration, wanted: Position, asks_at: Duration) -> Duration {
  sim.set_max_delay(0ms)
  start = Clock.monotonic()
  notice = Notice.new(0, lock, start, limit)
  notice.post()
  (_, time) = tasks.all(
    () => (tasks.sleep(1s), notice.withdraw()),
    () => {
      _ = tasks.sleep(asks_at)
      var lookout = Lookout.new()
      lookout.before_call(wanted, 2, () => Clock.monotonic())
      Clock.monotonic() - start
    },
  )

  expect count_for(lock) == 0
  time
}

test "a section waits for a call that's late, and for no other" {
  (limit, asks_at) =
    (each(Duration.from_seconds(Int.min_value()), 0s, 50ms, forever), each(0s, 1ms, 50ms, 51ms))
  expect time_of_entry(limit, lock, asks_at) == if asks_at > max(limit, 0s) { 1s } else { asks_at }
}

test "a late call holds up no section on a neighboring lock" {
  other = each(Position { ..lock, index: 3 }, Position { ..lock, rank: Int.min_value() })
  expect time_of_entry(0s, other, 10ms) == 10ms
}

test "a thread only goes without a look after quick calls, and never for more than fifteen" (
  gaps: List<Bool>,
) {
  sim.set_max_delay(0ms)
  notice = Notice.new(0, lock, Clock.monotonic(), forever)
  notice.post()
  var lookout = Lookout.new(), unseen = 0, has_had_quick_call = false
  for has_gap in gaps + List.filled(100, false) {
    if has_gap { _ = tasks.sleep(1ms) } else { has_had_quick_call = true }
    unseen += 1
    lookout.before_call(lock, 2, () => {
      unseen = 0
      Clock.monotonic()
    })

    expect unseen <= if has_had_quick_call { 15 } else { 0 }
  }

  notice.withdraw()
}
