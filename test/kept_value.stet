// Checks on real threads that a wait limit holds while a hold copies a value that a reader kept.

import helperlock { Busy, Guarded, Lock, Locks, Regions, Worker }
import tasks
import ./helpers/busy_machine { Tries }
import ./helpers/stubs { NoTask }

const lock = Lock<Names>.at(0)

data Names { texts: List<Text> }

Names is Guarded {
  rank = 0

  fn apply(edit self, _request: Bool) -> Size { @texts.size }
}

fn main() {
  Tries.for_time(120s).insist("a call didn't give up on time", () => gives_up_on_time(10_000_000))
}

fn gives_up_on_time(count: Size) -> Bool {
  names = Names { texts: List.filled_by(count, i => "name {i}") }
  with Locks = helperlock.guard([names]), Regions = helperlock.regions<NoTask>() {
    start = Clock.monotonic()
    times = Worker<NoTask>.on_threads(3, worker => match worker.number {
      0 => keep_and_change(edit worker, count) - start
      1 => time_to_give_up(edit worker, after: 110ms, limit: 50ms)
      else => 105ms + time_to_give_up(edit worker, after: 105ms, limit: 0s)
    })

    // The copy can be over in under 60 ms, so a call that doesn't wait has to beat it too.
    Console.print(
      "the job began at {times[0]}, 50 ms took {times[1]}, and zero ended at {times[2]}"
    )
    50ms <= times[1] <= 60ms and times[2] + 5ms < times[0]
  }
}

// Returns when the hold's job began.
fn keep_and_change(edit worker: Worker<NoTask>, count: Size) -> MonotonicTime {
  kept = worker.hold_shared(lock, (_, lent) => lent)
  _ = tasks.sleep(100ms)
  began = worker.hold(lock, (_, names) => {
    now = Clock.monotonic()
    names.texts[0] = "changed"
    _ = tasks.sleep(1s)
    now
  })

  if kept.texts.size != count or kept.texts[0] != "name 0" { panic("what was kept has changed") }
  began
}

fn time_to_give_up(edit worker: Worker<NoTask>, after: Duration, limit: Duration) -> Duration {
  _ = tasks.sleep(after)
  start = Clock.monotonic()
  _ = worker.brief_within(lock, limit, true) catch Busy(_) { return Clock.monotonic() - start }
  forever
}
