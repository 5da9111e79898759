// Has threads make sections back to back on one lock, and prints how long they were stalled: under
// an ordinary lock, with `brief`, and with `hold`.

import helperlock { Guarded, Lock, Locks, Regions, Task, Worker }

const usage = "usage: stalls THREADS NANOSECONDS_PER_SECTION MILLISECONDS_PER_RUN"
const lock = Lock<Noise>.at(0)

data Noise { state: u64 = 1 }

fn Noise.stir(edit self, steps: Int) -> u64 {
  for _ in 0..steps { @state = (@state ^ (@state >> 29)) *% 0x9e37_79b9_7f4a_7c15 }
  @state
}

locked port Ordinary = Noise { stir }

Noise is Guarded {
  rank = 0

  fn apply(edit self, steps: Int) -> u64 { @stir(steps) }
}

data NoTask {}

NoTask is Task {
  Output = Bool

  fn run(take self, edit _worker: Worker<NoTask>) -> Bool { panic("no region is opened") }
}

fn main() -> u8 {
  [some(threads), some(nanoseconds), some(ms)] = Env.args().map(arg => arg.to_int()) else {
    Log.line(usage)
    return 2
  }

  with Ordinary = Noise {},
      Locks = helperlock.guard([Noise {}]),
      Regions = helperlock.regions<NoTask>() {
    steps = steps_in(nanoseconds)
    time = Duration.from_ms(ms)
    print_row("{nanoseconds} ns", ["longest stall", "stalls per thread", "whole run", "sections"])
    measure("ordinary lock", threads, time, _ => Ordinary.stir(steps))
    measure("helper brief", threads, time, worker => worker.brief(lock, steps))
    measure("helper hold", threads, time, worker => {
      worker.hold(lock, (_, noise) => noise.stir(steps))
    })
  }

  0
}

// Returns how many of `stir`'s steps take that long on this machine.
fn steps_in(nanoseconds: Int) -> Int {
  sample = 2_000_000
  times = List.filled_by(5, _ => {
    start = Clock.monotonic()
    _ = Ordinary.stir(sample)
    Clock.monotonic() - start
  })

  nanoseconds * sample / (1000 * times.sorted()[0].micros())
}

fn measure<E: Copy>(
  name: Str,
  threads: Int,
  time: Duration,
  section: concurrent fn(edit Worker<NoTask>) -> u64 fails E,
) fails E {
  start = Clock.monotonic()
  by_thread = Worker<NoTask>.on_threads(threads, worker => {
    var stalls = Stalls {}, before = Clock.monotonic()
    while before - start < time {
      _ = section(edit worker)
      after = Clock.monotonic()
      stalls.add_section(after - replace(edit before, after))
    }

    stalls
  })

  whole_run = Clock.monotonic() - start
  longest = by_thread.map(stalls => stalls.longest).max() else panic("there's a thread")
  mean_total = by_thread.sum(stalls => stalls.total) / threads
  sections = by_thread.sum(stalls => stalls.sections).with_commas()
  print_row(name, [longest, mean_total, whole_run].map(each => "{each.ms()} ms") + [sections])
}

// One thread's stalls. A section that takes a millisecond or more counts toward `total`.
data Stalls { sections: Int = 0, longest: Duration = 0s, total: Duration = 0s }

fn Stalls.add_section(edit self, time: Duration) {
  @sections += 1
  @longest = max(@longest, time)
  if time >= 1ms { @total += time }
}

fn print_row(name: Str, cells: [Text]) {
  Console.print(name.pad_end(14) + cells.map(cell => cell.pad_start(19)).join(""))
}
