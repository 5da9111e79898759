// The load that the package is tuned on. Each part checks its own answers, and prints how long it
// took and how long its threads were stalled.

import helperlock { Guarded, Lock, Locks, Regions, Task, Worker }
import random
import /demo/shared_tree { Rebuild, SharedTree, Tally }

const usage = "usage: load THREADS [sections | rebuilds | rising | random]"

// A round is ten brief sections and one short hold.
const rounds = 2_000_000
const spread_locks = 64
const hot_lock = Lock<Counter>.at(0)

const rebuilds = 20
const flat_tasks = 100_000
const fork_depth = 16

// About how many of `churn`'s steps take a microsecond.
const steps_per_microsecond = 720

const keys = 4_000_000

type Part = sections | rebuilds | rising | random

fn main() -> u8 {
  (threads, parts) = parse_arguments() else {
    Log.line(usage)
    return 2
  }

  print_row("{threads} threads", ["whole run", "longest stall", "stalls per thread"])
  for part in parts {
    start = Clock.monotonic()
    by_thread = match part {
      :sections => run_sections(threads)
      :rebuilds => run_rebuilds(threads)
      :rising => run_tree(threads, i => i)
      :random => run_tree(threads, shuffle)
    }

    whole_run = Clock.monotonic() - start
    longest = by_thread.map(stalls => stalls.longest).max() else panic("there's a thread")
    mean_total = by_thread.sum(stalls => stalls.total) / threads
    print_row(part.name, [whole_run, longest, mean_total].map(time => "{time.ms()} ms"))
  }

  0
}

fn parse_arguments() -> (Int, List<Part>)? {
  args = Env.args()
  threads = try (try args.first()).to_int()
  if args.size > 2 or not 1 <= threads <= helperlock.max_threads { return none }
  if args.size == 1 { (threads, copy Part.all) } else { (threads, [try Part.from_name(args[1])]) }
}

fn print_row(name: Str, cells: [Text]) {
  Console.print(name.pad_end(14) + cells.map(cell => cell.pad_start(19)).join(""))
}

// One thread's stalls. A step that takes a millisecond or more counts toward `total`.
data Stalls { step_began: MonotonicTime, longest: Duration = 0s, total: Duration = 0s }

fn Stalls.new() -> Stalls { Stalls { step_began: Clock.monotonic() } }

fn Stalls.end_step(edit self) {
  now = Clock.monotonic()
  time = now - replace(edit @step_began, now)
  @longest = max(@longest, time)
  if time >= 1ms { @total += time }
}

data Counter { total: Int = 0 }

Counter is Guarded {
  rank = 0

  fn apply(edit self, amount: Int) -> Int {
    @total += amount
    @total
  }
}

// Returns the sum of the counters.
fn grand_total() -> Int {
  Worker<Work>.on_threads(1, worker => {
    List.filled_by(1 + spread_locks, index => worker.brief(Lock<Counter>.at(index), 0)).sum()
  })[0]
}

fn run_sections(threads: Int) -> List<Stalls> {
  with Locks = helperlock.guard(List.filled(1 + spread_locks, Counter {})),
      Regions = helperlock.regions<Work>() {
    by_thread = Worker<Work>.on_threads(threads, worker => {
      var rng = random.new(u64(worker.number)), stalls = Stalls.new()
      for _ in worker.number..rounds by threads {
        for _ in 0..10 { _ = worker.brief(pick_lock(edit rng), 1) }
        worker.hold(pick_lock(edit rng), (_, counter) => counter.total += 1)
        stalls.end_step()
      }

      stalls
    })

    if grand_total() != 11 * rounds { panic("a change was lost") }
    by_thread
  }
}

fn pick_lock(edit rng: random.Rng) -> Lock<Counter> {
  pick = rng.below(2 * spread_locks)
  if pick < spread_locks { Lock<Counter>.at(1 + pick) } else { hot_lock }
}

// A task that splits in two `depth` times over. Its leaves are numbered from `first`.
data Work { first: Size, depth: Size }

Work is Task {
  Output = u64

  fn run(take self, edit worker: Worker<Work>) -> u64 {
    if @depth > 0 {
      depth = @depth - 1

      // allow(may-not-terminate): the depth falls at each level.
      halves =
        worker.region([Work { first: @first, depth }, Work { first: @first + (1 << depth), depth }])
      return halves[0] ^ halves[1]
    }

    if @first % 10 == 0 {
      lock = Lock<Counter>.at(1 + @first / 10 % spread_locks)
      _ = worker.brief(lock, 1) catch refusal { panic("{refusal}") }
    }

    churn(u64(@first), microseconds: 1 + shuffle(@first) % 10)
  }
}

fn churn(seed: u64, microseconds: Int) -> u64 {
  var state = seed
  for _ in 0..microseconds * steps_per_microsecond {
    state = (state ^ (state >> 29)) *% 0x9e37_79b9_7f4a_7c15
  }

  state
}

// The first thread does the rebuilds, and the others ask for the hot lock until it has done all.
fn run_rebuilds(threads: Int) -> List<Stalls> {
  with Locks = helperlock.guard(List.filled(1 + spread_locks, Counter {})),
      Regions = helperlock.regions<Work>() {
    by_thread = Worker<Work>.on_threads(threads, worker => {
      var stalls = Stalls.new(), done = 0
      while done < rebuilds {
        done = if worker.number == 0 { rebuild(edit worker) } else { worker.brief(hot_lock, 0) }
        stalls.end_step()
      }

      stalls
    })

    further_locks = flat_tasks.ceil_div(10) + (1 << fork_depth).ceil_div(10)
    if grand_total() != rebuilds + rebuilds / 2 * further_locks { panic("a task didn't run once") }
    by_thread
  }
}

// Returns how many rebuilds have been done.
fn rebuild(edit worker: Worker<Work>) -> Int {
  worker.hold(hot_lock, (holder, counter) => {
    pieces: List<Work> = if counter.total % 2 == 0 {
      List.filled_by(flat_tasks, first => Work { first, depth: 0 })
    } else {
      [Work { first: 0, depth: fork_depth }]
    }

    _ = holder.region(pieces)
    counter.total += 1
    counter.total
  })
}

// After each insert, a thread looks up a key that it inserted at some earlier time.
fn run_tree(threads: Int, key_at: pure fn(Size) -> Int) -> List<Stalls> {
  with Locks = helperlock.guard([SharedTree {}]),
      Locks = helperlock.guard([Tally {}]),
      Regions = helperlock.regions<Rebuild>() {
    Worker<Rebuild>.on_threads(threads, worker => {
      var rng = random.new(u64(worker.number)), stalls = Stalls.new()
      for i in worker.number..keys by threads {
        if not shared_tree.insert(edit worker, key_at(i)) { panic("each key is inserted once") }
        earlier = i - threads * rng.below(i / threads + 1)
        if not shared_tree.has(edit worker, key_at(earlier)) { panic("a key was lost") }
        stalls.end_step()
      }

      stalls
    })
  }
}

// Puts the numbers below `keys` in no order, without a table of them. Each pass is a permutation of
// the numbers of 22 bits.
fn shuffle(number: Size) -> Int {
  mask: u64 = (1 << 22) - 1
  var bits = u64(number)
  loop {
    bits = (bits *% 0x9e37_79b9 +% 1) & mask
    bits = ((bits ^ (bits >> 11)) *% 0x1ce4_e5b9) & mask
    bits ^= bits >> 12
    if bits < keys { return Int(bits) }
  }
}
