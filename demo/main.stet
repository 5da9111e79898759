// Shows how long threads are stalled by a search tree's rebuilds, under an ordinary lock and under
// a helper lock. The keys rise, as timestamps do, so the whole tree is rebuilt again and again.

import cores
import helperlock { Locks, Regions, Worker }
import ./shared_tree { Rebuild, SharedTree, Tally, tally_lock }
import ./tree { LeafBytes, Tree, default_leaf_bytes }

const usage = "usage: demo [KEYS [THREADS]], with at least 1 key, and 1 to 256 threads"

// An insert that takes this long counts as a stall.
const stall_threshold = 1ms

// With large leaves, it takes billions of keys to make a long rebuild. So the demo first runs with
// leaves of four keys, which give the tree as many forks as that would.
const tiny_leaf_bytes = 8

data Stalls { longest: Duration = 0s, total: Duration = 0s }

fn main() -> u8 {
  (keys, threads) = parse_arguments() else {
    Log.line(usage)
    return 2
  }

  Console.print("{keys.with_commas()} rising keys, on {threads.with_noun("thread", "threads")}")
  for (name, leaf_bytes) in [
    ("tiny leaves", tiny_leaf_bytes),
    ("large leaves", default_leaf_bytes),
  ] {
    Console.print("")
    print_row(name, ["longest stall", "stalls per thread", "whole run"])
    with_ordinary_lock(keys, threads, leaf_bytes)
    with_helper_lock(keys, threads, leaf_bytes)
  }

  0
}

fn parse_arguments() -> (Int, Int)? {
  args = Env.args()
  keys = if args.size > 0 { try args[0].to_int() } else { 4_000_000 }
  threads = if args.size > 1 { try args[1].to_int() } else { cores.count() }
  if args.size > 2 or keys < 1 or not 1 <= threads <= helperlock.max_threads { return none }
  (keys, threads)
}

type PlainTree { tree: Tree = Tree.new(), leaf_bytes: LeafBytes }

locked port Ordinary = PlainTree { insert }

fn PlainTree.insert(edit self, key: Int) -> Bool {
  insertion = @tree.insert(key, @leaf_bytes)
  if insertion is :split {
    @tree.with_lopsided_subtree(key, subtree => subtree.rebuild())
  }

  insertion is not :found
}

fn with_ordinary_lock(keys: Int, threads: Int, leaf_bytes: LeafBytes) {
  with Ordinary = PlainTree { leaf_bytes } {
    measure("ordinary lock", keys, threads, (_, key) => Ordinary.insert(key))
  }
}

fn with_helper_lock(keys: Int, threads: Int, leaf_bytes: LeafBytes) {
  with Locks = helperlock.guard([SharedTree { leaf_bytes }]),
      Locks = helperlock.guard([Tally {}]),
      Regions = helperlock.regions<Rebuild>() {
    measure("helper lock", keys, threads, (worker, key) => shared_tree.insert(edit worker, key))

    rebuilt = Worker<Rebuild>.on_threads(threads, worker => {
      worker.hold(tally_lock, (holder, tally) => tally.keys_by_worker.get(holder.number) else 0)
    })

    Console.print(
      "keys rebuilt in regions, by thread: {rebuilt.map(n => n.with_commas()).join("  ")}"
    )

    if rebuilt.sum() == 0 { Console.print("there was no rebuild to help with") }
  }
}

// Has the threads insert `0..keys` between them, and prints a row about their stalls.
fn measure<E: Copy>(
  name: Str,
  keys: Int,
  threads: Int,
  insert: concurrent fn(edit Worker<Rebuild>, Int) -> Bool fails E,
) fails E {
  start = Clock.monotonic()
  by_thread = Worker<Rebuild>.on_threads(threads, worker => {
    var stalls = Stalls {}, before = Clock.monotonic()
    for key in worker.number..keys by threads {
      if not insert(edit worker, key) { panic("each key is inserted once") }
      after = Clock.monotonic()
      stalls.longest = max(stalls.longest, after - before)
      if after - before >= stall_threshold { stalls.total += after - before }
      before = after
    }

    stalls
  })

  whole_run = Clock.monotonic() - start
  longest = by_thread.map(stalls => stalls.longest).max() else panic("there's a thread")
  mean_total = by_thread.sum(stalls => stalls.total) / threads
  print_row(name, [longest, mean_total, whole_run].map(time => "{time.ms()} ms"))
}

fn print_row(name: Str, cells: [Text]) {
  Console.print(name.pad_end(14) + cells.map(cell => cell.pad_start(19)).join(""))
}
