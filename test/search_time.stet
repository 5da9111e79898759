// Checks that a thread's search for a task takes time in proportion to the open regions, however
// they're nested and whatever blocks it. The board is locked meanwhile, so a slower search would
// let helpers hold up the job that they came to help.

import random
import /board { Board }
import /limits { Limits }
import /region { Region }
import /scope { Bell, Blocker, Context, Hold, RegionId }

// Searching a board once is compared with searching one that's `growth` times smaller that often.
const growth = 32
const small_depth = 100

// The two should take about as long. A search that's quadratic would take `growth` times longer.
const most_slowdown = 8
const clock_slack = 50us

fn main() -> u8 {
  for seed in 0..40 {
    small = search_times(u64(seed), small_depth, growth)
    for at, large in search_times(u64(seed), small_depth * growth, 1) {
      if large > small[at] * most_slowdown + clock_slack {
        Console.print("seed {seed}, blocker {at}: {large}, against {small[at]} on a small board")
        return 1
      }
    }
  }

  0
}

// Returns how long `searches` searches take for each blocker. Other work on the machine can only
// add to that, so it's the least of several tries.
fn search_times(seed: u64, depth: Size, searches: Int) -> List<Duration> {
  var (board, blockers) = draw_board(seed, depth)
  bell = Bell.new()
  blockers.map(blocker => {
    var least = forever
    for _ in 0..9 {
      start = Clock.monotonic()
      for _ in 0..searches { _ = board.has_news_or_listen(blocker, bell) }
      least = min(least, Clock.monotonic() - start)
    }

    least
  })
}

// Has four workers each open three runs of `depth` nested regions, inside any earlier run. The
// shape depends only on the seed. Also returns the holds and regions that the runs begin with.
fn draw_board(seed: u64, depth: Size) -> (Board<Int, Int>, List<Blocker>) {
  var rng = random.new(seed), board = Board<Int, Int>.new()
  var blockers = List<Blocker>(), ends = List<RegionId>()
  limits = Limits.new(MonotonicTime.distant_future(), false)
  for owner in 0..4 {
    var parent: RegionId? = ends.get(rng.below(ends.size + 1))
    for _ in 0..3 {
      (hold, has_waiting_tasks) = (Hold.new(0), rng.below(2) == 0)
      for level in 0..depth {
        var region = Region<Int, Int>.new(List.filled(1 + Int(has_waiting_tasks), 0))
        _ = region.start()
        holds: List<Hold> = if level == 0 { [hold] } else { [] }
        id = board.open(owner, Context { board: 0, region: parent, holds }, region, limits)
        if level == 0 { blockers.extend([Blocker.hold(hold), Blocker.region(id)]) }
        if level == depth - 1 { ends.push(id) }
        parent = id
      }
    }
  }

  (board, blockers)
}
