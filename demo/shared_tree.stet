// The search tree under a helper lock. Lookups, inserts and small rebuilds are brief sections. A
// large rebuild is a region, so the threads that it blocks finish it together.

import helperlock { Guarded, Lock, Task, Worker }
import ./tree { Halves, LeafBytes, Tree, default_leaf_bytes }

// A subtree with no more than `grain` leaves is rebuilt by one thread.
pub data SharedTree {
  tree: Tree = Tree.new(),
  grain: Grain = 4096,
  leaf_bytes: LeafBytes = default_leaf_bytes,
}

pub type Grain = Int where it >= 1
pub type Request = has(Int) | insert(Int)

// `answer` says whether the key was found, or whether it was added.
pub data Reply { answer: Bool, needs_large_rebuild: Bool = false }

pub SharedTree is Guarded {
  rank = 1

  fn apply(edit self, request: Request) -> Reply {
    match request {
      :has(key) => Reply { answer: @tree.has(key) }
      :insert(key) => {
        insertion = @tree.insert(key, @leaf_bytes)
        var reply = Reply { answer: insertion is not :found }
        if insertion is not :split { return reply }
        @tree.with_lopsided_subtree(key, subtree => {
          if subtree.leaf_count() <= @grain {
            subtree.rebuild()
          } else {
            reply.needs_large_rebuild = true
          }
        })

        reply
      }
    }
  }
}

// How many keys each worker has rebuilt in regions. Tasks take this lock while the tree's is held,
// so it has a higher rank.
pub data Tally { keys_by_worker: Map<Int, Int> = Map() }

pub data Credit { worker: Int, keys: Size }

pub Tally is Guarded {
  rank = 2

  fn apply(edit self, credit: Credit) -> Int {
    edit total = @keys_by_worker.get_or_insert(credit.worker, 0)
    total += credit.keys
    total
  }
}

pub const tree_lock = Lock<SharedTree>.at(0)
pub const tally_lock = Lock<Tally>.at(0)

// A task owns its subtree, and hands it back balanced.
pub data Rebuild { tree: Tree, grain: Grain }

pub Rebuild is Task {
  Output = Tree

  fn run(take self, edit worker: Worker<Rebuild>) -> Tree {
    if @tree.leaf_count() <= @grain {
      @tree.rebuild()
      credit = Credit { worker: worker.number, keys: @tree.key_count() }

      // allow(may-not-terminate): the tally's lock has no regions to help with.
      _ = worker.brief(tally_lock, credit) catch refusal { panic("{refusal}") }
      return take @tree
    }

    Halves { left, boundary, right } = (take @tree).halve()
    grain = @grain
    var halves = worker.region([Rebuild { tree: left, grain }, Rebuild { tree: right, grain }])

    // `remove` moves each half out, where a list pattern would copy it.
    Halves { left: halves.remove(0), boundary, right: halves.remove(0) }.join()
  }
}

pub fn has(edit worker: Worker<Rebuild>, key: Int) -> Bool {
  worker.brief(tree_lock, :has(key)).answer
}

// Returns false if the key was there already.
pub fn insert(edit worker: Worker<Rebuild>, key: Int) -> Bool {
  reply = worker.brief(tree_lock, :insert(key))
  if reply.needs_large_rebuild {
    // Another thread may have done the rebuild since, so the subtree is looked for again.
    worker.hold(tree_lock, (holder, held) => held.tree.with_lopsided_subtree(key, subtree => {
      whole = Rebuild { tree: replace(edit subtree, Tree.new()), grain: held.grain }
      subtree = whole.run(edit holder)
    }))
  }

  reply.answer
}
