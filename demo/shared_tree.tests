import helperlock { Locks, Regions }
import ./tree { is_sound_tree_of }

// With so small a grain, and one key to a leaf, a few keys are enough for nested regions.
with Locks = helperlock.guard([SharedTree { grain: 2, leaf_bytes: 2 }]),
  Locks = helperlock.guard([Tally {}]),
  Regions = helperlock.regions<Rebuild>()

// Has three threads share out `keys`, and returns how many of them were new.
fn insert_together(keys: [Int]) -> Int {
  Worker<Rebuild>
    .on_threads(3, worker => {
      var added = 0
      for at in worker.number..keys.size by 3 {
        added += Int(insert(edit worker, keys[at]))
        expect has(edit worker, keys[at])
      }

      added
    })
    .sum()
}

fn final_tree() -> Tree {
  Worker<Rebuild>.on_threads(1, worker => worker.hold(tree_lock, (_, held) => held.tree))[0]
}

test "threads that insert together agree with a Set, and leave the tree balanced" (
  keys: List<Int>,
) {
  model = Set.of(keys)
  expect insert_together(keys) == model.size
  expect is_sound_tree_of(final_tree(), model.keys().sorted())
}

test "no key is lost when inserts race with rebuilds" {
  keys = List.filled_by(15, key => key)
  expect simulate(only: [], () => insert_together(keys)) == keys.size
  expect is_sound_tree_of(final_tree(), keys)
}
