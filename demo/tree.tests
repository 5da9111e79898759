import random

fn Tree.keys(self) -> List<Int> {
  match @root {
    :leaf(leaf) => leaf.list()
    :fork(fork) => fork.sides[0].keys() + fork.sides[1].keys()
  }
}

fn Tree.height(self) -> Int {
  :fork(fork) = @root else return 0
  1 + max(fork.sides[0].height(), fork.sides[1].height())
}

pub fn is_sound_tree_of(tree: Tree, keys: [Int]) -> Bool {
  tree.keys() == keys and tree.key_count() == keys.size and tree.is_sound()
}

// Whether every count and boundary is right, and no side has over three times the other's leaves.
fn Tree.is_sound(self) -> Bool {
  :fork(fork) = @root else return true
  (left, right) = (fork.sides[0].leaf_count(), fork.sides[1].leaf_count())
  fork.leaves == left + right
    and left <= 3 * right
    and right <= 3 * left
    and fork.sides[0].keys().all(key => key < fork.boundary)
    and fork.sides[1].keys().all(key => key >= fork.boundary)
    and fork.sides.all(side => side.is_sound())
}

// Inserts `key` in the tree and in the plain version, and expects the same answers from both.
fn Tree.insert_beside(edit self, edit model: Set<Int>, key: Int, leaf_bytes: LeafBytes) {
  expect @has(key) == model.has(key)
  insertion = @insert(key, leaf_bytes)
  expect (insertion is :found) == model.has(key)
  model.add(key)
  if insertion is :split { @with_lopsided_subtree(key, subtree => subtree.rebuild()) }
}

test "it agrees with a Set, and stays balanced" (keys: List<Int>) {
  leaf_bytes = each(2, 16, default_leaf_bytes)
  var tree = Tree.new(), model = Set<Int>()
  for key in keys {
    tree.insert_beside(edit model, key, leaf_bytes)
    expect is_sound_tree_of(tree, model.keys().sorted())
  }
}

test "it agrees with a Set on thousands of keys, however far apart they are" {
  spacing = each(1, 60, 70_000, -1, -300)
  is_shuffled = each(false, true)
  var rng = random.new(1), tree = Tree.new(), model = Set<Int>()
  for i in 0..3_000 {
    key = spacing * (if is_shuffled { rng.below(8_000) } else { i })
    tree.insert_beside(edit model, key, default_leaf_bytes)
  }

  expect tree.leaf_count() > 1 and is_sound_tree_of(tree, model.keys().sorted())
}

test "a chain is rebuilt to the least height, whole or by halves" {
  count = each(2..70)
  step = each(1, -1)
  var chain = Tree.new()
  for i in 0..count { _ = chain.insert(i * step, leaf_bytes: 2) }

  var whole = copy chain, halves = chain.halve()
  whole.rebuild()
  halves.left.rebuild()
  halves.right.rebuild()
  for tree in [whole, halves.join()] {
    expect is_sound_tree_of(tree, chain.keys())
    expect 1 << (tree.height() - 1) < count
  }
}
