fn Tree.keys(self) -> List<Int> {
  node = @root else return []
  node.left.keys() + [node.key] + node.right.keys()
}

pub fn is_sound_tree_of(tree: Tree, keys: [Int]) -> Bool { tree.keys() == keys and tree.is_sound() }

// Whether every size is right, and no side has over three times the gaps of the other.
fn Tree.is_sound(self) -> Bool {
  node = @root else return true
  (left, right) = (node.left.keys().size + 1, node.right.keys().size + 1)
  node.size == left + right - 1
    and left <= 3 * right
    and right <= 3 * left
    and node.left.is_sound()
    and node.right.is_sound()
}

test "it agrees with a Set, and stays balanced" (keys: List<Int>) {
  var tree = Tree.new(), model = Set<Int>()
  for key in keys {
    expect tree.has(key) == model.has(key)
    expect tree.insert(key) == not model.has(key)
    model.add(key)
    tree.with_lopsided_subtree(key, subtree => subtree.rebuild())
    expect is_sound_tree_of(tree, model.keys().sorted())
  }
}

test "a chain is rebuilt to the least height, whole or by halves" {
  count = each(1..70)
  step = each(1, -1)
  var chain = Tree.new()
  for i in 0..count { _ = chain.insert(i * step) }

  var whole = copy chain, halves = chain.halve()
  whole.rebuild()
  halves.left.rebuild()
  halves.right.rebuild()
  for tree in [whole, halves.join()] {
    expect is_sound_tree_of(tree, chain.keys())
    expect 1 << (tree.height() - 1) <= count
  }
}
