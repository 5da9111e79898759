// A search tree that stays balanced by rebuilding any subtree that has grown lopsided, as a
// scapegoat tree does. Most rebuilds are tiny, but now and then one covers the whole tree.

pub type Tree { root: Box<Node>? = none }

// `size` counts the keys in this node and below it.
type Node { key: Int, size: Size, left: Tree, right: Tree }

// A tree that has been cut in two, around one key.
pub data Halves { left: Tree, key: Int, right: Tree }

pub fn Tree.new() -> Tree { Tree {} }

pub fn Tree.size(self) -> Size { @root?.size else 0 }

pub fn Tree.height(self) -> Int {
  node = @root else return 0
  1 + max(node.left.height(), node.right.height())
}

pub fn Tree.has(self, key: Int) -> Bool {
  node = @root else return false
  if key == node.key {
    true
  } else if key < node.key {
    node.left.has(key)
  } else {
    node.right.has(key)
  }
}

// Returns false if the key was there already. This may leave subtrees on the key's path lopsided.
pub fn Tree.insert(edit self, key: Int) -> Bool {
  edit node = @root else {
    self = Halves { left: Tree {}, key, right: Tree {} }.join()
    return true
  }

  if key == node.key { return false }
  is_new = if key < node.key { node.left.insert(key) } else { node.right.insert(key) }
  if is_new { node.size += 1 }
  is_new
}

// Calls `mend` on the largest lopsided subtree on the way to `key`, if there is one. Rebuilding
// that one mends all of the others, since they're inside it.
pub fn Tree.with_lopsided_subtree(edit self, key: Int, mend: fn(edit Tree)) {
  if @is_lopsided() { return mend(edit self) }
  edit node = @root else return
  if key < node.key {
    node.left.with_lopsided_subtree(key, mend)
  } else if key > node.key {
    node.right.with_lopsided_subtree(key, mend)
  }
}

// Whether one side has over three quarters of the gaps between keys.
fn Tree.is_lopsided(self) -> Bool {
  node = @root else return false
  4 * (max(node.left.size(), node.right.size()) + 1) > 3 * (node.size + 1)
}

// Balances the tree perfectly, in place.
pub fn Tree.rebuild(edit self) {
  if @size() <= 2 { return }
  @rotate_to_root(@size() / 2)
  edit node = @root else panic("the tree isn't empty")

  // allow(may-not-terminate): each side has at most half of the keys.
  node.left.rebuild()
  node.right.rebuild()
}

// The first step of `rebuild`. The halves can then be rebuilt apart from each other, and joined.
pub fn Tree.halve(take self) -> Halves {
  require @size() > 0

  @rotate_to_root(@size() / 2)
  var node = @take_root()
  Halves { left: take node.left, key: node.key, right: take node.right }
}

pub fn Halves.join(take self) -> Tree {
  size = @left.size() + 1 + @right.size()
  Tree { root: Box.of(Node { key: @key, size, left: take @left, right: take @right }) }
}

// Makes the root the key that has `rank` smaller ones.
fn Tree.rotate_to_root(edit self, rank: Int) {
  var top = @take_root()
  smaller = top.left.size()
  if rank == smaller {
    @root = top
    return
  }

  edit side = if rank < smaller { top.left } else { top.right }

  // allow(may-not-terminate): it goes down one level of the tree.
  side.rotate_to_root(if rank < smaller { rank } else { rank - smaller - 1 })
  var risen = side.take_root()
  edit inner = if rank < smaller { risen.right } else { risen.left }
  swap(edit side, edit inner)
  risen.size = top.size
  top.size = top.left.size() + 1 + top.right.size()
  inner.root = top
  @root = risen
}

fn Tree.take_root(edit self) -> Box<Node> { @root.take() else panic("the tree isn't empty") }
