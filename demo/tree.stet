// A search tree that stays balanced by rebuilding any subtree that has grown lopsided, as a
// scapegoat tree does. Most rebuilds are tiny, but now and then one covers the whole tree.
//
// The keys are in sorted leaves, so most inserts change one leaf and leave the forks alone.

import ./leaf { Leaf }

pub type Tree { root: Node = :leaf(Leaf.new()) }

type Node = leaf(Leaf) | fork(Box<Fork>)

// The second side has the keys from `boundary` on. `leaves` counts the leaves on both sides.
type Fork { boundary: Int, sides: [Tree; 2], leaves: Size }

// One key always fits, since it's kept as an offset.
pub type LeafBytes = Int where it >= 2

// The key that splits a leaf still fits in 4 KB.
pub const default_leaf_bytes = 4096 - 8

// What an insert did. Only a split can leave a subtree lopsided.
pub type Insertion = found | added | split

// A tree that has been cut in two.
pub data Halves { left: Tree, boundary: Int, right: Tree }

pub fn Tree.new() -> Tree { Tree {} }

pub fn Tree.leaf_count(self) -> Size {
  if @root is :fork(fork) { fork.leaves } else { 1 }
}

pub fn Tree.key_count(self) -> Int {
  match @root {
    :leaf(leaf) => leaf.size()
    :fork(fork) => fork.sides[0].key_count() + fork.sides[1].key_count()
  }
}

fn Fork.side_of(self, key: Int) -> Int { Int(key >= @boundary) }

pub fn Tree.has(self, key: Int) -> Bool {
  match @root {
    :leaf(leaf) => leaf.has(key)
    :fork(fork) => fork.sides[fork.side_of(key)].has(key)
  }
}

// A leaf that grows past `leaf_bytes` is split in two.
pub fn Tree.insert(edit self, key: Int, leaf_bytes: LeafBytes = default_leaf_bytes) -> Insertion {
  match edit @root {
    :leaf(leaf) => {
      if not leaf.insert(key) { return :found }
      if leaf.bytes() <= leaf_bytes { return :added }
      self = split(replace(edit leaf, Leaf.new()), key).join()
      :split
    }
    :fork(fork) => {
      insertion = fork.sides[fork.side_of(key)].insert(key, leaf_bytes)
      if insertion is :split { fork.leaves += 1 }
      insertion
    }
  }
}

// If the newest key comes last it starts a leaf of its own, so rising keys leave full ones behind.
fn split(take lower: Leaf, newest: Int) -> Halves {
  last = lower.size() - 1
  at = if newest == lower.key_at(last) { last } else { lower.size() / 2 }
  boundary = lower.key_at(at - 1) + 1
  upper = lower.split_off(at)
  Halves { left: Tree { root: :leaf(lower) }, boundary, right: Tree { root: :leaf(upper) } }
}

// Calls `mend` on the largest lopsided subtree on the way to `key`, if there is one. Rebuilding
// that one mends all of the others, since they're inside it.
pub fn Tree.with_lopsided_subtree(edit self, key: Int, mend: fn(edit Tree)) {
  :fork(fork) = edit @root else return
  if fork.is_lopsided() { return mend(edit self) }
  fork.sides[fork.side_of(key)].with_lopsided_subtree(key, mend)
}

// Whether one side has over three quarters of the leaves.
fn Fork.is_lopsided(self) -> Bool {
  4 * max(@sides[0].leaf_count(), @sides[1].leaf_count()) > 3 * @leaves
}

// Balances the tree perfectly, in place.
pub fn Tree.rebuild(edit self) {
  if @leaf_count() <= 3 { return }
  @rotate_to_root(@leaf_count() / 2)
  :fork(fork) = edit @root else panic("the tree has several leaves")

  // allow(may-not-terminate): each side has about half of the leaves.
  for edit side in fork.sides { side.rebuild() }
}

// The first step of `rebuild`. The halves can then be rebuilt apart from each other, and joined.
pub fn Tree.halve(take self) -> Halves {
  require @leaf_count() > 1

  @rotate_to_root(@leaf_count() / 2)
  var fork = @take_fork()
  Halves {
    left: replace(edit fork.sides[0], Tree {}),
    boundary: fork.boundary,
    right: replace(edit fork.sides[1], Tree {}),
  }
}

pub fn Halves.join(take self) -> Tree {
  leaves = @left.leaf_count() + @right.leaf_count()
  Tree {
    root: :fork(Box.of(Fork { boundary: @boundary, sides: [take @left, take @right], leaves })),
  }
}

// Makes the root the fork that has `rank` leaves before it.
fn Tree.rotate_to_root(edit self, rank: Int) {
  var top = @take_fork()
  before = top.sides[0].leaf_count()
  if rank == before {
    @root = :fork(top)
    return
  }

  side = Int(rank > before)

  // allow(may-not-terminate): it goes down one level of the tree.
  top.sides[side].rotate_to_root(if rank < before { rank } else { rank - before })
  var risen = top.sides[side].take_fork()
  swap(edit top.sides[side], edit risen.sides[1 - side])
  risen.leaves = top.leaves
  top.leaves = top.sides[0].leaf_count() + top.sides[1].leaf_count()
  risen.sides[1 - side].root = :fork(top)
  @root = :fork(risen)
}

fn Tree.take_fork(edit self) -> Box<Fork> {
  :fork(fork) =
    take replace(edit @root, :leaf(Leaf.new())) else panic("the tree has several leaves")
  fork
}
