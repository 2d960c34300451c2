// The proof that a tree is shallow, however it was built or edited. None of this is compiled.

part of tree

// The height of a tree that's built by halving.
spec fn halvings(size: Int) -> Int {
  claim result >= 0

  if size <= leaf_capacity { 0 } else { halvings(size - size / 2) + 1 }
}

proof fn halves_are_level(size: Int) {
  claim halvings(size) <= halvings(size + 1) <= halvings(size) + 1
  decreases max(size, 0)

  if size > leaf_capacity { halves_are_level(size - size / 2) }
}

// The most steps that it takes to reach a leaf, by the tree's real shape.
pub spec fn Tree.depth(self) -> Int {
  match @shape {
    :leaf(_) => 0
    :branch(left, right) => max(left.depth(), right.depth()) + 1
  }
}

// The base 2 logarithm, rounded down. It's 0 for an empty sequence.
pub spec fn log2(size: Int) -> Int {
  claim result >= 0 and 2.power(result) <= max(size, 1) < 2.power(result + 1)

  if size <= 1 { 0 } else { log2(size / 2) + 1 }
}

// The deepest that a tree of this size can be, since its size at least doubles every two levels.
pub spec fn depth_limit(size: Int) -> Int { 2 * log2(size) + 1 }

// Whatever edits led to it, a tree is within that limit.
pub proof fn stays_shallow(tree: Tree) {
  claim tree.depth() == tree.height and tree.depth() <= depth_limit(tree.size)

  doubles_every_two_levels(tree)
  if tree.depth() / 2 > log2(tree.size) {
    power_grows_with_exponent(2, log2(tree.size) + 1, tree.depth() / 2)
  }
}

proof fn doubles_every_two_levels(tree: Tree) {
  claim tree.depth() == tree.height
  claim tree.size == 0 or tree.size >= 2.power(tree.depth() / 2)

  if tree.shape is :branch(left, right) {
    doubles_every_two_levels(left)
    doubles_every_two_levels(right)
  }
}

// Two trees that can be paired leave room for their parent's height.
proof fn pair_is_short(left: Tree, right: Tree) {
  require can_pair(left, right) and left.size + right.size <= max_size
  claim max(left.height, right.height) < 97

  doubles_every_two_levels(left)
  doubles_every_two_levels(right)
}
