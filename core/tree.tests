const tank = Limits { floor: 0, ceiling: 10 }

// Measures the tree, without believing its stored heights.
fn depth(tree: Tree) -> Int {
  match tree.shape {
    :leaf(_) => 0
    :branch(left, right) => max(depth(left), depth(right)) + 1
  }
}

test "the tree stays shallow when every insert is at the front, in the middle or at the end" {
  halves = each(0, 1, 2)
  var tree = Tree.of(tank, [])
  for _ in 0..4096 { tree.make_edit(tank, tree.size * halves / 2, :insert(1)) }

  // There are at most 128 leaves, and an AVL tree that's 10 deep has at least 144.
  expect depth(tree) < 10
}

test "the tree gets shallower as it's emptied" {
  var tree = Tree.of(tank, List.filled(4096, 1))
  while tree.size > leaf_capacity { tree.make_edit(tank, 0, :remove) }
  expect depth(tree) == 0
}
