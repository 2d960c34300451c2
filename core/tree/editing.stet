// Editing one change, and keeping the tree balanced.

part of tree

pub type Edit = insert(Int) | set(Int) | remove

pub spec fn Edit.fits(self, position: Int, size: Int) -> Bool {
  0 <= position and (position < size or (position == size and self is :insert(_)))
}

pub spec fn edited(changes: [Int], position: Int, action: Edit) -> [Int] {
  require action.fits(position, changes.size)

  match action {
    :insert(change) => changes[..position] + [change] + changes[position..]
    :set(change) => changes[..position] + [change] + changes[position + 1..]
    :remove => changes[..position] + changes[position + 1..]
  }
}

// Edits one leaf, and then mends each node on the way back up.
pub fn Tree.make_edit(edit self, limits: Limits, position: Size, action: Edit) {
  proved require limits == @limits() and action.fits(position, @size)
  proved require action is not :insert(_) or @size < max_size
  claim @limits() == limits and @changes() == edited((old self).changes(), position, action)
  claim -1 <= @height - old @height <= 1

  // Splitting a leaf or joining two is most of the work, and neither happens higher up.
  claim steps() <= if old @height == 0 { 128 } else { 254 + old @height }
  decreases @height

  match edit @shape {
    :leaf(changes) => match action {
      :insert(change) => changes.insert(position, change)
      :set(change) => changes[position] = change
      :remove => _ = changes.remove(position)
    }
    :branch(left, right) => {
      step_down(left, right, @height)
      if position < left.size {
        left.make_edit(limits, position, action)
      } else {
        right.make_edit(limits, position - left.size, action)
      }

      // Two leaves that fit in one are joined, so that removals give memory back.
      if @height == 1 and left.size + right.size <= leaf_capacity {
        var joined = List<Int>()
        left.append_to(edit joined)
        right.append_to(edit joined)
        self = leaf(limits, joined)
        return
      }

      // Most nodes keep their children, and updating those in place saves allocating them again.
      if left.size > 0 and right.size > 0 and (left.height - right.height).abs() <= 1 {
        proof pair_is_short(left, right)
        @size = left.size + right.size
        @height = max(left.height, right.height) + 1
        @summary = left.summary.then(limits, right.summary)
        return
      }
    }
  }

  self = mended(limits, replace(edit @shape, :leaf([])))
}

// Makes a sound tree of a shape that's one edit away from being sound.
fn mended(limits: Limits, take shape: Shape) -> Tree {
  proved require match shape {
    :leaf(changes) => changes.size <= leaf_capacity + 1
    :branch(left, right) => left.limits() == limits
      and right.limits() == limits
      and -2 <= left.height - right.height <= 2
      and left.size + right.size <= max_size
  }

  claim result.limits() == limits
  claim match shape {
    :leaf(changes) => result.changes() == changes and result.height <= 1
    :branch(left, right) => result.changes() == left.changes() + right.changes()
      and 0 <= result.height - max(left.height, right.height) <= 1
      and (not can_pair(left, right) or result.height > max(left.height, right.height))
  }

  claim steps() <= if shape is :leaf(_) { 128 } else { 0 }

  match take shape {
    :leaf(changes) => if changes.size <= leaf_capacity {
      leaf(limits, changes)
    } else {
      Tree.of(limits, changes)
    }
    :branch(left, right) => {
      if left.size == 0 { return right }
      if right.size == 0 { return left }
      if left.height > right.height + 1 { return rotated_right(limits, left, right) }
      if right.height > left.height + 1 { return rotated_left(limits, left, right) }
      branch(limits, left, right)
    }
  }
}

fn rotated_right(limits: Limits, take left: Tree, take right: Tree) -> Tree {
  proved require left.limits() == limits and right.limits() == limits
  proved require left.height == right.height + 2 and right.size > 0
  proved require left.size + right.size <= max_size
  claim result.limits() == limits and result.changes() == left.changes() + right.changes()
  claim 0 <= result.height - left.height <= 1

  (outer, inner) = children(left)
  if outer.height >= inner.height { return branch(limits, outer, branch(limits, inner, right)) }
  (first, second) = children(inner)
  branch(limits, branch(limits, outer, first), branch(limits, second, right))
}

fn rotated_left(limits: Limits, take left: Tree, take right: Tree) -> Tree {
  proved require left.limits() == limits and right.limits() == limits
  proved require right.height == left.height + 2 and left.size > 0
  proved require left.size + right.size <= max_size
  claim result.limits() == limits and result.changes() == left.changes() + right.changes()
  claim 0 <= result.height - right.height <= 1

  (inner, outer) = children(right)
  if outer.height >= inner.height { return branch(limits, branch(limits, left, inner), outer) }
  (first, second) = children(inner)
  branch(limits, branch(limits, left, first), branch(limits, second, outer))
}

fn children(take tree: Tree) -> (Tree, Tree) {
  proved require tree.height > 0

  :branch(left, right) = take tree.shape else never
  (left, right)
}
