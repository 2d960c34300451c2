// Editing one change, and keeping the tree balanced.

part of tree

pub type Edit = insert(Int) | set(Int) | remove

pub spec fn Edit.fits(self, position: Int, size: Int) -> Bool {
  0 <= position and (position < size or (position == size and self is :insert(_)))
}

pub spec fn edited(changes: [Int], position: Int, action: Edit) -> [Int] {
  require action.fits(position, changes.size)

  match action {
    :insert(change) => changes[..position] + [change] + changes[position..]
    :set(change) => changes[..position] + [change] + changes[position + 1..]
    :remove => changes[..position] + changes[position + 1..]
  }
}

// Edits one leaf, and then mends each node on the way back up.
pub fn Tree.make_edit(edit self, limits: Limits, position: Size, action: Edit) {
  proved require limits == @limits() and action.fits(position, @size)
  proved require action is not :insert(_) or @size < max_size
  claim @limits() == limits and @changes() == edited((old self).changes(), position, action)
  claim -1 <= @height - old @height <= 1

  // Splitting a leaf or joining two is most of the work, and neither happens higher up.
  claim steps() <= if old @height == 0 { leaf_split_steps } else { leaf_edit_steps + old @height }
  decreases @height

  match edit @shape {
    :leaf(changes) => action.apply_to(edit changes, position)
    :branch(left, right) => {
      step_down(left, right, @height)
      if position < left.size {
        left.make_edit(limits, position, action)
      } else {
        right.make_edit(limits, position - left.size, action)
      }

      // Most nodes keep their children, and updating those in place is much quicker than making
      // them again. A method can't do it, since `self` can't be passed on until it's sound.
      if keeps_children(left, right, @height) {
        proof pair_is_short(left, right)
        @size = left.size + right.size
        @height = max(left.height, right.height) + 1
        @summary = left.summary.then(limits, right.summary)
        return
      }
    }
  }

  self = mended(limits, replace(edit @shape, :leaf([])), @height)
}

fn Edit.apply_to(self, edit changes: List<Int>, position: Size) {
  proved require @fits(position, changes.size)

  match self {
    :insert(change) => changes.insert(position, change)
    :set(change) => changes[position] = change
    :remove => _ = changes.remove(position)
  }
}

// Whether a branch's children can stay as they are, once one of them has been edited.
fn keeps_children(left: Tree, right: Tree, old_height: Height) -> Bool {
  not should_join(left, right, old_height)
    and left.size > 0
    and right.size > 0
    and (left.height - right.height).abs() <= 1
}

// Two leaves that fit in one are joined, so that removals give memory back. They have to have been
// leaves before the edit too, or their parent would lose two levels at once.
fn should_join(left: Tree, right: Tree, old_height: Height) -> Bool {
  old_height == 1 and left.size + right.size <= leaf_capacity
}

// Makes a sound tree of a shape that's one edit away from being sound.
fn mended(limits: Limits, take shape: Shape, old_height: Height) -> Tree {
  proved require match shape {
    :leaf(changes) => changes.size <= leaf_capacity + 1
    :branch(left, right) => left.limits() == limits
      and right.limits() == limits
      and -2 <= left.height - right.height <= 2
      and left.size + right.size <= max_size
  }

  claim result.limits() == limits
  claim match shape {
    :leaf(changes) =>
      result.changes() == changes and result.height <= 1 and steps() <= leaf_split_steps
    :branch(left, right) => result.changes() == left.changes() + right.changes()
  }

  match take shape {
    :leaf(changes) => if changes.size <= leaf_capacity {
      leaf(limits, changes)
    } else {
      Tree.of(limits, changes)
    }
    :branch(left, right) => if should_join(left, right, old_height) {
      joined(limits, left, right)
    } else {
      rebalanced(limits, left, right)
    }
  }
}

fn joined(limits: Limits, left: Tree, right: Tree) -> Tree {
  proved require left.size + right.size <= leaf_capacity
  claim result.limits() == limits and result.changes() == left.changes() + right.changes()
  claim result.height == 0

  var changes = List<Int>()
  left.append_to(edit changes)
  right.append_to(edit changes)
  leaf(limits, changes)
}

// Pairs two trees, of which one may be empty, or a level too tall for the other.
fn rebalanced(limits: Limits, take left: Tree, take right: Tree) -> Tree {
  proved require left.limits() == limits and right.limits() == limits
  proved require -2 <= left.height - right.height <= 2 and left.size + right.size <= max_size
  claim result.limits() == limits and result.changes() == left.changes() + right.changes()
  claim 0 <= result.height - max(left.height, right.height) <= 1
  claim not can_pair(left, right) or result.height > max(left.height, right.height)
  claim steps() == 0

  if left.size == 0 { return right }
  if right.size == 0 { return left }
  if left.height > right.height + 1 { return rotated_right(limits, left, right) }
  if right.height > left.height + 1 { return rotated_left(limits, left, right) }
  branch(limits, left, right)
}

fn rotated_right(limits: Limits, take left: Tree, take right: Tree) -> Tree {
  proved require left.limits() == limits and right.limits() == limits
  proved require left.height == right.height + 2 and right.size > 0
  proved require left.size + right.size <= max_size
  claim result.limits() == limits and result.changes() == left.changes() + right.changes()
  claim 0 <= result.height - left.height <= 1

  (outer, inner) = children(left)
  if outer.height >= inner.height { return branch(limits, outer, branch(limits, inner, right)) }
  (first, second) = children(inner)
  branch(limits, branch(limits, outer, first), branch(limits, second, right))
}

fn rotated_left(limits: Limits, take left: Tree, take right: Tree) -> Tree {
  proved require left.limits() == limits and right.limits() == limits
  proved require right.height == left.height + 2 and left.size > 0
  proved require left.size + right.size <= max_size
  claim result.limits() == limits and result.changes() == left.changes() + right.changes()
  claim 0 <= result.height - right.height <= 1

  (inner, outer) = children(right)
  if outer.height >= inner.height { return branch(limits, branch(limits, left, inner), outer) }
  (first, second) = children(inner)
  branch(limits, branch(limits, left, first), branch(limits, second, outer))
}

fn children(take tree: Tree) -> (Tree, Tree) {
  proved require tree.height > 0

  :branch(left, right) = take tree.shape else never
  (left, right)
}
