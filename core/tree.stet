// A sequence of changes, as an AVL tree whose leaves hold short runs. Every node has the summary of
// all that's below it, so a query steps over whole subtrees, and replays part of just one leaf.
//
// This file says what a sound tree is, and builds one. Its parts are in tree/.

// This covers the rest of core/ too, and limits the depth of each recursion.
must not panic

import ./clamping {
  Breach, Limits, Outcome, Side, could_follow, exact, furthest_is_reached, has_room, max_size,
  replay, replay_resumes,
}
import ./summary { Summary }

part tree/walking, tree/editing, tree/balance, tree/steps

// Longer leaves save memory, and shorter ones are quicker to replay. A leaf holds one more than
// this just before it splits, which still fits a list with room for 64.
const leaf_capacity = 63

// A tree of `max_size` changes is no taller than this (see `stays_shallow`), so a recursion that
// goes down one can't run out of stack.
type Height = Int where 0 <= it <= 97

type Shape = leaf(List<Int>) | branch(Tree, Tree)

pub type Tree {
  pub readonly size: Size,
  height: Height,
  pub readonly summary: Summary,
  shape: Shape,
}
  claim @size == @summary.changes.size
  claim match @shape {
    :leaf(changes) => @summary.changes == changes and changes.size <= leaf_capacity and @height == 0
    :branch(left, right) => @summary.changes == left.changes() + right.changes()
      and left.limits() == @summary.limits
      and right.limits() == @summary.limits
      and @height == max(left.height, right.height) + 1
      and can_pair(left, right)
  }

pub spec fn Tree.changes(self) -> [Int] { @summary.changes }
pub spec fn Tree.limits(self) -> Limits { @summary.limits }

// What keeps the tree shallow.
spec fn can_pair(left: Tree, right: Tree) -> Bool {
  left.size > 0 and right.size > 0 and -1 <= left.height - right.height <= 1
}

pub fn Tree.of(limits: Limits, changes: [Int]) -> Tree {
  claim result.limits() == limits and result.changes() == changes
  claim result.height == halvings(changes.size)
  claim steps() <= 2 * changes.size
  decreases changes.size

  if changes.size <= leaf_capacity { return leaf(limits, copy changes) }
  half = changes.size / 2
  proof halves_are_level(half)
  branch(limits, Tree.of(limits, changes[..half]), Tree.of(limits, changes[half..]))
}

fn leaf(limits: Limits, take changes: List<Int>) -> Tree {
  proved require changes.size <= leaf_capacity

  Tree {
    size: changes.size,
    height: 0,
    summary: Summary.of(limits, changes),
    shape: :leaf(changes),
  }
}

fn branch(limits: Limits, take left: Tree, take right: Tree) -> Tree {
  proved require left.limits() == limits and right.limits() == limits and can_pair(left, right)
  proved require left.size + right.size <= max_size

  proof pair_is_short(left, right)
  Tree {
    size: left.size + right.size,
    height: max(left.height, right.height) + 1,
    summary: left.summary.then(limits, right.summary),
    shape: :branch(left, right),
  }
}
