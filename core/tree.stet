// A sequence of changes, as an AVL tree whose leaves hold short runs. Every node has the summary of
// all that's below it, so a query steps over whole subtrees, and replays part of just one leaf.

// This covers the rest of core/ too, and limits the depth of each recursion.
must not panic

import ./clamping {
  Breach, Limits, Outcome, Side, could_follow, exact, furthest_is_reached, has_room, max_size,
  replay, replay_resumes,
}
import ./summary { Summary }

// Longer leaves save memory, and shorter ones are quicker to replay. A leaf holds one more than
// this just before it splits, which still fits a list with room for 64.
const leaf_capacity = 63

// A tree of `max_size` changes is no taller than this (see `stays_shallow`), so a recursion that
// goes down one can't run out of stack.
type Height = Int where 0 <= it <= 97

type Shape = leaf(List<Int>) | branch(Tree, Tree)

pub type Tree {
  pub readonly size: Size,
  height: Height,
  pub readonly summary: Summary,
  shape: Shape,
}
  claim @size == @summary.changes.size
  claim match @shape {
    :leaf(changes) => @summary.changes == changes and changes.size <= leaf_capacity and @height == 0
    :branch(left, right) => @summary.changes == left.changes() + right.changes()
      and left.limits() == @summary.limits
      and right.limits() == @summary.limits
      and @height == max(left.height, right.height) + 1
      and can_pair(left, right)
  }

pub spec fn Tree.changes(self) -> [Int] { @summary.changes }
pub spec fn Tree.limits(self) -> Limits { @summary.limits }

// The work that a call has done: the changes that it replayed, and the levels that it went down.
pub spec fn steps() -> Int { Limits.apply.calls.size + step_down.calls.size }

// What keeps the tree shallow.
spec fn can_pair(left: Tree, right: Tree) -> Bool {
  left.size > 0 and right.size > 0 and -1 <= left.height - right.height <= 1
}

pub fn Tree.of(limits: Limits, changes: [Int]) -> Tree {
  claim result.limits() == limits and result.changes() == changes
  claim result.height == halvings(changes.size)
  claim steps() <= 2 * changes.size
  decreases changes.size

  if changes.size <= leaf_capacity { return leaf(limits, copy changes) }
  half = changes.size / 2
  proof halves_are_level(half)
  branch(limits, Tree.of(limits, changes[..half]), Tree.of(limits, changes[half..]))
}

fn leaf(limits: Limits, take changes: List<Int>) -> Tree {
  proved require changes.size <= leaf_capacity

  Tree {
    size: changes.size,
    height: 0,
    summary: Summary.of(limits, changes),
    shape: :leaf(changes),
  }
}

fn branch(limits: Limits, take left: Tree, take right: Tree) -> Tree {
  proved require left.limits() == limits and right.limits() == limits and can_pair(left, right)
  proved require left.size + right.size <= max_size

  proof pair_is_short(left, right)
  Tree {
    size: left.size + right.size,
    height: max(left.height, right.height) + 1,
    summary: left.summary.then(limits, right.summary),
    shape: :branch(left, right),
  }
}

// Each walk calls this before it goes down a level, for two proofs. `steps` counts its calls. And
// the limit on a recursion's depth needs its `require`, which Tree's claims show always passes.
inline fn step_down(left: Tree, right: Tree, height: Height) {
  require left.height < height and right.height < height
}

pub fn Tree.get(self, position: Size) -> Int {
  proved require position < @size
  claim result == @changes()[position]
  claim steps() <= @height
  decreases @height

  match @shape {
    :leaf(changes) => changes[position]
    :branch(left, right) => {
      step_down(left, right, @height)
      if position < left.size { left.get(position) } else { right.get(position - left.size) }
    }
  }
}

pub fn Tree.append_to(self, edit list: List<Int>) {
  claim list == old list + @changes()
  claim steps() <= max(@size - 1, 0)
  claim if @height == 0 { steps() == 0 }
  decreases @height

  match @shape {
    :leaf(changes) => list.extend(changes)
    :branch(left, right) => {
      step_down(left, right, @height)
      left.append_to(edit list)
      right.append_to(edit list)
    }
  }
}

// Applies the first `count` changes.
pub fn Tree.apply_first(self, limits: Limits, before: Outcome, count: Size) -> Outcome {
  proved require limits == @limits() and limits.floor <= before.level <= limits.ceiling
  proved require count <= @size and has_room(before, @size)
  claim exact(result) == replay(limits, exact(before), @changes()[..count])
  claim could_follow(before, result, count)
  claim steps() <= @height + leaf_capacity
  decreases @height

  match @shape {
    :leaf(changes) => limits.apply_each(before, changes[..count])
    :branch(left, right) => {
      step_down(left, right, @height)
      if count < left.size { return left.apply_first(limits, before, count) }
      rest = count - left.size
      proof replay_resumes(limits, exact(before), left.changes(), right.changes()[..rest])
      right.apply_first(limits, left.summary.apply(limits, before), rest)
    }
  }
}

// Summarizes the changes in `from..to`.
pub fn Tree.summarize(self, limits: Limits, from: Size, to: Size) -> Summary {
  proved require limits == @limits() and from <= to <= @size
  claim result.limits == limits and result.changes == @changes()[from..to]

  // Only an end of the range that cuts through this tree takes any steps.
  spec cut_steps = @height + 2 * leaf_capacity

  claim steps() <= (if from > 0 { cut_steps } else { 0 }) + (if to < @size { cut_steps } else { 0 })
  decreases @height

  if from == 0 and to == @size { return @summary }
  match @shape {
    :leaf(changes) => Summary.of(limits, changes[from..to])
    :branch(left, right) => {
      step_down(left, right, @height)
      if to <= left.size { return left.summarize(limits, from, to) }
      if from >= left.size {
        return right.summarize(limits, from - left.size, to - left.size)
      }

      first = left.summarize(limits, from, left.size)
      first.then(limits, right.summarize(limits, 0, to - left.size))
    }
  }
}

// The position of the change that takes a running total past `threshold`, given that one does.
pub fn Tree.find_total_past(
  self,
  limits: Limits,
  before: Outcome,
  breach: Breach,
  threshold: i128,
) -> Size {
  proved require limits == @limits() and limits.floor <= before.level <= limits.ceiling
  proved require has_room(before, @size)
  proved require breach.exact_total(exact(before)) <= threshold
  proved require breach.exact_total(replay(limits, exact(before), @changes())) > threshold
  claim result < @size
  claim breach.exact_total(replay(limits, exact(before), @changes()[..result])) <= threshold
  claim breach.exact_total(replay(limits, exact(before), @changes()[..result + 1])) > threshold
  claim steps() <= @height + leaf_capacity
  decreases @height

  match @shape {
    :leaf(changes) => {
      var outcome = before
      for position, change in changes {
        invariant exact(outcome) == replay(limits, exact(before), changes[..position])
        invariant breach.exact_total(exact(outcome)) <= threshold
        invariant could_follow(before, outcome, position)

        outcome = limits.apply(outcome, change)
        if breach.total(outcome) > threshold { return position }
      }

      never  // The summary said that it's in this leaf.
    }
    :branch(left, right) => {
      step_down(left, right, @height)
      middle = left.summary.apply(limits, before)
      if breach.total(middle) > threshold {
        return left.find_total_past(limits, before, breach, threshold)
      }

      proof replay_resumes(limits, exact(before), left.changes(), right.changes())
      found = right.find_total_past(limits, middle, breach, threshold)
      proof replay_resumes(limits, exact(before), left.changes(), right.changes()[..found])
      left.size + found
    }
  }
}

// The position of the first change at or after `from` that leaves the level past `mark`, if any.
pub fn Tree.find_level_past(
  self,
  limits: Limits,
  before: Outcome,
  side: Side,
  mark: i128,
  from: Size,
) -> Size? {
  proved require limits == @limits() and limits.floor <= before.level <= limits.ceiling
  proved require from < @size and has_room(before, @size)
  claim if result is some(found) {
    from <= found < @size
      and side.is_past(replay(limits, exact(before), @changes()[..found + 1]).level, mark)
  }

  claim every position in from..(result else @size) {
    not side.is_past(replay(limits, exact(before), @changes()[..position + 1]).level, mark)
  }

  // A summary also counts levels that the search leaves out: the one that it starts from, and those
  // before `from`. Those can lead one walk astray, and at most one more goes down to the answer.
  spec walk = @height + leaf_capacity
  spec may_stray = from > 0 or side.is_past(before.level, mark)

  claim steps() <= (if may_stray { walk } else { 0 }) + (if result is none { 0 } else { walk })
  decreases @height

  proof furthest_is_reached(limits, exact(before), @changes(), side)
  if not side.is_past(@summary.furthest_from(limits, before, side), mark) { return none }
  match @shape {
    :leaf(changes) => {
      var outcome = limits.apply_each(before, changes[..from])
      for position in from..changes.size {
        invariant exact(outcome) == replay(limits, exact(before), changes[..position])
        invariant could_follow(before, outcome, position)
        invariant every earlier in from..position {
          not side.is_past(replay(limits, exact(before), changes[..earlier + 1]).level, mark)
        }

        outcome = limits.apply(outcome, changes[position])
        if side.is_past(outcome.level, mark) { return position }
      }

      none
    }
    :branch(left, right) => {
      step_down(left, right, @height)
      if from < left.size
          and left.find_level_past(limits, before, side, mark, from) is some(found) {
        return found
      }

      middle = left.summary.apply(limits, before)

      // A search that has been through the left child can't go astray again in the right one.
      prove if from < left.size { not side.is_past(middle.level, mark) }

      // The right child's replay carries on from where the left one's ended.
      prove every count in left.size..=@size {
        replay(limits, exact(before), @changes()[..count])
          == replay(limits, exact(middle), right.changes()[..count - left.size])
      } by {
        replay_resumes(limits, exact(before), left.changes(), right.changes()[..count - left.size])
      }

      left.size + try right.find_level_past(limits, middle, side, mark, max(from - left.size, 0))
    }
  }
}

pub type Edit = insert(Int) | set(Int) | remove

pub spec fn Edit.fits(self, position: Int, size: Int) -> Bool {
  0 <= position and (position < size or (position == size and self is :insert(_)))
}

pub spec fn edited(changes: [Int], position: Int, action: Edit) -> [Int] {
  require action.fits(position, changes.size)

  match action {
    :insert(change) => changes[..position] + [change] + changes[position..]
    :set(change) => changes[..position] + [change] + changes[position + 1..]
    :remove => changes[..position] + changes[position + 1..]
  }
}

// Edits one leaf, and then mends each node on the way back up.
pub fn Tree.make_edit(edit self, limits: Limits, position: Size, action: Edit) {
  proved require limits == @limits() and action.fits(position, @size)
  proved require action is not :insert(_) or @size < max_size
  claim @limits() == limits and @changes() == edited((old self).changes(), position, action)
  claim -1 <= @height - old @height <= 1

  // Splitting a leaf or joining two is most of the work, and neither happens higher up.
  claim steps() <= if old @height == 0 { 128 } else { 254 + old @height }
  decreases @height

  match edit @shape {
    :leaf(changes) => match action {
      :insert(change) => changes.insert(position, change)
      :set(change) => changes[position] = change
      :remove => _ = changes.remove(position)
    }
    :branch(left, right) => {
      step_down(left, right, @height)
      if position < left.size {
        left.make_edit(limits, position, action)
      } else {
        right.make_edit(limits, position - left.size, action)
      }

      // Two leaves that fit in one are joined, so that removals give memory back.
      if @height == 1 and left.size + right.size <= leaf_capacity {
        var joined = List<Int>()
        left.append_to(edit joined)
        right.append_to(edit joined)
        self = leaf(limits, joined)
        return
      }

      // Most nodes keep their children, and updating those in place saves allocating them again.
      if left.size > 0 and right.size > 0 and (left.height - right.height).abs() <= 1 {
        proof pair_is_short(left, right)
        @size = left.size + right.size
        @height = max(left.height, right.height) + 1
        @summary = left.summary.then(limits, right.summary)
        return
      }
    }
  }

  self = mended(limits, replace(edit @shape, :leaf([])))
}

// Makes a sound tree of a shape that's one edit away from being sound.
fn mended(limits: Limits, take shape: Shape) -> Tree {
  proved require match shape {
    :leaf(changes) => changes.size <= leaf_capacity + 1
    :branch(left, right) => left.limits() == limits
      and right.limits() == limits
      and -2 <= left.height - right.height <= 2
      and left.size + right.size <= max_size
  }

  claim result.limits() == limits
  claim match shape {
    :leaf(changes) => result.changes() == changes and result.height <= 1
    :branch(left, right) => result.changes() == left.changes() + right.changes()
      and 0 <= result.height - max(left.height, right.height) <= 1
      and (not can_pair(left, right) or result.height > max(left.height, right.height))
  }

  claim steps() <= if shape is :leaf(_) { 128 } else { 0 }

  match take shape {
    :leaf(changes) => if changes.size <= leaf_capacity {
      leaf(limits, changes)
    } else {
      Tree.of(limits, changes)
    }
    :branch(left, right) => {
      if left.size == 0 { return right }
      if right.size == 0 { return left }
      if left.height > right.height + 1 { return rotated_right(limits, left, right) }
      if right.height > left.height + 1 { return rotated_left(limits, left, right) }
      branch(limits, left, right)
    }
  }
}

fn rotated_right(limits: Limits, take left: Tree, take right: Tree) -> Tree {
  proved require left.limits() == limits and right.limits() == limits
  proved require left.height == right.height + 2 and right.size > 0
  proved require left.size + right.size <= max_size
  claim result.limits() == limits and result.changes() == left.changes() + right.changes()
  claim 0 <= result.height - left.height <= 1

  (outer, inner) = children(left)
  if outer.height >= inner.height { return branch(limits, outer, branch(limits, inner, right)) }
  (first, second) = children(inner)
  branch(limits, branch(limits, outer, first), branch(limits, second, right))
}

fn rotated_left(limits: Limits, take left: Tree, take right: Tree) -> Tree {
  proved require left.limits() == limits and right.limits() == limits
  proved require right.height == left.height + 2 and left.size > 0
  proved require left.size + right.size <= max_size
  claim result.limits() == limits and result.changes() == left.changes() + right.changes()
  claim 0 <= result.height - right.height <= 1

  (inner, outer) = children(right)
  if outer.height >= inner.height { return branch(limits, branch(limits, left, inner), outer) }
  (first, second) = children(inner)
  branch(limits, branch(limits, left, first), branch(limits, second, outer))
}

fn children(take tree: Tree) -> (Tree, Tree) {
  proved require tree.height > 0

  :branch(left, right) = take tree.shape else never
  (left, right)
}

// The height of a tree that's built by halving.
spec fn halvings(size: Int) -> Int {
  claim result >= 0

  if size <= leaf_capacity { 0 } else { halvings(size - size / 2) + 1 }
}

proof fn halves_are_level(size: Int) {
  claim halvings(size) <= halvings(size + 1) <= halvings(size) + 1
  decreases max(size, 0)

  if size > leaf_capacity { halves_are_level(size - size / 2) }
}

// The most steps that it takes to reach a leaf, by the tree's real shape.
pub spec fn Tree.depth(self) -> Int {
  match @shape {
    :leaf(_) => 0
    :branch(left, right) => max(left.depth(), right.depth()) + 1
  }
}

// The base 2 logarithm, rounded down. It's 0 for an empty sequence.
pub spec fn log2(size: Int) -> Int {
  claim result >= 0 and 2.power(result) <= max(size, 1) < 2.power(result + 1)

  if size <= 1 { 0 } else { log2(size / 2) + 1 }
}

// Whatever edits led to it, a tree of n changes is at most 2 log2(n) + 1 deep.
pub proof fn stays_shallow(tree: Tree) {
  claim tree.depth() == tree.height and tree.depth() <= 2 * log2(tree.size) + 1

  doubles_every_two_levels(tree)
  if tree.depth() / 2 > log2(tree.size) {
    power_grows_with_exponent(2, log2(tree.size) + 1, tree.depth() / 2)
  }
}

proof fn doubles_every_two_levels(tree: Tree) {
  claim tree.depth() == tree.height
  claim tree.size == 0 or tree.size >= 2.power(tree.depth() / 2)

  if tree.shape is :branch(left, right) {
    doubles_every_two_levels(left)
    doubles_every_two_levels(right)
  }
}

// Two trees that can be paired leave room for their parent's height.
proof fn pair_is_short(left: Tree, right: Tree) {
  require can_pair(left, right) and left.size + right.size <= max_size
  claim max(left.height, right.height) < 97

  doubles_every_two_levels(left)
  doubles_every_two_levels(right)
}
