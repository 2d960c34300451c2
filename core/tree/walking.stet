// Reading and searching. A walk steps over whole subtrees, and replays only the leaf at its end.

part of tree

pub fn Tree.get(self, position: Size) -> Int {
  proved require position < @size
  claim result == @changes()[position]
  claim steps() <= @height
  decreases @height

  match @shape {
    :leaf(changes) => changes[position]
    :branch(left, right) => {
      step_down(left, right, @height)
      if position < left.size { left.get(position) } else { right.get(position - left.size) }
    }
  }
}

pub fn Tree.append_to(self, edit list: List<Int>) {
  claim list == old list + @changes()
  claim steps() <= max(@size - 1, 0)
  claim if @height == 0 { steps() == 0 }
  decreases @height

  match @shape {
    :leaf(changes) => list.extend(changes)
    :branch(left, right) => {
      step_down(left, right, @height)
      left.append_to(edit list)
      right.append_to(edit list)
    }
  }
}

// Applies the first `count` changes.
pub fn Tree.apply_first(self, limits: Limits, before: Outcome, count: Size) -> Outcome {
  proved require limits == @limits() and limits.floor <= before.level <= limits.ceiling
  proved require count <= @size and has_room(before, @size)
  claim exact(result) == replay(limits, exact(before), @changes()[..count])
  claim could_follow(before, result, count)
  claim steps() <= @height + leaf_replay_steps
  decreases @height

  match @shape {
    :leaf(changes) => limits.apply_each(before, changes[..count])
    :branch(left, right) => {
      step_down(left, right, @height)
      if count < left.size { return left.apply_first(limits, before, count) }
      rest = count - left.size
      proof replay_resumes(limits, exact(before), left.changes(), right.changes()[..rest])
      right.apply_first(limits, left.summary.apply(limits, before), rest)
    }
  }
}

// Summarizes the changes in `from..to`.
pub fn Tree.summarize(self, limits: Limits, from: Size, to: Size) -> Summary {
  proved require limits == @limits() and from <= to <= @size
  claim result.limits == limits and result.changes == @changes()[from..to]

  // Only an end of the range that cuts through this tree takes any steps.
  spec cut_steps = @height + leaf_summary_steps

  claim steps() <= (if from > 0 { cut_steps } else { 0 }) + (if to < @size { cut_steps } else { 0 })
  decreases @height

  if from == 0 and to == @size { return @summary }
  match @shape {
    :leaf(changes) => Summary.of(limits, changes[from..to])
    :branch(left, right) => {
      step_down(left, right, @height)
      if to <= left.size { return left.summarize(limits, from, to) }
      if from >= left.size {
        return right.summarize(limits, from - left.size, to - left.size)
      }

      first = left.summarize(limits, from, left.size)
      first.then(limits, right.summarize(limits, 0, to - left.size))
    }
  }
}

// The position of the change that takes a running total past `threshold`, given that one does.
pub fn Tree.find_total_past(
  self,
  limits: Limits,
  before: Outcome,
  breach: Breach,
  threshold: i128,
) -> Size {
  proved require limits == @limits() and limits.floor <= before.level <= limits.ceiling
  proved require has_room(before, @size)
  proved require breach.exact_total(exact(before)) <= threshold
  proved require breach.exact_total(replay(limits, exact(before), @changes())) > threshold
  claim result < @size
  claim breach.exact_total(replay(limits, exact(before), @changes()[..result])) <= threshold
  claim breach.exact_total(replay(limits, exact(before), @changes()[..result + 1])) > threshold
  claim steps() <= @height + leaf_replay_steps
  decreases @height

  match @shape {
    :leaf(changes) => {
      var outcome = before
      for position, change in changes {
        invariant exact(outcome) == replay(limits, exact(before), changes[..position])
        invariant breach.exact_total(exact(outcome)) <= threshold
        invariant could_follow(before, outcome, position)

        outcome = limits.apply(outcome, change)
        if breach.total(outcome) > threshold { return position }
      }

      never  // The summary said that it's in this leaf.
    }
    :branch(left, right) => {
      step_down(left, right, @height)
      middle = left.summary.apply(limits, before)
      if breach.total(middle) > threshold {
        return left.find_total_past(limits, before, breach, threshold)
      }

      proof replay_resumes(limits, exact(before), left.changes(), right.changes())
      found = right.find_total_past(limits, middle, breach, threshold)
      proof replay_resumes(limits, exact(before), left.changes(), right.changes()[..found])
      left.size + found
    }
  }
}

// The position of the first change at or after `from` that leaves the level past `mark`, if any.
pub fn Tree.find_level_past(
  self,
  limits: Limits,
  before: Outcome,
  side: Side,
  mark: i128,
  from: Size,
) -> Size? {
  proved require limits == @limits() and limits.floor <= before.level <= limits.ceiling
  proved require from < @size and has_room(before, @size)
  claim if result is some(found) {
    from <= found < @size
      and side.is_past(replay(limits, exact(before), @changes()[..found + 1]).level, mark)
  }

  claim every position in from..(result else @size) {
    not side.is_past(replay(limits, exact(before), @changes()[..position + 1]).level, mark)
  }

  // A summary also counts levels that the search leaves out: the one that it starts from, and those
  // before `from`. Those can lead one walk astray, and at most one more goes down to the answer.
  spec walk = @height + leaf_replay_steps
  spec may_stray = from > 0 or side.is_past(before.level, mark)

  claim steps() <= (if may_stray { walk } else { 0 }) + (if result is none { 0 } else { walk })
  decreases @height

  proof furthest_is_reached(limits, exact(before), @changes(), side)
  if not side.is_past(@summary.furthest_from(limits, before, side), mark) { return none }
  match @shape {
    :leaf(changes) => {
      var outcome = limits.apply_each(before, changes[..from])
      for position in from..changes.size {
        invariant exact(outcome) == replay(limits, exact(before), changes[..position])
        invariant could_follow(before, outcome, position)
        invariant every earlier in from..position {
          not side.is_past(replay(limits, exact(before), changes[..earlier + 1]).level, mark)
        }

        outcome = limits.apply(outcome, changes[position])
        if side.is_past(outcome.level, mark) { return position }
      }

      none
    }
    :branch(left, right) => {
      step_down(left, right, @height)
      if from < left.size
          and left.find_level_past(limits, before, side, mark, from) is some(found) {
        return found
      }

      middle = left.summary.apply(limits, before)

      // A search that has been through the left child can't go astray again in the right one.
      prove if from < left.size { not side.is_past(middle.level, mark) }

      // The right child's replay carries on from where the left one's ended.
      prove every count in left.size..=@size {
        replay(limits, exact(before), @changes()[..count])
          == replay(limits, exact(middle), right.changes()[..count - left.size])
      }

      left.size + try right.find_level_past(limits, middle, side, mark, max(from - left.size, 0))
    }
  }
}
