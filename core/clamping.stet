// The rule itself: what changes do to a level that has a floor and a ceiling.

// The most changes that a sequence can have, which is as many as a List has room for.
pub const max_size = 1 << 48

pub data Limits { floor: Int, ceiling: Int } where floor <= ceiling

// What came of some changes. The totals are i128s, since two Ints can add up to more than an Int.
pub data Outcome {
  level: Int,           // The level after the last of them.
  spill: i128 = 0,      // How much overflowed the ceiling.
  shortfall: i128 = 0,  // How much went unmet at the floor.
}

// Applies one more change.
pub fn Limits.apply(self, before: Outcome, change: Int) -> Outcome {
  proved require has_room(before, 1)

  // Most changes fit, and need no wide arithmetic.
  if before.level.checked_add(change) is some(sum) and @floor <= sum <= @ceiling {
    return Outcome { ..before, level: sum }
  }

  wanted = i128(before.level) + change
  level = wanted.clamp(@floor, @ceiling)
  Outcome {
    level: Int(level),
    spill: before.spill + max(wanted - level, 0),
    shortfall: before.shortfall + max(level - wanted, 0),
  }
}

// Applies more changes, one at a time.
pub fn Limits.apply_each(self, before: Outcome, changes: [Int]) -> Outcome {
  proved require has_room(before, changes.size)
  claim exact(result) == replay(self, exact(before), changes)
  claim could_follow(before, result, changes.size)
  claim Limits.apply.calls.size == changes.size

  var outcome = before
  for change in changes { outcome = @apply(outcome, change) }

  outcome
}

// Which of an outcome's totals a search follows.
pub type Breach = spill | shortfall | either

pub fn Breach.total(self, outcome: Outcome) -> i128 {
  proved require has_room(outcome, 0)
  claim result == @exact_total(exact(outcome))

  match self {
    :spill => outcome.spill
    :shortfall => outcome.shortfall
    :either => outcome.spill + outcome.shortfall
  }
}

// Which way a question about levels looks.
pub type Side = low | high

// Whether a level is strictly below the mark on the low side, or strictly above it on the high.
pub fn Side.is_past(self, level: Int, mark: i128) -> Bool {
  if self is :low { level < mark } else { level > mark }
}

// The most that some changes can add to a total. Each adds at most a level plus a change, minus a
// limit, and those three are Ints.
spec fn most_added_by(count: Int) -> Int { count * 3 * (1 << 63) }

// Whether the totals rose by no more than `count` changes can add.
pub spec fn could_follow(before: Outcome, after: Outcome, count: Int) -> Bool {
  0 <= after.spill - before.spill <= most_added_by(count)
    and 0 <= after.shortfall - before.shortfall <= most_added_by(count)
}

// Whether the totals are small enough that `count` more changes can't make them overflow.
pub spec fn has_room(outcome: Outcome, count: Int) -> Bool {
  0 <= outcome.spill <= most_added_by(max_size - count)
    and 0 <= outcome.shortfall <= most_added_by(max_size - count)
}

// An Outcome for claims, whose numbers have no bounds.
pub spec data Exact { level: Int, spill: Int = 0, shortfall: Int = 0 }

pub spec fn exact(outcome: Outcome) -> Exact {
  Exact { level: outcome.level, spill: outcome.spill, shortfall: outcome.shortfall }
}

pub spec fn Breach.exact_total(self, outcome: Exact) -> Int {
  (if self is :shortfall { 0 } else { outcome.spill })
    + (if self is :spill { 0 } else { outcome.shortfall })
}

// The definition of a right answer: apply the changes one at a time, and clamp after each. It
// deliberately shares no code with what it judges.
pub spec fn replay(limits: Limits, start: Exact, changes: [Int]) -> Exact {
  change = changes.last() else return start
  before = replay(limits, start, changes[..changes.size - 1])
  wanted = before.level + change
  if wanted > limits.ceiling {
    Exact { ..before, level: limits.ceiling, spill: before.spill + wanted - limits.ceiling }
  } else if wanted < limits.floor {
    Exact { ..before, level: limits.floor, shortfall: before.shortfall + limits.floor - wanted }
  } else {
    Exact { ..before, level: wanted }
  }
}

// The lowest or the highest level that a replay passes through, including the one that it starts
// at.
pub spec fn furthest(limits: Limits, start: Exact, changes: [Int], side: Side) -> Int {
  if changes.size == 0 { return start.level }
  earlier = furthest(limits, start, changes[..changes.size - 1], side)
  last = replay(limits, start, changes).level
  if side is :low { min(earlier, last) } else { max(earlier, last) }
}

// The level stays within the limits, the totals never fall, and nothing is lost or made up.
pub proof fn replay_conserves(limits: Limits, start: Exact, changes: [Int]) {
  spec end = replay(limits, start, changes)

  claim if limits.floor <= start.level <= limits.ceiling {
    limits.floor <= end.level <= limits.ceiling
  }

  claim end.spill >= start.spill and end.shortfall >= start.shortfall
  claim end.level
    == start.level + changes.sum() - (end.spill - start.spill) + (end.shortfall - start.shortfall)
}

// A replay can stop anywhere, and carry on from there.
pub proof fn replay_resumes(limits: Limits, start: Exact, first: [Int], second: [Int]) {
  claim replay(limits, start, first + second)
    == replay(limits, replay(limits, start, first), second)
}

// The furthest level of two runs is the further of their own two.
pub proof fn furthest_resumes(
  limits: Limits,
  start: Exact,
  first: [Int],
  second: [Int],
  side: Side,
) {
  spec earlier = furthest(limits, start, first, side)
  spec later = furthest(limits, replay(limits, start, first), second, side)

  claim furthest(limits, start, first + second, side)
    == if side is :low { min(earlier, later) } else { max(earlier, later) }

  if second.size > 0 {
    furthest_resumes(limits, start, first, second[..second.size - 1], side)
  }
}

// A replay reaches its furthest level, and never goes past it.
pub proof fn furthest_is_reached(limits: Limits, start: Exact, changes: [Int], side: Side) {
  spec edge = furthest(limits, start, changes, side)

  claim any count in 0..=changes.size { replay(limits, start, changes[..count]).level == edge }
  claim every count in 0..=changes.size {
    spec level = replay(limits, start, changes[..count]).level
    if side is :low { level >= edge } else { level <= edge }
  }

  if changes.size > 0 {
    furthest_is_reached(limits, start, changes[..changes.size - 1], side)
  }
}
