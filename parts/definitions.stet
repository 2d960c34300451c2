// The terms that the claims are written in. None of this is compiled.

part of runninglevel

// All the changes, in order.
pub spec fn RunningLevel.history(self) -> [Int] { @tree.changes() }

// Whether the two have the same limits and starting level.
pub spec fn RunningLevel.is_set_up_like(self, other: RunningLevel) -> Bool {
  @limits == other.limits and @start == other.start
}

// What comes of applying the first `count` changes one at a time, and clamping after each.
pub spec fn RunningLevel.replayed(self, count: Int) -> Exact {
  require 0 <= count <= @history().size

  replay(@limits, Exact { level: @start }, @history()[..count])
}

// A range's own spill.
spec fn RunningLevel.spill_in(self, from: Int, to: Int) -> Int {
  require 0 <= from <= to <= @history().size

  @replayed(to).spill - @replayed(from).spill
}

// A range's own shortfall.
spec fn RunningLevel.shortfall_in(self, from: Int, to: Int) -> Int {
  require 0 <= from <= to <= @history().size

  @replayed(to).shortfall - @replayed(from).shortfall
}

// Whether an outcome has the replay's level at `to`, and the range's own totals.
pub spec fn RunningLevel.is_outcome(self, outcome: Outcome, from: Int, to: Int) -> Bool {
  require 0 <= from <= to <= @history().size

  outcome.level == @replayed(to).level
    and outcome.spill == @spill_in(from, to)
    and outcome.shortfall == @shortfall_in(from, to)
}

// An entry's level, which is the level just after it, once clamped.
pub spec fn RunningLevel.level_of(self, position: Int) -> Int {
  require 0 <= position < @history().size

  @replayed(position + 1).level
}

// The level that the change at a position would lead to, if it weren't clamped.
pub spec fn RunningLevel.unclamped(self, position: Int) -> Int {
  require 0 <= position < @history().size

  @replayed(position).level + @history()[position]
}

// The level that an entry would have, if its change were this one.
pub spec fn RunningLevel.level_if_set(self, position: Int, change: Int) -> Int {
  require 0 <= position < @history().size

  replay(@limits, Exact { level: @start }, @history()[..position] + [change]).level
}

// Whether any change that an entry can hold would make its level the reading.
pub spec fn RunningLevel.can_reach(self, position: Int, reading: Int) -> Bool {
  require 0 <= position < @history().size

  any change in Int.min_value()..=Int.max_value() { @level_if_set(position, change) == reading }
}

// What would come of one extra change at `from` and then the range's own, with totals for just
// those.
pub spec fn RunningLevel.with_extra(self, change: Int, from: Int, to: Int) -> Exact {
  require 0 <= from <= to <= @history().size

  replay(@limits, Exact { level: @replayed(from).level }, [change] + @history()[from..to])
}

spec fn RunningLevel.is_breach(self, breach: Breach, position: Int) -> Bool {
  require 0 <= position < @history().size

  (breach is not :shortfall and @unclamped(position) > @ceiling())
    or (breach is not :spill and @unclamped(position) < @floor())
}

// Whether an extra change raises each total by just as much as it takes what's spare below 0.
spec fn RunningLevel.is_predicted_by(self, spare: Spare, change: Int, from: Int, to: Int) -> Bool {
  require 0 <= from <= to <= @history().size

  extra = @with_extra(change, from, to)
  added_shortfall = extra.shortfall - @shortfall_in(from, to)
  added_spill = extra.spill - @spill_in(from, to)
  added_shortfall == min(spare.stock, 0) - min(spare.stock + change, 0)
    and added_spill == min(spare.room, 0) - min(spare.room - change, 0)
}

// The limits on a call's work, where a step replays one change or goes down one level of the tree.
// Each also claims its value as a plain number, so that a larger leaf can't loosen it unnoticed.

// Going down the tree, and replaying the leaf there.
pub spec fn RunningLevel.walk_steps(self) -> Int {
  claim result == 2 * log2(@history().size) + 64

  depth_limit(@history().size) + leaf_replay_steps
}

// Going down the tree, and editing the leaf there.
pub spec fn RunningLevel.edit_steps(self) -> Int {
  claim result == 2 * log2(@history().size) + 255

  depth_limit(@history().size) + leaf_edit_steps
}

// Going down to each end of a range, and summarizing the part of its leaf that's in the range.
pub spec fn RunningLevel.range_steps(self) -> Int {
  claim result == 4 * log2(@history().size) + 254

  2 * (depth_limit(@history().size) + leaf_summary_steps)
}
