// An editable sequence of gains and losses, applied to a level with a floor and a ceiling.
//
// Positions count from 0, and a range leaves out its end, as in a List.
//
// This file makes a sequence and reads it back. The edits and the other questions are in parts/.

pub module

// The one panic is in `check_room`. laws/no_panics.stet shows that a call can reach no other.
must only panic explicitly

import ./core/clamping {
  Breach, Limits, Side, could_follow, exact, furthest, max_size, replay, replay_conserves,
  replay_resumes,
}
import ./core/summary { Spare, extremes_decide_extra }
import ./core/tree {
  Tree, depth_limit, leaf_edit_steps, leaf_replay_steps, leaf_summary_steps, log2, stays_shallow,
  steps,
}

part parts/failures, parts/edits, parts/totals, parts/searches, parts/extremes, parts/amounts
part parts/definitions, parts/lemmas

// What came of some changes: the `level` after the last of them, the `spill` that overflowed the
// ceiling, and the `shortfall` that went unmet at the floor.
pub type Outcome = clamping.Outcome

// An Outcome for claims, whose numbers have no bounds.
pub type Exact = clamping.Exact

pub type RunningLevel { limits: Limits, pub readonly start: Int, tree: Tree }
  claim @limits.floor <= @start <= @limits.ceiling and @tree.limits() == @limits

// Takes time in proportion to the number of changes, and is quicker than pushing them.
pub fn RunningLevel.new(floor: Int, ceiling: Int, start: Int, changes: [Int] = []) -> RunningLevel
    fails BadLimits {
  claim succeeds == (floor <= start <= ceiling)
  claim (fails :floor_above_ceiling) == (floor > ceiling)
  claim if succeeds {
    result.floor() == floor
      and result.ceiling() == ceiling
      and result.start == start
      and result.history() == changes
  }

  claim steps() <= 2 * changes.size

  if floor > ceiling { fail :floor_above_ceiling }
  if not floor <= start <= ceiling { fail :start_outside_limits }
  limits = Limits { floor, ceiling }
  RunningLevel { limits, start, tree: Tree.of(limits, changes) }
}

pub fn RunningLevel.floor(self) -> Int {
  claim steps() == 0

  @limits.floor
}

pub fn RunningLevel.ceiling(self) -> Int {
  claim steps() == 0

  @limits.ceiling
}

// The number of changes.
pub fn RunningLevel.size(self) -> Size {
  claim result == @history().size
  claim steps() == 0

  @tree.size
}

// The change at a position, if there is one.
pub fn RunningLevel.get(self, position: Int) -> Int? {
  claim result == @history().get(position)
  claim steps() <= @walk_steps()

  proof stays_shallow(@tree)
  if 0 <= position < @size() { @tree.get(position) } else { none }
}

// A copy of all the changes, in order.
pub fn RunningLevel.changes(self) -> List<Int> {
  claim result == @history()
  claim steps() <= @size()

  var changes = List<Int>()
  changes.reserve(@size())
  @tree.append_to(edit changes)
  changes
}

// What came of the first `count` changes. The parts share this.
fn RunningLevel.after_first(self, count: Size) -> Outcome {
  // With a `proved require` here, importers can't meet `must not panic` (test/importers.sh).
  require count <= @size()
  claim exact(result) == @replayed(count)
  claim could_follow(Outcome { level: @start }, result, count)
  claim @floor() <= result.level <= @ceiling()
  claim steps() <= @walk_steps()

  proof stays_shallow(@tree)
  @tree.apply_first(@limits, Outcome { level: @start }, count)
}
