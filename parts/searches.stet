// Finding the next spill or shortfall, or the next level that's past a mark.
//
// Each public search calls a `find_` helper, which checks the position and then searches the tree.

part of runninglevel

// The position of the first change at or after `from` that overflows the ceiling, if any does.
pub fn RunningLevel.next_spill(self, from: Int = 0) -> Size? fails BadPosition {
  claim succeeds == (0 <= from <= @size())
  claim if fails BadPosition(problem) { problem == BadPosition { position: from, size: @size() } }
  claim if succeeds {
    every i in from..(result else @size()) { @unclamped(i) <= @ceiling() }
  }

  claim if succeeds and result is some(found) {
    from <= found < @size() and @unclamped(found) > @ceiling()
  }

  claim steps() <= 2 * @walk_steps()

  @find_breach(:spill, from)
}

// The position of the first change at or after `from` that can't be met in full, if there is one.
pub fn RunningLevel.next_shortfall(self, from: Int = 0) -> Size? fails BadPosition {
  claim succeeds == (0 <= from <= @size())
  claim if fails BadPosition(problem) { problem == BadPosition { position: from, size: @size() } }
  claim if succeeds {
    every i in from..(result else @size()) { @unclamped(i) >= @floor() }
  }

  claim if succeeds and result is some(found) {
    from <= found < @size() and @unclamped(found) < @floor()
  }

  claim steps() <= 2 * @walk_steps()

  @find_breach(:shortfall, from)
}

// The position of the next spill or the next shortfall, whichever comes first.
pub fn RunningLevel.next_breach(self, from: Int = 0) -> Size? fails BadPosition {
  claim succeeds == (0 <= from <= @size())
  claim if fails BadPosition(problem) { problem == BadPosition { position: from, size: @size() } }
  claim if succeeds {
    every i in from..(result else @size()) { @floor() <= @unclamped(i) <= @ceiling() }
  }

  claim if succeeds and result is some(found) {
    from <= found < @size() and not (@floor() <= @unclamped(found) <= @ceiling())
  }

  claim steps() <= 2 * @walk_steps()

  @find_breach(:either, from)
}

// The first position at or after `from` whose level is strictly below the mark, if there is one.
pub fn RunningLevel.next_below(self, mark: Int, from: Int = 0) -> Size? fails BadPosition {
  claim succeeds == (0 <= from <= @size())
  claim if fails BadPosition(problem) { problem == BadPosition { position: from, size: @size() } }
  claim if succeeds {
    every i in from..(result else @size()) { @level_of(i) >= mark }
  }

  claim if succeeds and result is some(found) {
    from <= found < @size() and @level_of(found) < mark
  }

  claim steps() <= 2 * @walk_steps()

  @find_past_mark(:low, mark, from)
}

// The first position at or after `from` whose level is strictly above the mark, if there is one.
pub fn RunningLevel.next_above(self, mark: Int, from: Int = 0) -> Size? fails BadPosition {
  claim succeeds == (0 <= from <= @size())
  claim if fails BadPosition(problem) { problem == BadPosition { position: from, size: @size() } }
  claim if succeeds {
    every i in from..(result else @size()) { @level_of(i) <= mark }
  }

  claim if succeeds and result is some(found) {
    from <= found < @size() and @level_of(found) > mark
  }

  claim steps() <= 2 * @walk_steps()

  @find_past_mark(:high, mark, from)
}

// Totals never fall, so the next breach is where its total first exceeds what it was at `from`.
fn RunningLevel.find_breach(self, breach: Breach, from: Int) -> Size? fails BadPosition {
  claim succeeds == (0 <= from <= @size())
  claim if fails BadPosition(problem) { problem == BadPosition { position: from, size: @size() } }
  claim if succeeds {
    every i in from..(result else @size()) { not @is_breach(breach, i) }
  }

  claim if succeeds and result is some(found) {
    from <= found < @size() and @is_breach(breach, found)
  }

  claim steps() <= 2 * @walk_steps()

  if not 0 <= from <= @size() { fail BadPosition { position: from, size: @size() } }
  total_so_far = breach.total(@after_first(from))
  proof total_rises_at_breaches(self, breach, from, @size())
  if breach.total(@final_outcome()) == total_so_far { return none }

  found = @tree.find_total_past(@limits, Outcome { level: @start }, breach, total_so_far)
  proof {
    if found < from { total_rises_at_breaches(self, breach, found + 1, from) }
    total_rises_at_breaches(self, breach, from, found)
  }

  found
}

fn RunningLevel.find_past_mark(self, side: Side, mark: Int, from: Int) -> Size? fails BadPosition {
  claim succeeds == (0 <= from <= @size())
  claim if fails BadPosition(problem) { problem == BadPosition { position: from, size: @size() } }
  claim if succeeds {
    every i in from..(result else @size()) { not side.is_past(@level_of(i), mark) }
  }

  claim if succeeds and result is some(found) {
    from <= found < @size() and side.is_past(@level_of(found), mark)
  }

  claim steps() <= 2 * @walk_steps()

  proof stays_shallow(@tree)
  if not 0 <= from <= @size() { fail BadPosition { position: from, size: @size() } }
  if from == @size() { return none }
  @tree.find_level_past(@limits, Outcome { level: @start }, side, mark, from)
}
