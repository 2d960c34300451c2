// The lowest and the highest level in a range.

part of runninglevel

// The lowest or the highest level in a range, and the position of the first entry that has it.
pub data Extreme { level: Int, position: Size }

// The lowest level of the entries in `from..to`, and the first to have it. An empty range has none.
pub fn RunningLevel.lowest(self, from: Int, to: Int) -> Extreme? fails BadRange {
  claim succeeds == (0 <= from <= to <= @size())
  claim if fails BadRange(problem) { problem == BadRange { from, to, size: @size() } }
  claim if succeeds { (result is none) == (from == to) }
  claim if succeeds and result is some(Extreme { level, position }) {
    from <= position < to
      and @level_of(position) == level
      and every i in from..position { @level_of(i) > level }
      and every i in position..to { @level_of(i) >= level }
  }

  claim steps() <= 3 * @walk_steps() + @range_steps()

  @find_extreme(:low, from, to)
}

// The highest level of the entries in `from..to`, and the first to have it. An empty range has
// none.
pub fn RunningLevel.highest(self, from: Int, to: Int) -> Extreme? fails BadRange {
  claim succeeds == (0 <= from <= to <= @size())
  claim if fails BadRange(problem) { problem == BadRange { from, to, size: @size() } }
  claim if succeeds { (result is none) == (from == to) }
  claim if succeeds and result is some(Extreme { level, position }) {
    from <= position < to
      and @level_of(position) == level
      and every i in from..position { @level_of(i) < level }
      and every i in position..to { @level_of(i) <= level }
  }

  claim steps() <= 3 * @walk_steps() + @range_steps()

  @find_extreme(:high, from, to)
}

// Works out the level from the range's summary, and then searches for where it's first reached.
fn RunningLevel.find_extreme(self, side: Side, from: Int, to: Int) -> Extreme? fails BadRange {
  claim succeeds == (0 <= from <= to <= @size())
  claim if fails BadRange(problem) { problem == BadRange { from, to, size: @size() } }
  claim if succeeds { (result is none) == (from == to) }
  claim if succeeds and result is some(Extreme { level, position }) {
    from <= position < to
      and @level_of(position) == level
      and every i in from..position { @level_of(i) != level }
      and every i in from..to { not side.is_past(@level_of(i), level) }
  }

  claim steps() <= 3 * @walk_steps() + @range_steps()

  if not 0 <= from <= to <= @size() { fail BadRange { from, to, size: @size() } }
  if from == to { return none }

  // A summary counts the level that it starts from, so this one starts after the first entry.
  rest = @tree.summarize(@limits, from + 1, to)
  level = rest.furthest_from(@limits, @after_first(from + 1), side)
  proof furthest_is_an_entry(self, side, from, to)

  // The search finds levels that are strictly past a mark, so the mark is one unit short of this
  // level. No entry in the range goes further, so the first that's past the mark has just this
  // level. The mark is an i128, since the level may be at either end of an Int.
  just_short = if side is :low { i128(level) + 1 } else { i128(level) - 1 }
  found = @tree.find_level_past(@limits, Outcome { level: @start }, side, just_short, from)
  Extreme { level, position: found else never }
}
