// The level, the spill and the shortfall, at a position or over a range.

part of runninglevel

// The level just before the change at a position. At `size()`, it's the final level.
pub fn RunningLevel.level_before(self, position: Int) -> Int fails BadPosition {
  claim succeeds == (0 <= position <= @size())
  claim if fails BadPosition(problem) { problem == BadPosition { position, size: @size() } }
  claim if succeeds { result == @replayed(position).level }
  claim if succeeds { @floor() <= result <= @ceiling() }
  claim steps() <= @walk_steps()

  if not 0 <= position <= @size() { fail BadPosition { position, size: @size() } }
  @after_first(position).level
}

// The level just after the change at a position, and that change's own spill and shortfall.
pub fn RunningLevel.outcome_at(self, position: Int) -> Outcome fails BadPosition {
  claim succeeds == (0 <= position < @size())
  claim if fails BadPosition(problem) { problem == BadPosition { position, size: @size() } }
  claim if succeeds { @is_outcome(result, position, position + 1) }
  claim if succeeds { @floor() <= result.level <= @ceiling() }
  claim steps() <= 2 * @walk_steps()

  change = @get(position) else fail BadPosition { position, size: @size() }
  @limits.apply(Outcome { level: @after_first(position).level }, change)
}

// The level at the end of the range `from..to`, and the total spill and shortfall of its changes.
pub fn RunningLevel.outcome_between(self, from: Int, to: Int) -> Outcome fails BadRange {
  claim succeeds == (0 <= from <= to <= @size())
  claim if fails BadRange(problem) { problem == BadRange { from, to, size: @size() } }
  claim if succeeds { @is_outcome(result, from, to) }
  claim if succeeds {
    @floor() <= result.level <= @ceiling() and result.spill >= 0 and result.shortfall >= 0
  }

  // Nothing is lost or made up.
  claim if succeeds {
    result.level
      == @replayed(from).level + @history()[from..to].sum() - result.spill + result.shortfall
  }

  claim steps() <= 2 * @walk_steps()

  if not 0 <= from <= to <= @size() { fail BadRange { from, to, size: @size() } }
  proof {
    replay_resumes(@limits, Exact { level: @start }, @history()[..from], @history()[from..to])
    replay_conserves(@limits, @replayed(from), @history()[from..to])
  }

  (before, after) = (@after_first(from), @after_first(to))
  Outcome {
    level: after.level,
    spill: after.spill - before.spill,
    shortfall: after.shortfall - before.shortfall,
  }
}

// The final level, and the total spill and shortfall of all the changes. It takes constant time.
pub fn RunningLevel.final_outcome(self) -> Outcome {
  claim @is_outcome(result, 0, @size())
  claim @floor() <= result.level <= @ceiling()

  // Nothing is lost or made up.
  claim result.level == @start + @history().sum() - result.spill + result.shortfall

  claim steps() == 0

  proof replay_conserves(@limits, Exact { level: @start }, @history())
  @tree.summary.apply(@limits, Outcome { level: @start })
}
