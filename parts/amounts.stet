// How much can be drawn or topped up at the start of a range, and how much needs to be.

part of runninglevel

// The largest loss that can be inserted at `from` without adding to the shortfall of `from..to`.
// Like the other three amounts, it counts the inserted entry too, and nothing after the range.
pub fn RunningLevel.safe_draw(self, from: Int, to: Int) -> i128 fails BadRange {
  claim succeeds == (0 <= from <= to <= @size())
  claim if fails BadRange(problem) { problem == BadRange { from, to, size: @size() } }
  claim if succeeds {
    result >= 0 and every draw in 0..=result {
      @with_extra(-draw, from, to).shortfall == @shortfall_in(from, to)
    }
  }

  claim if succeeds {
    @with_extra(-result - 1, from, to).shortfall > @shortfall_in(from, to)
  }

  // It never sells what isn't there, or makes the spill worse.
  claim if succeeds {
    result <= @replayed(from).level - @floor()
      and @with_extra(-result, from, to).spill <= @spill_in(from, to)
  }

  claim steps() <= @walk_steps() + @range_steps()

  max(@spare(from, to).stock, 0)
}

// The largest gain that can be inserted at `from` without adding to the spill of `from..to`.
pub fn RunningLevel.safe_top_up(self, from: Int, to: Int) -> i128 fails BadRange {
  claim succeeds == (0 <= from <= to <= @size())
  claim if fails BadRange(problem) { problem == BadRange { from, to, size: @size() } }
  claim if succeeds {
    result >= 0
      and every top_up in 0..=result { @with_extra(top_up, from, to).spill == @spill_in(from, to) }
  }

  claim if succeeds {
    @with_extra(result + 1, from, to).spill > @spill_in(from, to)
  }

  // It never buys what there's no room for, or makes the shortfall worse.
  claim if succeeds {
    result <= @ceiling() - @replayed(from).level
      and @with_extra(result, from, to).shortfall <= @shortfall_in(from, to)
  }

  claim steps() <= @walk_steps() + @range_steps()

  max(@spare(from, to).room, 0)
}

// The smallest gain at `from` that brings the shortfall of `from..to` as low as any gain there
// could. Some shortfall may remain.
pub fn RunningLevel.needed_top_up(self, from: Int, to: Int) -> i128 fails BadRange {
  claim succeeds == (0 <= from <= to <= @size())
  claim if fails BadRange(problem) { problem == BadRange { from, to, size: @size() } }
  claim if succeeds {
    result >= 0 and every change: i128 {
      @with_extra(result, from, to).shortfall <= @with_extra(change, from, to).shortfall
    }
  }

  claim if succeeds {
    every top_up in 0..result {
      @with_extra(top_up, from, to).shortfall > @with_extra(result, from, to).shortfall
    }
  }

  // Curing a shortfall never causes a spill.
  claim if succeeds { @with_extra(result, from, to).spill == @spill_in(from, to) }

  claim steps() <= @walk_steps() + @range_steps()

  max(-@spare(from, to).stock, 0)
}

// The smallest loss at `from` that brings the spill of `from..to` as low as any loss there could.
// Some spill may remain.
pub fn RunningLevel.needed_draw(self, from: Int, to: Int) -> i128 fails BadRange {
  claim succeeds == (0 <= from <= to <= @size())
  claim if fails BadRange(problem) { problem == BadRange { from, to, size: @size() } }
  claim if succeeds {
    result >= 0 and every change: i128 {
      @with_extra(-result, from, to).spill <= @with_extra(change, from, to).spill
    }
  }

  claim if succeeds {
    every draw in 0..result {
      @with_extra(-draw, from, to).spill > @with_extra(-result, from, to).spill
    }
  }

  // Curing a spill never causes a shortfall.
  claim if succeeds {
    @with_extra(-result, from, to).shortfall == @shortfall_in(from, to)
  }

  claim steps() <= @walk_steps() + @range_steps()

  max(-@spare(from, to).room, 0)
}

// What a range has to spare on each side. A surplus is a safe amount, and a lack is a needed one.
fn RunningLevel.spare(self, from: Int, to: Int) -> Spare fails BadRange {
  claim succeeds == (0 <= from <= to <= @size())
  claim if fails BadRange(problem) { problem == BadRange { from, to, size: @size() } }
  claim if succeeds {
    every change: i128 { @is_predicted_by(result, change, from, to) }
  }

  claim if succeeds {
    result.stock <= @replayed(from).level - @floor()
      and result.room <= @ceiling() - @replayed(from).level
      and result.stock + result.room >= 0
  }

  claim steps() <= @walk_steps() + @range_steps()

  proof stays_shallow(@tree)
  if not 0 <= from <= to <= @size() { fail BadRange { from, to, size: @size() } }
  spare = @tree.summarize(@limits, from, to).spare(@limits, @after_first(from).level)
  proof replay_resumes(@limits, Exact { level: @start }, @history()[..from], @history()[from..to])
  prove every change: i128 { @is_predicted_by(spare, change, from, to) } by {
    extremes_decide_extra(@limits, @replayed(from), change, @history()[from..to])
  }

  spare
}
