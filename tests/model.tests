// The spec's words as a plain list that's replayed for every answer. It uses none of the package's
// code, apart from the records that hold an answer.

import runninglevel { BadReading, Extreme, Outcome, RunningLevel }

pub data Model { floor: Int, ceiling: Int, start: Int, changes: List<Int> }

// The outcome of each change.
pub fn Model.outcomes(self) -> List<Outcome> {
  var outcomes = List<Outcome>(), level = @start
  for change in @changes {
    outcome = @step(level, change)
    outcomes.push(outcome)
    level = outcome.level
  }

  outcomes
}

fn Model.step(self, level: Int, change: i128) -> Outcome {
  wanted = i128(level) + change
  if wanted > @ceiling {
    Outcome { level: @ceiling, spill: wanted - @ceiling }
  } else if wanted < @floor {
    Outcome { level: @floor, shortfall: @floor - wanted }
  } else {
    Outcome { level: Int(wanted) }
  }
}

// The change nearest to an entry's own that makes its level the reading, if any Int does. A larger
// change never gives a lower level, so this searches by halving.
fn Model.change_for(self, position: Int, reading: Int) -> Int? {
  outcomes = @outcomes()
  before = if position == 0 { @start } else { outcomes[position - 1].level }
  direction = (i128(reading) - outcomes[position].level).sign()
  var near = i128(@changes[position])
  if direction == 0 { return Int(near) }

  var far = i128(if direction > 0 { Int.max_value() } else { Int.min_value() })
  while (far - near).abs() > 1 {
    middle = (near + far) / 2
    still_to_go = i128(reading) - @step(before, middle).level
    if still_to_go.sign() == direction { near = middle } else { far = middle }
  }

  if @step(before, far).level == reading { Int(far) } else { none }
}

// Corrects both to a reading, and expects the same correction, or else a refusal.
pub fn correct_both(edit real: RunningLevel, edit model: Model, position: Int, reading: Int) {
  change = model.change_for(position, reading) else {
    expect real.correct_to_reading(position, reading) fails BadReading(_)
    return
  }

  expect real.correct_to_reading(position, reading) == i128(change) - model.changes[position]
  model.changes[position] = change
}

pub fn Model.build(self) -> RunningLevel { RunningLevel.new(@floor, @ceiling, @start, @changes) }

// Asks every question at every position, and about a few ranges from each.
pub fn expect_same(real: RunningLevel, model: Model) {
  outcomes = model.outcomes()
  levels = [model.start] + outcomes.map(outcome => outcome.level)
  expect_contents(real, model)
  expect_levels(real, outcomes, levels)
  for from, level in levels {
    expect_breaches(real, outcomes, from)
    for mark in [level, levels[(from + 40) % levels.size], model.floor, model.ceiling] {
      expect_past_mark(real, outcomes, mark, from)
    }

    for length in [0, 2, 70, 300] {
      to = min(from + length, outcomes.size)
      range = Model { ..model, start: level, changes: model.changes[from..to] }
      expect_totals(real, outcomes, levels, from, to)
      expect_extremes(real, outcomes, from, to)
      expect_amounts(real, from, to, range)
    }
  }
}

fn expect_contents(real: RunningLevel, model: Model) {
  expect (real.floor(), real.ceiling(), real.start) == (model.floor, model.ceiling, model.start)
  expect real.size() == model.changes.size and real.changes() == model.changes
  for position, change in model.changes { expect real.get(position) == change }
}

// `levels` has the level before each change, and then the final one.
fn expect_levels(real: RunningLevel, outcomes: [Outcome], levels: [Int]) {
  for position, outcome in outcomes { expect real.outcome_at(position) == outcome }
  for position, level in levels { expect real.level_before(position) == level }

  expect real.final_outcome() == total(levels[outcomes.size], outcomes)
}

fn expect_breaches(real: RunningLevel, outcomes: [Outcome], from: Size) {
  expect real.next_spill(from) == next(outcomes, from, outcome => outcome.spill > 0)
  expect real.next_shortfall(from) == next(outcomes, from, outcome => outcome.shortfall > 0)
  expect real.next_breach(from)
    == next(outcomes, from, outcome => outcome.spill > 0 or outcome.shortfall > 0)
}

fn expect_past_mark(real: RunningLevel, outcomes: [Outcome], mark: Int, from: Size) {
  expect real.next_below(mark, from) == next(outcomes, from, outcome => outcome.level < mark)
  expect real.next_above(mark, from) == next(outcomes, from, outcome => outcome.level > mark)
}

fn expect_totals(real: RunningLevel, outcomes: [Outcome], levels: [Int], from: Size, to: Size) {
  expect real.outcome_between(from, to) == total(levels[to], outcomes[from..to])
}

fn expect_extremes(real: RunningLevel, outcomes: [Outcome], from: Size, to: Size) {
  reached = outcomes[from..to].map(outcome => outcome.level)
  expect real.lowest(from, to) == earliest(outcomes, from, reached.min())
  expect real.highest(from, to) == earliest(outcomes, from, reached.max())
}

// Tries each amount, and one unit more or less. `range` is just the changes in `from..to`.
fn expect_amounts(real: RunningLevel, from: Int, to: Int, range: Model) {
  untouched = range.with_extra(0)
  draw = real.safe_draw(from, to)
  expect draw >= 0 and range.with_extra(-draw).shortfall == untouched.shortfall
  expect range.with_extra(-draw - 1).shortfall > untouched.shortfall

  top_up = real.safe_top_up(from, to)
  expect top_up >= 0 and range.with_extra(top_up).spill == untouched.spill
  expect range.with_extra(top_up + 1).spill > untouched.spill

  // No top-up can do more than fill the tank, and no draw more than empty it.
  capacity = i128(range.ceiling) - range.floor
  least_shortfall = range.with_extra(capacity).shortfall
  gain = real.needed_top_up(from, to)
  expect gain >= 0 and range.with_extra(gain).shortfall == least_shortfall
  expect gain == 0 or range.with_extra(gain - 1).shortfall > least_shortfall

  least_spill = range.with_extra(-capacity).spill
  loss = real.needed_draw(from, to)
  expect loss >= 0 and range.with_extra(-loss).spill == least_spill
  expect loss == 0 or range.with_extra(-loss + 1).spill > least_spill
}

// The totals with one more change in front, which may be too large for an Int.
fn Model.with_extra(self, change: i128) -> Outcome {
  var sum = @step(@start, change)
  for later in @changes {
    outcome = @step(sum.level, later)
    sum = total(outcome.level, [sum, outcome])
  }

  sum
}

fn total(level: Int, outcomes: [Outcome]) -> Outcome {
  var spill: i128 = 0, shortfall: i128 = 0
  for outcome in outcomes {
    spill += outcome.spill
    shortfall += outcome.shortfall
  }

  Outcome { level, spill, shortfall }
}

fn next(outcomes: [Outcome], from: Size, matches: fn(Outcome) -> Bool) -> Size? {
  from + try outcomes[from..].find_where(matches)
}

fn earliest(outcomes: [Outcome], from: Size, wanted: Int?) -> Extreme? {
  level = try wanted
  Extreme { level, position: try next(outcomes, from, outcome => outcome.level == level) }
}
