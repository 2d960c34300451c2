// The spec's words as a plain list that's replayed for every answer. It uses none of the package's
// code, apart from the record that holds an answer.

import runninglevel { Outcome, RunningLevel }

pub data Model { floor: Int, ceiling: Int, start: Int, changes: List<Int> }

// The outcome of each change.
pub fn Model.outcomes(self) -> List<Outcome> {
  var outcomes = List<Outcome>(), level = @start
  for change in @changes {
    wanted = i128(level) + change
    outcome = if wanted > @ceiling {
      Outcome { level: @ceiling, spill: wanted - @ceiling }
    } else if wanted < @floor {
      Outcome { level: @floor, shortfall: @floor - wanted }
    } else {
      Outcome { level: Int(wanted) }
    }

    outcomes.push(outcome)
    level = outcome.level
  }

  outcomes
}

pub fn Model.build(self) -> RunningLevel { RunningLevel.new(@floor, @ceiling, @start, @changes) }

// Asks every question at every position, and about a few ranges from each.
pub fn expect_same(real: RunningLevel, model: Model) {
  expect (real.floor(), real.ceiling(), real.start) == (model.floor, model.ceiling, model.start)
  expect real.size() == model.changes.size and real.changes() == model.changes

  outcomes = model.outcomes()
  levels = [model.start] + outcomes.map(outcome => outcome.level)
  for position, outcome in outcomes {
    expect real.get(position) == model.changes[position]
    expect real.outcome_at(position) == outcome
  }

  for from, level in levels {
    expect real.level_before(from) == level
    expect real.next_spill(from) == next(outcomes, from, outcome => outcome.spill > 0)
    expect real.next_shortfall(from) == next(outcomes, from, outcome => outcome.shortfall > 0)
    expect real.next_breach(from)
      == next(outcomes, from, outcome => outcome.spill > 0 or outcome.shortfall > 0)
    for length in [0, 2, 70] {
      to = min(from + length, outcomes.size)
      expect real.outcome_between(from, to) == total(levels[to], outcomes[from..to])
    }
  }

  expect real.final_outcome() == total(levels[outcomes.size], outcomes)
}

fn total(level: Int, outcomes: [Outcome]) -> Outcome {
  var spill: i128 = 0, shortfall: i128 = 0
  for outcome in outcomes {
    spill += outcome.spill
    shortfall += outcome.shortfall
  }

  Outcome { level, spill, shortfall }
}

fn next(outcomes: [Outcome], from: Size, matches: fn(Outcome) -> Bool) -> Size? {
  from + try outcomes[from..].find_where(matches)
}
