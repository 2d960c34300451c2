import runninglevel { BadPosition, BadRange, Outcome, RunningLevel }

test "a tank answers at any position and over any range" {
  tank = RunningLevel.new(floor: 0, ceiling: 10, start: 5, changes: [8, -4, -9, 3])
  expect tank.level_before(0) == 5 and tank.level_before(2) == 6 and tank.level_before(4) == 3
  expect tank.outcome_at(0) == Outcome { level: 10, spill: 3 }
  expect tank.outcome_at(2) == Outcome { level: 0, shortfall: 3 }
  expect tank.outcome_between(1, 4) == Outcome { level: 3, shortfall: 3 }
  expect tank.outcome_between(2, 2) == Outcome { level: 6 }
  expect tank.final_outcome() == Outcome { level: 3, spill: 3, shortfall: 3 }
}

test "the totals of adjacent ranges add up" {
  tank = RunningLevel.new(floor: 0, ceiling: 10, start: 5, changes: [8, -4, 7, -13, 2, -6])
  expect tank.outcome_between(0, 2) == Outcome { level: 6, spill: 3 }
  expect tank.outcome_between(2, 6) == Outcome { level: 0, spill: 3, shortfall: 7 }
  expect tank.outcome_between(0, 6) == Outcome { level: 0, spill: 6, shortfall: 7 }
}

test "with no changes, the level is where it started" {
  tank = RunningLevel.new(floor: -5, ceiling: 5, start: -2)
  expect tank.final_outcome() == Outcome { level: -2 } and tank.level_before(0) == -2
  expect tank.outcome_at(0) fails BadPosition { position: 0, size: 0 }
}

test "a tank with no room spills every gain and meets no loss" {
  tank = RunningLevel.new(floor: 3, ceiling: 3, start: 3, changes: [4, -6, 0, 1])
  expect tank.final_outcome() == Outcome { level: 3, spill: 5, shortfall: 6 }
}

test "positions and ranges outside the sequence are refused" {
  tank = RunningLevel.new(floor: 0, ceiling: 10, start: 5, changes: [1, 2])
  outside = each(Int.min_value(), -1, 3, Int.max_value())
  expect tank.get(outside) is none and tank.get(2) is none
  expect tank.level_before(outside) fails BadPosition { position: outside, size: 2 }
  expect tank.outcome_at(outside) fails BadPosition { position: outside, size: 2 }
  expect tank.outcome_at(2) fails BadPosition { position: 2, size: 2 }
  expect tank.outcome_between(outside, 2) fails BadRange { from: outside, to: 2, size: 2 }
  expect tank.outcome_between(0, outside) fails BadRange { from: 0, to: outside, size: 2 }
  expect tank.outcome_between(2, 1) fails BadRange { from: 2, to: 1, size: 2 }
}
