import random
import runninglevel { BadLimits, BadPosition, BadRange, Outcome, RunningLevel }
import ./model { Model, expect_same }

test "a tank answers at any position and over any range" {
  tank = RunningLevel.new(floor: 0, ceiling: 10, start: 5, changes: [8, -4, -9, 3])
  expect tank.level_before(0) == 5 and tank.level_before(2) == 6 and tank.level_before(4) == 3
  expect tank.outcome_at(0) == Outcome { level: 10, spill: 3 }
  expect tank.outcome_at(2) == Outcome { level: 0, shortfall: 3 }
  expect tank.outcome_between(1, 4) == Outcome { level: 3, shortfall: 3 }
  expect tank.outcome_between(2, 2) == Outcome { level: 6 }
  expect tank.final_outcome() == Outcome { level: 3, spill: 3, shortfall: 3 }
}

test "with no changes, the level is where it started" {
  tank = RunningLevel.new(floor: -5, ceiling: 5, start: -2)
  expect tank.final_outcome() == Outcome { level: -2 } and tank.level_before(0) == -2
  expect tank.outcome_at(0) fails BadPosition { position: 0, size: 0 }
}

test "a tank with no room spills every gain and meets no loss" {
  tank = RunningLevel.new(floor: 3, ceiling: 3, start: 3, changes: [4, -6, 0, 1])
  expect tank.final_outcome() == Outcome { level: 3, spill: 5, shortfall: 6 }
}

test "limits that make no sense are refused" {
  expect RunningLevel.new(floor: 1, ceiling: 0, start: 0) fails :floor_above_ceiling
  expect RunningLevel.new(floor: 0, ceiling: 10, start: each(-1, 11)) fails :start_outside_limits
  expect RunningLevel.new(floor: 3, ceiling: 3, start: 4) fails :start_outside_limits
}

test "positions and ranges outside the sequence are refused" {
  tank = RunningLevel.new(floor: 0, ceiling: 10, start: 5, changes: [1, 2])
  outside = each(Int.min_value(), -1, 3, Int.max_value())
  expect tank.get(outside) is none and tank.get(2) is none
  expect tank.level_before(outside) fails BadPosition { position: outside, size: 2 }
  expect tank.outcome_at(outside) fails BadPosition { position: outside, size: 2 }
  expect tank.outcome_at(2) fails BadPosition { position: 2, size: 2 }
  expect tank.outcome_between(outside, 2) fails BadRange { from: outside, to: 2, size: 2 }
  expect tank.outcome_between(0, outside) fails BadRange { from: 0, to: outside, size: 2 }
  expect tank.outcome_between(2, 1) fails BadRange { from: 2, to: 1, size: 2 }
}

test "a refusal says what was wrong" {
  expect "{BadLimits.floor_above_ceiling}" == "the floor is above the ceiling"
  expect "{BadLimits.start_outside_limits}" == "the starting level is outside the limits"
  expect "{BadPosition { position: 4, size: 1 }}" == "position 4 is out of range for 1 change"
  expect "{BadRange { from: 2, to: 1, size: 3 }}" == "2..1 isn't a range of 3 changes"
}

test "any limits and changes match a plain replay" (a: Int, b: Int, c: Int, changes: List<Int>) {
  [floor, start, ceiling] = [a, b, c].sorted() else panic("there are three")
  model = Model { floor, ceiling, start, changes }
  expect_same(model.build(), model)
}

test "long sequences match a plain replay, whether they often reach the limits or never do" {
  size = each(31, 32, 33, 63, 64, 65, 126, 127, 129, 500)
  ceiling = each(0, 7, 60, 100_000)
  var rng = random.new(u64(size + ceiling))
  changes = List.filled_by(size, _ => rng.below(21) - 10)
  model = Model { floor: -ceiling, ceiling, start: 0, changes }
  expect_same(model.build(), model)
}

test "the largest numbers don't overflow" {
  (least, most) = (Int.min_value(), Int.max_value())
  (floor, ceiling) = each((least, most), (least, least), (most, most), (0, 1))
  changes = List.filled_by(200, i => if i % 90 < 50 { most } else { least })
  model = Model { floor, ceiling, start: each(floor, ceiling), changes }
  expect_same(model.build(), model)
}
