import runninglevel { BadRange, Extreme, RunningLevel }
import ./samples { sample }

fn amounts(tank: RunningLevel, from: Int, to: Int) -> [i128; 4] {
  [
    tank.safe_draw(from, to),
    tank.safe_top_up(from, to),
    tank.needed_top_up(from, to),
    tank.needed_draw(from, to),
  ]
}

test "a later spill can make up for a draw, and a top-up can spill before it's needed" {
  tank = sample()
  expect amounts(tank, 0, 5) == [3, 0, 0, 2]
  expect amounts(tank, 0, 8) == [2, 0, 0, 2]
  expect amounts(tank, 4, 8) == [0, 5, 3, 0]
}

test "in an empty range, it's safe to go to either limit, and nothing is needed" {
  tank = sample()
  expect amounts(tank, 3, 3) == [4, 6, 0, 0]
  expect amounts(tank, 8, 8) == [0, 10, 0, 0]
}

test "answers reflect the edits that were made by acting on them" {
  var tank = sample()
  tank.insert(4, 3)
  expect tank.next_shortfall() is none
  expect amounts(tank, 4, 9) == [0, 2, 0, 0] and tank.next_below(1, 0) == 6

  _ = tank.remove(1)
  expect tank.lowest(0, 8) == Extreme { level: 0, position: 1 }
  expect tank.highest(0, 8) == Extreme { level: 7, position: 4 }
  expect amounts(tank, 0, 8) == [0, 5, 5, 0]
}

test "the limits can get in the way of an amount" {
  expect amounts(RunningLevel.new(0, 10, start: 6, changes: [-15, 4]), 0, 2) == [0, 4, 4, 0]
  expect amounts(RunningLevel.new(0, 10, start: 4, changes: [15, -4]), 0, 2) == [4, 0, 0, 4]
  expect amounts(RunningLevel.new(-5, 5, start: 0, changes: [4, -12]), 0, 2) == [0, 1, 1, 0]
  expect amounts(RunningLevel.new(3, 3, start: 3, changes: [2, -2]), 0, 2) == [0, 0, 0, 0]
}

test "nothing is needed where nothing would help" {
  from = each(0, 1)
  short = RunningLevel.new(floor: 0, ceiling: 10, start: 5, changes: [5, -15])
  expect short.outcome_at(1).shortfall == 5 and short.needed_top_up(from, 2) == 0

  spilling = RunningLevel.new(floor: 0, ceiling: 10, start: 5, changes: [-5, 15])
  expect spilling.outcome_at(1).spill == 5 and spilling.needed_draw(from, 2) == 0
}

test "a safe draw counts only its range" {
  var tank = RunningLevel.new(floor: 0, ceiling: 10, start: 5, changes: [0, -5])
  expect tank.safe_draw(0, 1) == 5 and tank.safe_draw(0, 2) == 0
  tank.insert(0, -5)
  expect tank.next_shortfall() == 2 and tank.final_outcome().shortfall == 5
}

test "an amount is exact when it's too large for one entry" {
  (least, most) = (Int.min_value(), Int.max_value())
  all: i128 = 18_446_744_073_709_551_615
  full = RunningLevel.new(least, most, start: most, changes: [0])
  expect amounts(full, 0, 1) == [all, 0, 0, 0]

  empty = RunningLevel.new(least, most, start: least, changes: [least, least])
  expect amounts(empty, 0, 2) == [0, all, all, 0]
}

test "an amount for a bad range is refused" {
  tank = sample()
  (from, to) = each((4, 3), (0, 9), (-1, 3), (9, 9), (Int.min_value(), Int.max_value()))
  expect tank.safe_draw(from, to) fails BadRange { from, to, size: 8 }
  expect tank.safe_top_up(from, to) fails BadRange { from, to, size: 8 }
  expect tank.needed_top_up(from, to) fails BadRange { from, to, size: 8 }
  expect tank.needed_draw(from, to) fails BadRange { from, to, size: 8 }
}
