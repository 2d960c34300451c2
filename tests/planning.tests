import runninglevel { BadPosition, BadRange, Extreme, RunningLevel }
import ./model { Model, expect_same }

// Its levels are 3, 10, 4, 1, 5, 0, 3 and 0. Position 1 spills 2, and position 5 is 3 short.
fn sample() -> RunningLevel {
  RunningLevel.new(floor: 0, ceiling: 10, start: 5, changes: [-2, 9, -6, -3, 4, -8, 3, -3])
}

fn amounts(tank: RunningLevel, from: Int, to: Int) -> [i128; 4] {
  [
    tank.safe_draw(from, to),
    tank.safe_top_up(from, to),
    tank.needed_top_up(from, to),
    tank.needed_draw(from, to),
  ]
}

test "the lowest and the highest are of the range's own entries" {
  tank = sample()
  expect tank.lowest(0, 8) == Extreme { level: 0, position: 5 }
  expect tank.highest(0, 8) == Extreme { level: 10, position: 1 }
  expect tank.lowest(2, 5) == Extreme { level: 1, position: 3 }
  expect tank.highest(2, 5) == Extreme { level: 5, position: 4 }
  expect tank.lowest(6, 8) == Extreme { level: 0, position: 7 }
  expect tank.highest(6, 8) == Extreme { level: 3, position: 6 }
  expect tank.lowest(3, 3) is none and tank.highest(3, 3) is none
}

test "in a tank with no room, the first entry is both the lowest and the highest" {
  limit = each(3, Int.min_value(), Int.max_value())
  tank = RunningLevel.new(floor: limit, ceiling: limit, start: limit, changes: [2, -2])
  expect tank.lowest(0, 2) == Extreme { level: limit, position: 0 }
  expect tank.highest(0, 2) == Extreme { level: limit, position: 0 }
}

test "a search finds the first level that's strictly past a mark" {
  tank = sample()
  expect tank.next_below(4) == 0 and tank.next_below(4, 1) == 3 and tank.next_above(4, 2) == 4
  expect tank.next_above(5, 2) is none and tank.next_below(4, 8) is none
  expect tank.next_below(0, 0) is none and tank.next_above(10, 0) is none
  expect tank.next_above(2) == 0
}

test "a mark may be outside the limits" {
  tank = sample()
  expect tank.next_below(11, 2) == 2 and tank.next_above(-1, 5) == 5
  expect tank.next_below(Int.max_value()) == 0 and tank.next_below(Int.min_value()) is none
  expect tank.next_above(Int.min_value()) == 0 and tank.next_above(Int.max_value()) is none
}

test "one dip is found wherever it is in a long, quiet sequence" {
  var tank = RunningLevel.new(floor: 0, ceiling: 10, start: 5, changes: List.filled(300, 0))
  for position in 0..tank.size() - 1 {
    tank.set(position, -1)
    tank.set(position + 1, 1)
    expect tank.next_below(5) == position and tank.next_below(5, position + 1) is none
    expect tank.next_above(4, position) == position + 1 and tank.next_above(5) is none
    tank.set(position, 0)
  }
}

test "a later spill can make up for a draw, and a top-up can spill before it's needed" {
  tank = sample()
  expect amounts(tank, 0, 5) == [3, 0, 0, 2]
  expect amounts(tank, 0, 8) == [2, 0, 0, 2]
  expect amounts(tank, 4, 8) == [0, 5, 3, 0]
}

test "in an empty range, it's safe to go to either limit, and nothing is needed" {
  tank = sample()
  expect amounts(tank, 3, 3) == [4, 6, 0, 0]
  expect amounts(tank, 8, 8) == [0, 10, 0, 0]
}

test "answers reflect the edits that were made by acting on them" {
  var tank = sample()
  tank.insert(4, 3)
  expect tank.next_shortfall() is none
  expect amounts(tank, 4, 9) == [0, 2, 0, 0] and tank.next_below(1, 0) == 6

  _ = tank.remove(1)
  expect tank.lowest(0, 8) == Extreme { level: 0, position: 1 }
  expect tank.highest(0, 8) == Extreme { level: 7, position: 4 }
  expect amounts(tank, 0, 8) == [0, 5, 5, 0]
}

test "the limits can get in the way of an amount" {
  expect amounts(RunningLevel.new(0, 10, start: 6, changes: [-15, 4]), 0, 2) == [0, 4, 4, 0]
  expect amounts(RunningLevel.new(0, 10, start: 4, changes: [15, -4]), 0, 2) == [4, 0, 0, 4]
  expect amounts(RunningLevel.new(-5, 5, start: 0, changes: [4, -12]), 0, 2) == [0, 1, 1, 0]
  expect amounts(RunningLevel.new(3, 3, start: 3, changes: [2, -2]), 0, 2) == [0, 0, 0, 0]
}

test "an amount is exact when it's too large for one entry" {
  (least, most) = (Int.min_value(), Int.max_value())
  all: i128 = 18_446_744_073_709_551_615
  full = RunningLevel.new(least, most, start: most, changes: [0])
  expect amounts(full, 0, 1) == [all, 0, 0, 0]

  empty = RunningLevel.new(least, most, start: least, changes: [least, least])
  expect amounts(empty, 0, 2) == [0, all, all, 0]
}

test "a question about a bad range is refused" {
  tank = sample()
  (from, to) = each((4, 3), (0, 9), (-1, 3), (9, 9), (Int.min_value(), Int.max_value()))
  expect tank.lowest(from, to) fails BadRange { from, to, size: 8 }
  expect tank.highest(from, to) fails BadRange { from, to, size: 8 }
  expect tank.safe_draw(from, to) fails BadRange { from, to, size: 8 }
  expect tank.safe_top_up(from, to) fails BadRange { from, to, size: 8 }
  expect tank.needed_top_up(from, to) fails BadRange { from, to, size: 8 }
  expect tank.needed_draw(from, to) fails BadRange { from, to, size: 8 }
}

test "a search for a mark can't start outside the sequence" {
  tank = sample()
  outside = each(Int.min_value(), -1, 9, Int.max_value())
  expect tank.next_below(4, outside) fails BadPosition { position: outside, size: 8 }
  expect tank.next_above(4, outside) fails BadPosition { position: outside, size: 8 }
}

test "every short run in a small tank matches a plain replay" {
  for ceiling in -1..=2 {
    for start in -1..=ceiling {
      for code in 0..7 * 7 * 7 {
        changes = List.filled_by(3, digit => code / 7.pow(digit) % 7 - 3)
        model = Model { floor: -1, ceiling, start, changes }
        expect_same(model.build(), model)
      }
    }
  }
}

test "a refusal is worded as for any other question" {
  tank = sample()
  var said = List<Text>()
  _ = tank.lowest(4, 3) catch problem { said.push("{problem}") }
  _ = tank.next_below(4, 9) catch problem { said.push("{problem}") }
  expect said == ["4..3 isn't a range of 8 changes", "position 9 is out of range for 8 changes"]
}
