import runninglevel { BadRange, Extreme, RunningLevel }
import ./samples { sample }

test "the lowest and the highest are of the range's own entries" {
  tank = sample()
  expect tank.lowest(0, 8) == Extreme { level: 0, position: 5 }
  expect tank.highest(0, 8) == Extreme { level: 10, position: 1 }
  expect tank.lowest(2, 5) == Extreme { level: 1, position: 3 }
  expect tank.highest(2, 5) == Extreme { level: 5, position: 4 }
  expect tank.lowest(6, 8) == Extreme { level: 0, position: 7 }
  expect tank.highest(6, 8) == Extreme { level: 3, position: 6 }
  expect tank.lowest(3, 3) is none and tank.highest(3, 3) is none
}

test "in a tank with no room, the first entry is both the lowest and the highest" {
  limit = each(3, Int.min_value(), Int.max_value())
  tank = RunningLevel.new(floor: limit, ceiling: limit, start: limit, changes: [2, -2])
  expect tank.lowest(0, 2) == Extreme { level: limit, position: 0 }
  expect tank.highest(0, 2) == Extreme { level: limit, position: 0 }
}

test "the lowest or the highest of a bad range is refused" {
  tank = sample()
  (from, to) = each((4, 3), (0, 9), (-1, 3), (9, 9), (Int.min_value(), Int.max_value()))
  expect tank.lowest(from, to) fails BadRange { from, to, size: 8 }
  expect tank.highest(from, to) fails BadRange { from, to, size: 8 }
}
