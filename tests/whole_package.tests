// Makes sequences of every kind, and compares each answer with the model's.

import random
import runninglevel { RunningLevel }
import ./model { Model, expect_same }

test "limits that make no sense are refused" {
  expect RunningLevel.new(floor: 1, ceiling: 0, start: 0) fails :floor_above_ceiling
  expect RunningLevel.new(floor: 0, ceiling: 10, start: each(-1, 11)) fails :start_outside_limits
  expect RunningLevel.new(floor: 3, ceiling: 3, start: 4) fails :start_outside_limits
}

test "every short run in a small tank matches a plain replay" {
  for ceiling in -1..=2 {
    for start in -1..=ceiling {
      for code in 0..7 * 7 * 7 {
        changes = List.filled_by(3, digit => code / 7.pow(digit) % 7 - 3)
        model = Model { floor: -1, ceiling, start, changes }
        expect_same(model.build(), model)
      }
    }
  }
}

test "any limits and changes match a plain replay" (a: Int, b: Int, c: Int, changes: List<Int>) {
  [floor, start, ceiling] = [a, b, c].sorted() else panic("there are three")
  model = Model { floor, ceiling, start, changes }
  expect_same(model.build(), model)
}

test "long sequences match a plain replay, whether they often reach the limits or never do" {
  size = each(31, 32, 33, 63, 64, 65, 126, 127, 129, 500)
  ceiling = each(0, 7, 60, 100_000)
  var rng = random.new(u64(size + ceiling))
  changes = List.filled_by(size, _ => rng.below(21) - 10)
  model = Model { floor: -ceiling, ceiling, start: 0, changes }
  expect_same(model.build(), model)
}

test "the largest numbers don't overflow" {
  (least, most) = (Int.min_value(), Int.max_value())
  (floor, ceiling) = each((least, most), (least, least), (most, most), (0, 1))
  changes = List.filled_by(200, i => if i % 90 < 50 { most } else { least })
  model = Model { floor, ceiling, start: each(floor, ceiling), changes }
  expect_same(model.build(), model)
}
