const tank = Limits { floor: 0, ceiling: 10 }

test "a gain past the ceiling spills, and a loss past the floor goes unmet" {
  half = Outcome { level: 5 }
  expect tank.apply(half, 8) == Outcome { level: 10, spill: 3 }
  expect tank.apply(half, -9) == Outcome { level: 0, shortfall: 4 }
}

test "landing exactly on a limit costs nothing" {
  expect tank.apply_each(Outcome { level: 5 }, [5, 0, -10, 0]) == Outcome { level: 0 }
}

test "what spilled can't meet a later loss" {
  expect tank.apply_each(Outcome { level: 5 }, [12, -12])
    == Outcome { level: 0, spill: 7, shortfall: 2 }
}

test "totals can be larger than any Int" {
  (least, most) = (Int.min_value(), Int.max_value())
  widest = Limits { floor: least, ceiling: most }
  expect widest.apply_each(Outcome { level: most }, [most, most, least, least, least])
    == Outcome { level: least, spill: 2 * i128(most), shortfall: i128(most) + 2 }
}
