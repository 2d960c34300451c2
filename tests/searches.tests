import runninglevel { BadPosition, RunningLevel }
import ./samples { sample }

test "a search includes the position that it starts from" {
  tank = RunningLevel.new(floor: 0, ceiling: 10, start: 5, changes: [8, -4, -9, 3, 20, -11])
  expect tank.next_spill() == 0 and tank.next_spill(1) == 4 and tank.next_spill(5) is none
  expect tank.next_shortfall() == 2 and tank.next_shortfall(2) == 2 and tank.next_shortfall(3) == 5
  expect tank.next_breach(1) == 2 and tank.next_breach(3) == 4 and tank.next_breach(6) is none
}

test "a search with no position starts at the first change" {
  full = RunningLevel.new(floor: 0, ceiling: 10, start: 10, changes: [1, 1])
  expect full.next_spill() == 0 and full.next_breach() == 0

  empty = RunningLevel.new(floor: 0, ceiling: 10, start: 0, changes: [-1, -1])
  expect empty.next_shortfall() == 0 and empty.next_breach() == 0
}

test "touching a limit isn't a breach" {
  tank = RunningLevel.new(floor: 0, ceiling: 10, start: 5, changes: [5, 0, -10, 0, 10])
  expect tank.next_breach() is none
}

test "an early spill can cause a shortfall that running totals would miss" {
  var tank = RunningLevel.new(floor: 0, ceiling: 10, start: 10, changes: [5, -12])
  expect tank.next_shortfall() == 1
  tank.insert(0, -5)
  tank.set(2, -10)
  expect tank.next_breach() is none
}

test "one breach is found wherever it is in a long, quiet sequence" {
  var tank = RunningLevel.new(floor: 0, ceiling: 10, start: 0, changes: List.filled(300, 0))
  for position in 0..tank.size() {
    tank.set(position, -1)
    expect tank.next_shortfall() == position and tank.next_shortfall(position + 1) is none
    expect tank.next_spill() is none
    tank.set(position, 0)
  }
}

test "a search can't start outside the sequence" {
  tank = RunningLevel.new(floor: 0, ceiling: 10, start: 5, changes: [9, -20])
  outside = each(Int.min_value(), -1, 3, Int.max_value())
  expect tank.next_spill(outside) fails BadPosition { position: outside, size: 2 }
  expect tank.next_shortfall(outside) fails BadPosition { position: outside, size: 2 }
  expect tank.next_breach(outside) fails BadPosition { position: outside, size: 2 }
}

test "a search finds the first level that's strictly past a mark" {
  tank = sample()
  expect tank.next_below(4) == 0 and tank.next_below(4, 1) == 3 and tank.next_above(4, 2) == 4
  expect tank.next_above(5, 2) is none and tank.next_below(4, 8) is none
  expect tank.next_below(0, 0) is none and tank.next_above(10, 0) is none
  expect tank.next_above(2) == 0
}

test "a mark may be outside the limits" {
  tank = sample()
  expect tank.next_below(11, 2) == 2 and tank.next_above(-1, 5) == 5
  expect tank.next_below(Int.max_value()) == 0 and tank.next_below(Int.min_value()) is none
  expect tank.next_above(Int.min_value()) == 0 and tank.next_above(Int.max_value()) is none
}

test "one dip is found wherever it is in a long, quiet sequence" {
  var tank = RunningLevel.new(floor: 0, ceiling: 10, start: 5, changes: List.filled(300, 0))
  for position in 0..tank.size() - 1 {
    tank.set(position, -1)
    tank.set(position + 1, 1)
    expect tank.next_below(5) == position and tank.next_below(5, position + 1) is none
    expect tank.next_above(4, position) == position + 1 and tank.next_above(5) is none
    tank.set(position, 0)
  }
}

test "a search for a mark can't start outside the sequence" {
  tank = sample()
  outside = each(Int.min_value(), -1, 9, Int.max_value())
  expect tank.next_below(4, outside) fails BadPosition { position: outside, size: 8 }
  expect tank.next_above(4, outside) fails BadPosition { position: outside, size: 8 }
}
