import runninglevel { BadPosition, RunningLevel }

test "a search includes the position that it starts from" {
  tank = RunningLevel.new(floor: 0, ceiling: 10, start: 5, changes: [8, -4, -9, 3, 20, -11])
  expect tank.next_spill() == 0 and tank.next_spill(1) == 4 and tank.next_spill(5) is none
  expect tank.next_shortfall() == 2 and tank.next_shortfall(2) == 2 and tank.next_shortfall(3) == 5
  expect tank.next_breach(1) == 2 and tank.next_breach(3) == 4 and tank.next_breach(6) is none
}

test "a search with no position starts at the first change" {
  full = RunningLevel.new(floor: 0, ceiling: 10, start: 10, changes: [1, 1])
  expect full.next_spill() == 0 and full.next_breach() == 0

  empty = RunningLevel.new(floor: 0, ceiling: 10, start: 0, changes: [-1, -1])
  expect empty.next_shortfall() == 0 and empty.next_breach() == 0
}

test "touching a limit isn't a breach" {
  tank = RunningLevel.new(floor: 0, ceiling: 10, start: 5, changes: [5, 0, -10, 0, 10])
  expect tank.next_breach() is none
}

test "an early spill can cause a shortfall that running totals would miss" {
  var tank = RunningLevel.new(floor: 0, ceiling: 10, start: 10, changes: [5, -12])
  expect tank.next_shortfall() == 1
  tank.insert(0, -5)
  tank.set(2, -10)
  expect tank.next_breach() is none
}

test "one breach is found wherever it is in a long, quiet sequence" {
  var tank = RunningLevel.new(floor: 0, ceiling: 10, start: 0, changes: List.filled(300, 0))
  for position in 0..tank.size() {
    tank.set(position, -1)
    expect tank.next_shortfall() == position and tank.next_shortfall(position + 1) is none
    expect tank.next_spill() is none
    tank.set(position, 0)
  }
}

test "a search can't start outside the sequence" {
  tank = RunningLevel.new(floor: 0, ceiling: 10, start: 5, changes: [9, -20])
  outside = each(Int.min_value(), -1, 3, Int.max_value())
  expect tank.next_spill(outside) fails BadPosition { position: outside, size: 2 }
  expect tank.next_shortfall(outside) fails BadPosition { position: outside, size: 2 }
  expect tank.next_breach(outside) fails BadPosition { position: outside, size: 2 }
}
