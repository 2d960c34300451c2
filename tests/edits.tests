import random
import runninglevel { BadPosition, Outcome, RunningLevel }
import ./model { Model, correct_both, expect_same }

test "an edit to the past changes what came after it" {
  var tank = RunningLevel.new(floor: 0, ceiling: 10, start: 5)
  for change in [8, -4, -9] { tank.push(change) }
  expect tank.final_outcome() == Outcome { level: 0, spill: 3, shortfall: 3 }

  tank.insert(2, 4)
  expect tank.changes() == [8, -4, 4, -9] and tank.final_outcome() == Outcome { level: 1, spill: 3 }

  tank.set(0, 2)
  expect tank.final_outcome() == Outcome { level: 0, shortfall: 2 }

  expect tank.remove(1) == -4
  expect tank.final_outcome() == Outcome { level: 1, spill: 1 }
}

test "removing an old entry alters the later levels, and a new sequence keeps them" {
  var tank = RunningLevel.new(floor: 0, ceiling: 10, start: 5, changes: [5, -8])
  expect tank.final_outcome() == Outcome { level: 2 } and tank.level_before(1) == 10
  expect tank.remove(0) == 5
  expect tank.final_outcome() == Outcome { level: 0, shortfall: 3 }

  trimmed = RunningLevel.new(floor: 0, ceiling: 10, start: 10, changes: [-8])
  expect trimmed.final_outcome() == Outcome { level: 2 }
}

test "a refused edit changes nothing" {
  model = Model { floor: 0, ceiling: 10, start: 5, changes: [1, 2] }
  var tank = model.build()
  outside = each(Int.min_value(), -1, 3, Int.max_value())
  expect tank.insert(outside, 7) fails BadPosition { position: outside, size: 2 }
  expect tank.set(outside, 7) fails BadPosition { position: outside, size: 2 }
  expect tank.set(2, 7) fails BadPosition { position: 2, size: 2 }
  expect tank.remove(outside) fails BadPosition { position: outside, size: 2 }
  expect tank.remove(2) fails BadPosition { position: 2, size: 2 }
  expect_same(tank, model)
}

test "editing a copy leaves the original alone" {
  model = Model { floor: 0, ceiling: 10, start: 5, changes: List.filled_by(100, i => i % 7 - 3) }
  original = model.build()
  var what_if = copy original
  what_if.set(50, 99)
  expect what_if.get(50) == 99
  expect_same(original, model)
}

// A step's first number picks a position, by its remainder.
type Step = push(Int) | insert(u16, Int) | set(u16, Int) | reading(u16, Int) | remove(u16)

fn take_step(edit real: RunningLevel, edit model: Model, step: Step) {
  size = model.changes.size
  match step {
    :push(change) => {
      real.push(change)
      model.changes.push(change)
    }
    :insert(pick, change) => {
      real.insert(Int(pick) % (size + 1), change)
      model.changes.insert(Int(pick) % (size + 1), change)
    }
    :set(pick, change) => if size > 0 {
      real.set(Int(pick) % size, change)
      model.changes[Int(pick) % size] = change
    }
    :reading(pick, reading) => if size > 0 {
      correct_both(edit real, edit model, Int(pick) % size, reading)
    }
    :remove(pick) => if size > 0 {
      expect real.remove(Int(pick) % size) == model.changes.remove(Int(pick) % size)
    }
  }
}

test "any edits match a plain list" (a: Int, b: Int, c: Int, size: u8, steps: List<Step>) {
  [floor, start, ceiling] = [a, b, c].sorted() else panic("there are three")
  var model = Model { floor, ceiling, start, changes: List.filled_by(size, i => i * i % 11 - 5) }
  var real = model.build()
  for step in steps { take_step(edit real, edit model, step) }
  expect_same(real, model)
}

// Generated lists of steps are too short to split many leaves.
test "a long history of edits matches a plain list" {
  var model = Model { floor: -3, ceiling: each(-3, 20, 300), start: -3, changes: [] }
  var real = model.build(), rng = random.new(1)
  for round in 1..=2000 {
    (pick, change) = (u16(rng.below(1 << 16)), rng.below(21) - 10)
    step: Step = match rng.below(6) {
      0 => :push(change)
      1 => :set(pick, change)
      2 => :insert(0, change)
      3 => :remove(pick)
      else => :insert(pick, change)
    }

    take_step(edit real, edit model, step)
    if round % 10 == 0 {
      reading = model.floor + rng.below(model.ceiling - model.floor + 1)
      take_step(edit real, edit model, :reading(u16(rng.below(1 << 16)), reading))
    }

    if round % 400 == 0 { expect_same(real, model) }
  }
}

test "a sequence can be emptied in any order, and then used again" {
  var model = Model {
    floor: 0,
    ceiling: 20,
    start: 4,
    changes: List.filled_by(700, i => i * i % 11 - 5),
  }

  var real = model.build(), rng = random.new(2)
  order = each("front", "back", "random")
  for last in reverse 0..model.changes.size {
    position = match order {
      "front" => 0
      "back" => last
      else => rng.below(last + 1)
    }

    take_step(edit real, edit model, :remove(u16(position)))
    if last % 140 == 0 { expect_same(real, model) }
  }

  take_step(edit real, edit model, :push(30))
  expect_same(real, model)
}
