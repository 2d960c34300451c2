import runninglevel { BadPosition, BadReading, Outcome, RunningLevel }
import ./model { Model, correct_both }
import ./samples { recorded, sample }

fn levels(tank: RunningLevel) -> List<Int> {
  var found = List<Int>()
  for position in 0..tank.size() { found.push(tank.outcome_at(position).level) }

  found
}

test "a reading corrects one entry, and later levels follow on from it" {
  var tank = sample()
  expect tank.correct_to_reading(2, 6) == 2
  expect tank.changes() == [-2, 9, -4, -3, 4, -8, 3, -3]
  expect levels(tank) == [3, 10, 6, 3, 7, 0, 3, 0]
  expect tank.final_outcome() == Outcome { level: 0, spill: 2, shortfall: 1 }
  expect tank.correct_to_reading(2, 6) == 0
}

test "it didn't fill after all" {
  var tank = sample()
  expect tank.correct_to_reading(1, 7) == -5 and tank.get(1) == 4
  expect levels(tank) == [3, 7, 1, 0, 4, 0, 3, 0]
  expect tank.final_outcome() == Outcome { level: 0, shortfall: 6 }
  expect tank.next_shortfall() == 3
}

test "it didn't run out after all" {
  var tank = sample()
  expect tank.correct_to_reading(5, 2) == 5 and tank.get(5) == -3
  expect tank.final_outcome() == Outcome { level: 2, spill: 2 }
}

test "a record that was right keeps its spill and its shortfall" {
  var tank = sample()
  expect tank.correct_to_reading(1, 10) == 0
  expect tank.correct_to_reading(2, 4) == 0
  expect tank.correct_to_reading(5, 0) == 0
  expect tank.changes() == recorded
  expect tank.outcome_at(1).spill == 2 and tank.outcome_at(5).shortfall == 3
}

test "a correction to full or empty lands exactly on the limit" {
  var tank = sample()
  expect tank.correct_to_reading(0, 10) == 7 and tank.get(0) == 5
  expect tank.outcome_at(0).spill == 0 and tank.outcome_at(1).spill == 9

  expect tank.correct_to_reading(1, 0) == -19 and tank.get(1) == -10
  expect tank.outcome_at(1) == Outcome { level: 0 }
}

test "a reading isn't remembered" {
  var tank = sample()
  _ = tank.correct_to_reading(2, 6)
  tank.set(1, 5)
  expect tank.get(2) == -4 and tank.outcome_at(2).level == 4
}

test "a reading is taken back by setting the old change, and not by another reading" {
  var tank = RunningLevel.new(floor: 0, ceiling: 10, start: 5, changes: [9])
  expect tank.outcome_at(0).spill == 4
  expect tank.correct_to_reading(0, 7) == -7
  expect tank.correct_to_reading(0, 10) == 3
  expect tank.changes() == [5] and tank.outcome_at(0).spill == 0
  tank.set(0, 9)
  expect tank.outcome_at(0).spill == 4
}

test "the order of readings matters" {
  var latest_first = RunningLevel.new(floor: 0, ceiling: 10, start: 5, changes: [0, 0])
  expect latest_first.correct_to_reading(1, 8) == 3
  expect latest_first.correct_to_reading(0, 2) == -3
  expect latest_first.changes() == [-3, 3] and latest_first.final_outcome().level == 5

  var earliest_first = RunningLevel.new(floor: 0, ceiling: 10, start: 5, changes: [0, 0])
  expect earliest_first.correct_to_reading(0, 2) == -3
  expect earliest_first.correct_to_reading(1, 8) == 6
  expect earliest_first.changes() == [-3, 6] and earliest_first.final_outcome().level == 8
}

test "a reading can be below zero" {
  var tank = RunningLevel.new(floor: -5, ceiling: 5, start: 0, changes: [4, -12])
  expect tank.correct_to_reading(1, -2) == 6
  expect tank.changes() == [4, -6] and tank.final_outcome() == Outcome { level: -2 }
}

test "a position with no entry is refused, whatever the reading" {
  var tank = sample()
  position = each(Int.min_value(), -1, 8, Int.max_value())
  expect tank.correct_to_reading(position, each(5, 11)) fails BadPosition { position, size: 8 }
  expect tank.changes() == recorded

  var empty = RunningLevel.new(floor: 0, ceiling: 10, start: 5)
  expect empty.correct_to_reading(0, 5) fails BadPosition { position: 0, size: 0 }
}

test "a reading outside the limits is refused, even at an entry that spills or runs short" {
  var tank = sample()
  reading = each(Int.min_value(), -3, -1, 11, 12, Int.max_value())
  expect tank.correct_to_reading(each(1, 2, 5), reading) fails BadReading.outside_limits
  expect tank.changes() == recorded
}

test "a correction can be larger than an Int" {
  var tank = RunningLevel.new(floor: 0, ceiling: 10, start: 5, changes: [Int.min_value()])
  expect tank.correct_to_reading(0, 10) == 9_223_372_036_854_775_813
  expect tank.changes() == [5]
}

test "a reading is refused if no one change can reach it" {
  (least, most) = (Int.min_value(), Int.max_value())
  var empty = RunningLevel.new(least, most, start: least, changes: [-1])
  expect empty.correct_to_reading(0, 0) fails BadReading.change_too_large
  expect empty.changes() == [-1]
  expect empty.correct_to_reading(0, -1) == i128(most) + 1 and empty.changes() == [most]

  var full = RunningLevel.new(least, most, start: most, changes: [1])
  expect full.correct_to_reading(0, -2) fails BadReading.change_too_large
  expect full.changes() == [1]
  expect full.correct_to_reading(0, -1) == i128(least) - 1 and full.changes() == [least]
}

test "the last reading that fits needs the largest change" {
  most = Int.max_value()
  var tank = RunningLevel.new(floor: -1, ceiling: most, start: -1, changes: [0])
  expect tank.correct_to_reading(0, most) fails BadReading.change_too_large
  expect tank.changes() == [0]
  expect tank.correct_to_reading(0, most - 1) == most and tank.changes() == [most]
}

// Tries each value as the start, as the one change and as the reading.
fn expect_readings_match(floor: Int, ceiling: Int, values: [Int]) {
  for start in values.filter(value => floor <= value <= ceiling) {
    for change in values {
      for reading in values {
        var model = Model { floor, ceiling, start, changes: [change] }
        var real = model.build()
        correct_both(edit real, edit model, 0, reading)
        expect real.changes() == model.changes
      }
    }
  }
}

test "every reading in a small tank matches a search for the nearest change" {
  expect_readings_match(-1, each(-1..=3), List.filled_by(13, i => i - 6))
}

test "readings at the ends of an Int match a search for the nearest change" {
  (least, most) = (Int.min_value(), Int.max_value())
  values: List<Int> = [least, least + 1, -2, -1, 0, 1, most - 1, most]
  expect_readings_match(each(least, -1, 0), each(0, 1, most), values)
}
