// The words of each refusal. When a call is refused is tested with that call.

import runninglevel { BadLimits, BadPosition, BadRange, BadReading }
import ./samples { sample }

test "a refusal says what was wrong" {
  expect "{BadLimits.floor_above_ceiling}" == "the floor is above the ceiling"
  expect "{BadLimits.start_outside_limits}" == "the starting level is outside the limits"
  expect "{BadPosition { position: 4, size: 1 }}" == "position 4 is out of range for 1 change"
  expect "{BadRange { from: 2, to: 1, size: 3 }}" == "2..1 isn't a range of 3 changes"
  expect "{BadReading.change_too_large}"
    == "the reading needs a change that's too large for one entry"
}

test "a refusal that's caught from a call has the same words" {
  var tank = sample(), said = List<Text>()
  _ = tank.lowest(4, 3) catch problem { said.push("{problem}") }
  _ = tank.next_below(4, 9) catch problem { said.push("{problem}") }
  _ = tank.correct_to_reading(8, 5) catch problem { said.push("{problem}") }
  _ = tank.correct_to_reading(2, 11) catch problem { said.push("{problem}") }
  expect said == [
    "4..3 isn't a range of 8 changes",
    "position 9 is out of range for 8 changes",
    "position 8 is out of range for 8 changes",
    "the reading is outside the limits",
  ]
}
