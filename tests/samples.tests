// The sequence that the worked examples share.

import runninglevel { RunningLevel }

pub const recorded: List<Int> = [-2, 9, -6, -3, 4, -8, 3, -3]

// Its levels are 3, 10, 4, 1, 5, 0, 3 and 0. Position 1 spills 2, and position 5 is 3 short.
pub fn sample() -> RunningLevel {
  RunningLevel.new(floor: 0, ceiling: 10, start: 5, changes: recorded)
}
