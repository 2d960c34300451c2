// Edits a million changes, and checks the answers at every position against a plain replay. If a
// call replayed the history, this would take hours.

import random
import runninglevel { Outcome, RunningLevel }

const size = 1_000_000
const capacity = 50_000

fn main() {
  var rng = random.new(1)
  var changes = List.filled_by(size, _ => rng.below(2001) - 1000)
  var tank = RunningLevel.new(floor: 0, ceiling: capacity, start: 0)

  // Growing at one end would turn a tree that wasn't balanced into a chain.
  for change in reverse changes { tank.insert(0, change) }

  // This corrects a change the long way round, since shifting the plain list would be too slow.
  for _ in 0..size / 10 {
    position = rng.below(size)
    changes[position] = rng.below(2001) - 1000
    tank.insert(position, 0)
    _ = tank.remove(position + 1)
    tank.set(position, changes[position])
  }

  if tank.changes() != changes { panic("the edits left the wrong changes") }
  check_answers(tank, changes)
}

fn check_answers(tank: RunningLevel, changes: [Int]) {
  var level = 0, spill = 0, shortfall = 0, after_last_shortfall = 0
  for position, change in changes {
    wanted = level + change
    level = wanted.clamp(0, capacity)
    spill += max(wanted - capacity, 0)
    shortfall += max(-wanted, 0)
    if tank.outcome_between(0, position + 1) != (Outcome { level, spill, shortfall }) {
      panic("the outcome is wrong at {position}")
    }

    if wanted < 0 {
      for from in after_last_shortfall..=position {
        if tank.next_shortfall(from) != position { panic("the next shortfall is wrong at {from}") }
      }

      after_last_shortfall = position + 1
    }
  }

  if tank.next_shortfall(after_last_shortfall) is not none { panic("there's an extra shortfall") }
}
