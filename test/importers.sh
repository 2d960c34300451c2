#!/bin/sh
# Adds the package to a new project, as a user would, and proves programs that import it. Proofs
# that pass inside the package can still fail from there.
set -eu

package=$PWD
scratch=$(mktemp -d)
trap 'rm -rf "$scratch"' EXIT

stet new "$scratch/app" tool empty
cd "$scratch/app"
stet add "$package" local/runninglevel

# Proves the program on standard input.
prove() {
  cat > src/main.stet
  stet prove
}

# A program that mustn't panic can ask for a level.
prove <<'END'
must not panic

import local/runninglevel { RunningLevel }

fn main() {
  tank = RunningLevel.new(floor: 0, ceiling: 10, start: 5, changes: [8, -4]) catch _ { return }
  level = tank.level_before(1) catch _ { return }
  Console.print("{level}")
}
END

# It can make every other call too, with any arguments, apart from the two that add a change.
prove <<'END'
must not panic

import local/runninglevel { RunningLevel }

fn main() {
  numbers = Env.args().filter_map(arg => arg.to_int())
  [floor, ceiling, start, from, to, change, ..] = numbers else return
  var tank = RunningLevel.new(floor, ceiling, start, numbers) catch problem {
    Log.line("{problem}")
    return
  }

  tank.set(from, change) catch problem { Log.line("{problem}") }
  _ = tank.correct_to_reading(from, change) catch problem { Log.line("{problem}") }
  _ = tank.remove(from) catch _ {}
  _ = (tank.floor(), tank.ceiling(), tank.size(), tank.final_outcome())
  _ = (tank.get(from), tank.changes())
  _ = tank.level_before(from) catch _ {}
  _ = tank.outcome_at(from) catch _ {}
  _ = tank.outcome_between(from, to) catch problem { Log.line("{problem}") }
  _ = tank.next_spill(from) catch _ {}
  _ = tank.next_shortfall(from) catch _ {}
  _ = tank.next_breach(from) catch _ {}
  _ = tank.lowest(from, to) catch _ {}
  _ = tank.highest(from, to) catch _ {}
  _ = tank.next_below(change, from) catch _ {}
  _ = tank.next_above(change, from) catch _ {}
  _ = tank.safe_draw(from, to) catch _ {}
  _ = tank.safe_top_up(from, to) catch _ {}
  _ = tank.needed_top_up(from, to) catch _ {}
  _ = tank.needed_draw(from, to) catch _ {}
}
END

# A program that only proves its own guards can add any number of changes, with nothing to prove.
prove <<'END'
must only panic explicitly

import local/runninglevel { RunningLevel }

fn add_twice(edit tank: RunningLevel, change: Int) {
  tank.push(change)
  tank.insert(0, change)
}

fn main() {
  var tank = RunningLevel.new(floor: 0, ceiling: 10, start: 5)
  while tank.next_spill() is none { add_twice(edit tank, 1) }
}
END
