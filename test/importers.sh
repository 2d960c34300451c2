#!/bin/sh
# Adds the package to a new project, as a user would, and proves programs that import it. Proofs
# that pass inside the package can still fail from there.
set -eu

package=$PWD
scratch=$(mktemp -d)
trap 'rm -rf "$scratch"' EXIT

stet new "$scratch/app" tool empty
cd "$scratch/app"
stet add "$package" local/runninglevel

# Proves the program on standard input.
prove() {
  cat > src/main.stet
  stet prove
}

# A program that mustn't panic can ask for a level.
prove <<'END'
must not panic

import local/runninglevel { RunningLevel }

fn main() {
  tank = RunningLevel.new(floor: 0, ceiling: 10, start: 5, changes: [8, -4]) catch _ { return }
  level = tank.level_before(1) catch _ { return }
  Console.print("{level}")
}
END
