// Makes every call with any arguments, to prove that each one ends and doesn't panic. From out
// here, that also covers any `require` that a call may be given later.
//
// `never panics` can't speak for a recursion's stack. core/tree.stet proves a limit on their depth.

import ./runninglevel { RunningLevel }

pub fn make_any(floor: Int, ceiling: Int, start: Int, changes: [Int]) {
  claim never panics except ["deep recursion"]
  claim terminates

  _ = RunningLevel.new(floor, ceiling, start, changes) catch problem { _ = problem.text() }
}

pub fn ask_anything(tank: RunningLevel, from: Int, to: Int) {
  claim never panics except ["deep recursion"]
  claim terminates

  _ = (tank.floor(), tank.ceiling(), tank.size(), tank.final_outcome())
  _ = (tank.get(from), tank.changes())
  _ = tank.level_before(from) catch problem { _ = problem.text() }
  _ = tank.outcome_at(from) catch _ {}
  _ = tank.outcome_between(from, to) catch problem { _ = problem.text() }
  _ = tank.next_spill(from) catch _ {}
  _ = tank.next_shortfall(from) catch _ {}
  _ = tank.next_breach(from) catch _ {}
}

pub fn edit_anywhere(edit tank: RunningLevel, position: Int, change: Int) {
  claim never panics except ["deep recursion"]
  claim terminates

  tank.set(position, change) catch _ {}
  _ = tank.remove(position) catch _ {}
}

pub fn push_any(edit tank: RunningLevel, change: Int) {
  require tank.size() < 1 << 48
  claim never panics except ["deep recursion"]
  claim terminates

  tank.push(change)
}

pub fn insert_anywhere(edit tank: RunningLevel, position: Int, change: Int) {
  require tank.size() < 1 << 48
  claim never panics except ["deep recursion"]
  claim terminates

  tank.insert(position, change) catch _ {}
}
