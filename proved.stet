// What can only be proved from the caller's side.

import ./core/clamping { Exact, Limits, exact, replay, replay_resumes }
import ./runninglevel { Outcome, RunningLevel }

// These make every call with any arguments, to prove that each one ends and doesn't panic. From out
// here, that also covers any `require` that a call may be given later.
//
// `never panics` can't speak for a recursion's stack. core/tree.stet proves a limit on their depth.

pub fn make_any(floor: Int, ceiling: Int, start: Int, changes: [Int]) {
  claim never panics except ["deep recursion"]
  claim terminates

  _ = RunningLevel.new(floor, ceiling, start, changes) catch problem { _ = problem.text() }
}

pub fn ask_anything(tank: RunningLevel, from: Int, to: Int) {
  claim never panics except ["deep recursion"]
  claim terminates

  _ = (tank.floor(), tank.ceiling(), tank.size(), tank.final_outcome())
  _ = (tank.get(from), tank.changes())
  _ = tank.level_before(from) catch problem { _ = problem.text() }
  _ = tank.outcome_at(from) catch _ {}
  _ = tank.outcome_between(from, to) catch problem { _ = problem.text() }
  _ = tank.next_spill(from) catch _ {}
  _ = tank.next_shortfall(from) catch _ {}
  _ = tank.next_breach(from) catch _ {}
}

pub fn plan_anything(tank: RunningLevel, from: Int, to: Int, mark: Int) {
  claim never panics except ["deep recursion"]
  claim terminates

  _ = tank.lowest(from, to) catch _ {}
  _ = tank.highest(from, to) catch _ {}
  _ = tank.next_below(mark, from) catch _ {}
  _ = tank.next_above(mark, from) catch _ {}
  _ = tank.safe_draw(from, to) catch _ {}
  _ = tank.safe_top_up(from, to) catch _ {}
  _ = tank.needed_top_up(from, to) catch _ {}
  _ = tank.needed_draw(from, to) catch _ {}
}

pub fn edit_anywhere(edit tank: RunningLevel, position: Int, change: Int) {
  claim never panics except ["deep recursion"]
  claim terminates

  tank.set(position, change) catch _ {}
  _ = tank.remove(position) catch _ {}
}

pub fn correct_to_any_reading(edit tank: RunningLevel, position: Int, reading: Int) {
  claim never panics except ["deep recursion"]
  claim terminates

  _ = tank.correct_to_reading(position, reading) catch problem { _ = "{problem}" }
}

pub fn push_any(edit tank: RunningLevel, change: Int) {
  require tank.size() < 1 << 48
  claim never panics except ["deep recursion"]
  claim terminates

  tank.push(change)
}

pub fn insert_anywhere(edit tank: RunningLevel, position: Int, change: Int) {
  require tank.size() < 1 << 48
  claim never panics except ["deep recursion"]
  claim terminates

  tank.insert(position, change) catch _ {}
}

// A call's own claims can't see its defaults, so these three leave the arguments out.

pub fn make_without_changes(floor: Int, ceiling: Int, start: Int) -> RunningLevel {
  claim if succeeds { result.size() == 0 }

  RunningLevel.new(floor, ceiling, start)
}

// With no position given, a search misses nothing, even at the very first change.
pub fn search_from_start(tank: RunningLevel) -> (Size?, Size?, Size?) {
  claim succeeds
  claim if succeeds and result is (spill, shortfall, breach) {
    every i in 0..(spill else tank.size()) { tank.unclamped(i) <= tank.ceiling() }
      and every i in 0..(shortfall else tank.size()) { tank.unclamped(i) >= tank.floor() }
      and every i in 0..(breach else tank.size()) {
        tank.floor() <= tank.unclamped(i) <= tank.ceiling()
      }
  }

  (tank.next_spill(), tank.next_shortfall(), tank.next_breach())
}

pub fn search_marks_from_start(tank: RunningLevel, mark: Int) -> (Size?, Size?) {
  claim succeeds
  claim if succeeds and result is (below, above) {
    every i in 0..(below else tank.size()) { tank.level_of(i) >= mark }
      and every i in 0..(above else tank.size()) { tank.level_of(i) <= mark }
  }

  (tank.next_below(mark), tank.next_above(mark))
}

// The amounts' claims imagine an extra entry. Really inserting it has the same outcome.
pub fn insert_extra(edit tank: RunningLevel, change: Int, from: Int, to: Int) -> Outcome {
  require 0 <= from <= to <= tank.size()
  claim succeeds and exact(result) == (old tank).with_extra(change, from, to)

  tank.insert(from, change)
  proof {
    spec limits = Limits { floor: tank.floor(), ceiling: tank.ceiling() }
    spec range = tank.history()[from..to + 1]
    replay_resumes(limits, Exact { level: tank.start }, tank.history()[..from], range)
    totals_carry_over(limits, tank.replayed(from), range)
  }

  tank.outcome_between(from, to + 1)
}

// The totals that a replay starts with are just added to its own.
proof fn totals_carry_over(limits: Limits, before: Exact, changes: [Int]) {
  spec alone = replay(limits, Exact { level: before.level }, changes)

  claim replay(limits, before, changes) == Exact {
    level: alone.level,
    spill: before.spill + alone.spill,
    shortfall: before.shortfall + alone.shortfall,
  }
}
