// The amounts' claims imagine an extra entry. Really inserting it has the same outcome.

part of proved

pub fn insert_extra(edit tank: RunningLevel, change: Int, from: Int, to: Int) -> Outcome {
  require 0 <= from <= to <= tank.size()
  claim succeeds and exact(result) == (old tank).with_extra(change, from, to)

  tank.insert(from, change)
  proof {
    spec limits = Limits { floor: tank.floor(), ceiling: tank.ceiling() }
    spec range = tank.history()[from..to + 1]
    replay_resumes(limits, Exact { level: tank.start }, tank.history()[..from], range)
    totals_carry_over(limits, tank.replayed(from), range)
  }

  tank.outcome_between(from, to + 1)
}

// The totals that a replay starts with are just added to its own.
proof fn totals_carry_over(limits: Limits, before: Exact, changes: [Int]) {
  spec alone = replay(limits, Exact { level: before.level }, changes)

  claim replay(limits, before, changes) == Exact {
    level: alone.level,
    spill: before.spill + alone.spill,
    shortfall: before.shortfall + alone.shortfall,
  }
}
