// The proofs by induction that the searches and the extremes rely on.

part of runninglevel

proof fn total_rises_at_breaches(level: RunningLevel, breach: Breach, from: Int, to: Int) {
  require 0 <= from <= to <= level.history().size

  spec rise = breach.exact_total(level.replayed(to)) - breach.exact_total(level.replayed(from))

  claim rise >= 0 and (rise > 0) == any i in from..to { level.is_breach(breach, i) }

  decreases to

  if from < to { total_rises_at_breaches(level, breach, from, to - 1) }
}

// The furthest level on the way from a range's first entry is the furthest of its entries.
proof fn furthest_is_an_entry(tank: RunningLevel, side: Side, from: Int, to: Int) {
  require 0 <= from < to <= tank.history().size

  spec rest = tank.history()[from + 1..to]
  spec edge = furthest(tank.limits, tank.replayed(from + 1), rest, side)

  claim any i in from..to { tank.level_of(i) == edge }
  claim every i in from..to {
    if side is :low { tank.level_of(i) >= edge } else { tank.level_of(i) <= edge }
  }

  decreases to

  replay_resumes(tank.limits, Exact { level: tank.start }, tank.history()[..from + 1], rest)
  prove tank.level_of(to - 1) == replay(tank.limits, tank.replayed(from + 1), rest).level
  if from + 1 < to { furthest_is_an_entry(tank, side, from, to - 1) }
}
