// What a run of changes does to any level, in constant space.
//
// It's enough to know what the run does to an empty tank and to a full one. Each unit that's added
// to the starting level first meets some of the shortfall. When there's no more that it can meet,
// it lasts to the end, and when there's no room for that, it spills.

import ./clamping {
  Exact, Limits, Outcome, Side, could_follow, exact, furthest, furthest_resumes, has_room, max_size,
  replay, replay_resumes,
}

pub type Summary {
  from_floor: Outcome,
  from_ceiling: Outcome,
  peak: Int,    // The highest level on the way from the floor.
  trough: Int,  // The lowest level on the way from the ceiling.
  pub readonly limits: ProofOnly<Limits>,
  pub readonly changes: ProofOnly<List<Int>>,
}
  claim exact(@from_floor) == replay(@limits, Exact { level: @limits.floor }, @changes)
  claim exact(@from_ceiling) == replay(@limits, Exact { level: @limits.ceiling }, @changes)
  claim @peak == furthest(@limits, Exact { level: @limits.floor }, @changes, :high)
  claim @trough == furthest(@limits, Exact { level: @limits.ceiling }, @changes, :low)
  claim @changes.size <= max_size
  claim could_follow(Outcome { level: @limits.floor }, @from_floor, @changes.size)
  claim could_follow(Outcome { level: @limits.ceiling }, @from_ceiling, @changes.size)

pub fn Summary.of(limits: Limits, changes: [Int]) -> Summary {
  claim result.limits == limits and result.changes == changes
  claim Limits.apply.calls.size == 2 * changes.size

  var from_floor = Outcome { level: limits.floor }, peak = limits.floor
  var from_ceiling = Outcome { level: limits.ceiling }, trough = limits.ceiling
  for done, change in changes {
    invariant could_follow(Outcome { level: limits.floor }, from_floor, done)
    invariant could_follow(Outcome { level: limits.ceiling }, from_ceiling, done)

    from_floor = limits.apply(from_floor, change)
    from_ceiling = limits.apply(from_ceiling, change)
    peak = max(peak, from_floor.level)
    trough = min(trough, from_ceiling.level)
  }

  Summary {
    from_floor,
    from_ceiling,
    peak,
    trough,
    limits: proof_only(limits),
    changes: proof_only(changes),
  }
}

// Applies the whole run at once.
pub fn Summary.apply(self, limits: Limits, before: Outcome) -> Outcome {
  proved require limits == @limits and limits.floor <= before.level <= limits.ceiling
  proved require has_room(before, @changes.size)
  claim exact(result) == replay(limits, exact(before), @changes)
  claim limits.floor <= result.level <= limits.ceiling
  claim could_follow(before, result, @changes.size)

  proof extremes_decide(limits, exact(before), @changes)
  stock = i128(before.level) - limits.floor
  room = i128(limits.ceiling) - before.level
  spill = max(@from_floor.spill, @from_ceiling.spill - room)
  shortfall = max(@from_ceiling.shortfall, @from_floor.shortfall - stock)
  kept = stock - (spill - @from_floor.spill) - (@from_floor.shortfall - shortfall)
  Outcome {
    level: Int(@from_floor.level + kept),
    spill: before.spill + spill,
    shortfall: before.shortfall + shortfall,
  }
}

// The lowest or the highest level on the way from `before`, whose own level counts too.
//
// Stock lifts the lowest level off the floor once it has met all the shortfall, but never above
// where a full tank would get to. Room does the same for the highest.
pub fn Summary.furthest_from(self, limits: Limits, before: Outcome, side: Side) -> Int {
  proved require limits == @limits and limits.floor <= before.level <= limits.ceiling
  claim result == furthest(limits, exact(before), @changes, side)

  proof extremes_decide_furthest(limits, exact(before), @changes)
  level = i128(before.level)
  match side {
    :low => Int(min(max(level - @from_floor.shortfall, limits.floor), @trough))
    :high => Int(max(min(level + @from_ceiling.spill, limits.ceiling), @peak))
  }
}

// Summarizes this run followed by the next one.
pub fn Summary.then(self, limits: Limits, next: Summary) -> Summary {
  proved require limits == @limits and limits == next.limits
  proved require @changes.size + next.changes.size <= max_size
  claim result.limits == limits and result.changes == @changes + next.changes

  // Each of the two replays carries on from where this run left it.
  proof {
    replay_resumes(limits, Exact { level: limits.floor }, @changes, next.changes)
    replay_resumes(limits, Exact { level: limits.ceiling }, @changes, next.changes)
    furthest_resumes(limits, Exact { level: limits.floor }, @changes, next.changes, :high)
    furthest_resumes(limits, Exact { level: limits.ceiling }, @changes, next.changes, :low)
  }

  Summary {
    from_floor: next.apply(limits, @from_floor),
    from_ceiling: next.apply(limits, @from_ceiling),
    peak: max(@peak, next.furthest_from(limits, @from_floor, :high)),
    trough: min(@trough, next.furthest_from(limits, @from_ceiling, :low)),
    limits: proof_only(limits),
    changes: proof_only(@changes + next.changes),
  }
}

// How far a starting level can fall (`stock`) before the run has more shortfall than it must, and
// how far it can rise (`room`) before it has more spill. Each is negative if it already has.
pub data Spare { stock: i128, room: i128 }

pub fn Summary.spare(self, limits: Limits, level: Int) -> Spare {
  avoidable_shortfall = @from_floor.shortfall - @from_ceiling.shortfall
  avoidable_spill = @from_ceiling.spill - @from_floor.spill
  Spare {
    stock: i128(level) - limits.floor - avoidable_shortfall,
    room: i128(limits.ceiling) - level - avoidable_spill,
  }
}

// The replays from the two limits decide the replay from any level between them.
proof fn extremes_decide(limits: Limits, before: Exact, changes: [Int]) {
  require limits.floor <= before.level <= limits.ceiling

  spec low = replay(limits, Exact { level: limits.floor }, changes)
  spec high = replay(limits, Exact { level: limits.ceiling }, changes)
  spec end = replay(limits, before, changes)
  spec stock = before.level - limits.floor
  spec room = limits.ceiling - before.level
  spec spill = end.spill - before.spill
  spec shortfall = end.shortfall - before.shortfall

  claim spill == max(low.spill, high.spill - room)
  claim shortfall == max(high.shortfall, low.shortfall - stock)
  claim end.level - low.level == stock - (spill - low.spill) - (low.shortfall - shortfall)
  claim high.level - end.level == room - (high.spill - spill) - (shortfall - high.shortfall)
  claim limits.floor <= low.level <= end.level <= high.level <= limits.ceiling

  // Until the two have met, the lower can't have spilled, and the higher can't have run short.
  claim low.level == high.level or (low.spill == 0 and high.shortfall == 0)

  if changes.size > 0 { extremes_decide(limits, before, changes[..changes.size - 1]) }
}

// They decide its lowest and highest levels too.
proof fn extremes_decide_furthest(limits: Limits, before: Exact, changes: [Int]) {
  require limits.floor <= before.level <= limits.ceiling

  spec low = replay(limits, Exact { level: limits.floor }, changes)
  spec high = replay(limits, Exact { level: limits.ceiling }, changes)
  spec peak = furthest(limits, Exact { level: limits.floor }, changes, :high)
  spec trough = furthest(limits, Exact { level: limits.ceiling }, changes, :low)

  claim furthest(limits, before, changes, :low)
    == min(max(before.level - low.shortfall, limits.floor), trough)
  claim furthest(limits, before, changes, :high)
    == max(min(before.level + high.spill, limits.ceiling), peak)
  claim limits.floor <= trough <= high.level and low.level <= peak <= limits.ceiling
  claim (high.shortfall == 0 or trough == limits.floor)
    and (low.spill == 0 or peak == limits.ceiling)

  extremes_decide(limits, before, changes)
  if changes.size > 0 {
    extremes_decide_furthest(limits, before, changes[..changes.size - 1])
  }
}

// And they decide the totals, with or without one extra change in front of the run.
pub proof fn extremes_decide_extra(limits: Limits, before: Exact, change: Int, changes: [Int]) {
  require limits.floor <= before.level <= limits.ceiling

  spec low = replay(limits, Exact { level: limits.floor }, changes)
  spec high = replay(limits, Exact { level: limits.ceiling }, changes)
  spec plain = replay(limits, before, changes)
  spec extra = replay(limits, Exact { level: before.level }, [change] + changes)
  spec stock = before.level - limits.floor
  spec room = limits.ceiling - before.level

  claim plain.shortfall - before.shortfall == max(high.shortfall, low.shortfall - stock)
  claim plain.spill - before.spill == max(low.spill, high.spill - room)
  claim extra.shortfall == max(high.shortfall, low.shortfall - stock - change)
  claim extra.spill == max(low.spill, high.spill - room + change)
  claim high.shortfall <= low.shortfall and low.spill <= high.spill
  claim (low.shortfall - high.shortfall) + (high.spill - low.spill) <= stock + room

  replay_resumes(limits, Exact { level: before.level }, [change], changes)
  extremes_decide(limits, before, changes)
  extremes_decide(limits, replay(limits, Exact { level: before.level }, [change]), changes)
}
