// A call's own claims can't see its default arguments, so these leave the arguments out.

part of proved

pub fn make_without_changes(floor: Int, ceiling: Int, start: Int) -> RunningLevel {
  claim if succeeds { result.size() == 0 }

  RunningLevel.new(floor, ceiling, start)
}

// With no position given, a search misses nothing, even at the very first change.
pub fn search_from_start(tank: RunningLevel, mark: Int) -> (Size?, Size?, Size?, Size?, Size?) {
  claim succeeds
  claim if succeeds and result is (spill, shortfall, breach, below, above) {
    every i in 0..(spill else tank.size()) { tank.unclamped(i) <= tank.ceiling() }
      and every i in 0..(shortfall else tank.size()) { tank.unclamped(i) >= tank.floor() }
      and every i in 0..(breach else tank.size()) {
        tank.floor() <= tank.unclamped(i) <= tank.ceiling()
      }
      and every i in 0..(below else tank.size()) { tank.level_of(i) >= mark }
      and every i in 0..(above else tank.size()) { tank.level_of(i) <= mark }
  }

  (
    tank.next_spill(),
    tank.next_shortfall(),
    tank.next_breach(),
    tank.next_below(mark),
    tank.next_above(mark),
  )
}
