// Every call ends and doesn't panic, whatever its arguments. From out here, that also covers any
// `require` that a call may be given later. A call either makes a sequence, asks about one or edits
// one, so add a new call to the function for its kind.
//
// `never panics` can't speak for a recursion's stack. core/tree.stet proves a limit on their depth.

part of proved

pub fn make_any(floor: Int, ceiling: Int, start: Int, changes: [Int]) {
  claim never panics except ["deep recursion"]
  claim terminates

  _ = RunningLevel.new(floor, ceiling, start, changes) catch problem { _ = problem.text() }
}

pub fn ask_anything(tank: RunningLevel, from: Int, to: Int, mark: Int) {
  claim never panics except ["deep recursion"]
  claim terminates

  _ = (tank.floor(), tank.ceiling(), tank.size(), tank.final_outcome())
  _ = (tank.get(from), tank.changes())
  _ = tank.level_before(from) catch problem { _ = problem.text() }
  _ = tank.outcome_at(from) catch _ {}
  _ = tank.outcome_between(from, to) catch problem { _ = problem.text() }
  _ = tank.next_spill(from) catch _ {}
  _ = tank.next_shortfall(from) catch _ {}
  _ = tank.next_breach(from) catch _ {}
  _ = tank.next_below(mark, from) catch _ {}
  _ = tank.next_above(mark, from) catch _ {}
  _ = tank.lowest(from, to) catch _ {}
  _ = tank.highest(from, to) catch _ {}
  _ = tank.safe_draw(from, to) catch _ {}
  _ = tank.safe_top_up(from, to) catch _ {}
  _ = tank.needed_top_up(from, to) catch _ {}
  _ = tank.needed_draw(from, to) catch _ {}
}

pub type EditCall = push | insert | set | remove | correct_to_reading

// This makes just one edit, so that each is proved for any tank, and not for what another one left.
pub fn make_any_edit(edit tank: RunningLevel, call: EditCall, position: Int, number: Int) {
  require tank.size() < 1 << 48 or call is not (:push | :insert)
  claim never panics except ["deep recursion"]
  claim terminates

  match call {
    :push => tank.push(number)
    :insert => tank.insert(position, number) catch _ {}
    :set => tank.set(position, number) catch _ {}
    :remove => _ = tank.remove(position) catch _ {}
    :correct_to_reading => {
      _ = tank.correct_to_reading(position, number) catch problem { _ = "{problem}" }
    }
  }
}
