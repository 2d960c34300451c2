// An editable sequence of gains and losses, applied to a level with a floor and a ceiling.
//
// Positions count from 0, and a range leaves out its end, as in a List.

pub module

// The one panic is in `check_room`. proved.stet shows that a call can't reach any other.
must only panic explicitly

import ./core/clamping {
  Breach, Limits, Side, could_follow, exact, furthest, max_size, replay, replay_conserves,
  replay_resumes,
}
import ./core/summary { Spare, extremes_decide_extra }
import ./core/tree { Tree, log2, stays_shallow, steps }

// What came of some changes: the `level` after the last of them, the `spill` that overflowed the
// ceiling, and the `shortfall` that went unmet at the floor.
pub type Outcome = clamping.Outcome

// The lowest or the highest level in a range, and the position of the first entry that has it.
pub data Extreme { level: Int, position: Size }

// Why a level can't be set up.
pub type BadLimits = floor_above_ceiling | start_outside_limits

BadLimits is Shown {
  fn text(self) -> Text {
    match self {
      :floor_above_ceiling => "the floor is above the ceiling"
      :start_outside_limits => "the starting level is outside the limits"
    }
  }
}

// A position that a sequence of this size doesn't have.
pub data BadPosition { position: Int, size: Size }

BadPosition is Shown {
  fn text(self) -> Text {
    "position {@position} is out of range for {@size.with_noun("change", "changes")}"
  }
}

// A range that runs backward, or past either end of a sequence of this size.
pub data BadRange { from: Int, to: Int, size: Size }

BadRange is Shown {
  fn text(self) -> Text {
    "{@from}..{@to} isn't a range of {@size.with_noun("change", "changes")}"
  }
}

// Why no change could bring an entry's level to a reading.
pub type BadReading = outside_limits | change_too_large

BadReading is Shown {
  fn text(self) -> Text {
    match self {
      :outside_limits => "the reading is outside the limits"
      :change_too_large => "the reading needs a change that's too large for one entry"
    }
  }
}

pub type RunningLevel { limits: Limits, pub readonly start: Int, tree: Tree }
  claim @limits.floor <= @start <= @limits.ceiling and @tree.limits() == @limits

// Takes time in proportion to the number of changes, and is quicker than pushing them.
pub fn RunningLevel.new(floor: Int, ceiling: Int, start: Int, changes: [Int] = []) -> RunningLevel
    fails BadLimits {
  claim succeeds == (floor <= start <= ceiling)
  claim (fails :floor_above_ceiling) == (floor > ceiling)
  claim if succeeds {
    result.floor() == floor
      and result.ceiling() == ceiling
      and result.start == start
      and result.history() == changes
  }

  claim steps() <= 2 * changes.size

  if floor > ceiling { fail :floor_above_ceiling }
  if not floor <= start <= ceiling { fail :start_outside_limits }
  limits = Limits { floor, ceiling }
  RunningLevel { limits, start, tree: Tree.of(limits, changes) }
}

pub fn RunningLevel.floor(self) -> Int {
  claim steps() == 0

  @limits.floor
}

pub fn RunningLevel.ceiling(self) -> Int {
  claim steps() == 0

  @limits.ceiling
}

// The number of changes.
pub fn RunningLevel.size(self) -> Size {
  claim result == @history().size
  claim steps() == 0

  @tree.size
}

// The change at a position, if there is one.
pub fn RunningLevel.get(self, position: Int) -> Int? {
  claim result == @history().get(position)
  claim steps() <= @walk_steps()

  proof stays_shallow(@tree)
  if 0 <= position < @size() { @tree.get(position) } else { none }
}

// A copy of all the changes, in order.
pub fn RunningLevel.changes(self) -> List<Int> {
  claim result == @history()
  claim steps() <= @size()

  var changes = List<Int>()
  changes.reserve(@size())
  @tree.append_to(edit changes)
  changes
}

// Adds a change at the end.
pub fn RunningLevel.push(edit self, change: Int) {
  claim @history() == (old self).history() + [change] and @is_set_up_like(old self)
  claim steps() <= (old self).edit_steps()

  proof stays_shallow(@tree)
  @check_room()
  @tree.make_edit(@limits, @size(), :insert(change))
}

// Adds a change at a position from 0 to `size()`, and moves the later ones along.
pub fn RunningLevel.insert(edit self, position: Int, change: Int) fails BadPosition {
  spec was = (old self).history()

  claim succeeds == (0 <= position <= was.size)
  claim if fails BadPosition(problem) { problem == BadPosition { position, size: was.size } }
  claim @history() == if succeeds { was[..position] + [change] + was[position..] } else { was }
  claim @is_set_up_like(old self)
  claim steps() <= (old self).edit_steps()

  proof stays_shallow(@tree)
  if not 0 <= position <= @size() { fail BadPosition { position, size: @size() } }
  @check_room()
  @tree.make_edit(@limits, position, :insert(change))
}

// Memory runs out long before this limit, but the proof that the totals fit needs one.
fn RunningLevel.check_room(self) {
  if @size() >= max_size { panic("a sequence can't have more than 2^48 changes") }
}

// Corrects the change at a position.
pub fn RunningLevel.set(edit self, position: Int, change: Int) fails BadPosition {
  spec was = (old self).history()

  claim succeeds == (0 <= position < was.size)
  claim if fails BadPosition(problem) { problem == BadPosition { position, size: was.size } }
  claim @history() == if succeeds { was.with_item_at(position, change) } else { was }
  claim @is_set_up_like(old self)
  claim steps() <= (old self).edit_steps()

  proof stays_shallow(@tree)
  if not 0 <= position < @size() { fail BadPosition { position, size: @size() } }
  @tree.make_edit(@limits, position, :set(change))
}

// Corrects the change at a position by as little as it takes for its level to be the reading.
// Returns the new change minus the old one, which can be larger than an Int.
pub fn RunningLevel.correct_to_reading(edit self, position: Int, reading: Int) -> i128
    fails BadPosition | BadReading {
  spec was = (old self).history()
  spec has_entry = 0 <= position < was.size

  claim succeeds == (has_entry and (old self).can_reach(position, reading))
  claim (fails BadPosition(_)) == not has_entry
  claim if fails BadPosition(problem) { problem == BadPosition { position, size: was.size } }
  claim (fails BadReading.outside_limits) == (has_entry and not @floor() <= reading <= @ceiling())
  claim @history()
    == if succeeds { was.with_item_at(position, was[position] + result) } else { was }
  claim @is_set_up_like(old self)

  // The level is the reading, and no smaller correction would have done.
  claim if succeeds { @level_of(position) == reading }
  claim if succeeds {
    every smaller in 1 - result.abs()..result.abs() {
      (old self).level_if_set(position, was[position] + smaller) != reading
    }
  }

  // It never wipes out a spill or a shortfall that the reading agrees with, or makes one up.
  claim if has_entry and (old self).level_of(position) == reading { succeeds and result == 0 }
  claim if succeeds and result != 0 { @floor() <= @unclamped(position) <= @ceiling() }

  claim steps() <= 2 * (old self).walk_steps() + (old self).edit_steps()

  change = @get(position) else fail BadPosition { position, size: @size() }
  if not @floor() <= reading <= @ceiling() { fail BadReading.outside_limits }

  // An entry that already agrees keeps its spill or shortfall.
  before = @after_first(position).level
  prove @level_if_set(position, change) == @level_of(position)
  if @limits.apply(Outcome { level: before }, change).level == reading { return 0 }

  // Other changes may be clamped to the reading too, but they're further from the old one.
  corrected = reading.checked_sub(before) else fail BadReading.change_too_large
  prove @level_if_set(position, corrected) == reading
  @tree.make_edit(@limits, position, :set(corrected))
  i128(corrected) - change
}

// Takes out the change at a position, and returns it.
pub fn RunningLevel.remove(edit self, position: Int) -> Int fails BadPosition {
  spec was = (old self).history()

  claim succeeds == (0 <= position < was.size)
  claim if fails BadPosition(problem) { problem == BadPosition { position, size: was.size } }
  claim if succeeds { result == was[position] }
  claim @history() == if succeeds { was[..position] + was[position + 1..] } else { was }
  claim @is_set_up_like(old self)
  claim steps() <= (old self).walk_steps() + (old self).edit_steps()

  proof stays_shallow(@tree)
  change = @get(position) else fail BadPosition { position, size: @size() }
  @tree.make_edit(@limits, position, :remove)
  change
}

// The level just before the change at a position. At `size()`, it's the final level.
pub fn RunningLevel.level_before(self, position: Int) -> Int fails BadPosition {
  claim succeeds == (0 <= position <= @size())
  claim if fails BadPosition(problem) { problem == BadPosition { position, size: @size() } }
  claim if succeeds { result == @replayed(position).level }
  claim if succeeds { @floor() <= result <= @ceiling() }
  claim steps() <= @walk_steps()

  if not 0 <= position <= @size() { fail BadPosition { position, size: @size() } }
  @after_first(position).level
}

// The level just after the change at a position, and that change's own spill and shortfall.
pub fn RunningLevel.outcome_at(self, position: Int) -> Outcome fails BadPosition {
  claim succeeds == (0 <= position < @size())
  claim if fails BadPosition(problem) { problem == BadPosition { position, size: @size() } }
  claim if succeeds { @is_outcome(result, position, position + 1) }
  claim if succeeds { @floor() <= result.level <= @ceiling() }
  claim steps() <= 2 * @walk_steps()

  change = @get(position) else fail BadPosition { position, size: @size() }
  @limits.apply(Outcome { level: @after_first(position).level }, change)
}

// The level at the end of the range `from..to`, and the total spill and shortfall of its changes.
pub fn RunningLevel.outcome_between(self, from: Int, to: Int) -> Outcome fails BadRange {
  claim succeeds == (0 <= from <= to <= @size())
  claim if fails BadRange(problem) { problem == BadRange { from, to, size: @size() } }
  claim if succeeds { @is_outcome(result, from, to) }
  claim if succeeds {
    @floor() <= result.level <= @ceiling() and result.spill >= 0 and result.shortfall >= 0
  }

  // Nothing is lost or made up.
  claim if succeeds {
    result.level
      == @replayed(from).level + @history()[from..to].sum() - result.spill + result.shortfall
  }

  claim steps() <= 2 * @walk_steps()

  if not 0 <= from <= to <= @size() { fail BadRange { from, to, size: @size() } }
  proof {
    replay_resumes(@limits, Exact { level: @start }, @history()[..from], @history()[from..to])
    replay_conserves(@limits, @replayed(from), @history()[from..to])
  }

  (before, after) = (@after_first(from), @after_first(to))
  Outcome {
    level: after.level,
    spill: after.spill - before.spill,
    shortfall: after.shortfall - before.shortfall,
  }
}

// The final level, and the total spill and shortfall of all the changes. It takes constant time.
pub fn RunningLevel.final_outcome(self) -> Outcome {
  claim @is_outcome(result, 0, @size())
  claim @floor() <= result.level <= @ceiling()

  // Nothing is lost or made up.
  claim result.level == @start + @history().sum() - result.spill + result.shortfall

  claim steps() == 0

  proof replay_conserves(@limits, Exact { level: @start }, @history())
  @tree.summary.apply(@limits, Outcome { level: @start })
}

// The position of the first change at or after `from` that overflows the ceiling, if any does.
pub fn RunningLevel.next_spill(self, from: Int = 0) -> Size? fails BadPosition {
  claim succeeds == (0 <= from <= @size())
  claim if fails BadPosition(problem) { problem == BadPosition { position: from, size: @size() } }
  claim if succeeds {
    every i in from..(result else @size()) { @unclamped(i) <= @ceiling() }
  }

  claim if succeeds and result is some(found) {
    from <= found < @size() and @unclamped(found) > @ceiling()
  }

  claim steps() <= 2 * @walk_steps()

  @next(:spill, from)
}

// The position of the first change at or after `from` that can't be met in full, if there is one.
pub fn RunningLevel.next_shortfall(self, from: Int = 0) -> Size? fails BadPosition {
  claim succeeds == (0 <= from <= @size())
  claim if fails BadPosition(problem) { problem == BadPosition { position: from, size: @size() } }
  claim if succeeds {
    every i in from..(result else @size()) { @unclamped(i) >= @floor() }
  }

  claim if succeeds and result is some(found) {
    from <= found < @size() and @unclamped(found) < @floor()
  }

  claim steps() <= 2 * @walk_steps()

  @next(:shortfall, from)
}

// The position of the next spill or the next shortfall, whichever comes first.
pub fn RunningLevel.next_breach(self, from: Int = 0) -> Size? fails BadPosition {
  claim succeeds == (0 <= from <= @size())
  claim if fails BadPosition(problem) { problem == BadPosition { position: from, size: @size() } }
  claim if succeeds {
    every i in from..(result else @size()) { @floor() <= @unclamped(i) <= @ceiling() }
  }

  claim if succeeds and result is some(found) {
    from <= found < @size() and not (@floor() <= @unclamped(found) <= @ceiling())
  }

  claim steps() <= 2 * @walk_steps()

  @next(:either, from)
}

// Totals never fall, so the next breach is where its total first exceeds what it was at `from`.
fn RunningLevel.next(self, breach: Breach, from: Int) -> Size? fails BadPosition {
  claim succeeds == (0 <= from <= @size())
  claim if fails BadPosition(problem) { problem == BadPosition { position: from, size: @size() } }
  claim if succeeds {
    every i in from..(result else @size()) { not @is_breach(breach, i) }
  }

  claim if succeeds and result is some(found) {
    from <= found < @size() and @is_breach(breach, found)
  }

  claim steps() <= 2 * @walk_steps()

  proof stays_shallow(@tree)
  if not 0 <= from <= @size() { fail BadPosition { position: from, size: @size() } }
  mark = breach.total(@after_first(from))
  if breach.total(@final_outcome()) == mark {
    proof total_rises_at_breaches(self, breach, from, @size())
    return none
  }

  proof total_rises_at_breaches(self, breach, from, @size())

  found = @tree.find_crossing(@limits, Outcome { level: @start }, breach, mark)
  proof {
    if found < from { total_rises_at_breaches(self, breach, found + 1, from) }
    total_rises_at_breaches(self, breach, from, found)
  }

  found
}

// The lowest level of the entries in `from..to`, and the first to have it. An empty range has none.
pub fn RunningLevel.lowest(self, from: Int, to: Int) -> Extreme? fails BadRange {
  claim succeeds == (0 <= from <= to <= @size())
  claim if fails BadRange(problem) { problem == BadRange { from, to, size: @size() } }
  claim if succeeds { (result is none) == (from == to) }
  claim if succeeds and result is some(Extreme { level, position }) {
    from <= position < to
      and @level_of(position) == level
      and every i in from..position { @level_of(i) > level }
      and every i in position..to { @level_of(i) >= level }
  }

  claim steps() <= 3 * @walk_steps() + @range_steps()

  @extreme(:low, from, to)
}

// The highest level of the entries in `from..to`, and the first to have it. An empty range has
// none.
pub fn RunningLevel.highest(self, from: Int, to: Int) -> Extreme? fails BadRange {
  claim succeeds == (0 <= from <= to <= @size())
  claim if fails BadRange(problem) { problem == BadRange { from, to, size: @size() } }
  claim if succeeds { (result is none) == (from == to) }
  claim if succeeds and result is some(Extreme { level, position }) {
    from <= position < to
      and @level_of(position) == level
      and every i in from..position { @level_of(i) < level }
      and every i in position..to { @level_of(i) <= level }
  }

  claim steps() <= 3 * @walk_steps() + @range_steps()

  @extreme(:high, from, to)
}

// Works out the level from the range's summary, and then searches for where it's first reached.
fn RunningLevel.extreme(self, side: Side, from: Int, to: Int) -> Extreme? fails BadRange {
  claim succeeds == (0 <= from <= to <= @size())
  claim if fails BadRange(problem) { problem == BadRange { from, to, size: @size() } }
  claim if succeeds { (result is none) == (from == to) }
  claim if succeeds and result is some(Extreme { level, position }) {
    from <= position < to
      and @level_of(position) == level
      and every i in from..position { @level_of(i) != level }
      and every i in from..to { not side.is_past(@level_of(i), level) }
  }

  claim steps() <= 3 * @walk_steps() + @range_steps()

  proof stays_shallow(@tree)
  if not 0 <= from <= to <= @size() { fail BadRange { from, to, size: @size() } }
  if from == to { return none }

  // A summary counts the level that it starts from, so this one starts after the first entry.
  rest = @tree.summarize(@limits, from + 1, to)
  level = rest.furthest_from(@limits, @after_first(from + 1), side)
  proof furthest_is_an_entry(self, side, from, to)
  just_short = if side is :low { i128(level) + 1 } else { i128(level) - 1 }
  position = @next_past(side, just_short, from) else never
  Extreme { level, position }
}

// The first position at or after `from` whose level is strictly below the mark, if there is one.
pub fn RunningLevel.next_below(self, mark: Int, from: Int = 0) -> Size? fails BadPosition {
  claim succeeds == (0 <= from <= @size())
  claim if fails BadPosition(problem) { problem == BadPosition { position: from, size: @size() } }
  claim if succeeds {
    every i in from..(result else @size()) { @level_of(i) >= mark }
  }

  claim if succeeds and result is some(found) {
    from <= found < @size() and @level_of(found) < mark
  }

  claim steps() <= 2 * @walk_steps()

  if not 0 <= from <= @size() { fail BadPosition { position: from, size: @size() } }
  @next_past(:low, mark, from)
}

// The first position at or after `from` whose level is strictly above the mark, if there is one.
pub fn RunningLevel.next_above(self, mark: Int, from: Int = 0) -> Size? fails BadPosition {
  claim succeeds == (0 <= from <= @size())
  claim if fails BadPosition(problem) { problem == BadPosition { position: from, size: @size() } }
  claim if succeeds {
    every i in from..(result else @size()) { @level_of(i) <= mark }
  }

  claim if succeeds and result is some(found) {
    from <= found < @size() and @level_of(found) > mark
  }

  claim steps() <= 2 * @walk_steps()

  if not 0 <= from <= @size() { fail BadPosition { position: from, size: @size() } }
  @next_past(:high, mark, from)
}

fn RunningLevel.next_past(self, side: Side, mark: i128, from: Size) -> Size? {
  claim every i in from..(result else @size()) { not side.is_past(@level_of(i), mark) }
  claim if result is some(found) {
    from <= found < @size() and side.is_past(@level_of(found), mark)
  }

  claim steps() <= 2 * @walk_steps()

  proof stays_shallow(@tree)
  if from >= @size() { return none }

  // An entry's level is the one after it, so its position is one less than the count.
  count = try @tree.count_until_past(@limits, Outcome { level: @start }, side, mark, from + 1)
  count - 1
}

// The largest loss that can be inserted at `from` without adding to the shortfall of `from..to`.
// Like the other three amounts, it counts the inserted entry too, and nothing after the range.
pub fn RunningLevel.safe_draw(self, from: Int, to: Int) -> i128 fails BadRange {
  claim succeeds == (0 <= from <= to <= @size())
  claim if fails BadRange(problem) { problem == BadRange { from, to, size: @size() } }
  claim if succeeds {
    result >= 0 and every draw in 0..=result {
      @with_extra(-draw, from, to).shortfall == @replayed(to).shortfall - @replayed(from).shortfall
    }
  }

  claim if succeeds {
    @with_extra(-result - 1, from, to).shortfall
      > @replayed(to).shortfall - @replayed(from).shortfall
  }

  // It never sells what isn't there, or makes the spill worse.
  claim if succeeds {
    result <= @replayed(from).level - @floor()
      and @with_extra(-result, from, to).spill <= @replayed(to).spill - @replayed(from).spill
  }

  claim steps() <= @walk_steps() + @range_steps()

  max(@spare(from, to).stock, 0)
}

// The largest gain that can be inserted at `from` without adding to the spill of `from..to`.
pub fn RunningLevel.safe_top_up(self, from: Int, to: Int) -> i128 fails BadRange {
  claim succeeds == (0 <= from <= to <= @size())
  claim if fails BadRange(problem) { problem == BadRange { from, to, size: @size() } }
  claim if succeeds {
    result >= 0 and every top_up in 0..=result {
      @with_extra(top_up, from, to).spill == @replayed(to).spill - @replayed(from).spill
    }
  }

  claim if succeeds {
    @with_extra(result + 1, from, to).spill > @replayed(to).spill - @replayed(from).spill
  }

  // It never buys what there's no room for, or makes the shortfall worse.
  claim if succeeds {
    result <= @ceiling() - @replayed(from).level
      and @with_extra(result, from, to).shortfall
        <= @replayed(to).shortfall - @replayed(from).shortfall
  }

  claim steps() <= @walk_steps() + @range_steps()

  max(@spare(from, to).room, 0)
}

// The smallest gain at `from` that brings the shortfall of `from..to` as low as any gain there
// could. Some shortfall may remain.
pub fn RunningLevel.needed_top_up(self, from: Int, to: Int) -> i128 fails BadRange {
  claim succeeds == (0 <= from <= to <= @size())
  claim if fails BadRange(problem) { problem == BadRange { from, to, size: @size() } }
  claim if succeeds {
    result >= 0 and every change: i128 {
      @with_extra(result, from, to).shortfall <= @with_extra(change, from, to).shortfall
    }
  }

  claim if succeeds {
    every top_up in 0..result {
      @with_extra(top_up, from, to).shortfall > @with_extra(result, from, to).shortfall
    }
  }

  // Curing a shortfall never causes a spill.
  claim if succeeds {
    @with_extra(result, from, to).spill == @replayed(to).spill - @replayed(from).spill
  }

  claim steps() <= @walk_steps() + @range_steps()

  max(-@spare(from, to).stock, 0)
}

// The smallest loss at `from` that brings the spill of `from..to` as low as any loss there could.
// Some spill may remain.
pub fn RunningLevel.needed_draw(self, from: Int, to: Int) -> i128 fails BadRange {
  claim succeeds == (0 <= from <= to <= @size())
  claim if fails BadRange(problem) { problem == BadRange { from, to, size: @size() } }
  claim if succeeds {
    result >= 0 and every change: i128 {
      @with_extra(-result, from, to).spill <= @with_extra(change, from, to).spill
    }
  }

  claim if succeeds {
    every draw in 0..result {
      @with_extra(-draw, from, to).spill > @with_extra(-result, from, to).spill
    }
  }

  // Curing a spill never causes a shortfall.
  claim if succeeds {
    @with_extra(-result, from, to).shortfall == @replayed(to).shortfall - @replayed(from).shortfall
  }

  claim steps() <= @walk_steps() + @range_steps()

  max(-@spare(from, to).room, 0)
}

fn RunningLevel.spare(self, from: Int, to: Int) -> Spare fails BadRange {
  claim succeeds == (0 <= from <= to <= @size())
  claim if fails BadRange(problem) { problem == BadRange { from, to, size: @size() } }
  claim if succeeds {
    every change: i128 { @is_predicted_by(result, change, from, to) }
  }

  claim if succeeds {
    result.stock <= @replayed(from).level - @floor()
      and result.room <= @ceiling() - @replayed(from).level
      and result.stock + result.room >= 0
  }

  claim steps() <= @walk_steps() + @range_steps()

  proof stays_shallow(@tree)
  if not 0 <= from <= to <= @size() { fail BadRange { from, to, size: @size() } }
  spare = @tree.summarize(@limits, from, to).spare(@limits, @after_first(from).level)
  proof replay_resumes(@limits, Exact { level: @start }, @history()[..from], @history()[from..to])
  prove every change: i128 { @is_predicted_by(spare, change, from, to) } by {
    extremes_decide_extra(@limits, @replayed(from), change, @history()[from..to])
  }

  spare
}

fn RunningLevel.after_first(self, count: Size) -> Outcome {
  // With a `proved require` here, importers can't meet `must not panic` (test/importers.sh).
  require count <= @size()
  claim exact(result) == @replayed(count)
  claim could_follow(Outcome { level: @start }, result, count)
  claim @floor() <= result.level <= @ceiling()
  claim steps() <= @walk_steps()

  proof stays_shallow(@tree)
  @tree.apply_first(@limits, Outcome { level: @start }, count)
}

// The claims above are written in terms of these definitions, which are never compiled.

// An Outcome whose numbers have no bounds.
pub type Exact = clamping.Exact

// The most steps that it takes to go down the tree and through one leaf. A step replays one change,
// or goes down one level.
pub spec fn RunningLevel.walk_steps(self) -> Int { 2 * log2(@history().size) + 64 }

// The same for an edit, which may also split a leaf or join two.
pub spec fn RunningLevel.edit_steps(self) -> Int { 2 * log2(@history().size) + 255 }

// The same for summarizing a range, which goes down to both its ends, and replays each leaf twice.
pub spec fn RunningLevel.range_steps(self) -> Int { 4 * log2(@history().size) + 254 }

// All the changes, in order.
pub spec fn RunningLevel.history(self) -> [Int] { @tree.changes() }

// Whether the two have the same limits and starting level.
pub spec fn RunningLevel.is_set_up_like(self, other: RunningLevel) -> Bool {
  @limits == other.limits and @start == other.start
}

// What comes of applying the first `count` changes one at a time, and clamping after each.
pub spec fn RunningLevel.replayed(self, count: Int) -> Exact {
  require 0 <= count <= @history().size

  replay(@limits, Exact { level: @start }, @history()[..count])
}

// Whether an outcome has the replay's level at `to`, and what its totals gained since `from`.
pub spec fn RunningLevel.is_outcome(self, outcome: Outcome, from: Int, to: Int) -> Bool {
  require 0 <= from <= to <= @history().size

  outcome.level == @replayed(to).level
    and outcome.spill == @replayed(to).spill - @replayed(from).spill
    and outcome.shortfall == @replayed(to).shortfall - @replayed(from).shortfall
}

// An entry's level, which is the level just after it, once clamped.
pub spec fn RunningLevel.level_of(self, position: Int) -> Int {
  require 0 <= position < @history().size

  @replayed(position + 1).level
}

// The level that the change at a position would lead to, if it weren't clamped.
pub spec fn RunningLevel.unclamped(self, position: Int) -> Int {
  require 0 <= position < @history().size

  @replayed(position).level + @history()[position]
}

// The level that an entry would have, if its change were this one.
pub spec fn RunningLevel.level_if_set(self, position: Int, change: Int) -> Int {
  require 0 <= position < @history().size

  replay(@limits, Exact { level: @start }, @history()[..position] + [change]).level
}

// Whether any change that an entry can hold would make its level the reading.
pub spec fn RunningLevel.can_reach(self, position: Int, reading: Int) -> Bool {
  require 0 <= position < @history().size

  any change in Int.min_value()..=Int.max_value() { @level_if_set(position, change) == reading }
}

// What would come of one extra change at `from` and then the range's own, with totals for just
// those.
pub spec fn RunningLevel.with_extra(self, change: Int, from: Int, to: Int) -> Exact {
  require 0 <= from <= to <= @history().size

  replay(@limits, Exact { level: @replayed(from).level }, [change] + @history()[from..to])
}

spec fn RunningLevel.is_breach(self, breach: Breach, position: Int) -> Bool {
  require 0 <= position < @history().size

  (breach is not :shortfall and @unclamped(position) > @ceiling())
    or (breach is not :spill and @unclamped(position) < @floor())
}

// Whether an extra change raises each total by just as much as it takes what's spare below 0.
spec fn RunningLevel.is_predicted_by(self, spare: Spare, change: Int, from: Int, to: Int) -> Bool {
  require 0 <= from <= to <= @history().size

  extra = @with_extra(change, from, to)
  added_shortfall = extra.shortfall - (@replayed(to).shortfall - @replayed(from).shortfall)
  added_spill = extra.spill - (@replayed(to).spill - @replayed(from).spill)
  added_shortfall == min(spare.stock, 0) - min(spare.stock + change, 0)
    and added_spill == min(spare.room, 0) - min(spare.room - change, 0)
}

proof fn total_rises_at_breaches(level: RunningLevel, breach: Breach, from: Int, to: Int) {
  require 0 <= from <= to <= level.history().size

  spec rise = breach.exact_total(level.replayed(to)) - breach.exact_total(level.replayed(from))

  claim rise >= 0 and (rise > 0) == any i in from..to { level.is_breach(breach, i) }

  decreases to

  if from < to { total_rises_at_breaches(level, breach, from, to - 1) }
}

// The furthest level on the way from a range's first entry is the furthest of its entries.
proof fn furthest_is_an_entry(tank: RunningLevel, side: Side, from: Int, to: Int) {
  require 0 <= from < to <= tank.history().size

  spec rest = tank.history()[from + 1..to]
  spec edge = furthest(tank.limits, tank.replayed(from + 1), rest, side)

  claim any i in from..to { tank.level_of(i) == edge }
  claim every i in from..to {
    if side is :low { tank.level_of(i) >= edge } else { tank.level_of(i) <= edge }
  }

  decreases to

  replay_resumes(tank.limits, Exact { level: tank.start }, tank.history()[..from + 1], rest)
  prove tank.level_of(to - 1) == replay(tank.limits, tank.replayed(from + 1), rest).level
  if from + 1 < to { furthest_is_an_entry(tank, side, from, to - 1) }
}
