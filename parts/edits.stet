// Adding, correcting and removing entries.

part of runninglevel

// Adds a change at the end.
pub fn RunningLevel.push(edit self, change: Int) {
  claim @history() == (old self).history() + [change] and @is_set_up_like(old self)
  claim steps() <= (old self).edit_steps()

  proof stays_shallow(@tree)
  @check_room()
  @tree.make_edit(@limits, @size(), :insert(change))
}

// Adds a change at a position from 0 to `size()`, and moves the later ones along.
pub fn RunningLevel.insert(edit self, position: Int, change: Int) fails BadPosition {
  spec was = (old self).history()

  claim succeeds == (0 <= position <= was.size)
  claim if fails BadPosition(problem) { problem == BadPosition { position, size: was.size } }
  claim @history() == if succeeds { was[..position] + [change] + was[position..] } else { was }
  claim @is_set_up_like(old self)
  claim steps() <= (old self).edit_steps()

  proof stays_shallow(@tree)
  if not 0 <= position <= @size() { fail BadPosition { position, size: @size() } }
  @check_room()
  @tree.make_edit(@limits, position, :insert(change))
}

// Corrects the change at a position.
pub fn RunningLevel.set(edit self, position: Int, change: Int) fails BadPosition {
  spec was = (old self).history()

  claim succeeds == (0 <= position < was.size)
  claim if fails BadPosition(problem) { problem == BadPosition { position, size: was.size } }
  claim @history() == if succeeds { was.with_item_at(position, change) } else { was }
  claim @is_set_up_like(old self)
  claim steps() <= (old self).edit_steps()

  proof stays_shallow(@tree)
  if not 0 <= position < @size() { fail BadPosition { position, size: @size() } }
  @tree.make_edit(@limits, position, :set(change))
}

// Takes out the change at a position, and returns it.
pub fn RunningLevel.remove(edit self, position: Int) -> Int fails BadPosition {
  spec was = (old self).history()

  claim succeeds == (0 <= position < was.size)
  claim if fails BadPosition(problem) { problem == BadPosition { position, size: was.size } }
  claim if succeeds { result == was[position] }
  claim @history() == if succeeds { was[..position] + was[position + 1..] } else { was }
  claim @is_set_up_like(old self)
  claim steps() <= (old self).walk_steps() + (old self).edit_steps()

  proof stays_shallow(@tree)
  change = @get(position) else fail BadPosition { position, size: @size() }
  @tree.make_edit(@limits, position, :remove)
  change
}

// Corrects the change at a position by as little as it takes for its level to be the reading.
// Returns the new change minus the old one, which can be larger than an Int.
pub fn RunningLevel.correct_to_reading(edit self, position: Int, reading: Int) -> i128
    fails BadPosition | BadReading {
  spec was = (old self).history()
  spec has_entry = 0 <= position < was.size

  claim succeeds == (has_entry and (old self).can_reach(position, reading))
  claim (fails BadPosition(_)) == not has_entry
  claim if fails BadPosition(problem) { problem == BadPosition { position, size: was.size } }
  claim (fails BadReading.outside_limits) == (has_entry and not @floor() <= reading <= @ceiling())
  claim @history()
    == if succeeds { was.with_item_at(position, was[position] + result) } else { was }
  claim @is_set_up_like(old self)

  // The level is the reading, and no smaller correction would have done.
  claim if succeeds { @level_of(position) == reading }
  claim if succeeds {
    every smaller in 1 - result.abs()..result.abs() {
      (old self).level_if_set(position, was[position] + smaller) != reading
    }
  }

  // It never wipes out a spill or a shortfall that the reading agrees with, or makes one up.
  claim if has_entry and (old self).level_of(position) == reading { succeeds and result == 0 }
  claim if succeeds and result != 0 { @floor() <= @unclamped(position) <= @ceiling() }

  claim steps() <= 2 * (old self).walk_steps() + (old self).edit_steps()

  change = @get(position) else fail BadPosition { position, size: @size() }
  if not @floor() <= reading <= @ceiling() { fail BadReading.outside_limits }

  // An entry that already agrees keeps its spill or shortfall.
  before = @after_first(position).level
  prove @level_if_set(position, change) == @level_of(position)
  if @limits.apply(Outcome { level: before }, change).level == reading { return 0 }

  // Other changes may be clamped to the reading too, but they're further from the old one.
  corrected = reading.checked_sub(before) else fail BadReading.change_too_large
  prove @level_if_set(position, corrected) == reading
  @tree.make_edit(@limits, position, :set(corrected))
  i128(corrected) - change
}

// Memory runs out long before this limit, but the proof that the totals fit needs one.
fn RunningLevel.check_room(self) {
  if @size() >= max_size { panic("a sequence can't have more than 2^48 changes") }
}
