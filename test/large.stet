// Makes every edit and asks every question on a million changes, and checks the answers against a
// plain replay. Each batch of calls has a time limit, which a call that replayed or rebuilt the
// history would miss by far.

import random
import runninglevel { Extreme, Outcome, RunningLevel }

const size = 1_000_000
const capacity = 50_000

// A batch takes about a second. If each call read the whole history, it would take many minutes.
const time_limit = 30s

// Where a sequence grows and shrinks. Any of these would turn an unbalanced tree into a chain.
type Place = front | middle | back

fn main() {
  var rng = random.new(1)
  var changes = List.filled_by(size, _ => random_change(edit rng))
  for place in Place.all { grow_and_empty(place, changes) }

  var tank = empty_tank()
  run_batch("push", size, position => tank.push(changes[position]))

  // This corrects a change the long way round, since shifting the plain list would be too slow.
  run_batch("edits at random positions", size / 10, _ => {
    position = rng.below(size)
    changes[position] = random_change(edit rng)
    tank.insert(position, 0)
    _ = tank.remove(position + 1)
    tank.set(position, changes[position])
  })

  check_answers(tank, changes)
  check_searches(tank, changes)
  check_amounts(edit tank, edit rng)
  check_readings(edit tank, changes, edit rng)

  // A search that went one change at a time would only be slow where breaches are far apart.
  var quiet = List.filled(size, 0)
  quiet[size / 2] = capacity + 1
  quiet[size * 3 / 4] = -capacity - 1
  check_searches(RunningLevel.new(floor: 0, ceiling: capacity, start: 0, changes: quiet), quiet)
}

fn random_change(edit rng: random.Rng) -> Int { rng.below(2001) - 1000 }
fn empty_tank() -> RunningLevel { RunningLevel.new(floor: 0, ceiling: capacity, start: 0) }

fn run_batch<E>(name: Str, count: Int, call: fn(Int) fails E) fails E {
  deadline = Clock.monotonic() + time_limit
  for done in 0..count {
    call(done)
    if Clock.monotonic() > deadline { panic("{name}: only {done} of {count} in {time_limit}") }
  }
}

// Where the next insert goes after `done` of them, and the position that it has once all are made.
fn Place.positions(self, done: Int) -> (Int, Int) {
  match self {
    :front => (0, size - 1 - done)
    :middle => ((done + 1) / 2, if done % 2 == 0 { done / 2 } else { size - 1 - done / 2 })
    :back => (done, done)
  }
}

fn grow_and_empty(place: Place, changes: [Int]) {
  var tank = empty_tank()
  run_batch("insert at the {place.name}", size, done => {
    (position, final_position) = place.positions(done)
    tank.insert(position, changes[final_position])
  })

  if tank.changes() != changes { panic("inserts at the {place.name} left the wrong changes") }
  run_batch("remove at the {place.name}", size, done => {
    (position, final_position) = place.positions(size - 1 - done)
    if tank.remove(position) != changes[final_position] { panic("the wrong change was removed") }
  })

  if tank.size() != 0 { panic("removals at the {place.name} left some changes") }
}

// The outcome of each change.
fn replay(changes: [Int]) -> List<Outcome> {
  var outcomes = List<Outcome>(), level = 0
  for change in changes {
    wanted = level + change
    level = wanted.clamp(0, capacity)
    outcomes.push(Outcome { level, spill: max(wanted - capacity, 0), shortfall: max(-wanted, 0) })
  }

  outcomes
}

fn check_answers(tank: RunningLevel, changes: [Int]) {
  if tank.changes() != changes { panic("the edits left the wrong changes") }

  outcomes = replay(changes)
  var total = Outcome { level: 0 }
  check_each("outcome_between", position => {
    Outcome { level, spill, shortfall } = outcomes[position]
    total = Outcome { level, spill: total.spill + spill, shortfall: total.shortfall + shortfall }
    tank.outcome_between(0, position + 1) == total
  })

  check_each("final_outcome", _ => tank.final_outcome() == total)
  check_each("size", _ => tank.size() == size)
  check_each("get", position => tank.get(position) == changes[position])
  check_each("outcome_at", position => tank.outcome_at(position) == outcomes[position])
  check_each("level_before", position => {
    tank.level_before(position + 1) == outcomes[position].level
  })
}

fn check_searches(tank: RunningLevel, changes: [Int]) {
  outcomes = replay(changes)
  spills = next_matches(outcomes, outcome => outcome.spill > 0)
  shortfalls = next_matches(outcomes, outcome => outcome.shortfall > 0)
  breaches = next_matches(outcomes, outcome => outcome.spill > 0 or outcome.shortfall > 0)
  check_each("next_spill", from => tank.next_spill(from) == spills[from])
  check_each("next_shortfall", from => tank.next_shortfall(from) == shortfalls[from])
  check_each("next_breach", from => tank.next_breach(from) == breaches[from])

  (low, high) = (capacity / 10, capacity * 9 / 10)
  below = next_matches(outcomes, outcome => outcome.level < low)
  above = next_matches(outcomes, outcome => outcome.level > high)
  check_each("next_below", from => tank.next_below(low, from) == below[from])
  check_each("next_above", from => tank.next_above(high, from) == above[from])

  lowest = extremes_to_end(outcomes, (level, best) => level <= best)
  highest = extremes_to_end(outcomes, (level, best) => level >= best)
  check_each("lowest", from => tank.lowest(from, size) == lowest[from])
  check_each("highest", from => tank.highest(from, size) == highest[from])
}

// For each position, the best level from there to the end.
fn extremes_to_end(outcomes: [Outcome], is_as_good: fn(Int, Int) -> Bool) -> List<Extreme> {
  var found = List<Extreme>()
  var best = Extreme { level: outcomes[size - 1].level, position: size - 1 }
  for position, outcome in reverse outcomes {
    if is_as_good(outcome.level, best.level) { best = Extreme { level: outcome.level, position } }
    found.push(best)
  }

  found.reversed()
}

// Tries each amount for real, and one unit more or less, on ranges that cover most of the history.
fn check_amounts(edit tank: RunningLevel, edit rng: random.Rng) {
  run_batch("the four amounts", size / 10, _ => {
    (from, to) = (rng.below(size / 10), size - rng.below(size / 10))
    (draw, top_up) = (Int(tank.safe_draw(from, to)), Int(tank.safe_top_up(from, to)))
    (gain, loss) = (Int(tank.needed_top_up(from, to)), Int(tank.needed_draw(from, to)))

    untouched = tank.outcome_between(from, to)
    least_shortfall = try_extra(edit tank, from, to, capacity).shortfall
    least_spill = try_extra(edit tank, from, to, -capacity).spill

    is_right = try_extra(edit tank, from, to, -draw).shortfall == untouched.shortfall
      and try_extra(edit tank, from, to, -draw - 1).shortfall > untouched.shortfall
      and try_extra(edit tank, from, to, top_up).spill == untouched.spill
      and try_extra(edit tank, from, to, top_up + 1).spill > untouched.spill
      and try_extra(edit tank, from, to, gain).shortfall == least_shortfall
      and (gain == 0 or try_extra(edit tank, from, to, gain - 1).shortfall > least_shortfall)
      and try_extra(edit tank, from, to, -loss).spill == least_spill
      and (loss == 0 or try_extra(edit tank, from, to, -loss + 1).spill > least_spill)

    if not is_right { panic("an amount is wrong for {from}..{to}") }
  })
}

// The outcome of a range with one more change at its start, which is then taken out again.
fn try_extra(edit tank: RunningLevel, from: Int, to: Int, change: Int) -> Outcome {
  tank.insert(from, change)
  outcome = tank.outcome_between(from, to + 1)
  _ = tank.remove(from)
  outcome
}

// Corrects every entry in turn, so that each begins at the reading before it. The readings drift
// from the record, and often agree with it.
fn check_readings(edit tank: RunningLevel, changes: [Int], edit rng: random.Rng) {
  var corrected = List<Int>(), level = 0
  check_each("correct_to_reading", position => {
    change = changes[position]
    recorded = (level + change).clamp(0, capacity)
    reading = (recorded + rng.below(3) - 1).clamp(0, capacity)
    corrected.push(if reading == recorded { change } else { reading - level })
    level = reading
    tank.correct_to_reading(position, reading) == corrected[position] - change
  })

  if tank.changes() != corrected { panic("the readings left the wrong changes") }
  if tank.final_outcome().level != level { panic("the final level isn't the last reading") }
}

// For each position, the first match at or after it.
fn next_matches(outcomes: [Outcome], matches: fn(Outcome) -> Bool) -> List<Size?> {
  var found = List<Size?>(), next: Size? = none
  for position, outcome in reverse outcomes {
    if matches(outcome) { next = position }
    found.push(next)
  }

  found.reversed()
}

fn check_each<E>(name: Str, is_right: fn(Int) -> Bool fails E) fails E {
  run_batch(name, size, position => {
    if not is_right(position) { panic("{name} is wrong at {position}") }
  })
}
