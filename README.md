# runninglevel

A Stet package for an editable sequence of gains and losses, applied to a level with a floor and a ceiling.

A battery, a water tank or a stockroom can't go below empty or above full, so running totals give the wrong answer. A `RunningLevel` gives the level at any position, totals what overflowed (the *spill*) or went unmet (the *shortfall*) in any range, and finds the next place where either happens. It also helps you plan ahead, with low points, reserve marks, and how much to draw or top up. You can edit it anywhere, and it never replays the history.

## Using it

Add it to your project with `stet add PATH/TO/THIS/FOLDER local/runninglevel`.

```stet
import local/runninglevel { Outcome, RunningLevel }

fn main() {
  var tank = RunningLevel.new(floor: 0, ceiling: 10, start: 5, changes: [8, -4, -9, 3])

  Outcome { level, spill, shortfall } = tank.final_outcome()
  Console.print("ends at {level}, {spill} spilled, {shortfall} short")  // ends at 3, 3 spilled, 3 short

  if tank.next_shortfall() is some(position) {
    tank.set(position, tank.floor() - tank.level_before(position))  // Take only what's there.
  }

  Console.print("{tank.changes()}")  // [8, -4, -6, 3]
}
```

demo/main.stet is a longer example, which plans a day for a home battery, down to what to sell and buy. To try it, run `stet build demo/main.stet -o tmp/demo && tmp/demo`.

| Call | What it does |
|-|-|
| `RunningLevel.new(floor, ceiling, start, changes = [])` | Fails with `BadLimits` unless `floor <= start <= ceiling`. |
| `push(change)`, `insert(position, change)` | Adds a change at the end, or at a position. |
| `set(position, change)` | Corrects a change. |
| `correct_to_reading(position, reading)` | Corrects a change so that the level just after it is the reading, and returns the correction. |
| `remove(position)` | Takes a change out, and returns it. |
| `level_before(position)` | The level that a change is applied to. At `size()`, it's the final level. |
| `outcome_at(position)` | The level after one change, and that change's own spill and shortfall. |
| `outcome_between(from, to)` | The level at the end of a range, and the range's total spill and shortfall. |
| `final_outcome()` | The same, for the whole sequence. |
| `next_spill(from = 0)`, `next_shortfall(from = 0)` | The first position at or after `from` where that happens, or none. |
| `next_breach(from = 0)` | Whichever of those two comes first. |
| `get(position)`, `changes()` | One change, or none if there's no such position, and a copy of them all. |
| `size()`, `floor()`, `ceiling()`, `start` | The number of changes, and what it was set up with. |

- Positions count from 0, and a range leaves out its end. An insert, a search or a range may also start at `size()`. Anything out of range fails with `BadPosition` or `BadRange`, and changes nothing.
- Limits and changes can be any Ints. Spill and shortfall are i128s, since their totals can be larger than an Int.
- A sequence holds up to 2⁴⁸ changes, as a List does. Adding one more is the one `panic` that `stet add` mentions. It would take two petabytes of memory to get there.
- Because of that `panic`, code under `must not panic` can't call `push` or `insert`. It can make every other call (test/importers.sh).
- Landing exactly on a limit is neither a spill nor a shortfall.

## Correcting to a reading

Entries are estimates. When someone reads the meter or dips the tank, `correct_to_reading(position, reading)` makes the record agree. It alters that entry's change by as little as it takes for the level just after it to be the reading, and returns the new change minus the old one.

```stet
// The levels are 3, 10, 4, 1, 5, 0, 3 and 0. Position 1 spills 2, and position 5 is 3 short.
var tank = RunningLevel.new(floor: 0, ceiling: 10, start: 5, changes: [-2, 9, -6, -3, 4, -8, 3, -3])

expect tank.correct_to_reading(1, 10) == 0  // The record was right, so its spill of 2 stays.
expect tank.correct_to_reading(2, 6) == 2   // The -6 is now -4.
expect tank.correct_to_reading(1, 7) == -5  // It didn't fill after all, so the 9 is now 4.
expect tank.outcome_at(2).level == 3        // The reading of 6 wasn't remembered.
```

- An entry whose level is already the reading stays as it is, with any spill or shortfall. Otherwise it lands exactly on the reading, and has neither.
- No entry is added or removed. The others keep their changes, and later levels follow on from the reading.
- The reading isn't remembered, so a later edit before the entry can move its level again. If you have several readings, apply them from the earliest position to the latest.
- The correction is negative if the reading was lower than the record. It's an i128, since two changes can be further apart than an Int holds.
- A position with no entry fails with `BadPosition`, as in `set`. A reading that no change could meet fails with `BadReading`. That's `:outside_limits` if it's below the floor or above the ceiling, and `:change_too_large` if the new change wouldn't fit in an Int, which takes limits that are 2⁶³ or more apart. A refusal changes nothing.

## Planning ahead

These eight questions change nothing, and take positions and ranges as the calls above do. An entry's level is the level just after it, once clamped.

| Call | What it gives |
|-|-|
| `lowest(from, to)`, `highest(from, to)` | An `Extreme`: the lowest or highest `level` of the range's entries, and the `position` of the first that has it. The level before the range doesn't count, so an empty range gives none. |
| `next_below(mark, from = 0)`, `next_above(mark, from = 0)` | The first position at or after `from` whose level is strictly below or above the mark, or none. The level needn't have just crossed the mark, which can be any Int. |
| `safe_draw(from, to)` | The largest draw that adds no shortfall to what the range already has. |
| `safe_top_up(from, to)` | The largest top-up that adds no spill to what the range already has. |
| `needed_top_up(from, to)` | The smallest top-up that brings the shortfall as low as any top-up there could. Some may remain. |
| `needed_draw(from, to)` | The smallest draw that brings the spill as low as any draw there could. Some may remain. |

```stet
// The levels are 3, 10, 4, 1, 5, 0, 3 and 0. Position 1 spills 2, and position 5 is 3 short.
var tank = RunningLevel.new(floor: 0, ceiling: 10, start: 5, changes: [-2, 9, -6, -3, 4, -8, 3, -3])

expect tank.lowest(0, 5) == Extreme { level: 1, position: 3 }
expect tank.next_below(4, 1) == 3
expect tank.safe_draw(0, 5) == 3      // More than the lowest level, since the spill makes up for 2.
expect tank.needed_top_up(0, 8) == 0  // A top-up this early would spill before it's needed.

if Int.of(tank.needed_top_up(4, 8)) is some(amount) { tank.insert(4, amount) }  // It's 3.
expect tank.next_shortfall() is none
```

- Each amount is for one extra entry inserted at `from`, where a draw is a loss and a top-up is a gain. It counts the spill and shortfall of that entry and the range's own.
- Nothing after the range counts, so a safe draw can still leave you short later. To cover the rest of the sequence, end the range at `size()`.
- An amount is 0 or more. It's an i128, since between very wide limits it can be too large for one entry. `Int.of(amount)` is none if so.
- For an empty range, the safe amounts are the distances to the floor and the ceiling, and the needed ones are 0.

## Speed

The changes are kept in a balanced tree. Each node records what its changes do to an empty tank and to a full one, including how high the empty one gets and how low the full one does. Those two decide what they do to any level (core/summary.stet). `new` and `changes` take O(n) time, `final_outcome` and the first table's last row O(1), and the rest O(log n).

With a million changes, bench/main.stet measured 0.4 to 1 µs for a level, a total or a search, 2 to 3 µs for a lowest level or an amount, 1 to 2 µs for an edit at a random position, and under 20 ms for `new`. `correct_to_reading` takes about as long as `level_before` and `set` together.

## What's proved

For any limits, changes and edits:

- Every level, spill and shortfall is what you'd get by applying the changes one at a time and clamping after each.
- A level is never below the floor or above the ceiling.
- The final level is the starting level plus the changes, minus the spill, plus the shortfall. The same goes for any range.
- A reported spill or shortfall is real, and is the earliest from where you asked. If none is reported, there is none from there on.
- The same goes for a reported level below or above a mark.
- A reported lowest or highest level is that of the entry at its position. No entry in the range goes further, and no earlier one ties. Only an empty range has none.
- A safe draw adds no shortfall to its range, and nor does any smaller one, but one unit more would. It adds no spill either, and is no more than the tank holds. The same goes for a safe top-up, with spill and shortfall swapped, and it's no more than there's room for.
- A needed top-up leaves its range with as little shortfall as any extra entry there could, and any smaller one leaves more. It adds no spill to the range. The same goes for a needed draw, with spill and shortfall swapped.
- Those two rules hold when you really `insert` the draw or the top-up at the range's start (laws/extra_entry.stet).
- Once an entry has been corrected to a reading, its level is that reading, and no smaller correction would have done. The correction that's returned is exactly how much its change was altered. An entry that already agreed is left as it is, and one that's altered has no spill or shortfall of its own.
- An edit changes just the entry that it names, and a refused edit changes nothing. A call is refused exactly when its limits, position or range are invalid, or no change could meet its reading, and the failure has the right reason, position and size.
- The tree that holds the changes stays balanced, whatever the order of your edits. With n changes, it's at most 2 log₂ n + 1 levels deep, and a leaf holds at most 63.
- No call panics, whatever its arguments, while there are fewer than 2⁴⁸ changes (laws/no_panics.stet). So no total overflows.
- Every call ends. No edit or query replays the history, as measured in steps, where a step replays one change or goes down one level of the tree. With n changes, these are the most steps that one call can take:

| Call | Steps |
|-|-|
| `size`, `floor`, `ceiling`, `final_outcome` | 0 |
| `get`, `level_before` | 2 log₂ n + 64 |
| `outcome_at`, `outcome_between` and the five searches | 4 log₂ n + 128 |
| The four amounts | 6 log₂ n + 318 |
| `lowest`, `highest` | 10 log₂ n + 446 |
| `push`, `insert`, `set` | 2 log₂ n + 255 |
| `remove` | 4 log₂ n + 319 |
| `correct_to_reading` | 6 log₂ n + 383 |
| `changes`, `new` | n and 2n |

### Where the proofs stop

- Steps aren't a limit on time or memory (core/tree/steps.stet). They leave out other work, such as moving changes within a leaf. They also leave out copying a `RunningLevel`, which takes O(n) time.
- A call can still run out of memory. Each recursion has a proved limit on its depth, but your program has to leave it that much stack.
- To prove that your own code can't panic, use `must not panic`, which works with every call but `push` and `insert`. Your own `claim never panics` isn't proved across most calls. With `except ["deep recursion"]`, it's proved across `new`, `get`, `changes`, `next_below`, `next_above` and every edit but `correct_to_reading`. For `push` and `insert`, you also have to show that there's room.

## What's only tested

- That the built code is quick, including the work that steps leave out. test/large.stet makes every edit and query on a million changes, under a time limit.
- The wording of failures.

The tests also compare every call with a plain list that's replayed from the start (tests/model.tests).
