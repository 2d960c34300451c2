# runninglevel

This Stet package keeps an editable sequence of gains and losses, and applies them to a level that has a floor and a ceiling.

A battery, a water tank or a stockroom can't go below empty or above full, so running totals give the wrong answer. A `RunningLevel` gives the level at any position, totals what overflowed (the *spill*) or went unmet (the *shortfall*) in any range, and finds the next place where either happens. It also helps you plan ahead, with low points, reserve marks, and how much to draw or top up. You can edit it anywhere, and it never replays the history.

## Using it

Only a Stet program can import the package. Add it to your project with `stet add PATH/TO/THIS/FOLDER local/runninglevel`. Each example on this page is a whole program, which you can save as src/main.stet and run with `stet run src/main.stet`.

Each entry in the sequence is one *change*, which is positive for a gain and negative for a loss. This example records four changes, reads the outcome, and then corrects the entry that ran short.

```stet
import local/runninglevel { Outcome, RunningLevel }

fn main() {
  var tank = RunningLevel.new(floor: 0, ceiling: 10, start: 5, changes: [8, -4, -9, 3])

  Outcome { level, spill, shortfall } = tank.final_outcome()
  Console.print("ends at {level}, {spill} spilled, {shortfall} short")
  // Prints: ends at 3, 3 spilled, 3 short

  if tank.next_shortfall() is some(position) {
    tank.set(position, tank.floor() - tank.level_before(position))  // Take only what's there.
  }

  Console.print("{tank.changes()}")  // Prints: [8, -4, -6, 3]
}
```

demo/main.stet is a longer example, which plans a day for a home battery, down to what to sell and buy. To try it, run `stet build demo/main.stet -o tmp/demo && tmp/demo`.

| Call | What it does |
|-|-|
| `RunningLevel.new(floor, ceiling, start, changes = [])` | Makes a sequence. It fails with `BadLimits` unless `floor <= start <= ceiling`. |
| `push(change)`, `insert(position, change)` | Adds a change at the end, or at a position. |
| `set(position, change)` | Corrects a change. |
| `correct_to_reading(position, reading)` | Corrects a change so that the level just after it is the reading, and returns the correction. |
| `remove(position)` | Takes a change out, and returns it. |
| `level_before(position)` | Gives the level that a change is applied to. At `size()`, that's the final level. |
| `outcome_at(position)` | Gives the level after one change, and that change's own spill and shortfall. |
| `outcome_between(from, to)` | Gives the level at the end of a range, and the range's total spill and shortfall. |
| `final_outcome()` | Gives the final level, and the whole sequence's total spill and shortfall. |
| `next_spill(from = 0)`, `next_shortfall(from = 0)` | Finds the first position at or after `from` that spills or runs short, or none. |
| `next_breach(from = 0)` | Finds the next spill or the next shortfall, whichever comes first. |
| `get(position)` | Gives one change, or none if there's no such position. |
| `changes()` | Gives a copy of all the changes. |
| `size()`, `floor()`, `ceiling()`, `start` | Give the number of changes, the limits and the starting level. |

- Positions count from 0, and a range leaves out its end. An insert, a search or a range may also start at `size()`. Anything out of range fails with `BadPosition` or `BadRange`, and changes nothing.
- Limits and changes can be any Ints. Spill and shortfall are i128s, since their totals can be larger than an Int.
- A sequence holds up to 2⁴⁸ changes, as a List does. Adding one more is the one `panic` that `stet add` mentions. It would take two petabytes of memory to get there.
- Because of that `panic`, code under `must not panic` can't call `push` or `insert`. It can make every other call (test/importers.sh).
- Landing exactly on a limit is neither a spill nor a shortfall.
- The limits and the starting level are fixed once a sequence is made. To try others, make a new one from `changes()`.
- Because the start is fixed, removing old entries alters the later levels. To trim a history, make a new sequence of the entries that you keep, and start it at `level_before` the first of them.
- A `RunningLevel` has no `==` or JSON of its own. To compare or save one, use its limits, its `start` and its `changes()`.

## Correcting to a reading

Entries are estimates. When someone reads the meter or dips the tank, `correct_to_reading(position, reading)` makes the record agree. It alters that entry's change by as little as it takes for the level just after it to be the reading, and returns the new change minus the old one.

```stet
import local/runninglevel { RunningLevel }

fn main() {
  // The levels are 3, 10, 4 and 1, and position 1 spills 2.
  var tank = RunningLevel.new(floor: 0, ceiling: 10, start: 5, changes: [-2, 9, -6, -3])

  // The record was right about position 1, so its spill stays.
  Console.print("{tank.correct_to_reading(1, 10)}")  // Prints: 0

  // There was more left at position 2 than the record said.
  Console.print("{tank.correct_to_reading(2, 6)}")  // Prints: 2
  Console.print("{tank.changes()}")                 // Prints: [-2, 9, -4, -3]
}
```

- An entry whose level is already the reading stays as it is, with any spill or shortfall. Otherwise it lands exactly on the reading, and has neither.
- No entry is added or removed. The others keep their changes, and later levels follow on from the reading.
- The reading isn't remembered, so a later edit before the entry can move its level again. If you have several readings, apply them from the earliest position to the latest.
- To take back a mistaken reading, `set` the old change again. A second reading doesn't bring back a spill or a shortfall that the first one removed.
- The correction is negative if the reading was lower than the record. It's an i128, since two changes can be further apart than an Int holds.
- A position with no entry fails with `BadPosition`, as in `set`. A reading that no change could meet fails with `BadReading`. That's `:outside_limits` if it's below the floor or above the ceiling, and `:change_too_large` if the new change wouldn't fit in an Int, which takes limits that are 2⁶³ or more apart. A refusal changes nothing.

## Planning ahead

These eight questions change nothing, and take positions and ranges as the other calls do. An entry's level is the level just after it, once clamped.

| Call | What it does |
|-|-|
| `lowest(from, to)`, `highest(from, to)` | Gives an `Extreme`, which has the lowest or highest `level` of the range's entries, and the `position` of the first that has it. The level before the range doesn't count, so an empty range gives none. |
| `next_below(mark, from = 0)`, `next_above(mark, from = 0)` | Finds the first position at or after `from` whose level is strictly below or above the mark, or none. The level needn't have just crossed the mark, which can be any Int. |
| `safe_draw(from, to)` | Gives the largest draw that adds no shortfall to what the range already has. |
| `safe_top_up(from, to)` | Gives the largest top-up that adds no spill to what the range already has. |
| `needed_top_up(from, to)` | Gives the smallest top-up that brings the shortfall as low as any top-up there could. |
| `needed_draw(from, to)` | Gives the smallest draw that brings the spill as low as any draw there could. |

```stet
import local/runninglevel { Extreme, RunningLevel }

fn main() {
  // The levels are 3, 10, 4, 1, 5, 0, 3 and 0. Position 1 spills 2, and position 5 is 3 short.
  var tank = RunningLevel.new(floor: 0, ceiling: 10, start: 5)
  for change in [-2, 9, -6, -3, 4, -8, 3, -3] { tank.push(change) }

  if tank.lowest(0, 5) is some(Extreme { level, position }) {
    Console.print("down to {level} at position {position}")  // Prints: down to 1 at position 3
  }

  // This is more than the lowest level, since the spill makes up for 2.
  Console.print("{tank.safe_draw(0, 5)}")  // Prints: 3

  // A top-up at position 0 would spill before it's needed, but one at position 4 helps.
  Console.print("{tank.needed_top_up(0, 8)}")  // Prints: 0
  if Int.of(tank.needed_top_up(4, 8)) is some(amount) {
    tank.insert(4, amount)
    Console.print("added {amount}, {tank.final_outcome().shortfall} short")
    // Prints: added 3, 0 short
  }
}
```

- The two safe calls and the two needed ones each give an *amount*. It's for one extra entry inserted at `from`, where a draw is a loss and a top-up is a gain. It counts the spill and shortfall of that entry and the range's own.
- Nothing after the range counts, so a safe draw can still leave you short later. To cover the rest of the sequence, end the range at `size()`.
- A needed amount may not cure everything, and can be 0 while a shortfall or a spill remains, as when a loss is larger than a full tank. So a loop that repeats it until there's none may never end.
- An amount is 0 or more. It's an i128, since between very wide limits it can be too large for one entry. `Int.of(amount)` is none if so.
- For an empty range, the safe amounts are the distances to the floor and the ceiling, and the needed ones are 0.

## Speed

The changes are kept in a balanced tree. Each node records what its changes do to an empty tank and to a full one, including how high the empty one gets and how low the full one does. That's enough to work out what they do to any level (core/summary.stet). With n changes, `new` and `changes` take O(n) time. `size`, `floor`, `ceiling`, `start` and `final_outcome` take O(1), and every other call takes O(log n).

Editing a copy leaves the original alone, but making the copy takes O(n) time. So on a long history, making an edit and undoing it is far quicker than trying it on a copy.

With a million changes, bench/main.stet measured 0.4 to 1 µs for a level, a total or a search, 2 to 3 µs for a lowest level or an amount, 1 to 2 µs for an edit at a random position, and under 20 ms for `new`. `correct_to_reading` takes about as long as `level_before` and `set` together.

## What's proved

The compiler proves the following for any limits, changes and edits.

- Every level, spill and shortfall is what you'd get by applying the changes one at a time and clamping after each.
- A level is never below the floor or above the ceiling.
- The final level is the starting level plus the changes, minus the spill, plus the shortfall. The same goes for any range.
- A reported spill or shortfall is real, and is the earliest from where you asked. If none is reported, there is none from there on.
- A reported level below or above a mark is really past it, and is the earliest from where you asked. If none is reported, there is none from there on.
- A reported lowest or highest level is that of the entry at its position. No entry in the range goes further, and no earlier one ties. Only an empty range has none.
- A safe draw adds no shortfall to its range, and nor does any smaller one, but one unit more would. It adds no spill either, and is no more than the tank holds. The same goes for a safe top-up, with spill and shortfall swapped, and it's no more than there's room for.
- A needed top-up leaves its range with as little shortfall as any extra entry there could, and any smaller one leaves more. It adds no spill to the range. The same goes for a needed draw, with spill and shortfall swapped.
- The safe and needed amounts do as they promise when you really `insert` the draw or the top-up at the range's start, if it fits in an Int (laws/extra_entry.stet).
- Once an entry has been corrected to a reading, its level is that reading, and no smaller correction would have done. The correction that's returned is exactly how much its change was altered. An entry that already agreed is left as it is, and one that's altered has no spill or shortfall of its own.
- An edit changes just the entry that it names, and a refused edit changes nothing. A call is refused exactly when its limits, position or range are invalid, or no change could meet its reading, and the failure has the right reason, position and size.
- The tree that holds the changes stays balanced, whatever the order of your edits. With n changes, it's at most 2 log₂ n + 1 levels deep, and a leaf holds at most 63.
- No call panics, whatever its arguments, while there are fewer than 2⁴⁸ changes (laws/no_panics.stet). So no total overflows.
- Every call ends. No edit or query replays the history, as measured in steps, where a step replays one change or goes down one level of the tree. With n changes, these are the most steps that one call can take:

| Call | Steps |
|-|-|
| `size`, `floor`, `ceiling`, `final_outcome` | 0 |
| `get`, `level_before` | 2 log₂ n + 64 |
| `outcome_at`, `outcome_between` and the five searches | 4 log₂ n + 128 |
| The four amounts | 6 log₂ n + 318 |
| `lowest`, `highest` | 10 log₂ n + 446 |
| `push`, `insert`, `set` | 2 log₂ n + 255 |
| `remove` | 4 log₂ n + 319 |
| `correct_to_reading` | 6 log₂ n + 383 |
| `changes`, `new` | n and 2n |

### Where the proofs stop

- Steps aren't a limit on time or memory (core/tree/steps.stet). They leave out other work, such as moving changes within a leaf. They also leave out copying a `RunningLevel`, which takes O(n) time.
- A call can still run out of memory. Each recursion has a proved limit on its depth, but your program has to leave it that much stack.
- To prove that your own code can't panic, use `must not panic`, which works with every call but `push` and `insert`. Your own `claim never panics` isn't proved across most calls. With `except ["deep recursion"]`, it's proved across `new`, `get`, `changes`, `next_below`, `next_above` and every edit but `correct_to_reading`. For `push` and `insert`, you also have to show that there's room.

## What's only tested

- The speed of the built code is only tested, and so is the work that steps leave out. test/large.stet makes every edit and query on a million changes, under a time limit.
- The wording of each refusal is only tested (tests/failures.tests).
- test/importers.sh tries `must not panic` from a project that imports the package, and test/readme.sh runs the examples on this page.

The tests also compare every call with a plain list that's replayed from the start (tests/model.tests).

`stet test` runs the tests in tests/, core/ and demo/. The scripts in test/ are slower, and only `stet test --scripts` runs them. AGENTS.md says where everything else is.
