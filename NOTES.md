# Notes

## Open questions about the spec
- **Can an entry be removed?** The spec names inserting and correcting, and calls the sequence editable. We allow removal too.
- **What if the starting level is outside the limits?** We refuse it. Clamping it would make a spill or a shortfall that belongs to no entry.
- **Does a range begin at the level that the history had reached?** We take it that it does, so the totals of two adjacent ranges add up to the total of both.
- **Does "the next place where either happens" mean one search or two?** We offer all three: the next spill, the next shortfall, and whichever comes first.
- **What should adding to a full sequence (2⁴⁸ changes) do?** We panic, so programs under `must not panic` can't call `push` or `insert`. A `require` would let them, but programs under `must only panic explicitly` would then have to prove a limit on every loop that adds changes. A failure would suit both, but `push` could then fail, which changes the API.

## Rules that must always hold
1. Every answer is the one I'd get by applying the changes one at a time and clamping after each.
2. The level is never below the floor or above the ceiling.
3. Nothing is lost or made up: the final level is the starting level plus the changes, minus the spill, plus the shortfall.
4. A reported first shortfall or spill is really the earliest, and if none is reported, there is none.
5. An edit changes only the entry that I named, and a refused edit changes nothing.
6. No answer or edit replays the history, in whatever order I made my edits.
7. No limits, changes or positions can make a call panic, while the sequence has fewer than 2⁴⁸ changes.

## Other rules
- The limits and the starting level are fixed once a sequence is made. To try others, make a new one from `changes()`.
- A change of 0 is an entry like any other, and keeps its position.
- Editing a copy leaves the original alone. Making the copy takes time in proportion to the number of changes.
