# Notes

## Open questions about the spec
The ticket for readings names only one refusal, a position with no entry. But two kinds of reading can't be met, so rule 10 has them refused too.
1. Should a reading outside the limits be refused? It is for now, as a starting level is. Clamping it would hide a bad reading, and leave a level that isn't the reading.
2. Should a reading be refused if the entry's new change wouldn't fit in an Int? It is for now, since the only other ways are to add an entry or alter another. It takes limits that are 2⁶³ or more apart.

## Rules that must always hold
1. Every answer is the one I'd get by applying the changes one at a time and clamping after each.
2. The level is never below the floor or above the ceiling.
3. Nothing is lost or made up: the final level is the starting level plus the changes, minus the spill, plus the shortfall.
4. A reported position is really the earliest, whether it's of a shortfall, a spill, a level past a mark, or a lowest or highest level. If none is reported, there is none.
5. An edit changes only the entry that I named, and a refused edit changes nothing. A question changes nothing.
6. No answer or edit replays the history, however long the range, and in whatever order I made my edits. A timed test is enough for the work that the step limits don't count.
7. No limits, changes, marks, readings or positions can make a call panic, while the sequence has fewer than 2⁴⁸ changes. A program that mustn't panic can ask every question.
8. A safe draw adds no shortfall to its range, and a safe top-up adds no spill. One unit more would.
9. A needed top-up brings its range's shortfall as low as any top-up there could, and a needed draw does the same for the spill. One unit less wouldn't.
10. Once an entry has been corrected to a reading, its level is that reading, and no smaller correction would have done.
11. The correction that I'm told is exactly how much the entry's change was altered.

## Other rules
- An entry can be removed, as well as inserted or corrected.
- A starting level outside the limits is refused, and not clamped.
- A range begins at the level that the history had reached, so the totals of two adjacent ranges add up to the total of both.
- There are three searches for a spill or a shortfall: the next spill, the next shortfall, and whichever comes first.
- Adding to a full sequence (2⁴⁸ changes) panics.
- An entry's level is the level just after it, once clamped. The level before a range doesn't count toward its lowest or highest, so an empty range has neither.
- A search for a mark finds a level that's strictly past it, even if the level before was too. A mark may be outside the limits.
- An amount is for one extra entry at the range's start. It counts that entry and the range's own, and nothing after them. It's 0 or more, and exact even if it's too large for one entry.
- An entry whose level is already the reading stays as it is, with any spill or shortfall that it has.
- A reading isn't remembered, so a later edit before its entry can move that level again.
- If a position and its reading are both bad, the refusal is about the position.
- The limits and the starting level are fixed once a sequence is made. To try others, make a new one from `changes()`.
- A change of 0 is an entry like any other, and keeps its position.
- Editing a copy leaves the original alone. Making the copy takes time in proportion to the number of changes.
