# Notes

## Rules that must always hold
1. Every answer is the one I'd get by applying the changes one at a time and clamping after each, so the level is never below the floor or above the ceiling.
2. Nothing is lost or made up: the final level is the starting level plus the changes, minus the spill, plus the shortfall.
3. A reported position is really the earliest, whether it's of a shortfall, a spill, a level past a mark, or a lowest or highest level. If none is reported, there is none.
4. An edit changes only the entry that I named. A refused edit changes nothing, and nor does a question.
5. No answer or edit replays the history, however long the range, and in whatever order I made my edits. A timed test is enough for the work that the step limits don't count.
6. No limits, changes, marks, readings or positions can make a call panic, while the sequence has fewer than 2⁴⁸ changes. A program that mustn't panic can ask every question.
7. A safe draw adds no shortfall to its range, and a safe top-up adds no spill. One unit more would.
8. A needed top-up brings its range's shortfall as low as any top-up there could, and a needed draw does the same for the spill. One unit less wouldn't.
9. Once an entry has been corrected to a reading, its level is that reading. The correction that I'm told is exactly how much its change was altered, and no smaller one would have done.

## Other rules
- A range begins at the level that the history had reached, so the totals of two adjacent ranges add up to the total of both.
- If a position and its reading are both bad, the refusal is about the position.
- A change of 0 is an entry like any other, and keeps its position.
