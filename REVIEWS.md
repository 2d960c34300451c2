# Reviews

## 2027-01-09, at b53603d
**No bug found.** Everything was tried from a separate project that imports the package.

- 240,000 random calls of every edit and question matched an independent model with unbounded integers, including the wording of each refusal. They covered equal, negative and widest limits, changes at the ends of an Int, many ties, empty sequences, sizes at which a leaf splits, bad positions, readings at and just past each limit, and edits to copies.
- Edits, readings and searches for levels stayed under 10 µs at 10,000, a million and 20 million changes. The histories were all zeros, or spilled and ran short by turns. One tank was kept in a record in a Map.
- The README's three examples and the demo give the right answers.
- Six slips were planted in `correct_to_reading` and the amounts, and the prover refused each one. So its remark that these claims are "weak" is a false alarm, at least there.

### For the owner to decide
These are documented, and aren't bugs, but each could catch a user out. The first three have floor 0, ceiling 10 and start 5.

1. **A reading for an earlier entry can silently undo a later one.** With the changes 0, 0, a reading of 8 at position 1 and then one of 2 at position 0 leave position 1 at 5. The ticket asks for this, and the README says to apply readings in order.
2. **A safe draw can cause a shortfall after its range.** With the changes 0, -5, `safe_draw(0, 1)` is 5. Drawing it leaves position 1 short by 5, where nothing was short before.
3. **Two kinds of reading are refused, which the ticket doesn't mention** (the open questions in NOTES.md). A meter that reads 11 is refused, and not taken as full. So is a reading of the largest Int after a level of -1, though it's within the limits.
4. **Trying an edit on a copy costs the whole history.** That's 2.5 ms at a million changes, against 2 µs for the edit. Making the edit and then undoing it is far quicker.
5. **An importer's own `claim never panics` isn't proved across most calls.** The README names some. For `new`, `get`, `changes`, `push`, `insert`, `set`, `remove`, `next_below` and `next_above`, it also fails unless it says `except ["deep recursion"]`. `must not panic` is the way round, but rules out `push` and `insert`.
