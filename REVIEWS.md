# Reviews

## 2027-01-09, at b53603d
**No bug found.** Everything was tried from a separate project that imports the package.

- 240,000 random calls of every edit and question matched an independent model with unbounded integers, including the wording of each refusal. They covered equal, negative and widest limits, changes at the ends of an Int, many ties, empty sequences, sizes at which a leaf splits, bad positions, readings at and just past each limit, and edits to copies.
- Edits, readings and searches for levels stayed under 10 µs at 10,000, a million and 20 million changes. The histories were all zeros, or spilled and ran short by turns. One tank was kept in a record in a Map.
- The README's three examples and the demo give the right answers.
- Six slips were planted in `correct_to_reading` and the amounts, and the prover refused each one. So its remark that these claims are "weak" is a false alarm, at least there.

### For the owner to decide
These are documented, and aren't bugs, but each could catch a user out. The first three have floor 0, ceiling 10 and start 5.

1. **A reading for an earlier entry can silently undo a later one.** With the changes 0, 0, a reading of 8 at position 1 and then one of 2 at position 0 leave position 1 at 5. The ticket asks for this, and the README says to apply readings in order.
2. **A safe draw can cause a shortfall after its range.** With the changes 0, -5, `safe_draw(0, 1)` is 5. Drawing it leaves position 1 short by 5, where nothing was short before.
3. **Two kinds of reading are refused, which the ticket doesn't mention** (the open questions in NOTES.md). A meter that reads 11 is refused, and not taken as full. So is a reading of the largest Int after a level of -1, though it's within the limits.
4. **Trying an edit on a copy costs the whole history.** That's 2.5 ms at a million changes, against 2 µs for the edit. Making the edit and then undoing it is far quicker.
5. **An importer's own `claim never panics` isn't proved across most calls.** The README names some. For `new`, `get`, `changes`, `push`, `insert`, `set`, `remove`, `next_below` and `next_above`, it also fails unless it says `except ["deep recursion"]`. `must not panic` is the way round, but rules out `push` and `insert`.

## 2027-01-09, at 8a64b42
**No bug found.** This review looked where the one above didn't, again from projects that import the package.

- **Worn sequences.** 90 sequences began with up to 20,000 changes, and went through rolling windows, bursts of inserts at one place, blocks cut out, and thinning to as few as one entry in 71. Some steps rebuilt a known history by readings alone. After each step, every entry's outcome and 60 ranges' totals, searches and amounts matched a plain replay, in an optimized build and a development one.
- **Memory.** A window of 1,000 entries used no more after 20 million pushes and removals than after 2 million. Thinning and dropped copies gave their memory back. Ten million pushed changes took 176 MB, and a million tanks of three changes took 219 MB.
- **Ways of holding a tank.** On two million changes, an edit took under 2 µs in an optional, a variant, a List, a `Frozen` or a shared port. When 50 tasks pushed and corrected one shared tank, its changes moved by just what they'd pushed and been told.
- **Other targets.** Behind an importer's `export fn`, a script of 100,000 steps printed the same in native code, JavaScript, WebAssembly, Python and Go. It had refusals, copies, and numbers around 2⁵³ and at the ends of an Int.
- **Shipping and misuse.** `stet release` passes for the package and for an importer, and so does `stet prove deps`. The calls that the README lists for `never panics except ["deep recursion"]` do prove. An importer can't alter `start` or reach core/. The benchmark handles sizes of 1 and 63, and refuses bad ones.

### For the owner to decide
None of these is a bug, and they go on from the five above. The examples have floor 0, ceiling 10 and start 5.

6. **Removing old entries rewrites the later history.** With the changes 5, -8, the final level is 2 and nothing is short. After `remove(0)`, it's 0 and 3 short, since the start is fixed. So a program that trims its history to the last few days gets other levels, with no warning. It has to make a new sequence from `level_before(k)` and `changes()[k..]`, which the README doesn't say.
7. **A needed amount can be 0 while a shortfall remains.** With the changes 5, -15, position 1 is 5 short, and `needed_top_up(1, 2)` is 0, since the tank is already full. The README says that some may remain. But repeating its example until `next_shortfall()` is none would insert zeros forever (I stopped at 1,000). The demo, given a forecast like this, prints "Buy 0 Wh".
8. **Taking back a mistaken reading with another one loses the spill.** With the one change 9, there's a spill of 4. A reading of 7 and then the right one of 10 leave the change at 5, with no spill. The ticket's rules ask for this. To undo a reading, `set` the change back.
9. **Only a Stet program can import the package as it is.** It has no `export fn`, so `stet build --lib` refuses it, and another language needs a small wrapper in Stet. Nor can a `RunningLevel` be compared with `==` or saved as JSON, so callers use its limits, `start` and `changes()`.
