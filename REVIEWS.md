# Reviews

## 2027-01-07, after merging across
**No bug found.**

### What I tried
All of it ran in optimized builds of a program that adds the package.
- 200,000 random calls that mix sets, merges, merges across, splits, insertions, deletions, extracts, pastes, moves, drop places and sorts, on small and empty grids. Every answer, refusal and grid matched a model that I wrote separately, and every grid that had rows came back from `to_rows` and `from_rows`.
- Sorts of up to 70,000 lines with many ties, on both axes and in both directions. The keys were extreme integers, infinities, -0.0, texts with NULs and shared prefixes, and NaNs alone or inside tuples, lists and records.
- Grids of optionals, of empty records and of grids, a grid pasted into itself, closures that fail with `OutOfBounds`, and the largest and smallest spans.
- A million positions, as plain lines, a tree of groups, stairs and one long cell, and test/large.stet. The slowest call was a sort, at 0.6 s. Small edits took no longer in 500,000 lines than in 1,000.
- README.md's three examples, the demo and slow/careful_importer.sh.
- The proofs, in a scratch copy. They refuse a panic added to `paste`, `merge` or `sort`, and an endless loop in `from_rows`. They accept a sort that goes the wrong way, which README.md now says beside the rule.

### For the owner to decide
README.md or NOTES.md names each of these, so none is a bug, but each could hurt a user. The worst is first, and a `/` separates rows.

1. **A merge across can make the whole table one cell.** This is the open question in NOTES.md. In the ticket's Staff table, merging column 0 of rows 0 to 3 by columns gives one cell, `Staff+Ann+Lee+31+Bo+Park+45+Cy+Diaz+28`, since the title ties all the columns. By rows, `Team (2 tall), Ann, Lee / Bo, Park` becomes `Team+Ann+Lee+Bo+Park`. The ticket asks for one cell for each line. The call succeeds, the only sign is that fewer areas come back, and `split` doesn't bring the cells back. Should it be refused?
2. **A row span of 0 puts later cells under the wrong headings.** `Item, Qty, Price / Nuts (0 tall), 2, 9 / 3, 7` puts 3 under Item and 7 under Qty, where a browser shows them under Qty and Price. The repairs list the changed span and a blank, but not that those cells moved. You chose that 0 becomes 1, but it's the same harm as in the ticket about the invoice.
3. **One number can end the editor.** `from_rows` without `max_positions`, on one cell that's 10^12 wide, runs out of memory. So does inserting 2^56 rows, and a count of -1 panics. None can be caught as a failure.
4. **A sort can succeed and leave rows out of order.** Sorting `a (2 tall), x, 3 / b (2 tall), 2 / y, 1` by its numbers, ascending, returns 0, 1, 2, since the rows are all one group. The ticket asks for that, but a caller gets the same answer as for rows that were in order.
5. **Sorting by a tall cell pays for its key once for each row.** With 5,000 letters in a cell that's 200,000 tall, `text => text` took 1 GB. With a million letters and 100,000 rows, a key that borrows the text took 18 s. Nothing moves in either case.
6. **A table whose last row was deleted loses its columns when it's saved.** One of 3 columns comes back from `to_rows` and `from_rows` with 0 columns and no repair.
