# Reviews

## 2027-01-07, after merging across
**No bug found.**

### What I tried
All of it ran in optimized builds of a program that adds the package.
- 200,000 random calls that mix sets, merges, merges across, splits, insertions, deletions, extracts, pastes, moves, drop places and sorts, on small and empty grids. Every answer, refusal and grid matched a model that I wrote separately, and every grid that had rows came back from `to_rows` and `from_rows`.
- Sorts of up to 70,000 lines with many ties, on both axes and in both directions. The keys were extreme integers, infinities, -0.0, texts with NULs and shared prefixes, and NaNs alone or inside tuples, lists and records.
- Grids of optionals, of empty records and of grids, a grid pasted into itself, closures that fail with `OutOfBounds`, and the largest and smallest spans.
- A million positions, as plain lines, a tree of groups, stairs and one long cell, and test/large.stet. The slowest call was a sort, at 0.6 s. Small edits took no longer in 500,000 lines than in 1,000.
- README.md's three examples, the demo and slow/careful_importer.sh.
- The proofs, in a scratch copy. They refuse a panic added to `paste`, `merge` or `sort`, and an endless loop in `from_rows`. They accept a sort that goes the wrong way, which README.md now says beside the rule.

### For the owner to decide
README.md or NOTES.md names each of these, so none is a bug, but each could hurt a user. The worst is first, and a `/` separates rows.

1. **A merge across can make the whole table one cell.** This is the open question in NOTES.md. In the ticket's Staff table, merging column 0 of rows 0 to 3 by columns gives one cell, `Staff+Ann+Lee+31+Bo+Park+45+Cy+Diaz+28`, since the title ties all the columns. By rows, `Team (2 tall), Ann, Lee / Bo, Park` becomes `Team+Ann+Lee+Bo+Park`. The ticket asks for one cell for each line. The call succeeds, the only sign is that fewer areas come back, and `split` doesn't bring the cells back. Should it be refused?
2. **A row span of 0 puts later cells under the wrong headings.** `Item, Qty, Price / Nuts (0 tall), 2, 9 / 3, 7` puts 3 under Item and 7 under Qty, where a browser shows them under Qty and Price. The repairs list the changed span and a blank, but not that those cells moved. You chose that 0 becomes 1, but it's the same harm as in the ticket about the invoice.
3. **One number can end the editor.** `from_rows` without `max_positions`, on one cell that's 10^12 wide, runs out of memory. So does inserting 2^56 rows, and a count of -1 panics. None can be caught as a failure.
4. **A sort can succeed and leave rows out of order.** Sorting `a (2 tall), x, 3 / b (2 tall), 2 / y, 1` by its numbers, ascending, returns 0, 1, 2, since the rows are all one group. The ticket asks for that, but a caller gets the same answer as for rows that were in order.
5. **Sorting by a tall cell pays for its key once for each row.** With 5,000 letters in a cell that's 200,000 tall, `text => text` took 1 GB. With a million letters and 100,000 rows, a key that borrows the text took 18 s. Nothing moves in either case.
6. **A table whose last row was deleted loses its columns when it's saved.** One of 3 columns comes back from `to_rows` and `from_rows` with 0 columns and no repair.

## 2027-01-07, a second look
**No bug found.** The review above used native builds and short contents, so this one looked elsewhere.

### What I tried
- **JavaScript and Wasm builds** of a program that adds the package. Each imported 8,000 uneven tables, with overlaps and spans from -2^63 to 2^63 - 1, and then took about 200,000 mixed edits with arrow keys and Tab. Every grid, refusal and repair's wording matched a model that I wrote separately. On a million positions, the slowest call took 4.4 s in JavaScript and 1.3 s in Wasm.
- **A web page,** in a page test, that edits a grid and undoes each edit. I couldn't see what a panic in `update`'s closure leaves there, since a panic ends the test.
- **A caller's own types.** Contents were bytes, Bools, floats with a NaN blank, boxes, records of Maps and Sets, and a recursive variant. Keys were Bools, Chars, u64s, i128s, F32s, durations, moments and an ordered record. Rows and a selection also came back from JSON.
- **Misuse.** A closure that reads the grid being edited, a cell that's kept across an edit, and a `Grid` read straight from JSON don't compile. An empty `Span` in JSON is refused.
- **The promises under Cost.** With 10 MB in a cell, `cell_at`, `update`, `move` and `sort` were still about as quick. Memory stayed at 13 MB through 400,000 rounds of edits. A million lines were appended and removed one at a time in 0.4 s.

### For the owner to decide
README.md or NOTES.md names each of these, so none is a bug, but each could hurt a user. The six above are still open.

1. **Pasting onto a merged cell can put its old content under another heading.** In `Item, Qty, Price / Total (2 wide), 28`, pasting the one cell `Sum` at Total's top left gives `Sum, Total, 28`, so Total is now a quantity. Pasting `Fruit` into the middle row of `Nuts (3 tall), Pecan / Almond / Cashew` leaves Cashew with a blank beside it, and a sort by that column then parts it from Nuts. You chose that a paste trims, but `paste` returns nothing to say that it did, and `set` at the same position replaces the whole cell's content.
2. **A footer with a large column span widens the whole table, or gets it refused.** Web pages write `colspan="100"` or more to mean "full width". Under 200 rows of 3 cells, a span of 100 adds 97 blank cells to every row, with a repair for each row. A span of 9999 fails with `TooLarge` at README.md's limit of a million. HTML reads any column span over 1000 as 1000, which would fit. You asked that a cell get its whole span, but README.md and rule 9 just say "HTML's rules", so a caller may not know to cap it.
3. **Sorting a million lines took more than your one second.** test/large.stet's own sorts took 1.6 to 1.9 s, and shuffled Ints took 1.3 to 1.5 s, where README.md says about 0.5 s. The code is the same that took 0.6 s in the review above, and this machine's memory was slow (470 ns for a cache miss), so that's the likely reason. Sorting the same texts as a plain list took 0.3 to 0.4 s here. No test enforces the limit.
4. **Keeping a copy for undo, as README.md suggests, copies the whole table.** With 10,000 rows of 10 blank texts, 200 edits of one letter each took 1.2 GB. A thin table also costs more than "32 bytes and one content": a million Ints took 107 MB in one column, and 39 MB in a square.
5. **Many small edits to a long table take quadratic time.** In 50,000 rows of 4 columns, deleting every other row took 9 s. Pasting one cell at a time down a cell that's 50,000 tall took 30 s. Both agree with Cost, but no call deletes scattered lines at once.
