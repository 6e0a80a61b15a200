# Notes

## Open questions
SPEC.md leaves these open. Each says what the package does for now.

- **What happens to a merged cell that a paste covers only partly?** It's trimmed, as it would be by a deleted row, and keeps its content. The paste isn't refused.
- **Does a row that's inserted through a merged cell cut it?** No, the cell grows. A row that's inserted along its edge leaves it alone.
- **May the last row or column be deleted?** Yes. A grid with no rows still has its columns, and the other way round.
- **What does a span of 0 mean in uneven rows?** It's repaired to 1. In HTML, `rowspan="0"` means "to the end of the section", so a caller that reads HTML has to work that number out first.
- **Where does a cell go after one that was narrowed?** In the first free column. A browser would skip all the columns that the narrowed cell asked for, so a cell can land under another heading than it has there. Only the narrowing is listed as a repair.
- **Should a paste have a limit on size?** It has none, and the grid grows to fit. A wide table that's within `max_positions` can use up the memory when it's pasted into a tall one. `paste` could take a `max_positions` too.
- **Should a grid with no rows keep its columns when it's saved?** It loses them in `to_rows` and `from_rows`, so a row that's inserted afterward has no cells. Keeping them would take a column count beside the rows.

## Rules that must always hold
1. Every position is covered by exactly one rectangular cell.
2. A selection expands to the smallest rectangle that cuts through no cell.
3. Deleting a row or a column keeps the content of any cell that also extends into a surviving one. Inserting loses nothing.
4. A merge hands me the content of every cell that it joins, once each, in reading order. Merging and splitting leave the other cells alone.
5. A pasted table arrives exactly as it was, and only the cells that it covers completely are lost.
6. Building from uneven rows loses no cell, and tells me of every repair.
7. An edit that's refused changes nothing.
8. A grid that has rows comes back from `to_rows` and `from_rows` just as it was, with no repairs.

## Other rules
- A paste starts at exactly the position that's given, even inside a merged cell. That may be one past the last row or column, but no further.
- If what a paste leaves of a cell isn't a rectangle, it becomes the rows above the paste, the rows below it, and a piece on each side. The first in reading order keeps the content, and the others are blank.
- Pasting a table with no positions, inserting or deleting 0 lines, merging one cell and splitting a single position all change nothing. Such a merge doesn't call `combine`.
- An arrow key keeps the cursor's own row or column as it crosses a merged cell. Neither arrows nor Tab wrap around the grid.
- Repairs are listed row by row, with a row's resized cells before its gaps, each from left to right. A cell's row span comes before its column span. A run of blank cells in one row is one repair.
