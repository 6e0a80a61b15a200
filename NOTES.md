# Notes

## Rules that must always hold
1. Every position is covered by exactly one rectangular cell.
2. A selection expands to the smallest rectangle that cuts through no cell.
3. Deleting a row or a column keeps the content of any cell that also extends into a surviving one. Inserting loses nothing.
4. A merge hands me the content of every cell that it joins, once each, in reading order. So does a merge across, for each cell that it makes. Merging and splitting leave the other cells alone.
5. A paste of one position reshapes no cell. A larger one arrives exactly as it was, loses only the cells that it covers completely, and names exactly those that it trims.
6. Building from uneven rows loses no cell, and tells me of every repair. It never makes more positions than my limit, or than 10,000,000 if I give none.
7. An edit that's refused changes nothing. That includes a move, a sort, and a merge across whose `combine` fails on a later line.
8. A grid that has rows, and is within the limit, comes back from `to_rows` and `from_rows` just as it was, with no repairs.
9. An imported cell begins in the row and column where HTML's rules put it, once any span less than 1 has become 1.
10. Moving and sorting only reorder whole lines: every position takes its content along, and shares a cell with exactly the same others as before.
11. A move is refused only if it's outside the grid or would tear a cell, and the drop places are exactly those that succeed.
12. A merge across never joins cells from different lines. It changes no cell outside the expanded selection, nor the grid's size or blank.

## Other rules
- A paste of several positions trims a merged cell that it covers partly, as a deleted row would, and the cell keeps its content. One merged cell counts as several positions.
- A paste starts at exactly the position that's given, even inside a merged cell. That may be one past the last row or column, but no further.
- If what a paste leaves of a cell isn't a rectangle, it becomes the rows above the paste, the rows below it, and a piece on each side. The first in reading order keeps the content, and the others are blank.
- A paste has no limit on size. Its caller can work the size out beforehand, as for an insertion.
- A cell grows over a line that's inserted through it. A line that's inserted along its edge leaves it alone.
- The last row or column may be deleted. A grid with no rows still has its columns, and the other way round.
- A grid with no rows loses its columns when it's saved by `to_rows` and loaded by `from_rows`.
- A span of 0 becomes 1. In HTML, `rowspan="0"` means "to the end of the section", so a caller that reads HTML has to work that number out first.
- An import that would have 2^56 columns or more is refused as too large, whatever the limit.
- Pasting a table with no positions, inserting or deleting 0 lines, merging one cell and splitting a single position all change nothing. Such a merge doesn't call `combine`.
- An arrow key keeps the cursor's own row or column as it crosses a merged cell. Neither arrows nor Tab wrap around the grid.
- Repairs are listed row by row, with a row's resized cells before its gaps, each from left to right. A cell's row span comes before its column span. A run of blank cells in one row is one repair.
- A run of no lines may start one past the last line. Every place is a drop place for it. Sorting it makes no key and returns no lines, but its key line still has to be in the grid.
- A grid with no columns has no cells to tear, so its rows move freely. They can't be sorted, since it has no column to sort by. The same goes the other way round.
- A sort makes its keys even where it turns out that nothing can move.
- A key that is or contains a NaN has no place in any order, so it counts as absent.
