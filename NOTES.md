# Notes

## Rules that must always hold
1. Every position is covered by exactly one rectangular cell.
2. A selection expands to the smallest rectangle that cuts through no cell.
3. Deleting a row or a column keeps the content of any cell that also extends into a surviving one. Inserting loses nothing.
4. A merge, or a merge across, hands me the contents that each new cell joins, once each and in reading order. A merge across never joins cells from different lines. Merging and splitting leave the other cells alone, and the grid's size.
5. A paste of one position reshapes no cell. A larger one arrives exactly as it was, loses only the cells that it covers completely, and names exactly those that it trims.
6. An import loses no cell, and tells me of every repair. Each cell begins where HTML's rules put it, once any span less than 1 has become 1. It never makes more positions than my limit, or than 10,000,000 if I give none.
7. A grid that has rows, and is within the limit, comes back from `to_rows` and `from_rows` just as it was, with no repairs.
8. Moving and sorting only reorder whole lines: every position takes its content along, and shares a cell with exactly the same others as before. A move is refused only if it's outside the grid or would tear a cell, and the drop places are exactly those that succeed.
9. An edit that's refused changes nothing, even if my closure fails partway through. No edit changes the grid's blank.

## Other rules
- A paste starts at exactly the position that's given, even inside a merged cell.
- An extract has the same blank as its grid.
- A line that's inserted along a cell's edge leaves that cell alone.
- The last row or column may be deleted. A grid with no rows still has its columns, and the other way round, but it loses those columns when it's saved and loaded.
- Pasting a table with no positions, inserting or deleting 0 lines, merging one cell and splitting a single position all change nothing. Such a merge doesn't call `combine`.
- An arrow key keeps the cursor's own row or column as it crosses a merged cell.
- Repairs are listed row by row, with a row's resized cells before its gaps, each from left to right. A cell's row span comes before its column span. A run of blank cells in one row is one repair.
- A run of no lines may start one past the last line. Every place is a drop place for it. Sorting it makes no key and returns no lines, but its key line still has to be in the grid.
- A grid with no columns has no cells to tear, so its rows move freely. They can't be sorted, since it has no column to sort by. The same goes the other way round.
- A sort makes its keys even where it turns out that nothing can move.
