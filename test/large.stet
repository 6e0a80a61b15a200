// Takes tables of a million positions through each kind of edit, in shapes that would show up any
// quadratic step, and prints how long each one took.

import mergegrid { Axis, Grid, Position, SpanningCell }

data WrongAnswer { step: Text }

fn timed<E>(step: Str, is_right: fn() -> Bool fails E) fails WrongAnswer | E {
  start = Clock.monotonic()
  if not is_right() { fail WrongAnswer { step } }
  Console.print("  {step}: {Clock.monotonic() - start}")
}

// Cells that are two wide, staggered like bricks, so that any two rows expand to their full width.
// Each cell holds 1.
fn bricks(row_count: Size, column_count: Size) -> List<List<SpanningCell<Int>>> {
  half = SpanningCell<Int> { content: 1 }
  whole = SpanningCell<Int> { content: 1, column_span: 2 }
  List.filled_by(row_count, row => {
    if row % 2 == 0 {
      List.filled(column_count / 2, whole)
    } else {
      [half] + List.filled(column_count / 2 - 1, whole) + [half]
    }
  })
}

fn total(grid: Grid<Int>) -> Int { grid.cells().sum(cell => cell.content) }

fn edit_bricks(row_count: Size, column_count: Size) {
  Console.print("{row_count} rows of {column_count} columns")
  rows = bricks(row_count, column_count)
  cell_count = rows.sum(cells => cells.size)
  corner = Position(0, 0)
  var grid = Grid<Int>.new(0, 0, 0)

  timed("from_rows", () => {
    (built, repairs) = Grid<Int>.from_rows(rows, 0)
    grid = built
    repairs.is_empty()
  })

  timed("to_rows", () => grid.to_rows() == rows)
  timed("tab through every cell and back", () => {
    var cursor = corner, visited = 1
    while grid.next_cell(cursor) is some(next) {
      cursor = next
      visited += 1
    }

    while grid.previous_cell(cursor) is some(previous) { cursor = previous }
    visited == cell_count and cursor == corner
  })

  timed("select", () => grid.select(corner, Position(1, 0)).columns.size() == column_count)
  for axis in Axis.all {
    timed("insert and delete {axis.name} near the start", () => {
      grid.insert(axis, 1)
      grid.delete(axis, 1)
      grid.row_count() == row_count and grid.column_count() == column_count
    })
  }

  timed("extract and paste everything", () => {
    clipboard = grid.extract(grid.select(corner, Position(row_count - 1, 0)))
    grid.paste(corner, clipboard)
    grid == clipboard
  })

  timed("cells", () => total(grid) == cell_count)
  timed("merge everything", () => {
    grid.merge(grid.select(corner, Position(row_count - 1, 0)), ones => ones.count(n => n == 1))
    grid.cell_at(corner)?.content == cell_count
  })

  timed("split", () => grid.split(corner).rows.size() == row_count)
  if total(grid) != cell_count { fail WrongAnswer { step: "split" } }
}

fn spanning(row_span: Int, column_span: Int) -> SpanningCell<Int> {
  SpanningCell<Int> { content: 1, row_span, column_span }
}

// Whether the rows make a grid of exactly a million positions, with all of their cells in it.
fn fills_a_million(rows: [List<SpanningCell<Int>>]) -> Bool {
  (grid, _) = Grid<Int>.from_rows(rows, 0, max_positions: 1_000_000)
  grid.row_count() * grid.column_count() == 1_000_000
    and total(grid) == rows.sum(cells => cells.size)
}

fn import_overlaps() {
  Console.print("Tables whose cells overlap")
  widest = Int.max_value()

  var tall: List<List<SpanningCell<Int>>> = List.filled(500_000, [spanning(1, widest)])
  tall[0] = [spanning(1, 1), spanning(tall.size, 1)]
  timed("each row asks for every column", () => fills_a_million(tall))

  // Each cell of the second row is narrowed, and the next one begins beyond two from above.
  var wide: List<List<SpanningCell<Int>>> = [[], List.filled(125_000, spanning(1, 4))]
  for i in 0..500_000 { wide[0].push(spanning(1 + i % 2, 1)) }
  timed("a long row of narrowed cells", () => fills_a_million(wide))

  // Each step is narrowed by the one before, and goes on asking for every column to the last row.
  stairs = List.filled_by(1000, row => {
    List.filled(999 - row, spanning(1, 1))
      + [spanning(1000 - row, if row == 0 { 1 } else { widest })]
  })

  timed("stairs of tall narrowed cells", () => fills_a_million(stairs))
}

fn main() {
  edit_bricks(1000, 1000)
  edit_bricks(2, 500_000)
  edit_bricks(250_000, 4)
  import_overlaps()

  Console.print("A cell that's typed into")
  timed("append 1,000,000 letters", () => {
    var grid = Grid<Text>.new(2, 2, "")
    for _ in 0..1_000_000 { grid.update(Position(1, 1), (edit text) => text.push('a')) }
    grid.cell_at(Position(1, 1))?.content.size == 1_000_000
  })

  Console.print("A table that's built up a line at a time")
  for axis in Axis.all {
    timed("append 100,000 {axis.name}", () => {
      var grid = Grid<Int>.new(10, 10, 0)
      for _ in 0..100_000 { grid.insert(axis, grid.line_count(axis)) }
      grid.line_count(axis) == 100_010
    })
  }

  timed("append 100,000 rows by pasting", () => {
    var grid = Grid<Int>.new(0, 10, 0)
    row = Grid<Int>.new(1, 10, 1)
    for _ in 0..100_000 { grid.paste(Position(grid.row_count(), 0), row) }
    total(grid) == 1_000_000
  })
}
