// Takes tables of a million positions through each kind of edit, in shapes that would show up any
// quadratic step, and prints how long each one took.

import mergegrid { Area, Axis, Grid, Position, SpanningCell, TooLarge, WouldTear }
import random
import system

data WrongAnswer { step: Text }

fn timed<E>(step: Str, is_right: fn() -> Bool fails E) fails WrongAnswer | E {
  start = Clock.monotonic()
  if not is_right() { fail WrongAnswer { step } }
  Console.print("  {step}: {Clock.monotonic() - start}")
}

// Cells that are two wide, staggered like bricks, so that any two rows expand to their full width.
// Each cell holds 1.
fn bricks(row_count: Size, column_count: Size) -> List<List<SpanningCell<Int>>> {
  half = SpanningCell<Int> { content: 1 }
  whole = SpanningCell<Int> { content: 1, column_span: 2 }
  List.filled_by(row_count, row => {
    if row % 2 == 0 {
      List.filled(column_count / 2, whole)
    } else {
      [half] + List.filled(column_count / 2 - 1, whole) + [half]
    }
  })
}

fn total(grid: Grid<Int>) -> Int { grid.cells().sum(cell => cell.content) }

fn edit_bricks(row_count: Size, column_count: Size) {
  Console.print("{row_count} rows of {column_count} columns")
  rows = bricks(row_count, column_count)
  cell_count = rows.sum(cells => cells.size)
  corner = Position(0, 0)
  var grid = Grid<Int>.new(0, 0, 0)

  timed("from_rows", () => {
    (built, repairs) = Grid<Int>.from_rows(rows, 0)
    grid = built
    repairs.is_empty()
  })

  timed("to_rows", () => grid.to_rows() == rows)
  timed("tab through every cell and back", () => {
    var cursor = corner, visited = 1
    while grid.next_cell(cursor) is some(next) {
      cursor = next
      visited += 1
    }

    while grid.previous_cell(cursor) is some(previous) { cursor = previous }
    visited == cell_count and cursor == corner
  })

  timed("select", () => grid.select(corner, Position(1, 0)).columns.size() == column_count)
  for axis in Axis.all {
    timed("insert and delete {axis.name} near the start", () => {
      grid.insert(axis, 1)
      grid.delete(axis, 1)
      grid.row_count() == row_count and grid.column_count() == column_count
    })
  }

  timed("extract and paste everything", () => {
    clipboard = grid.extract(grid.select(corner, Position(row_count - 1, 0)))
    grid.paste(corner, clipboard)
    grid == clipboard
  })

  timed("copy, and paste over the first column", () => {
    var pasted = copy grid
    pasted.paste(corner, Grid<Int>.new(row_count, 1, 0)).size == row_count / 2
  })

  timed("cells", () => total(grid) == cell_count)
  timed("merge everything", () => {
    grid.merge(grid.select(corner, Position(row_count - 1, 0)), ones => ones.count(n => n == 1))
    grid.cell_at(corner)?.content == cell_count
  })

  timed("split", () => grid.split(corner).rows.size() == row_count)
  if total(grid) != cell_count { fail WrongAnswer { step: "split" } }
}

fn spanning(row_span: Int, column_span: Int) -> SpanningCell<Int> {
  SpanningCell<Int> { content: 1, row_span, column_span }
}

// Whether the rows make a grid of exactly a million positions, with all of their cells in it.
fn fills_a_million(rows: [List<SpanningCell<Int>>]) -> Bool {
  (grid, _) = Grid<Int>.from_rows(rows, 0, max_positions: 1_000_000)
  grid.row_count() * grid.column_count() == 1_000_000
    and total(grid) == rows.sum(cells => cells.size)
}

fn import_overlaps() {
  Console.print("Tables whose cells overlap")
  widest = Int.max_value()

  var tall: List<List<SpanningCell<Int>>> = List.filled(500_000, [spanning(1, widest)])
  tall[0] = [spanning(1, 1), spanning(tall.size, 1)]
  timed("each row asks for every column", () => fills_a_million(tall))

  // Each cell of the second row is narrowed, and the next one begins beyond two from above.
  var wide: List<List<SpanningCell<Int>>> = [[], List.filled(125_000, spanning(1, 4))]
  for i in 0..500_000 { wide[0].push(spanning(1 + i % 2, 1)) }
  timed("a long row of narrowed cells", () => fills_a_million(wide))

  // Each step is narrowed by the one before, and goes on asking for every column to the last row.
  stairs = List.filled_by(1000, row => {
    List.filled(999 - row, spanning(1, 1))
      + [spanning(1000 - row, if row == 0 { 1 } else { widest })]
  })

  timed("stairs of tall narrowed cells", () => fills_a_million(stairs))

  // Even with no limit, nothing is spent on the columns that are dropped.
  banners = List.filled_by(500_000, row => {
    if row == 250_000 { List.filled(2, spanning(1, 1)) } else { [spanning(1, widest)] }
  })

  timed("every row but one is full width", () => {
    fills_a_million(banners)
      and Grid<Int>.from_rows(banners, 0, system.no_limit).0.column_count() == 2
  })
}

fn import_at_the_default_limit() {
  Console.print("Tables of ten million positions")
  var rows: List<List<SpanningCell<Int>>> = List.filled(1000, [spanning(1, 10_000)])
  timed("import with no limit given", () => total(Grid<Int>.from_rows(rows, 0).0) == 1000)
  rows.push([spanning(1, 10_000)])
  timed("refuse one more row", () => {
    _ = Grid<Int>.from_rows(rows, 0) catch TooLarge(refusal) {
      return refusal.max_positions == 10_000_000
    }

    false
  })

  timed("import it with a higher limit", () => {
    total(Grid<Int>.from_rows(rows, 0, max_positions: 10_010_000).0) == 1001
  })
}

// A table of `length` lines. Each has a different key, in no order, in its first position.
fn shuffled(axis: Axis, length: Size, shape: Str) -> Grid<Text> {
  Console.print("{length} {axis.name}, {shape}")
  size = Position.along(axis, length, 1_000_000 / length)
  var grid = Grid<Text>.new(size.row, size.column, ""), rng = random.new(1)
  var keys = List.filled_by(length, i => i)
  rng.shuffle(edit keys)
  for line, key in keys {
    grid.set(Position.along(axis, line, 0), "item number {key.zero_pad(7)}")
  }

  grid
}

fn tie(edit grid: Grid<Text>, axis: Axis, first: Int, last: Int, across: Int) {
  from = Area.at(Position.along(axis, first, across))
  grid.merge(from.hull(Area.at(Position.along(axis, last, across))), _ => "tied")
}

fn key_at(grid: Grid<Text>, axis: Axis, line: Int) -> Text {
  grid.cell_at(Position.along(axis, line, 0))?.content else panic("a line is missing")
}

// Sorts every line. However they are grouped, the one with the smallest key ends up first.
fn sort_all(edit grid: Grid<Text>, axis: Axis) {
  length = grid.line_count(axis)
  keys = List.filled_by(length, line => key_at(grid, axis, line))
  timed("sort", () => {
    old_numbers = grid.sort(axis, 0, length, 0, :ascending, text => text)
    old_numbers.size == length and keys[old_numbers[0]] == "item number 0000000"
  })
}

fn reorder_plain(axis: Axis, length: Size) {
  var grid = shuffled(axis, length, "with nothing merged")
  timed("drop_places", () => grid.drop_places(axis, 0).size == length + 1)
  timed("move the first to the end", () => grid.move(axis, 0, 1, length) == length - 1)
  sort_all(edit grid, axis)
  if not List.filled_by(length, line => key_at(grid, axis, line)).is_sorted() {
    fail WrongAnswer { step: "sort" }
  }
}

fn reorder_pairs(axis: Axis) {
  length = 500_000
  var grid = shuffled(axis, length, "tied in pairs")
  for line in 0..length by 2 { tie(edit grid, axis, line, line + 1, 1) }
  timed("drop_places", () => grid.drop_places(axis, 0, 2).size == length / 2 + 2)
  timed("move the first pair to the end", () => grid.move(axis, 0, 2, length) == length - 2)
  sort_all(edit grid, axis)
}

// Each group is all but the first line of the one that it's in.
fn reorder_nested(axis: Axis, length: Size) {
  var grid = shuffled(axis, length, "nested as deeply as they can be")
  for depth in 1..1_000_000 / length { tie(edit grid, axis, depth, length - 1, depth) }
  timed("drop_places", () => grid.drop_places(axis, 0) == [0, 1, length])
  timed("move the first to the end", () => grid.move(axis, 0, 1, length) == length - 1)
  sort_all(edit grid, axis)
}

// This would take many minutes if a move looked at the other lines, or at all of a cell beside
// them.
fn nudge(axis: Axis) {
  length = 500_000
  var grid = shuffled(axis, length, "beside one cell that covers them all")
  tie(edit grid, axis, 0, length - 1, 1)
  first = key_at(grid, axis, 0)
  timed("move the first to the end, one place at a time", () => {
    for line in 0..length - 1 { grid.move(axis, line, 1, line + 2) }
    key_at(grid, axis, length - 1) == first
  })

  timed("swap the first two 100,000 times", () => {
    for _ in 0..100_000 { grid.move(axis, 1, 1, 0) }
    grid.cell_at(Position.along(axis, length - 1, 1))?.content == "tied"
  })

  tie(edit grid, axis, 1, length - 1, 0)
  timed("refuse 100,000 moves", () => {
    var refusals = 0
    for _ in 0..100_000 {
      _ = grid.move(axis, 0, 1, 2) catch WouldTear(_) { refusals += 1 }
    }

    refusals == 100_000
  })
}

// Sorts by a cell that covers the first `covered` lines. Its key is the greatest, and is made once.
fn sort_by_long_cell(axis: Axis, covered: Size, letters: Size) {
  length = 500_000
  var grid = shuffled(axis, length, "of which {covered} share a key of {letters} letters")
  tie(edit grid, axis, 0, covered - 1, 0)
  grid.set(Position(0, 0), "z".repeat(letters))
  others = length - covered
  timed("sort", () => {
    var key_count = 0
    old_numbers = grid.sort(axis, 0, length, 0, :ascending, text => {
      // This stops a sort that makes too many keys before it runs out of memory.
      key_count += 1
      if key_count > others + 1 or (key_count > 1 and text.size == letters) {
        fail WrongAnswer { step: "a key for each cell" }
      }

      some(copy text)
    })

    old_numbers[others..] == List.filled_by(covered, line => Size(line))
  })
}

fn move_and_sort() {
  for axis in Axis.all {
    for length in [2, 1000, 1_000_000] { reorder_plain(axis, length) }
    reorder_pairs(axis)
    for length in [1000, 50_000, 250_000] { reorder_nested(axis, length) }
    nudge(axis)
    sort_by_long_cell(axis, 500_000, 5000)
    for covered in [500_000, 250_000] { sort_by_long_cell(axis, covered, 1_000_000) }
  }
}

// Merges all of a table across, and checks that every content is in one of `expected` cells.
fn merge_all_across(edit grid: Grid<Text>, axis: Axis, expected: Size) {
  bounds = grid.bounds() else panic("the table is empty")
  letters = letter_count(grid)
  timed("merge across {axis.name}", () => {
    grid.merge_across(bounds, axis, texts => texts.join("")).size == expected
  })

  if grid.cells().size != expected or letter_count(grid) != letters {
    fail WrongAnswer { step: "merge across" }
  }
}

// Checks that merging all of a table across is refused, with the cell that begins at `first`.
fn refuse_across(edit grid: Grid<Text>, axis: Axis, first: Position) {
  bounds = grid.bounds() else panic("the table is empty")
  timed("refuse to merge across {axis.name}", () => {
    _ = grid.merge_across(bounds, axis, texts => texts.join("")) catch WouldTear(torn) {
      return torn.area.top_left() == first
    }

    false
  })
}

fn letter_count(grid: Grid<Text>) -> Int { grid.cells().sum(cell => cell.content.size) }

fn merge_across(axis: Axis) {
  for length in [1, 2, 1000, 500_000, 1_000_000] {
    var grid = shuffled(axis, length, "with nothing merged")
    merge_all_across(edit grid, axis, length)
  }

  length = 500_000
  var grid = shuffled(axis, length, "tied in a chain")
  for line in 0..length - 1 { tie(edit grid, axis, line, line + 1, line % 2) }
  refuse_across(edit grid, axis, Position.along(axis, 0, 0))

  grid = shuffled(axis, length, "tied only at the end")
  tie(edit grid, axis, length - 2, length - 1, 1)
  refuse_across(edit grid, axis, Position.along(axis, length - 2, 1))

  grid = shuffled(axis, length, "of which half are one cell")
  grid.merge(grid.select(Position(0, 0), Position.along(axis, length / 2 - 1, 1)), _ => "half")
  merge_all_across(edit grid, axis, length / 2 + 1)

  // This would take many minutes if a small selection cost time for the rest of the table.
  grid = shuffled(axis, length, "with nothing merged")
  timed("merge across, two lines at a time", () => {
    var cell_count = 0
    for line in 0..length by 2 {
      pair = grid.select(Position.along(axis, line, 0), Position.along(axis, line + 1, 1))
      cell_count += grid.merge_across(pair, axis, texts => texts.join("")).size
    }

    cell_count == length
  })
}

fn main() {
  edit_bricks(1000, 1000)
  edit_bricks(2, 500_000)
  edit_bricks(250_000, 4)
  import_overlaps()
  import_at_the_default_limit()
  move_and_sort()
  for axis in Axis.all { merge_across(axis) }

  Console.print("A cell that's typed into")
  timed("append 1,000,000 letters", () => {
    var grid = Grid<Text>.new(2, 2, "")
    for _ in 0..1_000_000 { grid.update(Position(1, 1), (edit text) => text.push('a')) }
    grid.cell_at(Position(1, 1))?.content.size == 1_000_000
  })

  Console.print("A cell that's 1,000,000 tall")
  timed("paste one position into each of its rows", () => {
    var grid = Grid<Int>.new(1_000_000, 1, 0)
    cell = grid.merge(grid.select(Position(0, 0), Position(999_999, 0)), _ => 0)
    one = Grid<Int>.new(1, 1, 1)
    for row in 0..1_000_000 { grid.paste(Position(row, 0), one) }
    grid.cells().map(each => (each.area, each.content)) == [(cell, 1)]
  })

  Console.print("A table that's built up a line at a time")
  for axis in Axis.all {
    timed("append 100,000 {axis.name}", () => {
      var grid = Grid<Int>.new(10, 10, 0)
      for _ in 0..100_000 { grid.insert(axis, grid.line_count(axis)) }
      grid.line_count(axis) == 100_010
    })
  }

  timed("append 100,000 rows by pasting", () => {
    var grid = Grid<Int>.new(0, 10, 0)
    row = Grid<Int>.new(1, 10, 1)
    for _ in 0..100_000 { grid.paste(Position(grid.row_count(), 0), row) }
    total(grid) == 1_000_000
  })
}
