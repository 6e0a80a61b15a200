import mergegrid { Area, Grid, OutOfBounds, Position, Span }
import ./pictures { grid_of, picture_of }

test "a new grid has a blank cell at each position, and nothing outside" {
  grid = Grid<Text>.new(2, 3, "-")
  expect grid.row_count() == 2 and grid.column_count() == 3
  cell = try grid.cell_at(Position(1, 2))
  expect cell.area == Area(Span(1, 2), Span(2, 3)) and cell.content == "-"

  outside = each((2, 0), (0, 3), (-1, 0), (0, -1), (Int.max_value(), Int.min_value()))
  expect grid.cell_at(Position(outside.0, outside.1)) is none
}

test "set changes one cell, and refuses a position outside the grid" {
  var grid = Grid<Text>.new(2, 2, "")
  grid.set(Position(0, 1), "b")
  expect grid.cell_at(Position(0, 1))?.content == "b"
  expect grid.cell_at(Position(1, 0))?.content == ""
  expect grid.set(Position(2, 0), "x") fails OutOfBounds {}
}

test "update edits a cell's content in place, from any of its positions" {
  var grid = grid_of("a < b / ^ ^ c")
  grid.update(Position(1, 1), (edit text) => text.add("!"))
  expect picture_of(grid) == "a! < b / ^ ^ c"
  expect grid.update(Position(0, 3), (edit text) => text.clear()) fails OutOfBounds {}
}

test "update calls its closure once, or not at all outside the grid" {
  var grid = grid_of("a < / ^ ^"), calls = 0
  (row, expected) = each((1, 1), (2, 0))
  grid.update(Position(row, 1), (edit _text) => { calls += 1 }) catch _ { expect row == 2 }
  expect calls == expected
}
