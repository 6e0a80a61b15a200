import mergegrid { Area, Grid, OutOfBounds, Position, Span }

test "a new grid has a blank cell at each position, and nothing outside" {
  grid = Grid<Text>.new(2, 3, "-")
  expect grid.row_count() == 2 and grid.column_count() == 3
  cell = try grid.cell_at(Position(1, 2))
  expect cell.area == Area(Span(1, 2), Span(2, 3)) and cell.content == "-"

  outside = each((2, 0), (0, 3), (-1, 0), (0, -1), (Int.max_value(), Int.min_value()))
  expect grid.cell_at(Position(outside.0, outside.1)) is none
}

test "set changes one cell, and refuses a position outside the grid" {
  var grid = Grid<Text>.new(2, 2, "")
  grid.set(Position(0, 1), "b")
  expect grid.cell_at(Position(0, 1))?.content == "b"
  expect grid.cell_at(Position(1, 0))?.content == ""
  expect grid.set(Position(2, 0), "x") fails OutOfBounds {}
}
