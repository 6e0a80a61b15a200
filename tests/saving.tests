import mergegrid { Grid }
import ./pictures { cell, grid_of }

test "a cell is listed only in the row where it begins" {
  expect grid_of("a < b / ^ ^ ^").to_rows() == [[cell("a", 2, 2), cell("b", 2)], []]
}

test "a grid with no rows has no bounds, and loses its columns when it's saved and loaded" {
  grid = Grid<Text>.new(0, 3, ".")
  expect grid.bounds() is none
  (loaded, repairs) = Grid<Text>.from_rows(grid.to_rows(), ".")
  expect loaded.row_count() == 0 and loaded.column_count() == 0 and repairs.is_empty()
}
