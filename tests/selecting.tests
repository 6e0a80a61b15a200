import mergegrid { Grid, OutOfBounds, Position }
import ./pictures { area, grid_of }

test "a selection that cuts no cell stays as it is" {
  grid = grid_of("a < b / c d ^")
  expect grid.expand(area(0, 0, 2, 2)) == area(0, 0, 2, 2)
}

test "a selection takes in the cells that it cuts, and those that they cut" {
  grid = grid_of("a < b x / c d ^ y / ^ e < z / f g h i")
  expect grid.expand(area(1, 1, 2, 2)) == area(1, 1, 2, 2)
  expect grid.expand(area(0, 1, 1, 2)) == area(0, 0, 1, 2)
  expect grid.expand(area(1, 1, 2, 3)) == area(0, 0, 3, 3)
}

test "a drag selects the same cells in any direction" {
  grid = grid_of("a b c / d < e / f g h")
  (from, to) = each((Position(0, 1), Position(1, 2)), (Position(1, 1), Position(0, 2)))
  expect grid.select(from, to) == area(0, 0, 2, 3) and grid.select(to, from) == area(0, 0, 2, 3)
}

test "a selection has to be inside the grid" {
  grid = grid_of("a b / c d")
  expect grid.select(Position(0, 0), Position(-1, 0)) fails OutOfBounds {}
  expect grid.select(Position(Int.max_value(), 0), Position(0, 0)) fails OutOfBounds {}
  expect grid.expand(area(0, 0, 1, 3)) fails OutOfBounds {}
}

test "cells are listed once each, in reading order" {
  grid = grid_of("a < b / c d ^ / ^ e <")
  expect grid.cells().map(cell => cell.content[..]).join("") == "abcde"
  expect grid.cells_in(area(0, 1, 1, 2)).map(cell => cell.area) == [area(0, 0, 1, 2)]
  expect grid.cells_in(area(1, 1, 2, 3)).map(cell => cell.content[..]).join("") == "abcde"
  expect grid.cells_in(area(0, 0, 1, 4)) fails OutOfBounds {}
  expect Grid<Text>.new(0, 2, ".").cells().is_empty()
}

test "a selection lists just its own cells" {
  grid = grid_of("a b c d / e f < g / h i j ^")
  expect grid.cells_in(area(1, 2, 3, 3)).map(cell => cell.content[..]).join("") == "fij"
}
