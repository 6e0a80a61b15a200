import mergegrid { Axis, Grid, OutOfBounds, WouldTear }
import ./pictures { area, grid_of, picture_of, prices, torn_by }

test "columns change places under a title that spans them all" {
  var grid = prices()
  expect grid.move(:columns, 2, 1, before: 0) == 0
  expect picture_of(grid)
    == "Prices < < / Cost Kind Item / 9 Nuts Pecan / 7 ^ Almond / 10 Fruit Pear / 2 ^ Apple"
      + " / 28 Total <"
}

test "a column can't be dropped inside a cell that doesn't cover it" {
  expect torn_by(prices(), (edit grid) => grid.move(:columns, 2, 1, before: 1)) == area(6, 0, 7, 2)
}

test "rows change places beside a tall cell, which keeps its content" {
  var grid = prices()
  expect grid.move(:rows, 2, 1, before: 4) == 3
  expect picture_of(grid)
    == "Prices < < / Kind Item Cost / Nuts Almond 7 / ^ Pecan 9 / Fruit Pear 10 / ^ Apple 2"
      + " / Total < 28"
}

test "a refusal names the first cell in reading order that would be torn" {
  expect torn_by(prices(), (edit grid) => grid.move(:rows, 2, 1, before: 5)) == area(2, 0, 4, 1)
  expect torn_by(grid_of("a b c < / d < e f"), (edit grid) => grid.move(:columns, 0, 1, before: 3))
    == area(0, 2, 1, 4)
  expect torn_by(grid_of("a b / c ^ / ^ ^ / d e"), (edit grid) => grid.move(:rows, 2, 1, before: 4))
    == area(0, 1, 3, 2)
}

test "a run takes its tall cells along" {
  var grid = prices()
  expect grid.move(:rows, 4, 2, before: 2) == 2
  expect picture_of(grid)
    == "Prices < < / Kind Item Cost / Fruit Pear 10 / ^ Apple 2 / Nuts Pecan 9 / ^ Almond 7"
      + " / Total < 28"
}

test "moving no lines, or a run to its own place, changes nothing even if it cuts a cell" {
  var grid = prices()
  (at, count, before) = each((3, 0, 5), (7, 0, 0), (3, 2, 3), (3, 2, 4), (3, 2, 5))
  expect grid.move(:rows, at, count, before) == at
  expect grid == prices()
}

test "a run and its place have to be in the grid, before anything else is checked" {
  var grid = prices()
  (at, count, before) = each(
    (0, 1, 8),
    (2, 1, -1),
    (-1, 1, 0),
    (3, 5, 3),
    (8, 0, 0),
    (0, 0, 8),
    (Int.max_value(), 1, 0),
    (Int.min_value(), 1 << 56, Int.max_value()),
  )

  expect grid.move(:rows, at, count, before) fails OutOfBounds {}
  expect grid == prices()
}

fn drop_places_in_prices(axis: Axis, at: Int, count: Size) -> List<Size> {
  prices().drop_places(axis, at, count)
}

test drop_places_in_prices {
  :columns, 2, 1 => [0, 2, 3]
  :rows, 2, 1    => [2, 3, 4]
  :rows, 4, 2    => [0, 1, 2, 4, 5, 6, 7]
  :rows, 3, 2    => [3, 4, 5]
  :rows, 3, 0    => [0, 1, 2, 3, 4, 5, 6, 7]
  :columns, 3, 0 => [0, 1, 2, 3]
}

test "a run that's outside the grid has no drop places to ask for" {
  (at, count) = each((-1, 1), (2, 2), (4, 0), (Int.max_value(), 1), (Int.min_value(), 1 << 56))
  expect drop_places_in_prices(:columns, at, count) fails OutOfBounds {}
}

test "the rows of a grid with no columns move freely" {
  var grid = Grid<Text>.new(3, 0, ".")
  expect grid.drop_places(:rows, 0) == [0, 1, 2, 3]
  expect grid.drop_places(:columns, 0, 0) == [0]
  expect grid.move(:rows, 0, 1, before: 3) == 2
  expect grid == Grid<Text>.new(3, 0, ".")
}

expect "{WouldTear { area: area(2, 0, 4, 1) }}"
  == "that would tear apart the cell at row 2, column 0"
