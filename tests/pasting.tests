import mergegrid { Area, Grid, OutOfBounds, Position }
import ./pictures { area, grid_of, picture_of }

// The grid's picture after a paste, and the areas that the paste returns.
fn pasted(picture: Str, row: Int, column: Int, source: Str) -> (Text, List<Area>) {
  var grid = grid_of(picture)
  trimmed = grid.paste(Position(row, column), grid_of(source))
  (picture_of(grid), trimmed)
}

test "a paste replaces the cells that it covers" {
  expect pasted("a b c / d e f", 0, 1, "x < / y z") == ("a x < / d y z", [])
  expect pasted("a < / ^ ^", 0, 0, "w x / y z") == ("w x / y z", [])
}

test "a grid grows to fit a paste" {
  expect pasted("a b / c d", 1, 1, "x < / ^ ^") == ("a b . / c x < / . ^ ^", [])
  expect pasted("a <", 1, 0, "x") == ("a < / x .", [])
  expect pasted("a / ^", 0, 1, "x") == ("a x / ^ .", [])
}

test "a cell that's partly covered is trimmed, and keeps its content" {
  expect pasted("a < < <", 0, 2, "x y") == ("a < x y", [area(0, 0, 1, 4)])
  expect pasted("a < < <", 0, 0, "x y") == ("x y a <", [area(0, 0, 1, 4)])
  expect pasted("a < / ^ ^ / ^ ^", 0, 0, "x y") == ("x y / a < / ^ ^", [area(0, 0, 3, 2)])
  expect pasted("a < < / ^ ^ ^", 0, 0, "x <") == ("x < a / . < <", [area(0, 0, 2, 3)])
  expect pasted("a < < < / ^ ^ ^ ^ / ^ ^ ^ ^", 1, 1, "x y")
    == ("a < < < / . x y . / . < < <", [area(0, 0, 3, 4)])
}

test "a paste of one position replaces the content of a merged cell, which keeps its shape" {
  expect pasted("Item Qty Price / Total < 28", 1, each(0, 1), "Sum")
    == ("Item Qty Price / Sum < 28", [])
  expect pasted("Nuts Pecan / ^ Almond / ^ Cashew", 1, 0, "Fruit")
    == ("Fruit Pecan / ^ Almond / ^ Cashew", [])
}

test "a paste of one position trims nothing" {
  expect pasted("Item Qty Price / Total < 28", 1, each(0..=3), "Sum").1 == []
}

test "a larger paste returns the old area of a cell that it trims, but not of one that it covers" {
  invoice = "Item Qty Price / Total < 28"
  expect pasted(invoice, 1, 1, "x y") == ("Item Qty Price / Total x y", [area(1, 0, 2, 2)])
  expect pasted(invoice, 1, 0, "x y") == ("Item Qty Price / x y 28", [])
}

test "one paste can both trim a cell and grow the grid" {
  expect pasted("a b / c ^", 1, 1, "x y") == ("a b . / c x y", [area(0, 1, 2, 2)])
}

test "trimmed cells are in the reading order of their old areas, wherever the paste meets them" {
  expect pasted("a b c / d ^ ^ / e < ^ / ^ ^ ^", 2, 1, "x y").1
    == [area(0, 2, 4, 3), area(2, 0, 4, 2)]
}

test "a paste can't start beyond the edge" {
  (row, column) = each((-1, 0), (0, -1), (2, 0), (0, 3), (Int.max_value(), 0))
  expect pasted("a b", row, column, "x") fails OutOfBounds {}
}

test "pasting an empty table changes nothing" {
  var grid = grid_of("a <")
  expect grid.paste(Position(1, 1), Grid<Text>.new(3, 0, ".")) == []
  expect picture_of(grid) == "a <"
}

test "a grid can be pasted into itself" {
  var grid = grid_of("a < b")
  grid.paste(Position(0, 1), grid)
  expect picture_of(grid) == "a a < b"
}

test "a pasted cell splits into this grid's blanks" {
  var source = Grid<Text>.new(1, 3, "other"), grid = grid_of("a")
  source.merge(area(0, 0, 1, 2), _ => "x")
  grid.paste(Position(0, 0), source)
  grid.split(Position(0, 0))
  expect picture_of(grid) == "x . other"
}

test "an extract has whole cells, and can be pasted somewhere else" {
  var grid = grid_of("a b c / d e < / f ^ ^")
  clipboard = grid.extract(area(0, 1, 2, 2))
  expect picture_of(clipboard) == "b c / e < / ^ ^"
  grid.paste(Position(0, 3), clipboard)
  expect picture_of(grid) == "a b c b c / d e < e < / f ^ ^ ^ ^"
  expect grid.extract(area(0, 0, 4, 1)) fails OutOfBounds {}
}

test "grids are equal if their cells and blanks are, whatever edits made them" {
  var grid = grid_of("a b c / d e f")
  grid.merge(area(0, 0, 2, 2), _ => "x")
  grid.delete(:rows, 0)
  expect grid == grid_of("x < f") and grid != grid_of("x . f")
}

test "a grid keeps its own blank, and an extract has the same one" {
  var grid = Grid<Text>.new(2, 2, "-")
  grid.paste(Position(0, 0), grid_of("a <"))
  grid.merge(area(0, 0, 2, 2), _ => "x")
  var clipboard = grid.extract(area(0, 0, 1, 1))
  grid.split(Position(0, 0))
  clipboard.split(Position(0, 0))
  expect grid.blank == "-" and clipboard == grid and picture_of(grid) == "x - / - -"
}
