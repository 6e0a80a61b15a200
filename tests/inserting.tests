import mergegrid { Axis, Grid, OutOfBounds }
import ./pictures { grid_of, picture_of }

fn inserted(picture: Str, axis: Axis, at: Int, count: Size) -> Text {
  var grid = grid_of(picture)
  grid.insert(axis, at, count)
  picture_of(grid)
}

test inserted {
  "a < b / ^ ^ c", :rows, 0, 1    => ". . . / a < b / ^ ^ c"
  "a < b / ^ ^ c", :rows, 1, 2    => "a < b / ^ ^ . / ^ ^ . / ^ ^ c"
  "a < b / ^ ^ c", :rows, 2, 1    => "a < b / ^ ^ c / . . ."
  "a < b / ^ ^ c", :rows, 1, 0    => "a < b / ^ ^ c"
  "a < b / c d <", :columns, 1, 1 => "a < < b / c . d <"
  "a < b / c d <", :columns, 2, 1 => "a < . b / c d < <"
  "a < b / c d <", :columns, 3, 2 => "a < b . . / c d < . ."
}

test "lines can't be inserted beyond the end" {
  expect inserted("a b", :rows, each(-1, 2, Int.max_value()), 1) fails OutOfBounds {}
  expect inserted("a b", :columns, 3, 1) fails OutOfBounds {}
}

test "an empty grid can be grown" {
  var grid = Grid<Text>.new(0, 0, ".")
  grid.insert(:columns, 0, 2)
  grid.insert(:rows, 0)
  expect picture_of(grid) == ". ."
}
