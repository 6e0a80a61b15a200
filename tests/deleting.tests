import mergegrid { Axis, OutOfBounds }
import ./pictures { grid_of, picture_of }

fn deleted(picture: Str, axis: Axis, at: Int, count: Size) -> Text {
  var grid = grid_of(picture)
  grid.delete(axis, at, count)
  picture_of(grid)
}

test deleted {
  "a < b / ^ ^ c / ^ ^ d", :rows, 0, 1 => "a < c / ^ ^ d"
  "a < b / ^ ^ c / ^ ^ d", :rows, 1, 1 => "a < b / ^ ^ d"
  "a < b / ^ ^ c / ^ ^ d", :rows, 0, 2 => "a < d"
  "a < b / ^ ^ c / ^ ^ d", :rows, 3, 0 => "a < b / ^ ^ c / ^ ^ d"
  "a b / ^ c / d ^ / e f", :rows, 1, 1 => "a b / d c / e f"
  "a b / ^ c / d ^ / e f", :rows, 1, 2 => "a b / e f"
  "a < b / c d <", :columns, 0, 1      => "a b / d <"
  "a < b / c d <", :columns, 1, 1      => "a b / c d"
  "a < b / c d <", :columns, 0, 2      => "b / d"
}

test "lines that aren't all there can't be deleted" {
  (at, count) = each((-1, 1), (1, 2), (3, 0), (Int.max_value(), 1), (Int.min_value(), 1 << 56))
  expect deleted("a b / c d", each(Axis.all), at, count) fails OutOfBounds {}
}

test "a grid keeps its columns when its last row is deleted" {
  var grid = grid_of("a < b / ^ ^ c")
  grid.delete(:rows, 0, 2)
  expect grid.row_count() == 0 and grid.column_count() == 3
  grid.delete(:columns, 0)
  grid.insert(:rows, 0)
  expect picture_of(grid) == ". ."
}
