import mergegrid { Axis, Grid, OutOfBounds, Position, SortOrder, WouldTear }
import ./pictures { area, grid_of, picture_of, prices }

test "each group is sorted within itself, and then moves by its first row" {
  var grid = prices()
  expect grid.sort(:rows, 2, 4, key_line: 2, :ascending, text => text.to_int()) == [5, 4, 3, 2]
  expect picture_of(grid)
    == "Prices < < / Kind Item Cost / Fruit Apple 2 / ^ Pear 10 / Nuts Almond 7 / ^ Pecan 9"
      + " / Total < 28"

  grid = prices()
  expect grid.sort(:rows, 2, 4, key_line: 2, :descending, text => text.to_int()) == [4, 5, 2, 3]
}

// Sorts by text. Returns the lines' old numbers, and each text that a key was made from.
fn sort_by_text(
  edit grid: Grid<Text>,
  axis: Axis,
  at: Int,
  count: Size,
  key_line: Int,
  order: SortOrder,
) -> (List<Size>, List<Text>) {
  var asked = List<Text>()
  old_numbers = grid.sort(axis, at, count, key_line, order, text => {
    asked.push(text)
    some(copy text)
  })

  (old_numbers, asked)
}

test "a tall cell makes one key, which each of its rows gets" {
  var grid = prices()
  expect sort_by_text(edit grid, :rows, 2, 4, key_line: 0, :ascending)
    == ([4, 5, 2, 3], ["Nuts", "Fruit"])

  grid = grid_of("Nuts Pecan / ^ Almond / Fruit Apple")
  expect sort_by_text(edit grid, :rows, 0, 3, key_line: 0, :ascending)
    == ([2, 0, 1], ["Nuts", "Fruit"])
}

test "a cell that covers the whole key line makes one key, even if it reaches beyond the run" {
  var grid = grid_of("a 4 / ^ 3 / ^ 2 / ^ 1")
  (at, count) = each((0, 4), (1, 2))
  (old_numbers, asked) = sort_by_text(edit grid, :rows, at, count, key_line: 0, each(SortOrder.all))
  expect old_numbers == List.filled_by(count, i => at + i)
  expect asked == ["a"] and picture_of(grid) == "a 4 / ^ 3 / ^ 2 / ^ 1"
}

test "a cell that covers the whole run stays where it is" {
  var grid = prices()
  expect grid.sort(:rows, 4, 2, key_line: 1, :ascending, text => text) == [5, 4]
  expect picture_of(grid)
    == "Prices < < / Kind Item Cost / Nuts Pecan 9 / ^ Almond 7 / Fruit Apple 2 / ^ Pear 10"
      + " / Total < 28"
}

test "a run that cuts a cell is refused before any key is made" {
  var grid = prices(), calls = 0
  expect grid.sort(:rows, 3, 3, each(0..3), :ascending, text => {
    calls += 1
    text.to_int()
  }) fails WouldTear { area: area(2, 0, 4, 1) }

  expect calls == 0 and grid == prices()
}

data NotANumber { text: Text }

fn number(text: Str) -> Int? { text.to_int() else fail NotANumber { text } }

test "a key that fails refuses the sort, even after others were made" {
  var grid = prices()
  expect grid.sort(:rows, 1, 5, 2, :ascending, text => number(text)) fails NotANumber {
    text: "Cost",
  }

  expect grid == prices()

  grid = grid_of("2 / 1 / x / y")
  expect grid.sort(:rows, 0, 4, 0, :ascending, text => number(text)) fails NotANumber { text: "x" }
  expect picture_of(grid) == "2 / 1 / x / y"
}

test "keys are made, and can refuse the sort, even if the rows are all one group" {
  picture = "a x 3 / ^ b soon / y ^ 1"
  var grid = grid_of(picture), asked = List<Text>()
  expect grid.sort(:rows, 0, 3, key_line: 2, each(SortOrder.all), text => {
    asked.push(text)
    number(text)
  }) fails NotANumber { text: "soon" }

  expect asked == ["3", "soon"] and grid == grid_of(picture)
}

test "a run and its key line have to be in the grid, before anything else is checked" {
  var grid = prices()
  (at, count, key_line) = each(
    (1, 5, 3),
    (3, 3, 3),
    (2, 0, -1),
    (3, 5, 0),
    (8, 0, 0),
    (-1, 2, 0),
    (Int.max_value(), 1, 0),
    (0, 1, Int.max_value()),
  )

  expect grid.sort(
    :rows,
    at,
    count,
    key_line,
    :ascending,
    text => number(text),
  ) fails OutOfBounds {}
  expect grid == prices()
}

test "the rows of a grid with no columns have no column to be sorted by" {
  var grid = Grid<Text>.new(3, 0, ".")
  expect grid.sort(:rows, 0, 3, key_line: 0, :ascending, text => text) fails OutOfBounds {}
}

test "sorting no lines makes no key" {
  var grid = prices()
  expect grid.sort(:rows, each(3, 7), 0, 0, :ascending, text => number(text)) == []
  expect grid == prices()
}

// Sorts all the rows by their last column, as numbers.
fn sorted(picture: Str, order: SortOrder) -> List<Size> {
  var grid = grid_of(picture)
  grid.sort(:rows, 0, grid.row_count(), grid.column_count() - 1, order, text => text.to_int())
}

test sorted {
  // Absent keys go last, and equal ones keep their order.
  "a 2 / b . / c 5 / d 2", :ascending                  => [0, 3, 2, 1]
  "a 2 / b . / c 5 / d 2", :descending                 => [2, 0, 3, 1]
  "a . / b 1 / c . / d 2", :descending                 => [3, 1, 0, 2]

  // Cells that share a row make a group that can't be divided. Nothing inside it is sorted.
  "a x 3 / ^ b 2 / y ^ 1 / z w 0", :ascending          => [3, 0, 1, 2]
  "a x c 4 / ^ y ^ 3 / ^ b u 2 / z ^ v 1", :ascending  => [0, 1, 2, 3]

  // Groups within groups.
  "a b 6 / ^ ^ 4 / ^ c 5 / ^ ^ 1 / d e 3", :ascending  => [3, 2, 1, 0, 4]
  "a b 6 / ^ ^ 4 / ^ c 5 / ^ ^ 7 / d e 8", :descending => [4, 3, 2, 0, 1]
}

test "columns are sorted by a row, with one key for each wide cell" {
  var grid = grid_of("Name Q2 < Q1 < / Ann 4 3 2 1")
  expect sort_by_text(edit grid, :columns, 1, 4, key_line: 0, :ascending)
    == ([3, 4, 1, 2], ["Q2", "Q1"])
  expect picture_of(grid) == "Name Q1 < Q2 < / Ann 2 1 4 3"
}

test "a key can be a tuple, and can borrow from the content" {
  var grid = grid_of("bb / c / ab")
  expect grid.sort(:rows, 0, 3, 0, :ascending, text => some((text.size, text[..]))) == [1, 2, 0]
}

test "a NaN counts as no key, and doesn't disturb the others" {
  var grid = grid_of("3 / 0 / 1 / . / 0 / 2")
  (order, expected) =
    each((SortOrder.ascending, [2, 5, 0, 1, 3, 4]), (SortOrder.descending, [0, 5, 2, 1, 3, 4]))
  expect grid.sort(:rows, 0, 6, 0, order, text => text.to_float().map(x => x * x / x)) == expected
}

test "a key that contains a NaN counts as no key" {
  var grid = Grid<(Int, F64)>.new(3, 1, (0, 0.0))
  for row, x in [3.0, 0.0 / 0.0, 1.0] { grid.set(Position(row, 0), (1, x)) }
  (order, expected) = each((SortOrder.ascending, [2, 0, 1]), (SortOrder.descending, [0, 2, 1]))
  expect grid.sort(:rows, 0, 3, 0, order, pair => pair) == expected
}
