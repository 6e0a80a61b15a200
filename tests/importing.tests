import mergegrid { Grid, OutOfBounds, SpanningCell, TooLarge }
import system
import ./pictures { cell, picture_of }

// The grid's picture, and then a line for each repair. If no limit is given, from_rows uses its
// own.
fn built(rows: [List<SpanningCell<Text>>], max_positions: Size? = none) -> List<Text> {
  (grid, repairs) = match max_positions {
    some(limit) => Grid<Text>.from_rows(rows, ".", limit)
    none => Grid<Text>.from_rows(rows, ".")
  }

  [picture_of(grid)] + repairs.map(repair => "{repair}")
}

test "each cell goes in the first free column of its row" {
  expect built([[cell("a", 1, 2), cell("b", 2)], [cell("c", 2), cell("d")], [cell("e", 1, 2)]])
    == ["a < b / c d ^ / ^ e <"]
}

test "gaps are filled with blank cells" {
  expect built([[cell("a"), cell("b", 2), cell("c")], [], [cell("d")]]) == [
    "a b c / . ^ . / d . .",
    "row 1: added 1 blank cell at column 0",
    "row 1: added 1 blank cell at column 2",
    "row 2: added 2 blank cells at column 1",
  ]
}

test "a cell is narrowed to avoid one from above" {
  expect built([[cell("a"), cell("b", 2), cell("c")], [cell("e", 1, 2), cell("f")]]) == [
    "a b c / e ^ f",
    "row 1, cell 0: changed its column span from 2 to 1, to avoid a cell from above",
  ]
}

test "a cell after a narrowed one stays under its own heading" {
  rows: List<List<SpanningCell<Text>>> = [
    [cell("Item"), cell("Note", 2), cell("Qty"), cell("Price")],
    [cell("Delivery", 1, 3), cell("12.50")],
  ]

  expect built(rows) == [
    "Item Note Qty Price / Delivery ^ . 12.50",
    "row 1, cell 0: changed its column span from 3 to 1, to avoid a cell from above",
    "row 1: added 1 blank cell at column 2",
  ]
}

test "a narrowed cell asks for its columns in each of its rows" {
  rows: List<List<SpanningCell<Text>>> = [
    [cell("a"), cell("b", 2), cell("c"), cell("d")],
    [cell("e", 2, 3), cell("f")],
    [cell("g")],
  ]

  expect built(rows) == [
    "a b c d / e ^ . f / ^ . . g",
    "row 1, cell 0: changed its column span from 3 to 1, to avoid a cell from above",
    "row 1: added 1 blank cell at column 2",
    "row 2: added 2 blank cells at column 1",
  ]
}

test "a cell after a narrowed one still skips those from above" {
  rows: List<List<SpanningCell<Text>>> = [
    [cell("a"), cell("b", 2), cell("c"), cell("d", 2), cell("x")],
    [cell("e", 1, 3), cell("f")],
  ]

  expect built(rows) == [
    "a b c d x / e ^ . ^ f",
    "row 1, cell 0: changed its column span from 3 to 1, to avoid a cell from above",
    "row 1: added 1 blank cell at column 2",
  ]
}

test "columns that were only asked for don't widen the grid, however many they are" {
  span = Int.max_value()
  limit = each(4, system.no_limit)
  expect built([[cell("a"), cell("b", 2)], [cell("e", 1, span)]], limit) == [
    "a b / e ^",
    "row 1, cell 0: changed its column span from {span} to 1, to avoid a cell from above",
  ]
}

test "a cell after a narrowed one can widen the grid, and make it too large" {
  rows: List<List<SpanningCell<Text>>> = [[cell("a"), cell("b", 2)], [cell("e", 1, 4), cell("f")]]
  expect built(rows, 10) == [
    "a b . . . / e ^ . . f",
    "row 0: added 3 blank cells at column 2",
    "row 1, cell 0: changed its column span from 4 to 1, to avoid a cell from above",
    "row 1: added 2 blank cells at column 2",
  ]

  expect built(rows, 9) fails TooLarge { max_positions: 9 }
}

test "a cell after a narrowed one with a huge span is refused" {
  var rows: List<List<SpanningCell<Text>>> = [
    [cell("a"), cell("b", 2)],
    [cell("e", 1, Int.max_value()), cell("f")],
  ]

  limit = each(1_000_000, system.no_limit)
  expect built(rows, limit) fails TooLarge { .. }

  // It's refused even if the grid has a column to spare.
  rows[0].push(cell("c"))
  expect built(rows, limit) fails TooLarge { .. }
}

test "a full-width footer is narrowed, and its dropped columns don't count against the limit" {
  span = each(100, 9999, Int.max_value())
  rows: List<List<SpanningCell<Text>>> = [
    [cell("Item"), cell("Qty"), cell("Price")],
    [cell("Nuts"), cell("2"), cell("9")],
    [cell("Thanks", 1, span)],
  ]

  expect built(rows, each(1000, 9)) == [
    "Item Qty Price / Nuts 2 9 / Thanks < <",
    "row 2, cell 0: changed its column span from {span} to 3, to end at the last column",
  ]
}

test "a grid is as wide as its shortest row, or wide enough for every cell to begin" {
  expect built([[cell("Title", 1, 100)], [cell("a"), cell("b", 1, 3)], [cell("Foot", 1, 100)]]) == [
    "Title < < < / a b < < / Foot < < <",
    "row 0, cell 0: changed its column span from 100 to 4, to end at the last column",
    "row 2, cell 0: changed its column span from 100 to 4, to end at the last column",
  ]

  expect built([[cell("a", 1, 3)], [cell("b", 1, 3)]]) == ["a < < / b < <"]
  expect built([[cell("a")], [cell("b"), cell("c", 1, 3)]]) == [
    "a . / b c",
    "row 0: added 1 blank cell at column 1",
    "row 1, cell 1: changed its column span from 3 to 1, to end at the last column",
  ]
}

test "a row's length counts a cell from above, and is 0 if it has no cell" {
  expect built([[cell("a", 2, 3)], []]) == ["a < < / ^ ^ ^"]
  expect built([[cell("a", 1, 3)], []]) == [
    "a / .",
    "row 0, cell 0: changed its column span from 3 to 1, to end at the last column",
    "row 1: added 1 blank cell at column 0",
  ]
}

test "a row's length doesn't count the columns that a narrowed cell only asked for" {
  expect built([[cell("a"), cell("b", 2), cell("c", 1, 9)], [cell("e", 1, 9)]]) == [
    "a b c / e ^ .",
    "row 0, cell 2: changed its column span from 9 to 1, to end at the last column",
    "row 1, cell 0: changed its column span from 9 to 1, to avoid a cell from above",
    "row 1: added 1 blank cell at column 2",
  ]
}

test "a cell ends at the last row" {
  span = each(3, Int.max_value())
  expect built([[cell("a", span)], []])
    == ["a / ^", "row 0, cell 0: changed its row span from {span} to 2, to end at the last row"]
}

test "a cell that passes both the last row and the last column has a repair for each" {
  expect built([[cell("a"), cell("b")], [cell("c", 5, 9)]]) == [
    "a b / c <",
    "row 1, cell 0: changed its row span from 5 to 1, to end at the last row",
    "row 1, cell 0: changed its column span from 9 to 2, to end at the last column",
  ]
}

test "a span below 1 becomes 1" {
  span = each(0, -1, Int.min_value())
  expect built([[cell("a", span, span)]]) == [
    "a",
    "row 0, cell 0: changed its row span from {span} to 1, since a span can't be less",
    "row 0, cell 0: changed its column span from {span} to 1, since a span can't be less",
  ]
}

test "repairs are listed row by row, with a row's resized cells before its gaps" {
  expect built([[cell("a", 1, 0)], [cell("b"), cell("c", 9), cell("d", 0)], [cell("e", 2, 2)]]) == [
    "a . . / b c d / e ^ .",
    "row 0, cell 0: changed its column span from 0 to 1, since a span can't be less",
    "row 0: added 2 blank cells at column 1",
    "row 1, cell 1: changed its row span from 9 to 2, to end at the last row",
    "row 1, cell 2: changed its row span from 0 to 1, since a span can't be less",
    "row 2, cell 0: changed its row span from 2 to 1, to end at the last row",
    "row 2, cell 0: changed its column span from 2 to 1, to avoid a cell from above",
    "row 2: added 1 blank cell at column 2",
  ]
}

test "no rows, or only empty ones, make a grid without positions" {
  count = each(0, 2)
  (grid, repairs) = Grid<Text>.from_rows(List.filled(count, List<SpanningCell<Text>>()), ".")
  expect grid == Grid<Text>.new(count, 0, ".") and repairs.is_empty()
}

test "a grid that would be too large is refused before it's allocated" {
  rows: List<List<SpanningCell<Text>>> = [[cell("a", 2, 3)], []]
  expect Grid<Text>.from_rows(rows, ".", max_positions: 6) succeeds
  expect Grid<Text>.from_rows(rows, ".", max_positions: 5) fails TooLarge { max_positions: 5 }
  expect Grid<Text>.from_rows([[cell("a", 1, 1 << 40)]], ".", 1000) fails TooLarge { .. }
  expect built([[cell("a"), cell("b", 1, Int.max_value())]], system.no_limit) fails TooLarge { .. }
}

fn width_with_no_limit_given(span: Int) -> Size {
  (grid, repairs) = Grid<Text>.from_rows([[cell("a", 1, span)]], ".")
  expect repairs.is_empty()
  grid.column_count()
}

test "with no limit given, one huge span is refused" {
  expect width_with_no_limit_given(1000) == 1000
  for span in [10_000_001, 1_000_000_000_000] {
    expect width_with_no_limit_given(span) fails TooLarge { max_positions: 10_000_000 }
  }
}

test "a cell that's pushed far to the right is refused, with no memory spent on reaching it" {
  rows: List<List<SpanningCell<Text>>> = [[cell("e", 1, 1_000_000_000_000), cell("f")]]
  expect built(rows, 1_000_000) fails TooLarge { max_positions: 1_000_000 }
  expect built(rows) fails TooLarge { max_positions: 10_000_000 }
}

test "a refusal says why" {
  expect "{TooLarge { max_positions: 5 }}" == "the table is larger than max_positions, which is 5"
  expect "{OutOfBounds {}}" == "that's outside the grid"
}
