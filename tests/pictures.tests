// Lets a test write a grid as one line, such as "a < b / ^ ^ .". A slash ends a row, and a dot is a
// blank cell. "<" continues a cell along its top row, and "^" continues the cell above.

import mergegrid { Area, Grid, OutOfBounds, Position, Span, SpanningCell, WouldTear }

pub fn picture_of(grid: Grid<Text>) -> Text {
  List
    .filled_by(grid.row_count(), row => {
      List.filled_by(grid.column_count(), column => mark_at(grid, Position(row, column))).join(" ")
    })
    .join(" / ")
}

fn mark_at(grid: Grid<Text>, position: Position) -> Text {
  cell = grid.cell_at(position) else panic("a position isn't covered")
  if position.row > cell.area.rows.start { return "^" }
  if position.column > cell.area.columns.start { "<" } else { cell.content }
}

pub fn grid_of(picture: Str) -> Grid<Text> {
  marks = picture.split('/').map(row => row.words().list())
  var grid = Grid<Text>.new(marks.size, marks[0].size, ".")
  for top, row in marks {
    for left, mark in row {
      if mark == "<" or mark == "^" { continue }
      var bottom = top + 1, right = left + 1
      while right < row.size and row[right] == "<" { right += 1 }
      while bottom < marks.size and marks[bottom][left] == "^" { bottom += 1 }
      grid.merge(area(top, left, bottom, right), _ => "")
      grid.set(Position(top, left), mark)
    }
  }

  if picture_of(grid) != picture { panic("that picture isn't of a grid") }
  grid
}

// The table that the cases for moving and sorting start from.
pub fn prices() -> Grid<Text> {
  grid_of(
    "Prices < < / Kind Item Cost / Nuts Pecan 9 / ^ Almond 7 / Fruit Pear 10 / ^ Apple 2"
      + " / Total < 28"
  )
}

// The bottom row and the right column are just outside the area.
pub fn area(top: Size, left: Size, bottom: Size, right: Size) -> Area {
  Area(Span(top, bottom), Span(left, right))
}

// A cell of the rows that are imported or saved.
pub fn cell(content: Str, row_span: Int = 1, column_span: Int = 1) -> SpanningCell<Text> {
  SpanningCell<Text> { content, row_span, column_span }
}

// The area of the cell that refuses an edit, or none if it succeeds. A refusal has to leave the
// grid as it was.
pub fn torn_by<R>(
  grid: Grid<Text>,
  change: fn(edit Grid<Text>) -> R fails OutOfBounds | WouldTear,
) -> Area? {
  var edited = copy grid
  _ = change(edit edited) catch WouldTear(torn) {
    expect edited == grid
    return torn.area
  }

  none
}
