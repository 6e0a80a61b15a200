// The shape of a grid: which rectangle covers each position. It knows nothing of contents.

import ./geometry { Area, Position, Span }

// Each position records the whole extent of its cell, so a lookup never has to search. The two
// halves of that extent are kept apart, as mirror images, so that code which is written for columns
// does the same for rows once the two are swapped.
pub type Layout {
  column_spans: List<List<Span>>,  // By row, and then by column.
  row_spans: List<List<Span>>,     // By column, and then by row.
}
  claim is_rectangular(@column_spans, @row_spans)
  claim is_tiled(@column_spans, @row_spans)

// Makes a layout in which nothing is merged.
pub fn Layout.new(row_count: Size, column_count: Size) -> Layout {
  claim result.row_count() == row_count and result.column_count() == column_count
  claim every p: Position {
    if result.has(p) { result.area_at(p).is_single() }
  }

  Layout {
    column_spans: List.filled(row_count, single_spans(column_count)),
    row_spans: List.filled(column_count, single_spans(row_count)),
  }
}

fn single_spans(count: Size) -> List<Span> { List.filled_by(count, line => Span.at(line)) }

pub fn Layout.row_count(self) -> Size { @column_spans.size }

pub fn Layout.column_count(self) -> Size { @row_spans.size }

pub fn Layout.has(self, position: Position) -> Bool {
  0 <= position.row < @row_count() and 0 <= position.column < @column_count()
}

// Whether all of an area is inside the layout.
pub fn Layout.contains(self, area: Area) -> Bool {
  area.rows.end <= @row_count() and area.columns.end <= @column_count()
}

// The area of the cell that covers a position.
pub fn Layout.area_at(self, position: Position) -> Area {
  require @has(position)

  Position { row, column } = position
  Area(@row_spans[column][row], @column_spans[row][column])
}

// Whether a position is the top left of its cell.
pub fn Layout.is_anchor(self, position: Position) -> Bool {
  require @has(position)

  @area_at(position).top_left() == position
}

spec fn is_rectangular(column_spans: [List<Span>], row_spans: [List<Span>]) -> Bool {
  (every row in column_spans { row.size == row_spans.size })
    and every column in row_spans { column.size == column_spans.size }
}

// Each position records a rectangle that's inside the layout and has that position, and all the
// positions of that rectangle record the same one.
spec fn is_tiled(column_spans: [List<Span>], row_spans: [List<Span>]) -> Bool {
  require is_rectangular(column_spans, row_spans)

  every row in 0..column_spans.size {
    every column in 0..row_spans.size {
      rows = row_spans[column][row]
      columns = column_spans[row][column]
      rows.start <= row < rows.end <= column_spans.size
        and columns.start <= column < columns.end <= row_spans.size
        and every r in rows.start..rows.end {
          every c in columns.start..columns.end {
            row_spans[c][r] == rows and column_spans[r][c] == columns
          }
        }
    }
  }
}
