// Positions and rectangles. Rows and columns count from 0, at the top left.

pub data Position { row: Int, column: Int }

pub fn Position.new(row: Int, column: Int) -> Position { Position { row, column } }

// Whether this comes first in reading order, which goes along each row from the top one down.
pub fn Position.is_before(self, other: Position) -> Bool {
  @row < other.row or (@row == other.row and @column < other.column)
}

// One or more lines that are next to each other, from `start` up to but not including `end`. A line
// is a row or a column.
pub data Span { start: Size, end: Size } where start < end

pub fn Span.new(start: Size, end: Size) -> Span { Span { start, end } }

// The span that has just this line.
pub fn Span.at(line: Size) -> Span { Span { start: line, end: line + 1 } }

pub fn Span.size(self) -> Size { @end - @start }

pub fn Span.has(self, line: Int) -> Bool { @start <= line < @end }

pub fn Span.contains(self, other: Span) -> Bool { @start <= other.start and other.end <= @end }

// The smallest span that contains both.
pub fn Span.hull(self, other: Span) -> Span { Span(min(@start, other.start), max(@end, other.end)) }

// A rectangle of one or more positions.
pub data Area { rows: Span, columns: Span }

pub fn Area.new(rows: Span, columns: Span) -> Area { Area { rows, columns } }

// The area that has just this position.
pub fn Area.at(position: Position) -> Area {
  require position.row >= 0 and position.column >= 0

  Area(Span.at(position.row), Span.at(position.column))
}

pub fn Area.top_left(self) -> Position { Position(@rows.start, @columns.start) }

pub fn Area.has(self, position: Position) -> Bool {
  @rows.has(position.row) and @columns.has(position.column)
}

pub fn Area.is_single(self) -> Bool { @rows.size() == 1 and @columns.size() == 1 }

pub fn Area.contains(self, other: Area) -> Bool {
  @rows.contains(other.rows) and @columns.contains(other.columns)
}

// The smallest area that contains both.
pub fn Area.hull(self, other: Area) -> Area {
  Area(@rows.hull(other.rows), @columns.hull(other.columns))
}
