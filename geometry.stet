// Positions and rectangles. Rows and columns count from 0, at the top left.

pub data Position { row: Int, column: Int }

pub fn Position.new(row: Int, column: Int) -> Position { Position { row, column } }

// One or more lines that are next to each other, from `start` up to but not including `end`. A line
// is a row or a column.
pub data Span { start: Size, end: Size } where start < end

pub fn Span.new(start: Size, end: Size) -> Span { Span { start, end } }

// The span that has just this line.
pub fn Span.at(line: Size) -> Span { Span { start: line, end: line + 1 } }

pub fn Span.size(self) -> Size { @end - @start }

pub fn Span.has(self, line: Int) -> Bool { @start <= line < @end }

// A rectangle of one or more positions.
pub data Area { rows: Span, columns: Span }

pub fn Area.new(rows: Span, columns: Span) -> Area { Area { rows, columns } }

pub fn Area.top_left(self) -> Position { Position(@rows.start, @columns.start) }

pub fn Area.has(self, position: Position) -> Bool {
  @rows.has(position.row) and @columns.has(position.column)
}

pub fn Area.is_single(self) -> Bool { @rows.size() == 1 and @columns.size() == 1 }
