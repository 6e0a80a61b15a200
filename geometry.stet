// Positions and rectangles. Rows and columns count from 0, at the top left.

// proved.stet asks for more. This line is the one that `stet add` sees.
must only panic explicitly

part proofs/geometry

pub type Axis = rows | columns

pub fn Axis.other(self) -> Axis {
  if self is :rows { :columns } else { :rows }
}

pub data Position { row: Int, column: Int }

pub fn Position.new(row: Int, column: Int) -> Position { Position { row, column } }

// Where a row or a column meets line `across` of the other axis. This lets code be written once for
// both axes.
pub fn Position.along(axis: Axis, line: Int, across: Int) -> Position {
  if axis is :rows { Position(line, across) } else { Position(across, line) }
}

// Whether this comes first in reading order, which goes along each row from the top one down.
pub fn Position.is_before(self, other: Position) -> Bool {
  @row < other.row or (@row == other.row and @column < other.column)
}

// Its row or its column.
pub fn Position.line(self, axis: Axis) -> Int {
  if axis is :rows { @row } else { @column }
}

pub fn Position.with_line(self, axis: Axis, line: Int) -> Position {
  if axis is :rows { Position(line, @column) } else { Position(@row, line) }
}

// One or more lines that are next to each other, from `start` up to but not including `end`. A line
// is a row or a column.
pub data Span { start: Size, end: Size } where start < end

pub fn Span.new(start: Size, end: Size) -> Span {
  require start < end

  Span { start, end }
}

// The span that has just this line.
pub fn Span.at(line: Size) -> Span {
  require line < Size.largest()

  Span { start: line, end: line + 1 }
}

pub fn Span.size(self) -> Size { @end - @start }

pub fn Span.has(self, line: Int) -> Bool { @start <= line < @end }

pub fn Span.contains(self, other: Span) -> Bool { @start <= other.start and other.end <= @end }

pub fn Span.overlaps(self, other: Span) -> Bool { @start < other.end and other.start < @end }

// Whether it has the lines on both sides of an edge. Edge n is the one just before line n.
pub fn Span.crosses(self, edge: Int) -> Bool { @start < edge < @end }

// The smallest span that contains both.
pub fn Span.hull(self, other: Span) -> Span { Span(min(@start, other.start), max(@end, other.end)) }

// What a span becomes when lines are inserted before line `at`. It grows if they're inside it.
pub fn Span.after_insert(self, at: Size, count: Size) -> Span {
  require @end + count <= Size.largest()

  if at <= @start { return Span(@start + count, @end + count) }
  if at < @end { Span(@start, @end + count) } else { self }
}

// What's left of a span when some lines are deleted.
pub fn Span.after_delete(self, deleted: Span) -> Span {
  require not deleted.contains(self)

  Span(@start - deleted.count_before(@start), @end - deleted.count_before(@end))
}

// Cuts a span at both ends of another, and returns the piece that has this line.
fn Span.piece_at(self, line: Int, cut: Span) -> Span {
  require @has(line)

  if line < cut.start { return Span(@start, min(@end, cut.start)) }
  if line >= cut.end { return Span(max(@start, cut.end), @end) }
  Span(max(@start, cut.start), min(@end, cut.end))
}

// How many of its lines come before this one.
fn Span.count_before(self, line: Size) -> Size { line.clamp(@start, @end) - @start }

// A rectangle of one or more positions.
pub data Area { rows: Span, columns: Span }

pub fn Area.new(rows: Span, columns: Span) -> Area { Area { rows, columns } }

// The area that has just this position.
pub fn Area.at(position: Position) -> Area {
  require 0 <= position.row < Size.largest() and 0 <= position.column < Size.largest()

  Area(Span.at(position.row), Span.at(position.column))
}

pub fn Area.top_left(self) -> Position { Position(@rows.start, @columns.start) }

// Its rows or its columns.
pub fn Area.lines(self, axis: Axis) -> Span {
  if axis is :rows { @rows } else { @columns }
}

pub fn Area.with_lines(self, axis: Axis, lines: Span) -> Area {
  if axis is :rows { Area(lines, @columns) } else { Area(@rows, lines) }
}

pub fn Area.has(self, position: Position) -> Bool {
  @rows.has(position.row) and @columns.has(position.column)
}

pub fn Area.is_single(self) -> Bool { @rows.size() == 1 and @columns.size() == 1 }

pub fn Area.contains(self, other: Area) -> Bool {
  @rows.contains(other.rows) and @columns.contains(other.columns)
}

pub fn Area.overlaps(self, other: Area) -> Bool {
  @rows.overlaps(other.rows) and @columns.overlaps(other.columns)
}

// Whether a cell inside a selection stops a merge across. It does if it covers several of the
// selection's lines, and only part of each.
pub fn Area.blocks_merge_across(self, selection: Area, axis: Axis) -> Bool {
  @lines(axis).size() > 1 and @lines(axis.other()).size() < selection.lines(axis.other()).size()
}

// The smallest area that contains both.
pub fn Area.hull(self, other: Area) -> Area {
  Area(@rows.hull(other.rows), @columns.hull(other.columns))
}

pub fn Area.after_insert(self, axis: Axis, at: Size, count: Size) -> Area {
  require @lines(axis).end + count <= Size.largest()

  @with_lines(axis, @lines(axis).after_insert(at, count))
}

pub fn Area.after_delete(self, axis: Axis, deleted: Span) -> Area {
  require not deleted.contains(@lines(axis))

  @with_lines(axis, @lines(axis).after_delete(deleted))
}

// The same area, further down and to the right.
pub fn Area.moved(self, down: Size, across: Size) -> Area {
  require @rows.end + down <= Size.largest() and @columns.end + across <= Size.largest()

  Area(
    Span(@rows.start + down, @rows.end + down),
    Span(@columns.start + across, @columns.end + across),
  )
}

// A hole leaves up to four pieces of an area: the rows above it, the rows below it, and what's on
// each side of it. This returns the piece that has a position.
pub fn Area.piece_at(self, position: Position, hole: Area) -> Area {
  require @has(position) and not hole.has(position)

  if not @overlaps(hole) { return self }
  rows = @rows.piece_at(position.row, hole.rows)
  if not hole.rows.has(position.row) { return Area(rows, @columns) }
  Area(rows, @columns.piece_at(position.column, hole.columns))
}

// The first position, in reading order, that's left of an area once a hole has taken its top left.
pub fn Area.first_beyond(self, hole: Area) -> Position {
  if @columns.end > hole.columns.end {
    Position(@rows.start, hole.columns.end)
  } else {
    Position(hole.rows.end, @columns.start)
  }
}

// Where a position moves to when lines are inserted at `at`, or was before those lines were
// deleted.
pub spec fn skip_lines(p: Position, axis: Axis, at: Int, count: Int) -> Position {
  if p.line(axis) < at { p } else { p.with_line(axis, p.line(axis) + count) }
}

// Whether a span is partly inside a run that's to be moved or sorted and partly outside it, and
// doesn't cover all of it.
pub spec fn straddles_run(span: Span, run: Span) -> Bool {
  span.overlaps(run) and not run.contains(span) and not span.contains(run)
}
