// The shape of a grid: which rectangle covers each position. It knows nothing of contents.
// Each edit is in layout/, along with the searches that it needs.

// proved.stet asks for more. This line is the one that `stet add` sees.
must only panic explicitly

part layout/selecting
part layout/merging
part layout/inserting
part layout/deleting
part layout/pasting
part layout/reordering
part layout/saving
part proofs/layout

import ./geometry { Area, Axis, Position, Span, straddles_run, skip_lines }
import ./matrix { fill, fill_by }
import ./permutation { Permutation }

// Each position records the whole extent of its cell, so a lookup never has to search. The two
// halves of that extent are kept apart, as mirror images, so that code which is written for columns
// does the same for rows once the two are swapped.
pub type Layout {
  column_spans: List<List<Span>>,  // By row, and then by column.
  row_spans: List<List<Span>>,     // By column, and then by row.
}
  claim every row in @column_spans { row.size == @row_spans.size }
  claim every column in @row_spans { column.size == @column_spans.size }
  // Each position is covered by a rectangle that's inside the layout.
  claim every p: Position {
    if @has(p) { @area_at(p).has(p) and @contains(@area_at(p)) }
  }
  // It's covered by no other, since all the positions of a rectangle record the same one.
  claim every p: Position {
    every q: Position {
      if @has(p) and @has(q) and @area_at(p).has(q) { @area_at(q) == @area_at(p) }
    }
  }

Layout is Equal

// Makes a layout in which nothing is merged.
pub fn Layout.new(row_count: Size, column_count: Size) -> Layout {
  claim result.row_count() == row_count and result.column_count() == column_count
  claim every p: Position {
    if result.has(p) { result.area_at(p).is_single() }
  }

  Layout {
    column_spans: List.filled(row_count, single_spans(column_count)),
    row_spans: List.filled(column_count, single_spans(row_count)),
  }
}

fn single_spans(count: Size) -> List<Span> { List.filled_by(count, line => Span.at(line)) }

pub fn Layout.row_count(self) -> Size { @column_spans.size }

pub fn Layout.column_count(self) -> Size { @row_spans.size }

pub fn Layout.line_count(self, axis: Axis) -> Size {
  if axis is :rows { @row_count() } else { @column_count() }
}

pub fn Layout.has(self, position: Position) -> Bool {
  0 <= position.row < @row_count() and 0 <= position.column < @column_count()
}

// Whether all of an area is inside the layout.
pub fn Layout.contains(self, area: Area) -> Bool {
  area.rows.end <= @row_count() and area.columns.end <= @column_count()
}

// The area of all the positions, or none if there aren't any.
pub fn Layout.bounds(self) -> Area? {
  claim every p: Position { @has(p) == (result is some(area) and area.has(p)) }

  if @row_count() == 0 or @column_count() == 0 { return none }
  Area(Span(0, @row_count()), Span(0, @column_count()))
}

// The area of the cell that covers a position.
pub fn Layout.area_at(self, position: Position) -> Area {
  require @has(position)

  Position { row, column } = position
  Area(@row_spans[column][row], @column_spans[row][column])
}

// Whether a position is the top left of its cell.
pub fn Layout.is_anchor(self, position: Position) -> Bool {
  require @has(position)

  @area_at(position).top_left() == position
}

// The top left positions of the cells that begin in an area, in reading order.
pub fn Layout.anchors_in(self, area: Area) -> List<Position> {
  require @contains(area)
  claim every p: Position { result.has(p) == (area.has(p) and @is_anchor(p)) }
  claim result.all(p => @has(p))
  claim every i in 1..result.size { result[i - 1].is_before(result[i]) }

  var anchors = List<Position>()
  for row in area.rows.start..area.rows.end {
    for column in area.columns.start..area.columns.end {
      invariant every p: Position {
        anchors.has(p) == (area.has(p) and @is_anchor(p) and p.is_before(Position(row, column)))
      }

      if @is_anchor(Position(row, column)) { anchors.push(Position(row, column)) }
    }
  }

  anchors
}

// Swaps rows with columns, in constant time. An edit to rows is one to columns between two of
// these.
fn Layout.transpose(edit self) {
  claim @column_spans == old @row_spans and @row_spans == old @column_spans

  proof tiling_is_symmetric(self)
  swap(edit @column_spans, edit @row_spans)
}

// Whether the spans of one line cover each of its positions once.
spec fn is_partition(line: [Span]) -> Bool {
  every i in 0..line.size {
    line[i].has(i) and line[i].end <= line.size and every j in 0..line.size {
      if line[i].has(j) { line[j] == line[i] }
    }
  }
}

// Whether an area is exactly that of a cell.
pub spec fn Layout.has_area(self, area: Area) -> Bool {
  @has(area.top_left()) and @area_at(area.top_left()) == area
}

// Whether this has `change` more lines than the other along one axis, and as many along the other.
pub spec fn Layout.is_resized(self, other: Layout, axis: Axis, change: Int) -> Bool {
  @row_count() == other.row_count() + (if axis is :rows { change } else { 0 })
    and @column_count() == other.column_count() + (if axis is :columns { change } else { 0 })
}

pub spec fn Layout.is_same_size(self, other: Layout) -> Bool {
  @row_count() == other.row_count() and @column_count() == other.column_count()
}
