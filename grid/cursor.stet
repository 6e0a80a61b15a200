// Where the arrow keys and Tab take the cursor.

part of mergegrid

pub type Direction = up | down | left | right

// Returns where an arrow key leads, which is the first position past the edge of the cell that
// covers `from`. It's in line with `from`, so a cursor that crosses a merged cell stays in its own
// row or column. Returns none at the edge of the grid, or if `from` is outside it.
pub fn Grid.neighbor(self, from: Position, direction: Direction) -> Position? {
  claim if result is some(to) {
    @has(from) and @has(to) and is_toward(from, to, direction) and not @area(from).has(to)
  }

  // No cell is skipped.
  claim every p: Position {
    if @has(from) and @has(p) and is_toward(from, p, direction) and not @area(from).has(p) {
      result is some(to) and (p == to or is_toward(to, p, direction))
    }
  }

  if not @has(from) { return none }
  Area { rows, columns } = @layout.area_at(from)
  to = match direction {
    :up => Position(rows.start - 1, from.column)
    :down => Position(rows.end, from.column)
    :left => Position(from.row, columns.start - 1)
    :right => Position(from.row, columns.end)
  }

  if @has(to) { to } else { none }
}

// Returns where the Tab key leads, which is the top left of the next cell in reading order. Returns
// none from the last cell, or if `from` is outside the grid.
pub fn Grid.next_cell(self, from: Position) -> Position? {
  claim if result is some(to) {
    @has(from) and @starts_cell(to) and @area(from).top_left().is_before(to)
  }

  claim every p: Position {
    if @has(from) and @starts_cell(p) and @area(from).top_left().is_before(p) {
      result is some(to) and not p.is_before(to)
    }
  }

  if not @has(from) { return none }
  first = @layout.area_at(from).top_left()
  for row in first.row..@row_count() {
    start = if row == first.row { first.column + 1 } else { 0 }
    for column in start..@column_count() {
      if @layout.is_anchor(Position(row, column)) { return Position(row, column) }
    }
  }

  none
}

// The opposite of next_cell.
pub fn Grid.previous_cell(self, from: Position) -> Position? {
  claim if result is some(to) {
    @has(from) and @starts_cell(to) and to.is_before(@area(from).top_left())
  }

  claim every p: Position {
    if @has(from) and @starts_cell(p) and p.is_before(@area(from).top_left()) {
      result is some(to) and not to.is_before(p)
    }
  }

  if not @has(from) { return none }
  first = @layout.area_at(from).top_left()
  for row in reverse 0..first.row + 1 {
    end = if row == first.row { first.column } else { @column_count() }
    for column in reverse 0..end {
      if @layout.is_anchor(Position(row, column)) { return Position(row, column) }
    }
  }

  none
}

// Whether a straight line in this direction leads from one position to the other.
pub spec fn is_toward(from: Position, to: Position, direction: Direction) -> Bool {
  match direction {
    :up => to.column == from.column and to.row < from.row
    :down => to.column == from.column and to.row > from.row
    :left => to.row == from.row and to.column < from.column
    :right => to.row == from.row and to.column > from.column
  }
}

// Whether a position is the top left of a cell.
pub spec fn Grid.starts_cell(self, p: Position) -> Bool { @has(p) and @area(p).top_left() == p }
