// Places the cells a row at a time, from left to right, as though there were no last column.

part of placement

// How far the last cell that began in a column goes. A list of these has one for each column.
data LastCell {
  free_from: Size = 0,  // The first row that it doesn't reach.
  asked_end: u64 = 0,  // The column after all that it asked for, which may be too large for an Int.
}

// Places the cells before the last column is known. It fails if one would begin too far right.
fn place_in_full<T: Owned>(rows: [List<SpanningCell<T>>], max_positions: Size) -> List<List<Area>>
    fails TooLarge {
  claim if succeeds { are_rows_of(result, rows, endless) }
  claim every other: List<List<Area>> {
    if are_rows_of(other, rows, endless) {
      if succeeds {
        result == other
      } else {
        any areas in other { begins_past_limit(areas, rows.size, max_positions) }
      }
    }
  }

  // This ends at the last column where a cell begins, however many more are covered or asked for.
  var last_cells = List<LastCell>(), placed = List<List<Area>>()
  for row in 0..rows.size {
    // The list is all that a row needs to know of those above it.
    invariant is_record_of(last_cells, rows, placed, row)
    invariant every other: List<List<Area>> {
      if are_rows_of(other, rows, endless) { placed == other[..row] }
    }

    areas = place_row(rows, row, max_positions, edit last_cells, proof_only(placed))
    placed.push(areas)
  }

  placed
}

// Places the cells that begin in one row.
fn place_row<T: Owned>(
  rows: [List<SpanningCell<T>>],
  row: Size,
  max_positions: Size,
  edit last_cells: List<LastCell>,
  above: ProofOnly<List<List<Area>>>,
) -> List<Area> fails TooLarge {
  require row < rows.size
  proved require rows.size * last_cells.size <= max_positions
  proved require is_ready_for(row, last_cells, rows, above)
  claim if succeeds { is_row_of(result, rows, row, above, endless) }
  claim if succeeds { is_record_of(last_cells, rows, above + [result], row + 1) }
  claim every other: List<Area> {
    if is_row_of(other, rows, row, above, endless) {
      if succeeds { result == other } else { begins_past_limit(other, rows.size, max_positions) }
    }
  }

  // However far right a cell is pushed, the list never outgrows the limit.
  claim rows.size * last_cells.size <= max_positions

  max_columns = max_positions / rows.size

  // Where the previous cell ends, and where it would if it had all that it asked for.
  var areas = List<Area>(), end = 0, asked_end: u64 = 0
  for done, cell in rows[row] {
    invariant areas.size == done and end == end_of(areas, done)
    invariant end <= asked_end and asked_end == asked_end_of(rows[row], areas, done)
    invariant is_start_of_row(areas, rows, row, above)
    invariant is_record_so_far(last_cells, old last_cells, rows, row, areas)

    unasked = first_unasked(last_cells, row, end, asked_end)

    // Any right answer begins the cell there too.
    prove is_first_unasked(unasked, asked_end, rows, row, above)
    prove every other: List<Area> {
      if is_row_of(other, rows, row, above, endless) { other[done].columns.start == unasked }
    }

    if unasked >= u64(max_columns) { fail TooLarge { max_positions } }
    area = largest_area(cell, row, Size(unasked), rows.size, last_cells)

    // The list has only left sides, but that's enough to keep the area off every cell above.
    proof cells_are_met_at_left_sides(above, row, area.columns)
    prove is_area_of(area, cell, rows, row, asked_end, above, endless)

    end = area.columns.end
    asked_end = unasked + u64(max(cell.column_span, 1))
    record(edit last_cells, area, asked_end)
    areas.push(area)
  }

  areas
}

// The first column, at or after `from`, that no cell from above asked for. The search starts back
// at `next`, where the previous cell really ends, since a cell from above that's between the two
// may have asked for columns beyond `from`.
fn first_unasked(last_cells: [LastCell], row: Size, next: Size, from: u64) -> u64 {
  claim from <= result
  claim every c in next..last_cells.size {
    if c <= result and last_cells[c].free_from > row { last_cells[c].asked_end <= result }
  }

  claim every skipped in from..result {
    any c in next..last_cells.size {
      c <= skipped < last_cells[c].asked_end and last_cells[c].free_from > row
    }
  }

  var first = from
  for c in next..last_cells.size {
    if c > first { break }
    if last_cells[c].free_from > row { first = max(first, last_cells[c].asked_end) }
  }

  first
}

// As much as a cell can have of what it asks for, if it begins in this row and column.
fn largest_area<T: Owned>(
  cell: SpanningCell<T>,
  row: Size,
  column: Size,
  row_count: Size,
  last_cells: [LastCell],
) -> Area {
  require row < row_count and column < endless

  height = cell.row_span.clamp(1, row_count - row)
  width = free_width(last_cells, row, column, cell.column_span.clamp(1, endless - column))
  Area(Span(row, row + height), Span(column, column + width))
}

// How many columns a cell can have, given that the one at `start` is free. It stops where a cell
// from above begins. One that's in the way of a lower row is in the way of this one too, so one row
// is enough.
fn free_width(last_cells: [LastCell], row: Size, start: Size, wanted: Int) -> Int {
  require wanted >= 1
  claim 1 <= result <= wanted
  claim every c in start + 1..min(start + result, last_cells.size) {
    last_cells[c].free_from <= row
  }

  claim result == wanted
    or (start + result < last_cells.size and last_cells[start + result].free_from > row)

  for width in 1..min(wanted, last_cells.size - start) {
    if last_cells[start + width].free_from > row { return width }
  }

  wanted
}

// Records a new cell in the column where it begins, so that a wide one costs no more.
fn record(edit last_cells: List<LastCell>, area: Area, asked_end: u64) {
  spec before = old last_cells
  spec first = area.columns.start
  proved require first >= last_cells.size or last_cells[first].free_from <= area.rows.start
  proved require area.columns.end <= asked_end
  claim last_cells.size == max(before.size, first + 1)
  claim every c, last in last_cells {
    if c == first {
      last == LastCell { free_from: area.rows.end, asked_end }
    } else {
      last == if c < before.size { before[c] } else { LastCell {} }
    }
  }

  // That column was free, so no cell that still asks for anything is forgotten.
  claim every p: Position {
    if p.row >= area.rows.start {
      records_left_side(last_cells, p) == (records_left_side(before, p) or is_left_side(area, p))
        and records_asked(last_cells, p)
          == (records_asked(before, p)
            or (p.row < area.rows.end and area.columns.start <= p.column < asked_end))
    }
  }

  last_cells.grow_to(area.columns.start + 1, LastCell {})
  last_cells[area.columns.start] = LastCell { free_from: area.rows.end, asked_end }
}
