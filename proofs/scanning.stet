// The terms that the loops of placement/scanning.stet are proved in. Callers needn't know them.

part of placement

// Whether one of the areas begins in a column that a grid within the limit can't have.
spec fn begins_past_limit(areas: [Area], row_count: Int, max_positions: Int) -> Bool {
  any area in areas { row_count * (area.columns.start + 1) > max_positions }
}

// Whether the rows above this one are recorded, and cover nothing that they didn't ask for.
spec fn is_ready_for<T: Owned>(
  row: Int,
  last_cells: [LastCell],
  rows: [List<SpanningCell<T>>],
  above: [List<Area>],
) -> Bool {
  above.size == row and is_record_of(last_cells, rows, above, row) and every p: Position {
    if covers(above, p) { is_asked(rows, above, p.row, p.column) }
  }
}

// Whether these areas are right for the first cells of a row, and no others would be.
spec fn is_start_of_row<T: Owned>(
  areas: [Area],
  rows: [List<SpanningCell<T>>],
  row: Size,
  above: [List<Area>],
) -> Bool {
  row < rows.size
    and areas.size <= rows[row].size
    and (every i, area in areas {
      is_area_of(area, rows[row][i], rows, row, asked_end_of(rows[row], areas, i), above, endless)
    })
    and every other: List<Area> {
      if is_row_of(other, rows, row, above, endless) { areas == other[..areas.size] }
    }
}

// Whether the list says just which positions are on a cell's left side, and which were asked for,
// from this row down.
spec fn is_record_of<T: Owned>(
  last_cells: [LastCell],
  rows: [List<SpanningCell<T>>],
  placed: [List<Area>],
  row: Int,
) -> Bool {
  (every c, last in last_cells { last.free_from == 0 or c < last.asked_end })
    and (every p: Position {
      if p.row >= row { records_left_side(last_cells, p) == has_left_side(placed, p) }
    })
    and every p: Position {
      if row <= p.row < rows.size {
        records_asked(last_cells, p) == is_asked(rows, placed, p.row, p.column)
      }
    }
}

// Whether the list records all that it did before this row, and the row's first areas too.
spec fn is_record_so_far<T: Owned>(
  last_cells: [LastCell],
  before: [LastCell],
  rows: [List<SpanningCell<T>>],
  row: Size,
  areas: [Area],
) -> Bool {
  end = end_of(areas, areas.size)
  row < rows.size
    and before.size <= last_cells.size <= max(before.size, end)
    and (every c in end..last_cells.size { last_cells[c] == before[c] })
    and (every c, last in before {
      if c < end and last.free_from > row {
        last.asked_end <= asked_end_of(rows[row], areas, areas.size)
      }
    })
    and (every p: Position {
      if p.row >= row {
        records_left_side(last_cells, p)
          == (records_left_side(before, p) or any area in areas { is_left_side(area, p) })
      }
    })
    and every p: Position {
      if row <= p.row < rows.size {
        records_asked(last_cells, p)
          == (records_asked(before, p) or is_asked_by(rows[row], areas, p.row, p.column))
      }
    }
}

// Whether the last cell that began in a position's column goes down to its row.
spec fn records_left_side(last_cells: [LastCell], p: Position) -> Bool {
  0 <= p.column < last_cells.size and p.row < last_cells[p.column].free_from
}

// Whether a cell that reaches a position's row asked for its column.
spec fn records_asked(last_cells: [LastCell], p: Position) -> Bool {
  any c, last in last_cells { p.row < last.free_from and c <= p.column < last.asked_end }
}

spec fn has_left_side(placed: [List<Area>], p: Position) -> Bool {
  any areas in placed {
    any area in areas { is_left_side(area, p) }
  }
}

spec fn is_left_side(area: Area, p: Position) -> Bool {
  area.rows.has(p.row) and p.column == area.columns.start
}

// The column after the first `count` areas of a row.
pub spec fn end_of(areas: [Area], count: Int) -> Int {
  if 0 < count <= areas.size { areas[count - 1].columns.end } else { 0 }
}

// Whether a column is the first, at or after `from`, that no cell from above asked for.
spec fn is_first_unasked<T: Owned>(
  first: Int,
  from: Int,
  rows: [List<SpanningCell<T>>],
  row: Int,
  above: [List<Area>],
) -> Bool {
  from <= first and every column in from..=first {
    if column <= Size.largest() { is_asked(rows, above, row, column) == (column < first) }
  }
}

// Going right from a free position, the first one that's covered is on a cell's left side.
proof fn cells_are_met_at_left_sides(placed: [List<Area>], row: Int, columns: Span) {
  require not covers(placed, Position(row, columns.start))
  require every column in columns.start + 1..columns.end {
    not has_left_side(placed, Position(row, column))
  }

  claim every column in columns.start..columns.end { not covers(placed, Position(row, column)) }
}
