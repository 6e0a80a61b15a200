// The terms that the loops of placement/scanning.stet are proved in. Callers needn't know them.

part of placement

// Whether the list says just which positions are on a cell's left side, and which were asked for,
// from this row down.
spec fn is_record_of<T: Owned>(
  last_cells: [LastCell],
  rows: [List<SpanningCell<T>>],
  placed: [List<Area>],
  row: Int,
) -> Bool {
  (every c, last in last_cells { last.free_from == 0 or c < last.asked_end })
    and (every p: Position {
      if p.row >= row { records_left_side(last_cells, p) == has_left_side(placed, p) }
    })
    and every p: Position {
      if row <= p.row < rows.size {
        records_asked(last_cells, p) == is_asked(rows, placed, p.row, p.column)
      }
    }
}

// Whether the last cell that began in a position's column goes down to its row.
spec fn records_left_side(last_cells: [LastCell], p: Position) -> Bool {
  0 <= p.column < last_cells.size and p.row < last_cells[p.column].free_from
}

// Whether a cell that reaches a position's row asked for its column.
spec fn records_asked(last_cells: [LastCell], p: Position) -> Bool {
  any c, last in last_cells { p.row < last.free_from and c <= p.column < last.asked_end }
}

spec fn has_left_side(placed: [List<Area>], p: Position) -> Bool {
  any areas in placed {
    any area in areas { is_left_side(area, p) }
  }
}

spec fn is_left_side(area: Area, p: Position) -> Bool {
  area.rows.has(p.row) and p.column == area.columns.start
}

// The column after the first `count` areas of a row.
pub spec fn end_of(areas: [Area], count: Int) -> Int {
  if 0 < count <= areas.size { areas[count - 1].columns.end } else { 0 }
}

// Going right from a free position, the first one that's covered is on a cell's left side.
proof fn cells_are_met_at_left_sides(placed: [List<Area>], row: Int, columns: Span) {
  require not covers(placed, Position(row, columns.start))
  require every column in columns.start + 1..columns.end {
    not has_left_side(placed, Position(row, column))
  }

  claim every column in columns.start..columns.end { not covers(placed, Position(row, column)) }
}
