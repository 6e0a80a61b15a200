// Why placing a row's cells from left to right begins each where HTML's rules do, and why narrowing
// them afterwards spoils nothing.

part of placement

proof fn layout_follows_html<T: Owned>(placed: Placement, rows: [List<SpanningCell<T>>]) {
  require are_rows_of(placed.areas, rows, placed.column_count)
  claim placed.follows_html(rows)

  prove every row, areas in placed.areas {
    every i, area in areas {
      every column in 0..=area.columns.start {
        (is_asked(rows, placed.areas[..row], row, column)
            or is_asked_by(rows[row], areas[..i], row, column))
          == (column < area.columns.start)
      }
    }
  } by {
    asked_up_to(areas, rows, row, placed.areas[..row], placed.column_count, i)
  }
}

// Every column before the end of what a cell asks for is asked for by that cell or an earlier one.
// No earlier cell of its own row asks for a column beyond that.
proof fn asked_up_to<T: Owned>(
  areas: [Area],
  rows: [List<SpanningCell<T>>],
  row: Size,
  above: [List<Area>],
  width: Int,
  count: Size,
) {
  require is_row_of(areas, rows, row, above, width) and count <= areas.size

  spec end = asked_end_of(rows[row], areas, count)
  claim every column in 0..end {
    is_asked(rows, above, row, column) or is_asked_by(rows[row], areas[..count], row, column)
  }

  claim every i in 0..count { asked_end_of(rows[row], areas, i + 1) <= end }

  decreases count

  if count > 0 { asked_up_to(areas, rows, row, above, width, count - 1) }
}

proof fn layout_is_orderly<T: Owned>(placed: Placement, rows: [List<SpanningCell<T>>]) {
  require are_rows_of(placed.areas, rows, placed.column_count)
  claim is_orderly(placed.areas, rows.size, placed.column_count)

  prove every row, areas in placed.areas {
    every area in areas {
      every above in 0..row {
        every other in placed.areas[above] { not other.overlaps(area) }
      }
    }
  } by {
    spec shared = Position(row, max(other.columns.start, area.columns.start))
    prove if other.overlaps(area) {
      other.has(shared) and area.has(shared) and covers(placed.areas[..row], shared)
    }
  }
}

// Narrowing changes nothing that was asked for, nor what's covered in the columns that are left.
proof fn narrowing_moves_no_cell<T: Owned>(
  placed: Placement,
  full: [List<Area>],
  rows: [List<SpanningCell<T>>],
) {
  require are_rows_of(full, rows, endless) and is_narrowed(placed.areas, full, placed.column_count)
  require placed.column_count < endless
  claim are_rows_of(placed.areas, rows, placed.column_count)
}
