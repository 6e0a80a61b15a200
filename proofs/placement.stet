// Why placing a row's cells from left to right begins each where HTML's rules do.

part of placement

proof fn layout_follows_html<T: Owned>(placed: Placement, rows: [List<SpanningCell<T>>]) {
  require placed.is_layout_of(rows)
  claim placed.follows_html(rows)

  prove every row, areas in placed.areas {
    every i, area in areas {
      every column in 0..=area.columns.start {
        (is_asked(rows, placed.areas[..row], row, column)
            or is_asked_by(rows[row], areas[..i], row, column))
          == (column < area.columns.start)
      }
    }
  } by {
    asked_up_to(areas, rows, row, placed.areas[..row], i)
  }
}

// Every column before the end of what a cell asks for is asked for by that cell or an earlier one.
// No earlier cell of its own row asks for a column beyond that.
proof fn asked_up_to<T: Owned>(
  areas: [Area],
  rows: [List<SpanningCell<T>>],
  row: Size,
  above: [List<Area>],
  count: Size,
) {
  require is_row_of(areas, rows, row, above) and count <= areas.size

  spec end = asked_end_of(rows[row], areas, count)
  claim every column in 0..end {
    is_asked(rows, above, row, column) or is_asked_by(rows[row], areas[..count], row, column)
  }

  claim every i in 0..count { asked_end_of(rows[row], areas, i + 1) <= end }

  decreases count

  if count > 0 { asked_up_to(areas, rows, row, above, count - 1) }
}
