// The rules of an import, which callers rely on. `is_layout_of` says where each cell belongs, and
// is built from the definitions that follow it. None of this runs.

part of placement

// Whether this is where the cells of these rows belong. They're where they would be if there were
// no last column, but narrowed to the width that those areas call for.
pub spec fn Placement.is_layout_of<T: Owned>(self, rows: [List<SpanningCell<T>>]) -> Bool {
  @column_count < endless
    and are_rows_of(@areas, rows, @column_count)
    and any full: List<List<Area>> {
      are_rows_of(full, rows, endless)
        and is_width_for(@column_count, full)
        and is_narrowed(@areas, full, @column_count)
    }
}

// Whether this is where the cells of these rows belong in a grid of some width.
pub spec fn are_rows_of<T: Owned>(
  placed: [List<Area>],
  rows: [List<SpanningCell<T>>],
  width: Int,
) -> Bool {
  placed.size == rows.size
    and every row, areas in placed { is_row_of(areas, rows, row, placed[..row], width) }
}

// The same, for the cells that begin in one row, under the areas of `above`.
pub spec fn is_row_of<T: Owned>(
  areas: [Area],
  rows: [List<SpanningCell<T>>],
  row: Int,
  above: [List<Area>],
  width: Int,
) -> Bool {
  0 <= row < rows.size and areas.size == rows[row].size and every i in 0..areas.size {
    is_area_of(areas[i], rows[row][i], rows, row, asked_end_of(rows[row], areas, i), above, width)
  }
}

// Whether an area starts at the first column at or after `from` that no cell from above asked for,
// and is as large as its cell asks, but for the last row, the last column and any cell from above
// that's in its way.
pub spec fn is_area_of<T: Owned>(
  area: Area,
  cell: SpanningCell<T>,
  rows: [List<SpanningCell<T>>],
  row: Int,
  from: Int,
  above: [List<Area>],
  width: Int,
) -> Bool {
  Span { start, end } = area.columns
  wanted = max(cell.column_span, 1)
  area.rows.start == row
    and area.rows.size() == min(max(cell.row_span, 1), rows.size - row)
    and from <= start
    and end <= width
    and (every column in from..=start { is_asked(rows, above, row, column) == (column < start) })
    and (every column in start..end { not covers(above, Position(area.rows.start, column)) })
    and (end - start == wanted
      or (end - start < wanted and (end == width or covers(above, Position(area.rows.start, end)))))
}

// The column after all that the first `count` cells of a row asked for.
pub spec fn asked_end_of<T: Owned>(cells: [SpanningCell<T>], areas: [Area], count: Int) -> Int {
  if not (0 < count <= min(cells.size, areas.size)) { return 0 }
  areas[count - 1].columns.start + max(cells[count - 1].column_span, 1)
}

// Whether a position was asked for by one of the cells that have an area in `placed`.
pub spec fn is_asked<T: Owned>(
  rows: [List<SpanningCell<T>>],
  placed: [List<Area>],
  row: Int,
  column: Int,
) -> Bool {
  any r, areas in placed { r < rows.size and is_asked_by(rows[r], areas, row, column) }
}

// The same, for the cells that begin in one row. Each asks for both of its spans in full.
pub spec fn is_asked_by<T: Owned>(
  cells: [SpanningCell<T>],
  areas: [Area],
  row: Int,
  column: Int,
) -> Bool {
  any i, area in areas {
    i < cells.size
      and area.rows.start <= row < area.rows.start + max(cells[i].row_span, 1)
      and area.columns.start <= column < area.columns.start + max(cells[i].column_span, 1)
  }
}

pub spec fn covers(placed: [List<Area>], p: Position) -> Bool {
  any areas in placed {
    any area in areas { area.has(p) }
  }
}

// Whether a width is that of the shortest row, or just enough for every cell to begin, whichever is
// more.
pub spec fn is_width_for(width: Int, full: [List<Area>]) -> Bool {
  (every areas in full {
    every area in areas { area.columns.start < width }
  })
    and (full.size == 0 or any row in 0..full.size { not reaches(full, row, width + 1) })
    and (width == 0
      or begins_in(full, width - 1)
      or (full.size > 0 and every row in 0..full.size { reaches(full, row, width) }))
}

// Whether a cell makes a row at least this long.
pub spec fn reaches(placed: [List<Area>], row: Int, length: Int) -> Bool {
  any areas in placed {
    any area in areas { area.rows.has(row) and length <= area.columns.end }
  }
}

pub spec fn begins_in(placed: [List<Area>], column: Int) -> Bool {
  any areas in placed {
    any area in areas { area.columns.start == column }
  }
}

// Whether these are the areas of `full`, each ending at the last column if it reached further.
pub spec fn is_narrowed(placed: [List<Area>], full: [List<Area>], width: Int) -> Bool {
  placed.size == full.size and every row, areas in placed {
    areas.size == full[row].size
      and every i, area in areas { is_narrowed_area(area, full[row][i], width) }
  }
}

spec fn is_narrowed_area(area: Area, full: Area, width: Int) -> Bool {
  area.rows == full.rows
    and area.columns.start == full.columns.start
    and area.columns.end == min(full.columns.end, width)
}

// Whether each cell begins in its own row, in the first column that no earlier cell asked for. This
// doesn't look at the areas' sizes, so narrowing one cell can't move another.
pub spec fn Placement.follows_html<T: Owned>(self, rows: [List<SpanningCell<T>>]) -> Bool {
  @areas.size == rows.size and every row, areas in @areas {
    areas.size == rows[row].size and every i, area in areas {
      area.rows.start == row and every column in 0..=area.columns.start {
        (is_asked(rows, @areas[..row], row, column)
            or is_asked_by(rows[row], areas[..i], row, column))
          == (column < area.columns.start)
      }
    }
  }
}

// Whether each area begins in its own row and fits in the grid, and no two overlap.
pub spec fn is_orderly(placed: [List<Area>], row_count: Int, column_count: Int) -> Bool {
  every row, areas in placed {
    go_left_to_right(areas) and every area in areas {
      area.rows.start == row
        and area.rows.end <= row_count
        and area.columns.end <= column_count
        and every above in 0..row {
          every other in placed[above] { not other.overlaps(area) }
        }
    }
  }
}

// Whether the areas go from left to right.
pub spec fn go_left_to_right(areas: [Area]) -> Bool {
  every j in 0..areas.size {
    every i in 0..j { areas[i].columns.end <= areas[j].columns.start }
  }
}
