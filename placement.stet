// Works out where the cells of uneven rows go.

import ./geometry { Area, Position, Span }

// A cell as a document lists it, like HTML's <td>. It's only listed in the row where it begins.
pub data SpanningCell<T: Owned> { content: T, row_span: Int = 1, column_span: Int = 1 }

// The rows would make a grid with more positions than the caller allowed.
pub data TooLarge { max_positions: Size }

TooLarge is Shown {
  fn text(self) -> Text {
    "the table is larger than max_positions, which is {@max_positions}"
  }
}

// `areas` has an area for each cell, in the same shape as the rows that they came in.
pub data Placement { areas: List<List<Area>>, column_count: Size }

// Puts each cell in the first free column of its row. A cell is cut short where it would pass the
// last row or run into one from a row above.
pub fn place<T: Owned>(rows: [List<SpanningCell<T>>], max_positions: Size) -> Placement
    fails TooLarge {
  claim if succeeds {
    result.areas.size == rows.size
      and rows.size * result.column_count <= max_positions
      and (every row, areas in result.areas { areas.size == rows[row].size })
      and is_orderly(result.areas, rows.size, result.column_count)
  }

  claim if succeeds { result.is_layout_of(rows) }
  claim if succeeds { result.follows_html(rows) }

  // There's only one right answer, and it's refused only if it's too large.
  claim every other: Placement {
    if other.is_layout_of(rows) {
      if succeeds { result == other } else { rows.size * other.column_count > max_positions }
    }
  }

  // For each column, the first row that no cell has reached yet.
  var free_from = List<Size>(), placed = List<List<Area>>()
  for row, cells in rows {
    invariant placed.size == row and rows.size * free_from.size <= max_positions
    invariant is_orderly(placed, rows.size, free_from.size)
    invariant every areas in placed {
      every area in areas { is_taken(free_from, area) }
    }

    invariant tracks(free_from, placed, row)
    invariant every other: Placement {
      if other.is_layout_of(rows) { placed == other.areas[..row] }
    }

    invariant every r in 0..row {
      is_row_of(placed[r], rows[r], Span(r, rows.size), placed[..r])
    }

    invariant free_from.size == 0 or any areas in placed {
      any area in areas { area.columns.end == free_from.size }
    }

    areas =
      place_row(cells, Span(row, rows.size), max_positions, edit free_from, proof_only(placed))

    // A cell from above that has one of this row's new columns has ended.
    prove every earlier in placed {
      every other in earlier {
        every area in areas { not other.overlaps(area) }
      }
    } by {
      spec shared = Position(row, max(other.columns.start, area.columns.start))
      prove if other.overlaps(area) {
        other.has(shared) and area.has(shared) and covers(placed, shared)
      }
    }

    placed.push(areas)
  }

  Placement { areas: placed, column_count: free_from.size }
}

// Places the cells of the first of `rows_left`.
fn place_row<T: Owned>(
  cells: [SpanningCell<T>],
  rows_left: Span,
  max_positions: Size,
  edit free_from: List<Size>,
  above: ProofOnly<List<List<Area>>>,
) -> List<Area> fails TooLarge {
  proved require tracks(free_from, above, rows_left.start)
  spec before = old free_from
  claim if succeeds {
    result.size == cells.size and is_row_placed(result, rows_left, before, free_from)
  }

  claim if succeeds { is_row_of(result, cells, rows_left, above) }
  claim if succeeds { tracks(free_from, above + [result], rows_left.start + 1) }
  claim if succeeds {
    free_from.size == before.size or any area in result { area.columns.end == free_from.size }
  }

  claim every other: List<Area> {
    if is_row_of(other, cells, rows_left, above) {
      if succeeds {
        result == other
      } else {
        any area in other { rows_left.end * area.columns.end > max_positions }
      }
    }
  }

  claim if rows_left.end * before.size <= max_positions {
    rows_left.end * free_from.size <= max_positions
  }

  row = rows_left.start
  max_columns = max_positions / rows_left.end
  var areas = List<Area>(), column = 0
  for done, cell in cells {
    invariant areas.size == done and column == end_of(areas, done)
    invariant free_from.size == max(before.size, column)
    invariant every c in column..free_from.size { free_from[c] == before[c] }

    // The list marks what the rows above took, and what this row has taken so far.
    invariant every p: Position {
      if p.row >= row {
        is_reached(free_from, p) == (is_reached(before, p) or any area in areas { area.has(p) })
      }
    }

    invariant every other: List<Area> {
      if is_row_of(other, cells, rows_left, above) { areas == other[..done] }
    }

    spec from = column
    while column < free_from.size and free_from[column] > row {
      invariant from <= column <= free_from.size and every c in from..column { free_from[c] > row }

      column += 1
    }

    width = free_width(free_from[column..], row, max(cell.column_span, 1))

    // Any right answer has this same area next.
    prove every other: List<Area> {
      if is_row_of(other, cells, rows_left, above) {
        other[done].columns.start == column and other[done].columns.end == column + width
      }
    } by {
      if is_row_of(other, cells, rows_left, above) {
        spec span = other[done].columns
        prove is_area_of(other[done], cell, rows_left, from, above)
        prove not covers(above, Position(row, column))
          and not covers(above, Position(row, span.start))
        prove span.start == column
        prove width == max(cell.column_span, 1) or covers(above, Position(row, column + width))
      }
    }

    if width > max_columns - column { fail TooLarge { max_positions } }
    bottom = row + cell.row_span.clamp(1, rows_left.size())
    free_from.grow_to(column + width, 0)
    free_from[column..column + width].fill(bottom)
    areas.push(Area(Span(row, bottom), Span(column, column + width)))
    column += width
  }

  areas
}

// How many of these columns a cell can have. Those past the end of the list are all free. A cell
// from above that's in the way of a lower row is in the way of this one too, so one row is enough.
fn free_width(free_from: [Size], row: Size, wanted: Int) -> Int {
  require wanted >= 1

  free_from.first_items(wanted).find_where(first => first > row) else wanted
}

// Whether each cell begins in its own row, in the first column that no earlier cell asked for. This
// doesn't look at the areas' sizes, so narrowing one cell can't move another.
pub spec fn Placement.follows_html<T: Owned>(self, rows: [List<SpanningCell<T>>]) -> Bool {
  @areas.size == rows.size and every row, areas in @areas {
    areas.size == rows[row].size and every i, area in areas {
      area.rows.start == row and every column in 0..=area.columns.start {
        (is_asked(rows, @areas[..row], row, column)
            or is_asked_by(rows[row], areas[..i], row, column))
          == (column < area.columns.start)
      }
    }
  }
}

// Whether a position was asked for by one of the cells that have an area in `placed`.
pub spec fn is_asked<T: Owned>(
  rows: [List<SpanningCell<T>>],
  placed: [List<Area>],
  row: Int,
  column: Int,
) -> Bool {
  any r, areas in placed { r < rows.size and is_asked_by(rows[r], areas, row, column) }
}

// The same, for the cells that begin in one row. Each asks for both of its spans in full.
pub spec fn is_asked_by<T: Owned>(
  cells: [SpanningCell<T>],
  areas: [Area],
  row: Int,
  column: Int,
) -> Bool {
  any i, area in areas {
    i < cells.size
      and area.rows.start <= row < area.rows.start + max(cells[i].row_span, 1)
      and area.columns.start <= column < area.columns.start + max(cells[i].column_span, 1)
  }
}

// Whether this is where the cells of these rows belong, with no more columns than they need.
pub spec fn Placement.is_layout_of<T: Owned>(self, rows: [List<SpanningCell<T>>]) -> Bool {
  @areas.size == rows.size
    and (every row, areas in @areas {
      is_row_of(areas, rows[row], Span(row, rows.size), @areas[..row])
    })
    and (every areas in @areas {
      every area in areas { area.columns.end <= @column_count }
    })
    and (@column_count == 0 or any areas in @areas {
      any area in areas { area.columns.end == @column_count }
    })
}

// Whether this is where the cells of the first of `rows_left` belong, under the areas of `above`.
pub spec fn is_row_of<T: Owned>(
  areas: [Area],
  cells: [SpanningCell<T>],
  rows_left: Span,
  above: [List<Area>],
) -> Bool {
  areas.size == cells.size and every i in 0..areas.size {
    is_area_of(areas[i], cells[i], rows_left, end_of(areas, i), above)
  }
}

// Whether an area starts at the first free column at or after `from`, and is as large as its cell
// asks, but for the last row and any cell from above that's in its way.
pub spec fn is_area_of<T: Owned>(
  area: Area,
  cell: SpanningCell<T>,
  rows_left: Span,
  from: Int,
  above: [List<Area>],
) -> Bool {
  row = rows_left.start
  Span { start, end } = area.columns
  wanted = max(cell.column_span, 1)
  area.rows.start == row
    and area.rows.size() == min(max(cell.row_span, 1), rows_left.size())
    and from <= start
    and (every column in from..end { covers(above, Position(row, column)) == (column < start) })
    and (end - start == wanted or (end - start < wanted and covers(above, Position(row, end))))
}

// The column after the first `count` areas of a row.
pub spec fn end_of(areas: [Area], count: Int) -> Int {
  if 0 < count <= areas.size { areas[count - 1].columns.end } else { 0 }
}

pub spec fn covers(placed: [List<Area>], p: Position) -> Bool {
  any areas in placed {
    any area in areas { area.has(p) }
  }
}

// Whether `free_from` says just which positions are covered, from this row down.
pub spec fn tracks(free_from: [Size], placed: [List<Area>], row: Int) -> Bool {
  every p: Position {
    if p.row >= row { is_reached(free_from, p) == covers(placed, p) }
  }
}

pub spec fn is_reached(free_from: [Size], p: Position) -> Bool {
  0 <= p.column < free_from.size and p.row < free_from[p.column]
}

// Whether each area begins in its own row and fits in the grid, and no two overlap.
pub spec fn is_orderly(placed: [List<Area>], row_count: Int, column_count: Int) -> Bool {
  every row, areas in placed {
    is_in_order(areas) and every area in areas {
      area.rows.start == row
        and area.rows.end <= row_count
        and area.columns.end <= column_count
        and every above in 0..row {
          every other in placed[above] { not other.overlaps(area) }
        }
    }
  }
}

// Whether the areas go from left to right.
pub spec fn is_in_order(areas: [Area]) -> Bool {
  every j in 0..areas.size {
    every i in 0..j { areas[i].columns.end <= areas[j].columns.start }
  }
}

spec fn is_taken(free_from: [Size], area: Area) -> Bool {
  area.columns.end <= free_from.size
    and every column in area.columns.start..area.columns.end { free_from[column] >= area.rows.end }
}

// Whether a row's areas took only columns that were free before, and are marked as taken after.
spec fn is_row_placed(areas: [Area], rows_left: Span, before: [Size], after: [Size]) -> Bool {
  after.size >= before.size
    and (every column, first in before { after[column] >= first })
    and is_in_order(areas)
    and every area in areas {
      area.rows.start == rows_left.start
        and area.rows.end <= rows_left.end
        and is_taken(after, area)
        and every column in 0..before.size {
          if area.columns.has(column) { before[column] <= rows_left.start }
        }
    }
}
