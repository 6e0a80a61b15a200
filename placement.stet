// Works out where the cells of uneven rows go.

part proofs/placement

import ./geometry { Area, Position, Span }

// A cell as a document lists it, like HTML's <td>. It's only listed in the row where it begins.
pub data SpanningCell<T: Owned> { content: T, row_span: Int = 1, column_span: Int = 1 }

// The rows would make a grid with more positions than the caller allowed.
pub data TooLarge { max_positions: Size }

TooLarge is Shown {
  fn text(self) -> Text {
    "the table is larger than max_positions, which is {@max_positions}"
  }
}

// `areas` has an area for each cell, in the same shape as the rows that they came in.
pub data Placement { areas: List<List<Area>>, column_count: Size }

// How far the last cell that covered a column goes.
data Column {
  free_from: Size = 0,  // The first row that it doesn't reach.
  asked_end: u64 = 0,  // The column after all that it asked for, which may be too large for an Int.
}

// Begins each cell in the first column of its row that no earlier cell asked for. A cell is cut
// short where it would pass the last row or run into one from a row above.
pub fn place<T: Owned>(rows: [List<SpanningCell<T>>], max_positions: Size) -> Placement
    fails TooLarge {
  claim if succeeds {
    result.areas.size == rows.size
      and rows.size * result.column_count <= max_positions
      and (every row, areas in result.areas { areas.size == rows[row].size })
      and is_orderly(result.areas, rows.size, result.column_count)
  }

  claim if succeeds { result.is_layout_of(rows) }
  claim if succeeds { result.follows_html(rows) }

  // There's only one right answer, and it's refused only if it's too large.
  claim every other: Placement {
    if other.is_layout_of(rows) {
      if succeeds { result == other } else { rows.size * other.column_count > max_positions }
    }
  }

  // This ends at the last column that a cell covers, however many more were asked for.
  var columns = List<Column>(), placed = List<List<Area>>()
  for row in 0..rows.size {
    invariant is_orderly(placed, rows.size, columns.size)

    // The list is all that a row needs to know of those above it.
    invariant tracks(columns, rows, placed, row)
    invariant every other: Placement {
      if other.is_layout_of(rows) { placed == other.areas[..row] }
    }

    invariant every r in 0..row { is_row_of(placed[r], rows, r, placed[..r]) }

    areas = place_row(rows, row, max_positions, edit columns, proof_only(placed))

    // A cell from above that has one of this row's new columns has ended.
    prove every earlier in placed {
      every other in earlier {
        every area in areas { not other.overlaps(area) }
      }
    } by {
      spec shared = Position(row, max(other.columns.start, area.columns.start))
      prove if other.overlaps(area) {
        other.has(shared) and area.has(shared) and covers(placed, shared)
      }
    }

    placed.push(areas)
  }

  placement = Placement { areas: placed, column_count: columns.size }
  proof layout_follows_html(placement, rows)
  placement
}

// Places the cells that begin in one row.
fn place_row<T: Owned>(
  rows: [List<SpanningCell<T>>],
  row: Size,
  max_positions: Size,
  edit columns: List<Column>,
  above: ProofOnly<List<List<Area>>>,
) -> List<Area> fails TooLarge {
  require row < rows.size
  proved require above.size == row and tracks(columns, rows, above, row)
  spec before = old columns
  claim if succeeds {
    result.size == rows[row].size and is_row_placed(result, Span(row, rows.size), before, columns)
  }

  claim if succeeds { is_row_of(result, rows, row, above) }
  claim if succeeds { tracks(columns, rows, above + [result], row + 1) }
  claim if succeeds {
    columns.size == before.size or any area in result { area.columns.end == columns.size }
  }

  claim every other: List<Area> {
    if is_row_of(other, rows, row, above) {
      if succeeds {
        result == other
      } else {
        any area in other { rows.size * area.columns.end > max_positions }
      }
    }
  }

  claim if rows.size * before.size <= max_positions { rows.size * columns.size <= max_positions }

  max_columns = max_positions / rows.size

  // Where the previous cell ends, and where it would if it had all that it asked for.
  var areas = List<Area>(), end = 0, asked_end: u64 = 0
  for done, cell in rows[row] {
    invariant areas.size == done and end == end_of(areas, done)
    invariant end <= asked_end and asked_end == asked_end_of(rows[row], areas, done)
    invariant columns.size == max(before.size, end)
    invariant every c in end..columns.size { columns[c] == before[c] }
    invariant every c, column in columns { column.free_from == 0 or c < column.asked_end }
    invariant every c, column in before {
      if c < end and column.free_from > row { column.asked_end <= asked_end }
    }

    // The list marks what the rows above took, and what this row has taken so far.
    invariant every p: Position {
      if p.row >= row {
        is_reached(columns, p) == (is_reached(before, p) or any area in areas { area.has(p) })
      }
    }

    // It does the same for what they asked for.
    invariant every p: Position {
      if row <= p.row < rows.size {
        is_reserved(columns, p)
          == (is_reserved(before, p) or is_asked_by(rows[row], areas, p.row, p.column))
      }
    }

    invariant every i in 0..done {
      is_area_of(areas[i], rows[row][i], rows, row, asked_end_of(rows[row], areas, i), above)
    }

    invariant every other: List<Area> {
      if is_row_of(other, rows, row, above) { areas == other[..done] }
    }

    spec from = asked_end
    unasked = first_unasked(columns, row, end, asked_end)
    prove every column in from..=unasked {
      if column <= Size.largest() { is_asked(rows, above, row, column) == (column < unasked) }
    } by {
      if column <= Size.largest() {
        prove is_reserved(before, Position(row, Int(column))) == (column < unasked)
      }
    }

    prove every other: List<Area> {
      if is_row_of(other, rows, row, above) { other[done].columns.start == unasked }
    }

    start = Size.of(unasked) else fail TooLarge { max_positions }
    wanted = max(cell.column_span, 1)
    width = free_width(columns, row, start, wanted)

    // Any right answer has this same area next.
    prove every other: List<Area> {
      if is_row_of(other, rows, row, above) { other[done].columns.end == start + width }
    } by {
      if is_row_of(other, rows, row, above) {
        prove width == wanted or covers(above, Position(row, start + width))
      }
    }

    if width > max_columns - start { fail TooLarge { max_positions } }
    bottom = row + cell.row_span.clamp(1, rows.size - row)
    end = start + width
    asked_end = unasked + u64(wanted)
    placed = Area(Span(row, bottom), Span(start, end))
    mark(edit columns, placed, asked_end)
    areas.push(placed)
  }

  areas
}

// Records a new cell in the columns that it covers.
fn mark(edit columns: List<Column>, area: Area, asked_end: u64) {
  spec before = old columns
  proved require every c, column in columns {
    if area.columns.has(c) { column.free_from <= area.rows.start }
  }

  proved require area.columns.end <= asked_end
  claim columns.size == max(before.size, area.columns.end)
  claim every c, column in columns {
    if area.columns.has(c) {
      column == Column { free_from: area.rows.end, asked_end }
    } else {
      column == if c < before.size { before[c] } else { Column {} }
    }
  }

  // Those columns were free, so no cell that still asks for anything is forgotten.
  claim every p: Position {
    if p.row >= area.rows.start {
      is_reached(columns, p) == (is_reached(before, p) or area.has(p))
        and is_reserved(columns, p)
          == (is_reserved(before, p)
            or (p.row < area.rows.end and area.columns.start <= p.column < asked_end))
    }
  }

  Span { start, end } = area.columns
  columns.grow_to(end, Column {})

  // Most cells have one column, and for those a loop is quicker than `fill`.
  for edit column in columns[start..end] { column = Column { free_from: area.rows.end, asked_end } }
}

// The first column, at or after `from`, that no cell from above asked for. The search starts back
// at `next`, where the previous cell really ends, since a cell from above that's between the two
// may have asked for columns beyond `from`.
fn first_unasked(columns: [Column], row: Size, next: Size, from: u64) -> u64 {
  claim from <= result
  claim every c in next..columns.size {
    if c <= result and columns[c].free_from > row { columns[c].asked_end <= result }
  }

  claim every skipped in from..result {
    any c in next..columns.size {
      c <= skipped < columns[c].asked_end and columns[c].free_from > row
    }
  }

  var first = from
  for c in next..columns.size {
    if c > first { break }
    if columns[c].free_from > row { first = max(first, columns[c].asked_end) }
  }

  first
}

// How many columns a cell can have, given that the one at `start` is free. So are those past the
// end of the list. A cell from above that's in the way of a lower row is in the way of this one
// too, so one row is enough.
fn free_width(columns: [Column], row: Size, start: Size, wanted: Int) -> Int {
  require wanted >= 1
  claim 1 <= result <= wanted
  claim every c in start + 1..min(start + result, columns.size) { columns[c].free_from <= row }
  claim result == wanted
    or (start + result < columns.size and columns[start + result].free_from > row)

  for width in 1..min(wanted, columns.size - start) {
    if columns[start + width].free_from > row { return width }
  }

  wanted
}

// Whether each cell begins in its own row, in the first column that no earlier cell asked for. This
// doesn't look at the areas' sizes, so narrowing one cell can't move another.
pub spec fn Placement.follows_html<T: Owned>(self, rows: [List<SpanningCell<T>>]) -> Bool {
  @areas.size == rows.size and every row, areas in @areas {
    areas.size == rows[row].size and every i, area in areas {
      area.rows.start == row and every column in 0..=area.columns.start {
        (is_asked(rows, @areas[..row], row, column)
            or is_asked_by(rows[row], areas[..i], row, column))
          == (column < area.columns.start)
      }
    }
  }
}

// Whether a position was asked for by one of the cells that have an area in `placed`.
pub spec fn is_asked<T: Owned>(
  rows: [List<SpanningCell<T>>],
  placed: [List<Area>],
  row: Int,
  column: Int,
) -> Bool {
  any r, areas in placed { r < rows.size and is_asked_by(rows[r], areas, row, column) }
}

// The same, for the cells that begin in one row. Each asks for both of its spans in full.
pub spec fn is_asked_by<T: Owned>(
  cells: [SpanningCell<T>],
  areas: [Area],
  row: Int,
  column: Int,
) -> Bool {
  any i, area in areas {
    i < cells.size
      and area.rows.start <= row < area.rows.start + max(cells[i].row_span, 1)
      and area.columns.start <= column < area.columns.start + max(cells[i].column_span, 1)
  }
}

// Whether this is where the cells of these rows belong, with no more columns than they need.
pub spec fn Placement.is_layout_of<T: Owned>(self, rows: [List<SpanningCell<T>>]) -> Bool {
  @areas.size == rows.size
    and (every row, areas in @areas { is_row_of(areas, rows, row, @areas[..row]) })
    and (every areas in @areas {
      every area in areas { area.columns.end <= @column_count }
    })
    and (@column_count == 0 or any areas in @areas {
      any area in areas { area.columns.end == @column_count }
    })
}

// Whether this is where the cells that begin in a row belong, under the areas of `above`.
pub spec fn is_row_of<T: Owned>(
  areas: [Area],
  rows: [List<SpanningCell<T>>],
  row: Int,
  above: [List<Area>],
) -> Bool {
  0 <= row < rows.size and areas.size == rows[row].size and every i in 0..areas.size {
    is_area_of(areas[i], rows[row][i], rows, row, asked_end_of(rows[row], areas, i), above)
  }
}

// Whether an area starts at the first column at or after `from` that no cell from above asked for,
// and is as large as its cell asks, but for the last row and any cell from above that's in its way.
pub spec fn is_area_of<T: Owned>(
  area: Area,
  cell: SpanningCell<T>,
  rows: [List<SpanningCell<T>>],
  row: Int,
  from: Int,
  above: [List<Area>],
) -> Bool {
  Span { start, end } = area.columns
  wanted = max(cell.column_span, 1)
  area.rows.start == row
    and area.rows.size() == min(max(cell.row_span, 1), rows.size - row)
    and from <= start
    and (every column in from..=start { is_asked(rows, above, row, column) == (column < start) })
    and (every column in start..end { not covers(above, Position(area.rows.start, column)) })
    and (end - start == wanted
      or (end - start < wanted and covers(above, Position(area.rows.start, end))))
}

// The column after all that the first `count` cells of a row asked for.
pub spec fn asked_end_of<T: Owned>(cells: [SpanningCell<T>], areas: [Area], count: Int) -> Int {
  if not (0 < count <= min(cells.size, areas.size)) { return 0 }
  areas[count - 1].columns.start + max(cells[count - 1].column_span, 1)
}

// The column after the first `count` areas of a row.
pub spec fn end_of(areas: [Area], count: Int) -> Int {
  if 0 < count <= areas.size { areas[count - 1].columns.end } else { 0 }
}

pub spec fn covers(placed: [List<Area>], p: Position) -> Bool {
  any areas in placed {
    any area in areas { area.has(p) }
  }
}

// Whether the columns say just which positions are covered, and which were asked for, from this row
// down.
spec fn tracks<T: Owned>(
  columns: [Column],
  rows: [List<SpanningCell<T>>],
  placed: [List<Area>],
  row: Int,
) -> Bool {
  (every c, column in columns { column.free_from == 0 or c < column.asked_end })
    and (every p: Position {
      if p.row >= row { is_reached(columns, p) == covers(placed, p) }
    })
    and every p: Position {
      if row <= p.row < rows.size {
        is_reserved(columns, p) == is_asked(rows, placed, p.row, p.column)
      }
    }
}

spec fn is_reached(columns: [Column], p: Position) -> Bool {
  0 <= p.column < columns.size and p.row < columns[p.column].free_from
}

// Whether a cell that reaches a position's row asked for its column.
spec fn is_reserved(columns: [Column], p: Position) -> Bool {
  any c, column in columns {
    p.row < column.free_from and c <= p.column < column.asked_end
  }
}

// Whether each area begins in its own row and fits in the grid, and no two overlap.
pub spec fn is_orderly(placed: [List<Area>], row_count: Int, column_count: Int) -> Bool {
  every row, areas in placed {
    is_in_order(areas) and every area in areas {
      area.rows.start == row
        and area.rows.end <= row_count
        and area.columns.end <= column_count
        and every above in 0..row {
          every other in placed[above] { not other.overlaps(area) }
        }
    }
  }
}

// Whether the areas go from left to right.
pub spec fn is_in_order(areas: [Area]) -> Bool {
  every j in 0..areas.size {
    every i in 0..j { areas[i].columns.end <= areas[j].columns.start }
  }
}

spec fn is_taken(columns: [Column], area: Area) -> Bool {
  area.columns.end <= columns.size
    and every c in area.columns.start..area.columns.end { columns[c].free_from >= area.rows.end }
}

// Whether a row's areas took only columns that were free before, and are marked as taken after.
spec fn is_row_placed(areas: [Area], rows_left: Span, before: [Column], after: [Column]) -> Bool {
  after.size >= before.size
    and (every c, column in before { after[c].free_from >= column.free_from })
    and is_in_order(areas)
    and every area in areas {
      area.rows.start == rows_left.start
        and area.rows.end <= rows_left.end
        and is_taken(after, area)
        and every column in 0..before.size {
          if area.columns.has(column) { before[column].free_from <= rows_left.start }
        }
    }
}
