// Works out where the cells of uneven rows go.

part proofs/placement

import ./geometry { Area, Position, Span }

// A cell as a document lists it, like HTML's <td>. It's only listed in the row where it begins.
pub data SpanningCell<T: Owned> { content: T, row_span: Int = 1, column_span: Int = 1 }

// The rows would make a grid with more positions than the caller allowed.
pub data TooLarge { max_positions: Size }

TooLarge is Shown {
  fn text(self) -> Text {
    "the table is larger than max_positions, which is {@max_positions}"
  }
}

// `areas` has an area for each cell, in the same shape as the rows that they came in.
pub data Placement { areas: List<List<Area>>, column_count: Size }

// How far the last cell that began in a column goes. A list of these has one for each column.
data LastCell {
  free_from: Size = 0,  // The first row that it doesn't reach.
  asked_end: u64 = 0,  // The column after all that it asked for, which may be too large for an Int.
}

// Cells are first placed as though the grid were this wide, which no grid can be.
pub const endless: Size = Size.largest()

// Begins each cell in the first column of its row that no earlier cell asked for. A cell is cut
// short where it would pass the last row or column, or run into one from a row above.
pub fn place<T: Owned>(rows: [List<SpanningCell<T>>], max_positions: Size) -> Placement
    fails TooLarge {
  claim if succeeds {
    result.areas.size == rows.size
      and rows.size * result.column_count <= max_positions
      and (every row, areas in result.areas { areas.size == rows[row].size })
      and is_orderly(result.areas, rows.size, result.column_count)
  }

  claim if succeeds { result.is_layout_of(rows) }
  claim if succeeds { result.follows_html(rows) }
  claim if succeeds { result.needs_last_column() }

  // There's only one right answer, and it's refused only if it's too large.
  claim every other: Placement {
    if other.is_layout_of(rows) {
      if succeeds { result == other } else { rows.size * other.column_count > max_positions }
    }
  }

  var areas = place_in_full(rows, max_positions)
  spec full = areas
  column_count = max(shortest_row(areas), columns_to_begin(areas))
  prove is_width_for(column_count, full)
  if column_count == endless or (rows.size > 0 and column_count > max_positions / rows.size) {
    fail TooLarge { max_positions }
  }

  narrow(edit areas, column_count)
  placement = Placement { areas, column_count }
  proof narrowing_moves_no_cell(placement, full, rows)
  proof narrowing_leaves_no_spare_column(placement, full)
  proof layout_is_orderly(placement, rows)
  proof layout_follows_html(placement, rows)
  placement
}

// Places the cells before the last column is known. It fails if one would begin too far right.
fn place_in_full<T: Owned>(rows: [List<SpanningCell<T>>], max_positions: Size) -> List<List<Area>>
    fails TooLarge {
  claim if succeeds { are_rows_of(result, rows, endless) }
  claim every other: List<List<Area>> {
    if are_rows_of(other, rows, endless) {
      if succeeds {
        result == other
      } else {
        any areas in other {
          any area in areas { rows.size * (area.columns.start + 1) > max_positions }
        }
      }
    }
  }

  // This ends at the last column where a cell begins, however many more are covered or asked for.
  var last_cells = List<LastCell>(), placed = List<List<Area>>()
  for row in 0..rows.size {
    // The list is all that a row needs to know of those above it.
    invariant is_record_of(last_cells, rows, placed, row)
    invariant every other: List<List<Area>> {
      if are_rows_of(other, rows, endless) { placed == other[..row] }
    }

    areas = place_row(rows, row, max_positions, edit last_cells, proof_only(placed))
    placed.push(areas)
  }

  placed
}

// The length of the shortest row. Each reaches to the last column that a cell covers in it.
fn shortest_row(placed: [List<Area>]) -> Size {
  proved require every areas in placed {
    every area in areas { area.rows.end <= placed.size }
  }

  claim result == 0
    or (placed.size > 0 and every row in 0..placed.size { reaches(placed, row, result) })
  claim placed.size == 0 or any row in 0..placed.size { not reaches(placed, row, result + 1) }

  var lengths = List.filled(placed.size, Size(0))
  for done, areas in placed {
    invariant lengths.size == placed.size
    invariant every row, length in lengths {
      every least in 1..=endless + 1 { (least <= length) == reaches(placed[..done], row, least) }
    }

    lengthen(edit lengths, areas)
  }

  lengths.min() else 0
}

// Makes each row at least long enough for the areas that are in it.
fn lengthen(edit lengths: List<Size>, areas: [Area]) {
  proved require every area in areas { area.rows.end <= lengths.size }
  claim lengths.size == old lengths.size
  claim every row, length in lengths {
    every least in 1..=endless + 1 {
      (least <= length)
        == (least <= (old lengths)[row]
          or any area in areas { area.rows.has(row) and least <= area.columns.end })
    }
  }

  for area in areas {
    for edit length in lengths[area.rows.start..area.rows.end] {
      length = max(length, area.columns.end)
    }
  }
}

// The fewest columns that let every cell begin.
fn columns_to_begin(placed: [List<Area>]) -> Size {
  claim every areas in placed {
    every area in areas { area.columns.start < result }
  }

  claim result == 0 or begins_in(placed, result - 1)

  var count: Size = 0
  for areas in placed {
    for area in areas { count = max(count, area.columns.start + 1) }
  }

  count
}

// Ends each area at the last column, if it reaches further.
fn narrow(edit placed: List<List<Area>>, column_count: Size) {
  proved require every areas in placed {
    every area in areas { area.columns.start < column_count }
  }

  claim is_narrowed(placed, old placed, column_count)

  for edit areas in placed { narrow_row(edit areas, column_count) }
}

fn narrow_row(edit areas: List<Area>, column_count: Size) {
  proved require every area in areas { area.columns.start < column_count }
  claim areas.size == old areas.size
    and every i, area in areas { is_narrowed_area(area, (old areas)[i], column_count) }

  for edit area in areas {
    area = Area(area.rows, Span(area.columns.start, min(area.columns.end, column_count)))
  }
}

// Places the cells that begin in one row.
fn place_row<T: Owned>(
  rows: [List<SpanningCell<T>>],
  row: Size,
  max_positions: Size,
  edit last_cells: List<LastCell>,
  above: ProofOnly<List<List<Area>>>,
) -> List<Area> fails TooLarge {
  require row < rows.size
  proved require rows.size * last_cells.size <= max_positions
  proved require above.size == row and is_record_of(last_cells, rows, above, row)
  proved require every p: Position {
    if covers(above, p) { is_asked(rows, above, p.row, p.column) }
  }

  spec before = old last_cells
  claim if succeeds { is_row_of(result, rows, row, above, endless) }
  claim if succeeds { is_record_of(last_cells, rows, above + [result], row + 1) }
  claim every other: List<Area> {
    if is_row_of(other, rows, row, above, endless) {
      if succeeds {
        result == other
      } else {
        any area in other { rows.size * (area.columns.start + 1) > max_positions }
      }
    }
  }

  // However far right a cell is pushed, the list never outgrows the limit.
  claim rows.size * last_cells.size <= max_positions

  max_columns = max_positions / rows.size

  // Where the previous cell ends, and where it would if it had all that it asked for.
  var areas = List<Area>(), end = 0, asked_end: u64 = 0
  for done, cell in rows[row] {
    invariant areas.size == done and end == end_of(areas, done)
    invariant end <= asked_end and asked_end == asked_end_of(rows[row], areas, done)
    invariant every c in end..last_cells.size { last_cells[c] == before[c] }
    invariant every c, last in before {
      if c < end and last.free_from > row { last.asked_end <= asked_end }
    }

    // The list records the left sides of the cells above, and of this row's so far.
    invariant every p: Position {
      if p.row >= row {
        records_left_side(last_cells, p)
          == (records_left_side(before, p) or any area in areas { is_left_side(area, p) })
      }
    }

    // It does the same for what they asked for.
    invariant every p: Position {
      if row <= p.row < rows.size {
        records_asked(last_cells, p)
          == (records_asked(before, p) or is_asked_by(rows[row], areas, p.row, p.column))
      }
    }

    invariant every i in 0..done {
      is_area_of(
        areas[i],
        rows[row][i],
        rows,
        row,
        asked_end_of(rows[row], areas, i),
        above,
        endless,
      )
    }

    invariant every other: List<Area> {
      if is_row_of(other, rows, row, above, endless) { areas == other[..done] }
    }

    spec from = asked_end
    unasked = first_unasked(last_cells, row, end, asked_end)
    prove every column in from..=unasked {
      if column <= Size.largest() { is_asked(rows, above, row, column) == (column < unasked) }
    }

    prove every other: List<Area> {
      if is_row_of(other, rows, row, above, endless) { other[done].columns.start == unasked }
    }

    if unasked >= u64(max_columns) { fail TooLarge { max_positions } }
    start = Size(unasked)
    wanted = max(cell.column_span, 1)
    end = start + free_width(last_cells, row, start, min(wanted, endless - start))
    proof cells_are_met_at_left_sides(above, row, Span(start, end))

    // It's as wide as it can be, so any right answer has this same area next.
    prove end - start == wanted or end == endless or covers(above, Position(row, end))

    bottom = row + cell.row_span.clamp(1, rows.size - row)
    asked_end = unasked + u64(wanted)
    placed = Area(Span(row, bottom), Span(start, end))
    record(edit last_cells, placed, asked_end)
    areas.push(placed)
  }

  areas
}

// Records a new cell in the column where it begins, so that a wide one costs no more.
fn record(edit last_cells: List<LastCell>, area: Area, asked_end: u64) {
  spec before = old last_cells
  spec first = area.columns.start
  proved require first >= last_cells.size or last_cells[first].free_from <= area.rows.start
  proved require area.columns.end <= asked_end
  claim last_cells.size == max(before.size, first + 1)
  claim every c, last in last_cells {
    if c == first {
      last == LastCell { free_from: area.rows.end, asked_end }
    } else {
      last == if c < before.size { before[c] } else { LastCell {} }
    }
  }

  // That column was free, so no cell that still asks for anything is forgotten.
  claim every p: Position {
    if p.row >= area.rows.start {
      records_left_side(last_cells, p) == (records_left_side(before, p) or is_left_side(area, p))
        and records_asked(last_cells, p)
          == (records_asked(before, p)
            or (p.row < area.rows.end and area.columns.start <= p.column < asked_end))
    }
  }

  last_cells.grow_to(area.columns.start + 1, LastCell {})
  last_cells[area.columns.start] = LastCell { free_from: area.rows.end, asked_end }
}

// The first column, at or after `from`, that no cell from above asked for. The search starts back
// at `next`, where the previous cell really ends, since a cell from above that's between the two
// may have asked for columns beyond `from`.
fn first_unasked(last_cells: [LastCell], row: Size, next: Size, from: u64) -> u64 {
  claim from <= result
  claim every c in next..last_cells.size {
    if c <= result and last_cells[c].free_from > row { last_cells[c].asked_end <= result }
  }

  claim every skipped in from..result {
    any c in next..last_cells.size {
      c <= skipped < last_cells[c].asked_end and last_cells[c].free_from > row
    }
  }

  var first = from
  for c in next..last_cells.size {
    if c > first { break }
    if last_cells[c].free_from > row { first = max(first, last_cells[c].asked_end) }
  }

  first
}

// How many columns a cell can have, given that the one at `start` is free. It stops where a cell
// from above begins. One that's in the way of a lower row is in the way of this one too, so one row
// is enough.
fn free_width(last_cells: [LastCell], row: Size, start: Size, wanted: Int) -> Int {
  require wanted >= 1
  claim 1 <= result <= wanted
  claim every c in start + 1..min(start + result, last_cells.size) {
    last_cells[c].free_from <= row
  }

  claim result == wanted
    or (start + result < last_cells.size and last_cells[start + result].free_from > row)

  for width in 1..min(wanted, last_cells.size - start) {
    if last_cells[start + width].free_from > row { return width }
  }

  wanted
}

// Whether each cell begins in its own row, in the first column that no earlier cell asked for. This
// doesn't look at the areas' sizes, so narrowing one cell can't move another.
pub spec fn Placement.follows_html<T: Owned>(self, rows: [List<SpanningCell<T>>]) -> Bool {
  @areas.size == rows.size and every row, areas in @areas {
    areas.size == rows[row].size and every i, area in areas {
      area.rows.start == row and every column in 0..=area.columns.start {
        (is_asked(rows, @areas[..row], row, column)
            or is_asked_by(rows[row], areas[..i], row, column))
          == (column < area.columns.start)
      }
    }
  }
}

// Whether a position was asked for by one of the cells that have an area in `placed`.
pub spec fn is_asked<T: Owned>(
  rows: [List<SpanningCell<T>>],
  placed: [List<Area>],
  row: Int,
  column: Int,
) -> Bool {
  any r, areas in placed { r < rows.size and is_asked_by(rows[r], areas, row, column) }
}

// The same, for the cells that begin in one row. Each asks for both of its spans in full.
pub spec fn is_asked_by<T: Owned>(
  cells: [SpanningCell<T>],
  areas: [Area],
  row: Int,
  column: Int,
) -> Bool {
  any i, area in areas {
    i < cells.size
      and area.rows.start <= row < area.rows.start + max(cells[i].row_span, 1)
      and area.columns.start <= column < area.columns.start + max(cells[i].column_span, 1)
  }
}

// Whether this is where the cells of these rows belong. They're where they would be if there were
// no last column, but narrowed to the width that those areas call for.
pub spec fn Placement.is_layout_of<T: Owned>(self, rows: [List<SpanningCell<T>>]) -> Bool {
  @column_count < endless
    and are_rows_of(@areas, rows, @column_count)
    and any full: List<List<Area>> {
      are_rows_of(full, rows, endless)
        and is_width_for(@column_count, full)
        and is_narrowed(@areas, full, @column_count)
    }
}

// Whether a width is that of the shortest row, or just enough for every cell to begin, whichever is
// more.
pub spec fn is_width_for(width: Int, full: [List<Area>]) -> Bool {
  (every areas in full {
    every area in areas { area.columns.start < width }
  })
    and (full.size == 0 or any row in 0..full.size { not reaches(full, row, width + 1) })
    and (width == 0
      or begins_in(full, width - 1)
      or (full.size > 0 and every row in 0..full.size { reaches(full, row, width) }))
}

// Whether a cell makes a row at least this long.
pub spec fn reaches(placed: [List<Area>], row: Int, length: Int) -> Bool {
  any areas in placed {
    any area in areas { area.rows.has(row) and length <= area.columns.end }
  }
}

pub spec fn begins_in(placed: [List<Area>], column: Int) -> Bool {
  any areas in placed {
    any area in areas { area.columns.start == column }
  }
}

// Whether these are the areas of `full`, each ending at the last column if it reached further.
pub spec fn is_narrowed(placed: [List<Area>], full: [List<Area>], width: Int) -> Bool {
  placed.size == full.size and every row, areas in placed {
    areas.size == full[row].size
      and every i, area in areas { is_narrowed_area(area, full[row][i], width) }
  }
}

spec fn is_narrowed_area(area: Area, full: Area, width: Int) -> Bool {
  area.rows == full.rows
    and area.columns.start == full.columns.start
    and area.columns.end == min(full.columns.end, width)
}

// Whether a cell begins in the last column, or every row has one there.
pub spec fn Placement.needs_last_column(self) -> Bool {
  @column_count == 0
    or begins_in(@areas, @column_count - 1)
    or every row in 0..@areas.size { covers(@areas, Position(row, @column_count - 1)) }
}

// Whether this is where the cells of these rows belong in a grid of some width.
pub spec fn are_rows_of<T: Owned>(
  placed: [List<Area>],
  rows: [List<SpanningCell<T>>],
  width: Int,
) -> Bool {
  placed.size == rows.size
    and every row, areas in placed { is_row_of(areas, rows, row, placed[..row], width) }
}

// The same, for the cells that begin in one row, under the areas of `above`.
pub spec fn is_row_of<T: Owned>(
  areas: [Area],
  rows: [List<SpanningCell<T>>],
  row: Int,
  above: [List<Area>],
  width: Int,
) -> Bool {
  0 <= row < rows.size and areas.size == rows[row].size and every i in 0..areas.size {
    is_area_of(areas[i], rows[row][i], rows, row, asked_end_of(rows[row], areas, i), above, width)
  }
}

// Whether an area starts at the first column at or after `from` that no cell from above asked for,
// and is as large as its cell asks, but for the last row, the last column and any cell from above
// that's in its way.
pub spec fn is_area_of<T: Owned>(
  area: Area,
  cell: SpanningCell<T>,
  rows: [List<SpanningCell<T>>],
  row: Int,
  from: Int,
  above: [List<Area>],
  width: Int,
) -> Bool {
  Span { start, end } = area.columns
  wanted = max(cell.column_span, 1)
  area.rows.start == row
    and area.rows.size() == min(max(cell.row_span, 1), rows.size - row)
    and from <= start
    and end <= width
    and (every column in from..=start { is_asked(rows, above, row, column) == (column < start) })
    and (every column in start..end { not covers(above, Position(area.rows.start, column)) })
    and (end - start == wanted
      or (end - start < wanted and (end == width or covers(above, Position(area.rows.start, end)))))
}

// The column after all that the first `count` cells of a row asked for.
pub spec fn asked_end_of<T: Owned>(cells: [SpanningCell<T>], areas: [Area], count: Int) -> Int {
  if not (0 < count <= min(cells.size, areas.size)) { return 0 }
  areas[count - 1].columns.start + max(cells[count - 1].column_span, 1)
}

// The column after the first `count` areas of a row.
pub spec fn end_of(areas: [Area], count: Int) -> Int {
  if 0 < count <= areas.size { areas[count - 1].columns.end } else { 0 }
}

pub spec fn covers(placed: [List<Area>], p: Position) -> Bool {
  any areas in placed {
    any area in areas { area.has(p) }
  }
}

spec fn is_left_side(area: Area, p: Position) -> Bool {
  area.rows.has(p.row) and p.column == area.columns.start
}

spec fn has_left_side(placed: [List<Area>], p: Position) -> Bool {
  any areas in placed {
    any area in areas { is_left_side(area, p) }
  }
}

// Whether the list says just which positions are on a cell's left side, and which were asked for,
// from this row down.
spec fn is_record_of<T: Owned>(
  last_cells: [LastCell],
  rows: [List<SpanningCell<T>>],
  placed: [List<Area>],
  row: Int,
) -> Bool {
  (every c, last in last_cells { last.free_from == 0 or c < last.asked_end })
    and (every p: Position {
      if p.row >= row { records_left_side(last_cells, p) == has_left_side(placed, p) }
    })
    and every p: Position {
      if row <= p.row < rows.size {
        records_asked(last_cells, p) == is_asked(rows, placed, p.row, p.column)
      }
    }
}

// Whether the last cell that began in a position's column goes down to its row.
spec fn records_left_side(last_cells: [LastCell], p: Position) -> Bool {
  0 <= p.column < last_cells.size and p.row < last_cells[p.column].free_from
}

// Whether a cell that reaches a position's row asked for its column.
spec fn records_asked(last_cells: [LastCell], p: Position) -> Bool {
  any c, last in last_cells { p.row < last.free_from and c <= p.column < last.asked_end }
}

// Whether each area begins in its own row and fits in the grid, and no two overlap.
pub spec fn is_orderly(placed: [List<Area>], row_count: Int, column_count: Int) -> Bool {
  every row, areas in placed {
    go_left_to_right(areas) and every area in areas {
      area.rows.start == row
        and area.rows.end <= row_count
        and area.columns.end <= column_count
        and every above in 0..row {
          every other in placed[above] { not other.overlaps(area) }
        }
    }
  }
}

// Whether the areas go from left to right.
pub spec fn go_left_to_right(areas: [Area]) -> Bool {
  every j in 0..areas.size {
    every i in 0..j { areas[i].columns.end <= areas[j].columns.start }
  }
}
