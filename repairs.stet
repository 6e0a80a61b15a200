// Lists how a grid differs from the rows that it was built from.

import ./geometry { Area, Axis, Position, Span }
import ./placement { Placement, SpanningCell, are_rows_of, covers }

// A span that was changed. The cell is rows[row][index] of the rows that were passed in.
pub data Resize { row: Size, index: Size, axis: Axis, from: Int, to: Size }

pub type Repair =
  | invalid_span(Resize)  // A span was less than 1, and is now 1.
  | past_last_row(Resize)  // A cell was shortened to end at the last row.
  | past_last_column(Resize)  // A cell was narrowed to end at the last column.
  | overlap(Resize)  // A cell was narrowed to stop before one from a row above.
  | gap(Area)  // No cell reached this part of a row, so each position there got a blank one.

Repair is Shown {
  fn text(self) -> Text {
    match self {
      :invalid_span(resize) => resize.describe("since a span can't be less")
      :past_last_row(resize) => resize.describe("to end at the last row")
      :past_last_column(resize) => resize.describe("to end at the last column")
      :overlap(resize) => resize.describe("to avoid a cell from above")
      :gap(area) => {
        cells = area.columns.size().with_noun("blank cell", "blank cells")
        "row {area.rows.start}: added {cells} at column {area.columns.start}"
      }
    }
  }
}

fn Resize.describe(self, reason: Str) -> Text {
  line = if @axis is :rows { "row" } else { "column" }
  "row {@row}, cell {@index}: changed its {line} span from {@from} to {@to}, {reason}"
}

// Returns the repairs row by row. In each row the resized cells come first, and then the gaps.
pub fn list<T: Owned>(rows: [List<SpanningCell<T>>], placed: Placement) -> List<Repair> {
  proved require are_rows_of(placed.areas, rows, placed.column_count)
  claim are_exact_for(result, rows, placed)

  var repairs = List<Repair>()

  // For each column, the first row that no cell has reached yet.
  var free_from = List.filled(placed.column_count, Size(0))
  for row, areas in placed.areas {
    invariant free_from.size == placed.column_count
      and matches_coverage(free_from, placed.areas[..row], row)
    invariant every repair in repairs { was_made(repair, rows, placed) and rank(repair).0 < row }

    // Nothing in the rows above was left out.
    invariant tells_all(repairs, rows, placed, row)

    spec before = free_from
    for done, area in areas {
      invariant every p: Position {
        if p.row >= row {
          is_taken(free_from, p) == (is_taken(before, p) or any i in 0..done { areas[i].has(p) })
        }
      }

      free_from[area.columns.start..area.columns.end].fill(area.rows.end)
    }

    // No later row can reach this one, so what's still free in it is a gap.
    prove every p: Position {
      if p.row == row { is_taken(free_from, p) == covers(placed.areas, p) }
    }

    resizes = resizes_in(row, rows[row], areas, placed.column_count)
    gaps = gaps_in(row, free_from)
    repairs.append(resizes)
    repairs.append(gaps)
  }

  repairs
}

fn resizes_in<T: Owned>(
  row: Size,
  cells: [SpanningCell<T>],
  areas: [Area],
  column_count: Size,
) -> List<Repair> {
  require cells.size == areas.size
  claim every repair in result {
    resize_of(repair) is some(resize)
      and resize.row == row
      and is_resize_of(resize, cells, areas)
      and repair == explain(resize, areas[resize.index], column_count)
  }

  claim tells_resizes(result, row, cells, areas)
  claim rise_in_rank(result)

  var repairs = List<Repair>()
  for index, area in areas {
    invariant every repair in repairs {
      resize_of(repair) is some(resize)
        and resize.row == row
        and is_resize_of(resize, cells, areas)
        and repair == explain(resize, areas[resize.index], column_count)
        and resize.index < index
    }

    cell = cells[index]
    tall = Resize { row, index, axis: :rows, from: cell.row_span, to: area.rows.size() }
    wide = Resize { row, index, axis: :columns, from: cell.column_span, to: area.columns.size() }
    if tall.to != tall.from { repairs.push(explain(tall, area, column_count)) }
    if wide.to != wide.from { repairs.push(explain(wide, area, column_count)) }
  }

  repairs
}

fn explain(resize: Resize, area: Area, column_count: Size) -> Repair {
  if resize.from < 1 { return :invalid_span(resize) }
  match resize.axis {
    :rows => :past_last_row(resize)
    :columns if area.columns.end == column_count => :past_last_column(resize)
    :columns => :overlap(resize)
  }
}

fn gaps_in(row: Size, free_from: [Size]) -> List<Repair> {
  require row < Size.largest()
  claim every repair in result {
    repair is :gap(area) and area.rows == Span.at(row) and is_free_run(free_from, row, area.columns)
  }

  claim every column, first in free_from {
    if first <= row { tells_gap(result, Position(row, column)) }
  }

  claim rise_in_rank(result)

  var repairs = List<Repair>(), start = 0
  for column, first in free_from {
    invariant 0 <= start <= column

    invariant every c in start..column { free_from[c] <= row }
    invariant if start < column { column < free_from.size and free_from[column] <= row }
    invariant start == 0
      or start == free_from.size
      or free_from[start - 1] > row
      or free_from[start] > row
    invariant every c in 0..start {
      if free_from[c] <= row { tells_gap(repairs, Position(row, c)) }
    }

    end = column + 1
    if first > row {
      start = end
    } else if end == free_from.size or free_from[end] > row {
      repairs.push(:gap(Area(Span.at(row), Span(start, end))))
      start = end
    }
  }

  repairs
}

// Whether every repair that a placement makes is listed, once and in order, and nothing else is.
pub spec fn are_exact_for<T: Owned>(
  repairs: [Repair],
  rows: [List<SpanningCell<T>>],
  placed: Placement,
) -> Bool {
  tells_all(repairs, rows, placed, rows.size)
    and rise_in_rank(repairs)
    and every repair in repairs { was_made(repair, rows, placed) }
}

// Whether a repair tells the truth, both about what was done and about why.
pub spec fn was_made<T: Owned>(
  repair: Repair,
  rows: [List<SpanningCell<T>>],
  placed: Placement,
) -> Bool {
  if repair is :gap(area) { return is_gap(area, placed) }
  resize = resize_of(repair) else return false
  row = resize.row
  if not (row < rows.size
      and row < placed.areas.size
      and is_resize_of(resize, rows[row], placed.areas[row])) {
    return false
  }

  area = placed.areas[row][resize.index]
  if repair is :invalid_span(_) { return resize.from < 1 and resize.to == 1 }
  resize.to < resize.from and match resize.axis {
    :rows => repair is :past_last_row(_) and area.rows.end == rows.size
    :columns => (repair is :past_last_column(_) and area.columns.end == placed.column_count)
      or (repair is :overlap(_) and covers(placed.areas[..row], Position(row, area.columns.end)))
  }
}

// Whether this is how one of these cells differs from its area.
pub spec fn is_resize_of<T: Owned>(
  resize: Resize,
  cells: [SpanningCell<T>],
  areas: [Area],
) -> Bool {
  Resize { index, axis, from, to, .. } = resize
  index < cells.size and index < areas.size and from != to and match axis {
    :rows => from == cells[index].row_span and to == areas[index].rows.size()
    :columns => from == cells[index].column_span and to == areas[index].columns.size()
  }
}

// Whether an area is a whole run of positions in one row that no cell covers.
pub spec fn is_gap(area: Area, placed: Placement) -> Bool {
  row = area.rows.start
  Span { start, end } = area.columns
  area.rows.size() == 1
    and row < placed.areas.size
    and end <= placed.column_count
    and (every column in start..end { not covers(placed.areas, Position(row, column)) })
    and (start == 0 or covers(placed.areas, Position(row, start - 1)))
    and (end == placed.column_count or covers(placed.areas, Position(row, end)))
}

// Whether the repairs name each span that was changed, and each position that no cell covers, in
// the first `row_count` rows.
pub spec fn tells_all<T: Owned>(
  repairs: [Repair],
  rows: [List<SpanningCell<T>>],
  placed: Placement,
  row_count: Int,
) -> Bool {
  row_count <= rows.size and row_count <= placed.areas.size and every row in 0..row_count {
    tells_resizes(repairs, row, rows[row], placed.areas[row])
      and every column in 0..placed.column_count {
        covers(placed.areas, Position(row, column)) or tells_gap(repairs, Position(row, column))
      }
  }
}

pub spec fn tells_resizes<T: Owned>(
  repairs: [Repair],
  row: Int,
  cells: [SpanningCell<T>],
  areas: [Area],
) -> Bool {
  areas.size <= cells.size and every index, area in areas {
    (area.rows.size() == cells[index].row_span or tells_resize(repairs, row, index, :rows))
      and (area.columns.size() == cells[index].column_span
        or tells_resize(repairs, row, index, :columns))
  }
}

pub spec fn tells_resize(repairs: [Repair], row: Int, index: Int, axis: Axis) -> Bool {
  any repair in repairs {
    resize_of(repair) is some(resize)
      and resize.row == row
      and resize.index == index
      and resize.axis == axis
  }
}

pub spec fn tells_gap(repairs: [Repair], p: Position) -> Bool {
  any repair in repairs { repair is :gap(area) and area.has(p) }
}

pub spec fn resize_of(repair: Repair) -> Resize? {
  match repair {
    :invalid_span(resize) | :past_last_row(resize) | :past_last_column(resize) | :overlap(resize) =>
      resize
    :gap(_) => none
  }
}

// Whether the repairs go by their ranks, so that none is listed twice.
pub spec fn rise_in_rank(repairs: [Repair]) -> Bool {
  every i in 1..repairs.size { rank(repairs[i - 1]) < rank(repairs[i]) }
}

// Its row, then whether it's a gap, and then how far along the row it is.
pub spec fn rank(repair: Repair) -> (Int, Int, Int) {
  match repair {
    :invalid_span(resize) | :past_last_row(resize) | :past_last_column(resize) | :overlap(resize) =>
      (resize.row, 0, 2 * resize.index + if resize.axis is :rows { 0 } else { 1 })
    :gap(area) => (area.rows.start, 1, area.columns.start)
  }
}

spec fn is_free_run(free_from: [Size], row: Int, run: Span) -> Bool {
  run.end <= free_from.size
    and (every column in run.start..run.end { free_from[column] <= row })
    and (run.start == 0 or free_from[run.start - 1] > row)
    and (run.end == free_from.size or free_from[run.end] > row)
}

// Whether `free_from` says just which positions are covered, from this row down.
spec fn matches_coverage(free_from: [Size], placed: [List<Area>], row: Int) -> Bool {
  every p: Position {
    if p.row >= row { is_taken(free_from, p) == covers(placed, p) }
  }
}

// Whether `free_from` says that a cell goes down to a position's row, in its column.
spec fn is_taken(free_from: [Size], p: Position) -> Bool {
  0 <= p.column < free_from.size and p.row < free_from[p.column]
}
