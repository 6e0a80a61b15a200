// Lists how a grid differs from the rows that it was built from.

import ./geometry { Area, Axis, Span }
import ./placement { Placement, SpanningCell }

// A span that was changed. The cell is rows[row][index] of the rows that were passed in.
pub data Resize { row: Size, index: Size, axis: Axis, from: Int, to: Size }

pub type Repair =
  | invalid_span(Resize)  // A span was less than 1, and is now 1.
  | past_last_row(Resize)  // A cell was shortened to end at the last row.
  | overlap(Resize)  // A cell was narrowed to stop before one from a row above.
  | gap(Area)  // No cell reached this part of a row, so each position there got a blank one.

Repair is Shown {
  fn text(self) -> Text {
    match self {
      :invalid_span(resize) => resize.describe("since a span can't be less")
      :past_last_row(resize) => resize.describe("to end at the last row")
      :overlap(resize) => resize.describe("to avoid a cell from above")
      :gap(area) => {
        cells = area.columns.size().with_noun("blank cell", "blank cells")
        "row {area.rows.start}: added {cells} at column {area.columns.start}"
      }
    }
  }
}

fn Resize.describe(self, reason: Str) -> Text {
  line = if @axis is :rows { "row" } else { "column" }
  "row {@row}, cell {@index}: changed its {line} span from {@from} to {@to}, {reason}"
}

// Returns the repairs row by row. In each row the resized cells come first, and then the gaps.
pub fn list<T: Owned>(rows: [List<SpanningCell<T>>], placed: Placement) -> List<Repair> {
  var repairs = List<Repair>()

  // For each column, the first row that no cell has reached yet.
  var free_from = List.filled(placed.column_count, 0)
  for row, areas in placed.areas {
    for index, area in areas {
      cell = rows[row][index]
      for (axis, from) in [(Axis.rows, cell.row_span), (Axis.columns, cell.column_span)] {
        to = area.lines(axis).size()
        if to != from { repairs.push(explain(Resize { row, index, axis, from, to })) }
      }

      free_from[area.columns.start..area.columns.end].fill(area.rows.end)
    }

    add_gaps(edit repairs, row, free_from)
  }

  repairs
}

fn explain(resize: Resize) -> Repair {
  if resize.from < 1 { return :invalid_span(resize) }
  match resize.axis {
    :rows => :past_last_row(resize)
    :columns => :overlap(resize)
  }
}

fn add_gaps(edit repairs: List<Repair>, row: Size, free_from: [Int]) {
  var column = 0
  for run in free_from.chunks_by(first => first <= row) {
    if run[0] <= row {
      repairs.push(:gap(Area(Span.at(row), Span(column, column + run.size))))
    }

    column += run.size
  }
}
