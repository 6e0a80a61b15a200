// Works out where the cells of uneven rows go. placement/scanning.stet places them as though there
// were no last column, and this file then picks the width and narrows them to it.

part placement/rules
part placement/scanning
part proofs/placement, proofs/scanning

import ./geometry { Area, Position, Span }

// A cell as a document lists it, like HTML's <td>. It's only listed in the row where it begins.
pub data SpanningCell<T: Owned> { content: T, row_span: Int = 1, column_span: Int = 1 }

// The rows would make a grid with more positions than the caller allowed.
pub data TooLarge { max_positions: Size }

TooLarge is Shown {
  fn text(self) -> Text {
    "the table is larger than max_positions, which is {@max_positions}"
  }
}

// `areas` has an area for each cell, in the same shape as the rows that they came in.
pub data Placement { areas: List<List<Area>>, column_count: Size }

// Cells are first placed as though the grid were this wide, which no grid can be.
pub const endless: Size = Size.largest()

// Begins each cell in the first column of its row that no earlier cell asked for. A cell is cut
// short where it would pass the last row or column, or run into one from a row above.
pub fn place<T: Owned>(rows: [List<SpanningCell<T>>], max_positions: Size) -> Placement
    fails TooLarge {
  claim if succeeds {
    result.areas.size == rows.size
      and rows.size * result.column_count <= max_positions
      and (every row, areas in result.areas { areas.size == rows[row].size })
      and is_orderly(result.areas, rows.size, result.column_count)
  }

  claim if succeeds { result.is_layout_of(rows) }
  claim if succeeds { result.follows_html(rows) }

  // There's only one right answer, and it's refused only if it's too large.
  claim every other: Placement {
    if other.is_layout_of(rows) {
      if succeeds { result == other } else { rows.size * other.column_count > max_positions }
    }
  }

  var areas = place_in_full(rows, max_positions)
  spec full = areas
  column_count = max(shortest_row(areas), columns_to_begin(areas))
  prove is_width_for(column_count, full)
  if column_count == endless or (rows.size > 0 and column_count > max_positions / rows.size) {
    fail TooLarge { max_positions }
  }

  narrow(edit areas, column_count)
  placement = Placement { areas, column_count }
  proof narrowing_moves_no_cell(placement, full, rows)
  proof layout_is_orderly(placement, rows)
  proof layout_follows_html(placement, rows)
  placement
}

// The length of the shortest row. Each reaches to the last column that a cell covers in it.
fn shortest_row(placed: [List<Area>]) -> Size {
  proved require every areas in placed {
    every area in areas { area.rows.end <= placed.size }
  }

  claim result == 0
    or (placed.size > 0 and every row in 0..placed.size { reaches(placed, row, result) })
  claim placed.size == 0 or any row in 0..placed.size { not reaches(placed, row, result + 1) }

  var lengths = List.filled(placed.size, Size(0))
  for done, areas in placed {
    invariant lengths.size == placed.size
    invariant every row, length in lengths {
      every least in 1..=endless + 1 { (least <= length) == reaches(placed[..done], row, least) }
    }

    lengthen(edit lengths, areas)
  }

  lengths.min() else 0
}

// Makes each row at least long enough for the areas that are in it.
fn lengthen(edit lengths: List<Size>, areas: [Area]) {
  proved require every area in areas { area.rows.end <= lengths.size }
  claim lengths.size == old lengths.size
  claim every row, length in lengths {
    every least in 1..=endless + 1 {
      (least <= length)
        == (least <= (old lengths)[row]
          or any area in areas { area.rows.has(row) and least <= area.columns.end })
    }
  }

  for area in areas {
    for edit length in lengths[area.rows.start..area.rows.end] {
      length = max(length, area.columns.end)
    }
  }
}

// The fewest columns that let every cell begin.
fn columns_to_begin(placed: [List<Area>]) -> Size {
  claim every areas in placed {
    every area in areas { area.columns.start < result }
  }

  claim result == 0 or begins_in(placed, result - 1)

  var count: Size = 0
  for areas in placed {
    for area in areas { count = max(count, area.columns.start + 1) }
  }

  count
}

// Ends each area at the last column, if it reaches further.
fn narrow(edit placed: List<List<Area>>, column_count: Size) {
  proved require every areas in placed {
    every area in areas { area.columns.start < column_count }
  }

  claim is_narrowed(placed, old placed, column_count)

  for edit areas in placed { narrow_row(edit areas, column_count) }
}

fn narrow_row(edit areas: List<Area>, column_count: Size) {
  proved require every area in areas { area.columns.start < column_count }
  claim areas.size == old areas.size
    and every i, area in areas { is_narrowed_area(area, (old areas)[i], column_count) }

  for edit area in areas {
    area = Area(area.rows, Span(area.columns.start, min(area.columns.end, column_count)))
  }
}
