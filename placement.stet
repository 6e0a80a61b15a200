// Works out where the cells of uneven rows go.

import ./geometry { Area, Span }

// A cell as a document lists it, like HTML's <td>. It's only listed in the row where it begins.
pub data SpanningCell<T: Owned> { content: T, row_span: Int = 1, column_span: Int = 1 }

// The rows would make a grid with more positions than the caller allowed.
pub data TooLarge { max_positions: Size }

TooLarge is Shown {
  fn text(self) -> Text {
    "the table is larger than max_positions, which is {@max_positions}"
  }
}

// `areas` has an area for each cell, in the same shape as the rows that they came in.
pub data Placement { areas: List<List<Area>>, column_count: Size }

// Puts each cell in the first free column of its row. A cell is cut short where it would pass the
// last row or run into one from a row above.
pub fn place<T: Owned>(rows: [List<SpanningCell<T>>], max_positions: Size) -> Placement
    fails TooLarge {
  claim if succeeds {
    result.areas.size == rows.size
      and rows.size * result.column_count <= max_positions
      and (every row, areas in result.areas { areas.size == rows[row].size })
      and is_orderly(result.areas, rows.size, result.column_count)
  }

  // For each column, the first row that no cell has reached yet.
  var free_from = List<Size>(), placed = List<List<Area>>()
  for row, cells in rows {
    invariant placed.size == row and rows.size * free_from.size <= max_positions
    invariant is_orderly(placed, rows.size, free_from.size)
    invariant every areas in placed {
      every area in areas { is_taken(free_from, area) }
    }

    placed.push(place_row(cells, Span(row, rows.size), max_positions, edit free_from))
  }

  Placement { areas: placed, column_count: free_from.size }
}

// Places the cells of the first of `rows_left`.
fn place_row<T: Owned>(
  cells: [SpanningCell<T>],
  rows_left: Span,
  max_positions: Size,
  edit free_from: List<Size>,
) -> List<Area> fails TooLarge {
  spec before = old free_from
  claim if succeeds {
    result.size == cells.size and is_row_placed(result, rows_left, before, free_from)
  }

  claim if rows_left.end * before.size <= max_positions {
    rows_left.end * free_from.size <= max_positions
  }

  row = rows_left.start
  max_columns = max_positions / rows_left.end
  var areas = List<Area>(), column = 0
  for cell in cells {
    invariant 0 <= column <= free_from.size and every area in areas { area.columns.end <= column }

    while column < free_from.size and free_from[column] > row { column += 1 }
    width = free_width(free_from[column..], row, max(cell.column_span, 1))
    if width > max_columns - column { fail TooLarge { max_positions } }
    bottom = row + cell.row_span.clamp(1, rows_left.size())
    free_from.grow_to(column + width, 0)
    free_from[column..column + width].fill(bottom)
    areas.push(Area(Span(row, bottom), Span(column, column + width)))
    column += width
  }

  areas
}

// How many of these columns a cell can have. Those past the end of the list are all free. A cell
// from above that's in the way of a lower row is in the way of this one too, so one row is enough.
fn free_width(free_from: [Size], row: Size, wanted: Int) -> Int {
  require wanted >= 1

  free_from.first_items(wanted).find_where(first => first > row) else wanted
}

// Whether each area begins in its own row and fits in the grid, and no two overlap.
pub spec fn is_orderly(placed: [List<Area>], row_count: Int, column_count: Int) -> Bool {
  every row, areas in placed {
    is_in_order(areas) and every area in areas {
      area.rows.start == row
        and area.rows.end <= row_count
        and area.columns.end <= column_count
        and every above in 0..row {
          every other in placed[above] { not other.overlaps(area) }
        }
    }
  }
}

// Whether the areas go from left to right.
pub spec fn is_in_order(areas: [Area]) -> Bool {
  every j in 0..areas.size {
    every i in 0..j { areas[i].columns.end <= areas[j].columns.start }
  }
}

spec fn is_taken(free_from: [Size], area: Area) -> Bool {
  area.columns.end <= free_from.size
    and every column in area.columns.start..area.columns.end { free_from[column] >= area.rows.end }
}

// Whether a row's areas took only columns that were free before, and are marked as taken after.
spec fn is_row_placed(areas: [Area], rows_left: Span, before: [Size], after: [Size]) -> Bool {
  after.size >= before.size
    and (every column, first in before { after[column] >= first })
    and is_in_order(areas)
    and every area in areas {
      area.rows.start == rows_left.start
        and area.rows.end <= rows_left.end
        and is_taken(after, area)
        and every column in 0..before.size {
          if area.columns.has(column) { before[column] <= rows_left.start }
        }
    }
}
