// Building a grid from uneven rows of spanning cells.

part of mergegrid

pub type SpanningCell<T: Owned> = placement.SpanningCell<T>
pub type Repair = repairs.Repair
pub type Resize = repairs.Resize
pub type TooLarge = placement.TooLarge

// Builds a grid from rows that may be uneven, and lists the repairs that it made. Each cell begins
// in the first column of its row that no earlier cell asked for, as in HTML, and none is dropped.
// The grid is as wide as its shortest row, or just wide enough for every cell to begin, whichever
// is more. A cell that reaches further is narrowed, even if its span was meant.
//
// A few cells with huge spans could ask for any amount of memory, so a grid that would have more
// than `max_positions` is refused before it's made.
pub fn Grid.from_rows(
  rows: [List<SpanningCell<T>>],
  take blank: T,
  max_positions: Size = 10_000_000,
) -> (Grid<T>, List<Repair>) fails TooLarge {
  // This is the contract. The rows have one right placement, as placement/rules.stet defines it.
  // They're refused if that's too large, and otherwise the grid and the repairs are exactly its.
  claim every right: Placement {
    if right.is_layout_of(rows) {
      succeeds == (rows.size * right.column_count <= max_positions)
        and if succeeds {
          result.0.is_built_from(rows, right, old blank)
            and repairs.are_exact_for(result.1, rows, right)
        }
    }
  }

  // No grid escapes that contract, and none has a cell under the wrong heading.
  claim if succeeds {
    any right: Placement { right.is_layout_of(rows) and right.follows_html(rows) }
  }

  // Whatever the rules say, no document makes a grid that's over the limit.
  claim if succeeds {
    result.0.row_count() == rows.size
      and result.0.row_count() * result.0.column_count() <= max_positions
  }

  placed = placement.place(rows, max_positions)
  var grid = Grid<T>.new(rows.size, placed.column_count, blank)
  for row, areas in placed.areas {
    invariant every later in row..rows.size {
      every area in placed.areas[later] { grid.is_unmerged(area) }
    }

    // A gap is never written to, so it keeps the blank that it began with.
    invariant every p: Position {
      if grid.has(p) and not placement.covers(placed.areas, p) { grid.is_fresh(p) }
    }

    grid.put_row(areas, rows[row])
  }

  (grid, repairs.list(rows, placed))
}

// A caller who gives no limit is still safe from any document, and still gets any that fits.
pub proof fn import_is_limited_by_default<T: Owned + Copy>(
  rows: [List<SpanningCell<T>>],
  blank: T,
) {
  claim if Grid<T>.from_rows(rows, blank) succeeds {
    spec grid = Grid<T>.from_rows(rows, blank).0
    grid.row_count() * grid.column_count() <= 10_000_000
  }

  claim every right: Placement {
    if right.is_layout_of(rows) and rows.size * right.column_count <= 10_000_000 {
      Grid<T>.from_rows(rows, blank) succeeds
    }
  }
}

fn Grid.put_row(edit self, areas: [Area], cells: [SpanningCell<T>]) {
  require areas.size == cells.size
  proved require placement.go_left_to_right(areas) and every area in areas { @is_unmerged(area) }
  claim @is_same_size(old self) and identical(@blank, old @blank)
  claim every i, area in areas { @has_cell(area, cells[i].content) }
  claim every p: Position {
    if @has(p) and every area in areas { not area.has(p) } { @has_same_cell(old self, p) }
  }

  for i, area in areas { @put(area, cells[i].content) }
}

// Whether the grid has each listed cell where a placement puts it, and the rest of it is blank.
internal spec fn Grid.is_built_from(
  self,
  rows: [List<SpanningCell<T>>],
  placed: Placement,
  blank: T,
) -> Bool {
  @column_count() == placed.column_count
    and identical(@blank, blank)
    and (every row, areas in placed.areas {
      every i, area in areas { @has_cell(area, rows[row][i].content) }
    })
    and every p: Position {
      if @has(p) and not placement.covers(placed.areas, p) { @is_fresh(p) }
    }
}

spec fn Grid.is_unmerged(self, area: Area) -> Bool {
  @contains(area) and every p: Position {
    if area.has(p) { @area(p).is_single() }
  }
}
