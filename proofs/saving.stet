// Why a grid that's saved by to_rows is loaded by from_rows just as it was.

part of mergegrid

pub proof fn loading_undoes_saving<T: Owned + Copy>(grid: Grid<T>, max_positions: Size) {
  require grid.row_count() > 0 and grid.row_count() * grid.column_count() <= max_positions

  spec rows = grid.to_rows()
  claim Grid<T>.from_rows(rows, grid.blank, max_positions) succeeds
  claim identical(Grid<T>.from_rows(rows, grid.blank, max_positions).0, grid)
  claim Grid<T>.from_rows(rows, grid.blank, max_positions).1.is_empty()

  spec placed = Placement { areas: grid.layout.areas_by_row(), column_count: grid.column_count() }

  saved_rows_are_placed_as_they_were(grid, rows, placed)
  spec loaded = Grid<T>.from_rows(rows, grid.blank, max_positions)
  prove every p: Position {
    if grid.has(p) {
      placement.covers(placed.areas, p) and loaded.0.has_same_cell(grid, p)
    }
  } by {
    if grid.has(p) {
      spec area = grid.area(p)
      layout.shares_cell(grid.layout, p, area.top_left())
      prove placed.areas[area.rows.start].has(area)
      prove loaded.0.has_cell(area, grid.content(p))
    }
  }

  same_cells_make_same_grid(loaded.0, grid)
  prove every repair in loaded.1 { not repairs.was_made(repair, rows, placed) } by {
    if repair is :gap(area) { prove placement.covers(placed.areas, area.top_left()) }
  }
}

proof fn saved_rows_are_placed_as_they_were<T: Owned + Copy>(
  grid: Grid<T>,
  rows: [List<SpanningCell<T>>],
  placed: Placement,
) {
  require placed.areas.size == grid.row_count() > 0 and placed.column_count == grid.column_count()
  require every row, areas in placed.areas {
    grid.layout.lists_row(areas, row, grid.column_count())
  }

  require grid.is_saved_as(rows, placed.areas)
  claim placed.is_layout_of(rows)

  saved_rows_fit(grid, rows, placed, grid.column_count())
  saved_rows_fit(grid, rows, placed, placement.endless)

  // Every row reaches the last column.
  prove every row in 0..rows.size {
    grid.column_count() == 0 or placement.reaches(placed.areas, row, grid.column_count())
  } by {
    if grid.column_count() > 0 {
      spec last = Position(row, grid.column_count() - 1)
      layout.is_covered(grid.layout, last)
      layout.shares_cell(grid.layout, last, grid.area(last).top_left())
      prove placed.areas[grid.area(last).rows.start].has(grid.area(last))
    }
  }

  prove not placement.reaches(placed.areas, 0, grid.column_count() + 1)
  prove placement.is_width_for(grid.column_count(), placed.areas)
  prove placement.is_narrowed(placed.areas, placed.areas, grid.column_count())
}

// The saved cells have their own areas in any grid that's wide enough.
proof fn saved_rows_fit<T: Owned + Copy>(
  grid: Grid<T>,
  rows: [List<SpanningCell<T>>],
  placed: Placement,
  width: Size,
) {
  require placed.areas.size == grid.row_count() and grid.column_count() <= width
  require every row, areas in placed.areas {
    grid.layout.lists_row(areas, row, grid.column_count())
  }

  require grid.is_saved_as(rows, placed.areas)
  claim placement.are_rows_of(placed.areas, rows, width)

  prove every row, areas in placed.areas {
    placement.is_row_of(areas, rows, row, placed.areas[..row], width)
  } by {
    covered_from_above(grid.layout, placed.areas, row)

    // No saved cell is narrowed, so the positions that were asked for are those that are covered.
    prove every column in 0..grid.column_count() {
      placement.is_asked(rows, placed.areas[..row], row, column)
        == placement.covers(placed.areas[..row], Position(row, column))
    }

    prove every i in 0..areas.size {
      placement.is_area_of(
        areas[i],
        rows[row][i],
        rows,
        row,
        placement.end_of(areas, i),
        placed.areas[..row],
        width,
      )
    } by {
      starts_at_first_free_column(grid.layout, areas, row, i)
    }
  }
}

// The rows above cover just those positions of a row whose cells begin above it.
proof fn covered_from_above(shape: Layout, placed: [List<Area>], row: Size) {
  require row < placed.size == shape.row_count()
  require every r, areas in placed { shape.lists_row(areas, r, shape.column_count()) }
  claim every p: Position {
    if shape.has(p) and p.row == row {
      placement.covers(placed[..row], p) == (shape.area_at(p).rows.start < row)
    }
  } by {
    if shape.has(p) and p.row == row {
      spec area = shape.area_at(p)
      layout.shares_cell(shape, p, area.top_left())
      prove placed[area.rows.start].has(area)
      prove if area.rows.start < row { placed[..row][area.rows.start].has(area) }
    }
  }
}

// Between two cells that begin in a row, there are only cells that begin above it.
proof fn starts_at_first_free_column(shape: Layout, areas: [Area], row: Size, i: Size) {
  require shape.lists_row(areas, row, shape.column_count()) and i < areas.size

  spec from = placement.end_of(areas, i)
  spec columns = areas[i].columns
  claim from <= columns.start
  claim every column in from..columns.end {
    spec p = Position(row, column)
    shape.has(p) and (shape.area_at(p).rows.start < row) == (column < columns.start)
  } by {
    spec p = Position(row, column)
    layout.is_covered(shape, areas[i].top_left())
    layout.shares_cell(shape, p, shape.area_at(p).top_left())
    if column >= columns.start { layout.shares_cell(shape, areas[i].top_left(), p) }
    if shape.area_at(p).rows.start == row { prove areas.has(shape.area_at(p)) }
    if i > 0 and shape.area_at(p).has(areas[i - 1].top_left()) {
      layout.shares_cell(shape, p, areas[i - 1].top_left())
    }
  }
}

// A grid has nothing hidden in it, so two that have the same cells are the same.
proof fn same_cells_make_same_grid<T: Owned + Copy>(a: Grid<T>, b: Grid<T>) {
  require a.is_same_size(b) and identical(a.blank, b.blank)
  require every p: Position {
    if a.has(p) { a.has_same_cell(b, p) }
  }

  claim identical(a, b)

  layout.same_areas_make_same_layout(a.layout, b.layout)
  prove every row in 0..a.row_count() { identical(a.contents[row], b.contents[row]) } by {
    prove every column in 0..a.column_count() {
      identical(a.contents[row][column], b.contents[row][column])
    } by {
      prove a.has_same_cell(b, Position(row, column))
    }
  }
}
