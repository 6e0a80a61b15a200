// Lemmas about layouts.

part of layout

// The cell that covers a position has that position, and is inside the layout.
pub proof fn is_covered(layout: Layout, p: Position) {
  require layout.has(p)
  claim layout.area_at(p).has(p) and layout.contains(layout.area_at(p))
}

// Any position of a cell finds that same cell.
pub proof fn shares_cell(layout: Layout, p: Position, q: Position) {
  require layout.has(p) and layout.area_at(p).has(q)
  claim layout.has(q) and layout.area_at(q) == layout.area_at(p)
}

// If an area cuts no cell, a cell that has a position outside it is all outside it.
pub proof fn outside_stays_outside(layout: Layout, area: Area) {
  require layout.is_expanded(area)
  claim every p: Position {
    if layout.has(p) and not area.has(p) { not layout.area_at(p).overlaps(area) }
  } by {
    spec cell = layout.area_at(p)
    if cell.overlaps(area) {
      shares_cell(
        layout,
        p,
        Position(
          max(cell.rows.start, area.rows.start),
          max(cell.columns.start, area.columns.start),
        ),
      )
    }
  }
}

// If no cell blocks a merge across, all the cells of a line cover the same lines.
proof fn band_has_whole_cells(layout: Layout, area: Area, axis: Axis, line: Size) {
  require layout.contains(area) and layout.is_expanded(area) and area.lines(axis).has(line)
  require every p: Position {
    if area.has(p) { not layout.area_at(p).blocks_merge_across(area, axis) }
  }

  claim layout.is_band(layout.band_at(area, axis, line), area, axis)

  spec first = area.top_left().with_line(axis, line)
  spec band = area.with_lines(axis, layout.area_at(first).lines(axis))

  // A cell of several lines is the only one in them, so the first cell speaks for all the others.
  prove every p: Position {
    if band.has(p) { layout.area_at(p).lines(axis) == band.lines(axis) }
  }

  prove every other in band.lines(axis).start..band.lines(axis).end {
    layout.band_at(area, axis, other) == band
  } by {
    prove layout.band_at(area, axis, other).contains(layout.area_at(first.with_line(axis, other)))
  }
}

pub proof fn same_areas_make_same_layout(a: Layout, b: Layout) {
  require a.is_same_size(b) and every p: Position {
    if a.has(p) { a.area_at(p) == b.area_at(p) }
  }

  claim identical(a, b)

  prove every row in 0..a.row_count() { a.column_spans[row] == b.column_spans[row] } by {
    prove every column in 0..a.column_count() {
      a.column_spans[row][column] == b.column_spans[row][column]
    } by {
      prove a.area_at(Position(row, column)) == b.area_at(Position(row, column))
    }
  }

  prove every column in 0..a.column_count() { a.row_spans[column] == b.row_spans[column] } by {
    prove every row in 0..a.row_count() {
      a.row_spans[column][row] == b.row_spans[column][row]
    } by {
      prove a.area_at(Position(row, column)) == b.area_at(Position(row, column))
    }
  }
}

// A layout's claims, with the row and the column of each position swapped.
proof fn tiling_is_symmetric(layout: Layout) {
  claim every p: Position {
    spec flipped = Position(p.column, p.row)
    if layout.has(flipped) {
      layout.area_at(flipped).has(flipped) and layout.contains(layout.area_at(flipped))
    }
  }
}

proof fn rows_are_partitions(layout: Layout) {
  claim every row in 0..layout.row_count() { is_partition(layout.column_spans[row]) } by {
    prove every i in 0..layout.column_count() {
      layout.column_spans[row][i].has(i)
        and layout.column_spans[row][i].end <= layout.column_count()
    } by {
      is_covered(layout, Position(row, i))
    }

    prove every i in 0..layout.column_count() {
      every j in 0..layout.column_count() {
        if layout.column_spans[row][i].has(j) {
          layout.column_spans[row][j] == layout.column_spans[row][i]
        }
      }
    } by {
      is_covered(layout, Position(row, i))
      if layout.column_spans[row][i].has(j) {
        shares_cell(layout, Position(row, i), Position(row, j))
      }
    }
  }
}

// A layout's claims, for the areas that inserting columns gives.
proof fn insertion_tiles(layout: Layout, at: Size, count: Size) {
  require at <= layout.column_count()

  // The wider layout's columns are a list, so there are no more than a list can hold. That keeps
  // each shifted span within a Size.
  require layout.column_count() + count <= Size.max_items()

  spec height = layout.row_count()
  spec width = layout.column_count() + count
  claim every p: Position {
    if 0 <= p.row < height and 0 <= p.column < width {
      spec area = layout.area_after_insert(:columns, at, count, p)
      area.has(p) and area.rows.end <= height and area.columns.end <= width
    }
  }

  claim every p: Position {
    every q: Position {
      if 0 <= p.row < height
          and 0 <= p.column < width
          and layout.area_after_insert(:columns, at, count, p).has(q) {
        layout.area_after_insert(:columns, at, count, q)
          == layout.area_after_insert(:columns, at, count, p)
      }
    }
  }
}

// Whether an overlay has been drawn on the positions of `region` that come before `next`.
spec fn is_overlaid(
  column_spans: [List<Span>],
  row_spans: [List<Span>],
  before: Layout,
  target: Area,
  source: Layout,
  region: Area,
  next: Position,
) -> Bool {
  column_spans.size == before.row_count()
    and row_spans.size == before.column_count()
    and (every row in column_spans { row.size == row_spans.size })
    and (every column in row_spans { column.size == column_spans.size })
    and every p: Position {
      if before.has(p) {
        spec covered = before.area_at(p)
        Area(row_spans[p.column][p.row], column_spans[p.row][p.column])
          == if region.has(p) and p.is_before(next) {
            overlaid(p, covered, target, source)
          } else {
            covered
          }
      }
    }
}

proof fn overlay_tiles(layout: Layout, target: Area, source: Layout) {
  require layout.contains(target)
  require target.rows.size() == source.row_count()
    and target.columns.size() == source.column_count()
  claim every p: Position {
    if layout.has(p) {
      spec area = overlaid(p, layout.area_at(p), target, source)
      area.has(p) and layout.contains(area)
    }
  }

  claim every p: Position {
    every q: Position {
      if layout.has(p) and layout.has(q) and overlaid(p, layout.area_at(p), target, source).has(q) {
        overlaid(q, layout.area_at(q), target, source)
          == overlaid(p, layout.area_at(p), target, source)
      }
    }
  }
}

// A layout's claims, for the positions of an area, counted from that area's top left.
proof fn crop_tiles(layout: Layout, area: Area) {
  require layout.contains(area) and layout.is_expanded(area)
  claim every p: Position {
    if 0 <= p.row < area.rows.size() and 0 <= p.column < area.columns.size() {
      spec source = Position(p.row + area.rows.start, p.column + area.columns.start)
      layout.area_at(source).has(source) and area.contains(layout.area_at(source))
    }
  }

  claim every row in area.rows.start..area.rows.end {
    every column in area.columns.start..area.columns.end {
      area.columns.contains(layout.column_spans[row][column])
        and area.rows.contains(layout.row_spans[column][row])
    }
  } by {
    prove area.contains(layout.area_at(Position(row, column)))
  }
}

// Whether `span` has exactly the places that the lines of `before` went to.
spec fn follows(span: Span, before: Span, permutation: Permutation) -> Bool {
  every place: Int { span.has(place) == before.has(permutation.source(place)) }
}

spec fn can_reorder(line: [Span], permutation: Permutation) -> Bool {
  is_partition(line) and every span in line {
    not straddles_run(span, permutation.lines) and permutation.keeps_together(span)
  }
}

spec fn is_reordered(line: [Span], before: [Span], permutation: Permutation) -> Bool {
  line.size == before.size
    and permutation.lines.end <= line.size
    and every i in 0..line.size { follows(line[i], before[permutation.source(i)], permutation) }
}

proof fn rows_can_be_reordered(layout: Layout, permutation: Permutation) {
  require layout.allows(:columns, permutation)
  claim every row in layout.column_spans { can_reorder(row, permutation) }

  rows_are_partitions(layout)
  prove every row in 0..layout.row_count() {
    every column in 0..layout.column_count() {
      not straddles_run(layout.column_spans[row][column], permutation.lines)
        and permutation.keeps_together(layout.column_spans[row][column])
    }
  } by {
    prove layout.area_at(Position(row, column)).columns == layout.column_spans[row][column]
  }
}

spec fn area_in(column_spans: [List<Span>], row_spans: [List<Span>], p: Position) -> Area {
  Area(row_spans[p.column][p.row], column_spans[p.row][p.column])
}

proof fn reordering_tiles(
  before: Layout,
  permutation: Permutation,
  column_spans: [List<Span>],
  row_spans: [List<Span>],
) {
  require column_spans.size == before.row_count() and row_spans.size == before.column_count()
  require permutation.lines.end <= before.column_count()
  require every row in 0..column_spans.size {
    is_reordered(column_spans[row], before.column_spans[row], permutation)
  }

  require every column in 0..row_spans.size {
    row_spans[column] == before.row_spans[permutation.source(column)]
  }

  claim every p: Position {
    every q: Position {
      if before.has(p) {
        area_in(column_spans, row_spans, p).has(q)
          == before.area_at(permutation.origin(:columns, p)).has(permutation.origin(:columns, q))
      }
    }
  }

  claim every p: Position {
    if before.has(p) {
      area_in(column_spans, row_spans, p).has(p)
        and before.contains(area_in(column_spans, row_spans, p))
    }
  } by {
    if before.has(p) {
      is_covered(before, permutation.origin(:columns, p))
      spec last = column_spans[p.row][p.column].end - 1
      prove before.area_at(permutation.origin(:columns, p)).columns.has(permutation.source(last))
    }
  }

  claim every p: Position {
    every q: Position {
      if before.has(p) and before.has(q) and area_in(column_spans, row_spans, p).has(q) {
        area_in(column_spans, row_spans, q) == area_in(column_spans, row_spans, p)
      }
    }
  } by {
    if before.has(p) and before.has(q) and area_in(column_spans, row_spans, p).has(q) {
      follows_once(
        column_spans[p.row][p.column],
        column_spans[q.row][q.column],
        before.area_at(permutation.origin(:columns, p)).columns,
        permutation,
      )
    }
  }
}

proof fn follows_once(a: Span, b: Span, before: Span, permutation: Permutation) {
  require follows(a, before, permutation) and follows(b, before, permutation)
  claim a == b
}
