// Expanding a selection until it cuts through no cell.

part of layout

// Returns the smallest area that contains the selection and cuts through no cell.
pub fn Layout.expand(self, selection: Area) -> Area {
  require @contains(selection)
  claim @contains(result) and result.contains(selection) and @is_expanded(result)
  claim every other: Area {
    if other.contains(selection) and @is_expanded(other) { other.contains(result) }
  }

  claim terminates

  // Each cell that's taken in may bring more positions. Only those are looked at next, since
  // starting over would take quadratic time on cells that are staggered like bricks.
  var seen = selection, wanted = @hull_of_cells(selection)
  while seen != wanted {
    invariant every p: Position {
      if seen.has(p) { wanted.contains(@area_at(p)) }
    }

    // This is why the result is the smallest: nothing is taken in that another answer could omit.
    invariant every other: Area {
      if other.contains(selection) and @is_expanded(other) { other.contains(wanted) }
    }

    // The bound is the type's, so that `stet add` can see that this ends without using a claim.
    decreases 2 * Size.largest() - seen.rows.size() - seen.columns.size()

    strip = next_strip(seen, wanted)
    seen = seen.hull(strip)
    wanted = wanted.hull(@hull_of_cells(strip))
  }

  wanted
}

// Returns a part of `outer` that runs along one whole side of `inner`.
fn next_strip(inner: Area, outer: Area) -> Area {
  require outer.contains(inner) and outer != inner

  Area { rows, columns } = inner
  if outer.rows.start < rows.start { return Area(Span(outer.rows.start, rows.start), columns) }
  if rows.end < outer.rows.end { return Area(Span(rows.end, outer.rows.end), columns) }
  if columns.end < outer.columns.end { return Area(rows, Span(columns.end, outer.columns.end)) }
  Area(rows, Span(outer.columns.start, columns.start))
}

// The smallest area that contains every cell that has a position in this one. A cell that reaches
// past a side has a position along that side, so the inside isn't looked at.
fn Layout.hull_of_cells(self, area: Area) -> Area {
  require @contains(area)
  claim @contains(result) and result.contains(area)
  claim every p: Position {
    if area.has(p) { result.contains(@area_at(p)) }
  }

  claim every other: Area {
    if other.contains(area) and @is_expanded(other) { other.contains(result) }
  }

  Area { rows, columns } = area
  var hull = area
  for row in rows.start..rows.end {
    hull = hull.hull(@area_at(Position(row, columns.start)))
    hull = hull.hull(@area_at(Position(row, columns.end - 1)))
  }

  for column in columns.start..columns.end {
    hull = hull.hull(@area_at(Position(rows.start, column)))
    hull = hull.hull(@area_at(Position(rows.end - 1, column)))
  }

  hull
}

// Whether a selection needs no expanding, since each cell is either all inside it or all outside.
pub spec fn Layout.is_expanded(self, area: Area) -> Bool {
  every p: Position {
    if @has(p) and area.has(p) { area.contains(@area_at(p)) }
  }
}
