// Deleting rows and columns.

part of mergegrid

// Deletes rows or columns, starting at line `at`. A cell that also extends into a surviving line
// shrinks, and keeps its content.
pub fn Grid.delete(edit self, axis: Axis, at: Int, count: Size = 1) fails OutOfBounds {
  claim fails == not (0 <= at and at + count <= (old self).line_count(axis))
  claim if fails or count == 0 { identical(self, old self) }
  claim identical(@blank, old @blank)
  claim if succeeds { @layout.is_resized(old @layout, axis, -count) }

  // Each surviving position has the content that it had, and shares a cell with the same others.
  claim if succeeds {
    every p: Position {
      if @has(p) {
        identical(@content(p), (old self).content(skip_lines(p, axis, at, count)))
      }
    }
  }

  claim if succeeds {
    every p: Position {
      every q: Position {
        if @has(p) and @has(q) {
          @area(p).has(q)
            == (old self).area(skip_lines(p, axis, at, count)).has(skip_lines(q, axis, at, count))
        }
      }
    }
  }

  if not 0 <= at <= @line_count(axis) - count { fail OutOfBounds {} }
  if count == 0 { return }
  lines = Span(at, at + count)
  if @layout.bounds() is some(bounds) {
    rescue_contents(edit @contents, @layout, bounds.with_lines(axis, lines))
  }

  matrix.delete(edit @contents, axis, lines)
  @layout.delete(axis, lines)

  // A cell's new top left was a position of that same cell.
  prove every p: Position {
    if @has(p) {
      spec first = skip_lines(@area(p).top_left(), axis, at, count)
      (old self).has(first)
        and (old self).area(first) == (old self).area(skip_lines(p, axis, at, count))
    }
  } by {
    layout.shares_cell(
      old @layout,
      skip_lines(p, axis, at, count),
      skip_lines(@area(p).top_left(), axis, at, count),
    )
  }
}

// Before an edit removes the positions of `hole`, this finds the cells that begin there and reach
// outside, and copies each one's content to the first position that it will have left.
fn rescue_contents<T: Owned + Copy>(edit contents: List<List<T>>, layout: Layout, hole: Area) {
  require layout.contains(hole)
  proved require fits(contents, layout)
  claim fits(contents, layout)
  claim every p: Position {
    if layout.has(p) {
      spec source = if is_heir(layout, hole, p) { layout.area_at(p).top_left() } else { p }
      identical(contents[p.row][p.column], (old contents)[source.row][source.column])
    }
  }

  anchors = layout.anchors_in(hole)
  for done, anchor in anchors {
    invariant every p: Position {
      if layout.has(p) {
        spec first = layout.area_at(p).top_left()
        spec source = if is_heir(layout, hole, p) and anchors[..done].has(first) {
          first
        } else {
          p
        }

        identical(contents[p.row][p.column], (old contents)[source.row][source.column])
      }
    }

    area = layout.area_at(anchor)
    if hole.contains(area) { continue }
    heir = area.first_beyond(hole)
    contents[heir.row][heir.column] = contents[anchor.row][anchor.column]
  }
}

// Whether a position is the first that's left of a cell that begins in the hole.
spec fn is_heir(layout: Layout, hole: Area, p: Position) -> Bool {
  layout.has(p)
    and hole.has(layout.area_at(p).top_left())
    and p == layout.area_at(p).first_beyond(hole)
}

spec fn fits<T: Exact>(contents: [List<T>], layout: Layout) -> Bool {
  contents.size == layout.row_count()
    and every row in contents { row.size == layout.column_count() }
}
