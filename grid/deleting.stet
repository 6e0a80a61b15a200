// Deleting rows and columns.

part of mergegrid

// Deletes rows or columns, starting at line `at`. A cell that also extends into a surviving line
// shrinks, and keeps its content.
pub fn Grid.delete(edit self, axis: Axis, at: Int, count: Size = 1) fails OutOfBounds {
  claim fails == not (0 <= at and at + count <= (old self).line_count(axis))
  claim if fails or count == 0 { identical(self, old self) }
  claim identical(@blank, old @blank)
  claim if succeeds { @layout.is_resized(old @layout, axis, -count) }

  // Each surviving position has the content that it had, and shares a cell with the same others.
  claim if succeeds {
    every p: Position {
      if @has(p) {
        identical(@content(p), (old self).content(skip_lines(p, axis, at, count)))
      }
    }
  }

  claim if succeeds {
    every p: Position {
      every q: Position {
        if @has(p) and @has(q) {
          @area(p).has(q)
            == (old self).area(skip_lines(p, axis, at, count)).has(skip_lines(q, axis, at, count))
        }
      }
    }
  }

  if not 0 <= at <= @line_count(axis) - count { fail OutOfBounds {} }
  if count == 0 { return }
  lines = Span(at, at + count)
  if @layout.bounds() is some(bounds) {
    rescue_contents(edit @contents, @layout, bounds.with_lines(axis, lines))
  }

  matrix.delete(edit @contents, axis, lines)
  @layout.delete(axis, lines)

  // A cell's new top left was a position of that same cell.
  prove every p: Position {
    if @has(p) {
      spec first = skip_lines(@area(p).top_left(), axis, at, count)
      (old self).has(first)
        and (old self).area(first) == (old self).area(skip_lines(p, axis, at, count))
    }
  } by {
    layout.shares_cell(
      old @layout,
      skip_lines(p, axis, at, count),
      skip_lines(@area(p).top_left(), axis, at, count),
    )
  }
}
