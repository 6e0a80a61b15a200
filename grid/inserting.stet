// Inserting rows and columns.

part of mergegrid

// Inserts blank rows or columns before line `at`, which may be one past the last. A cell that they
// pass through grows to cover them.
pub fn Grid.insert(edit self, axis: Axis, at: Int, count: Size = 1) fails OutOfBounds {
  claim fails == not (0 <= at <= (old self).line_count(axis))
  claim if fails { identical(self, old self) }
  claim identical(@blank, old @blank)
  claim if succeeds { @layout.is_resized(old @layout, axis, count) }

  // Each cell keeps its content, and still covers the positions that it did, wherever they've
  // moved.
  claim if succeeds {
    every p: Position {
      if (old self).has(p) {
        spec moved = skip_lines(p, axis, at, count)
        @area(moved) == (old self).area(p).after_insert(axis, at, count)
          and identical(@content(moved), (old self).content(p))
      }
    }
  }

  // No two cells become one, and no cell comes apart.
  claim if succeeds {
    every p: Position {
      every q: Position {
        if (old self).has(p) and (old self).has(q) {
          @area(skip_lines(p, axis, at, count)).has(skip_lines(q, axis, at, count))
            == (old self).area(p).has(q)
        }
      }
    }
  }

  // A new position is a blank cell, unless it's part of one from before the new lines.
  claim if succeeds {
    every p: Position {
      if @has(p) and at <= p.line(axis) < at + count {
        @is_fresh(p) or (@area(p).lines(axis).start < at and @area(p).lines(axis).end > at + count)
      }
    }
  }

  if not 0 <= at <= @line_count(axis) { fail OutOfBounds {} }
  matrix.insert(edit @contents, axis, at, count, @column_count(), @blank)
  @layout.insert(axis, at, count)
}
