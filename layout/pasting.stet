// Extracting an area, and pasting one layout over another.

part of layout

// Returns the layout of just one area.
pub fn Layout.crop(self, area: Area) -> Layout {
  require @contains(area)
  proved require @is_expanded(area)
  claim result.row_count() == area.rows.size() and result.column_count() == area.columns.size()
  claim every p: Position {
    if result.has(p) {
      result.area_at(p).moved(area.rows.start, area.columns.start)
        == @area_at(Position(p.row + area.rows.start, p.column + area.columns.start))
    }
  }

  proof crop_tiles(self, area)
  Layout {
    column_spans: crop_spans(@column_spans, area.rows, area.columns),
    row_spans: crop_spans(@row_spans, area.columns, area.rows),
  }
}

fn crop_spans(lines: [List<Span>], outer: Span, inner: Span) -> List<List<Span>> {
  proved require outer.end <= lines.size and every i in outer.start..outer.end {
    inner.end <= lines[i].size and every j in inner.start..inner.end { inner.contains(lines[i][j]) }
  }

  List.filled_by(outer.size(), i => List.filled_by(inner.size(), j => {
    span = lines[outer.start + i][inner.start + j]
    Span(span.start - inner.start, span.end - inner.start)
  }))
}

// Lays another layout over an area of the same size. Cells that reach outside it are trimmed.
pub fn Layout.overlay(edit self, target: Area, source: Layout) {
  require @contains(target)
  require target.rows.size() == source.row_count()
    and target.columns.size() == source.column_count()
  claim @is_same_size(old self)
  claim every p: Position {
    if @has(p) {
      @area_at(p) == overlaid(p, (old self).area_at(p), target, source)
    }
  }

  spec before = self
  proof overlay_tiles(self, target, source)

  region = @expand(target)
  proof outside_stays_outside(self, region)

  Area { rows, columns } = region
  for row in rows.start..rows.end {
    for column in columns.start..columns.end {
      invariant is_overlaid(
        @column_spans,
        @row_spans,
        before,
        target,
        source,
        region,
        Position(row, column),
      )

      covered = Area(@row_spans[column][row], @column_spans[row][column])
      area = overlaid(Position(row, column), covered, target, source)
      @column_spans[row][column] = area.columns
      @row_spans[column][row] = area.rows
    }
  }
}

// The area that covers a position once `source` is laid over `target`, given the one that did.
pub fn overlaid(position: Position, covered: Area, target: Area, source: Layout) -> Area {
  require covered.has(position)
  require target.rows.size() == source.row_count()
    and target.columns.size() == source.column_count()

  if not target.has(position) { return covered.piece_at(position, target) }
  top = target.rows.start
  left = target.columns.start
  source.area_at(Position(position.row - top, position.column - left)).moved(top, left)
}

// The cells that a paste over an area would trim, in reading order. Those are partly inside it and
// partly outside.
pub fn Layout.cells_trimmed_by_paste(self, area: Area) -> List<Area> {
  require @contains(area)
  claim @are_trimmed_by_paste(result, area)

  Area { rows, columns } = @expand(area)
  var trimmed = List<Area>()
  for row in rows.start..rows.end {
    for column in columns.start..columns.end {
      invariant every cell in trimmed { cell.top_left().is_before(Position(row, column)) }
      invariant every p: Position {
        if area.has(p)
            and not area.contains(@area_at(p))
            and @area_at(p).top_left().is_before(Position(row, column)) {
          trimmed.has(@area_at(p))
        }
      }

      if not @is_anchor(Position(row, column)) { continue }
      cell = @area_at(Position(row, column))
      if cell.overlaps(area) and not area.contains(cell) { trimmed.push(cell) }
    }
  }

  trimmed
}

// Whether these are the cells that are partly inside an area, once each and in reading order.
pub spec fn Layout.are_trimmed_by_paste(self, cells: [Area], area: Area) -> Bool {
  (every cell in cells {
    @has_area(cell) and cell.overlaps(area) and not area.contains(cell)
  })
    and (every i in 1..cells.size { cells[i - 1].top_left().is_before(cells[i].top_left()) })
    and every p: Position {
      if @has(p) and area.has(p) and not area.contains(@area_at(p)) { cells.has(@area_at(p)) }
    }
}
