// Merging and splitting cells, and what a merge across needs to find first.

part of layout

// Makes an area one cell.
pub fn Layout.join(edit self, area: Area) {
  require @contains(area)
  proved require @is_expanded(area)
  claim @is_same_size(old self)
  claim every p: Position {
    if @has(p) {
      @area_at(p) == if area.has(p) { area } else { (old self).area_at(p) }
    }
  }

  fill(edit @column_spans, area.rows, area.columns, area.columns)
  fill(edit @row_spans, area.columns, area.rows, area.rows)
}

// Makes each position of an area a cell by itself.
pub fn Layout.separate(edit self, area: Area) {
  require @contains(area)
  proved require @is_expanded(area)
  claim @is_same_size(old self)
  claim every p: Position {
    if @has(p) {
      @area_at(p) == if area.has(p) { Area.at(p) } else { (old self).area_at(p) }
    }
  }

  fill_by(edit @column_spans, area.rows, area.columns, (_, column) => Span.at(column))
  fill_by(edit @row_spans, area.columns, area.rows, (_, row) => Span.at(row))
}

// The first cell of an area, in reading order, that a merge across would have to tear apart.
pub fn Layout.first_to_block_merge_across(self, area: Area, axis: Axis) -> Area? {
  require @contains(area)
  proved require @is_expanded(area)
  claim if result is some(cell) {
    @has_area(cell) and area.contains(cell) and cell.blocks_merge_across(area, axis)
  }

  claim every p: Position {
    if area.has(p) and @area_at(p).blocks_merge_across(area, axis) {
      result is some(cell) and not @area_at(p).top_left().is_before(cell.top_left())
    }
  }

  for row in area.rows.start..area.rows.end {
    for column in area.columns.start..area.columns.end {
      invariant every p: Position {
        if area.has(p) and @area_at(p).top_left().is_before(Position(row, column)) {
          not @area_at(p).blocks_merge_across(area, axis)
        }
      }

      cell = @area_at(Position(row, column))
      if cell.blocks_merge_across(area, axis) { return cell }
    }
  }

  none
}

// Divides an area into the bands that a merge across makes cells of, and returns them in order. A
// band is one of its rows or columns, or one cell that covers all of several.
pub fn Layout.bands(self, area: Area, axis: Axis) -> List<Area> {
  require @contains(area)
  proved require @is_expanded(area) and every p: Position {
    if area.has(p) { not @area_at(p).blocks_merge_across(area, axis) }
  }

  claim @are_bands(result, area, axis, area.lines(axis).end)
  claim result.all(band => @contains(band))

  lines = area.lines(axis)
  var bands = List<Area>(), next = lines.start
  for line in lines.start..lines.end {
    invariant line <= next <= lines.end
    invariant @are_bands(bands, area, axis, next)

    if line < next { continue }
    band = @expand(area.with_lines(axis, Span.at(line)))
    proof band_has_whole_cells(self, area, axis, line)
    bands.push(band)
    next = band.lines(axis).end
  }

  bands
}

// What one row or column of an area expands to.
pub spec fn Layout.band_at(self, area: Area, axis: Axis, line: Int) -> Area {
  require @contains(area) and area.lines(axis).has(line)

  @expand(area.with_lines(axis, Span.at(line)))
}

// Whether these are the bands of an area's lines before line `end`, in order.
pub spec fn Layout.are_bands(self, bands: [Area], area: Area, axis: Axis, end: Int) -> Bool {
  (every band in bands { @is_band(band, area, axis) and band.lines(axis).end <= end })
    and (every j in 0..bands.size {
      every i in 0..j { bands[i].lines(axis).end <= bands[j].lines(axis).start }
    })
    and every line in area.lines(axis).start..end {
      any band in bands { band.lines(axis).has(line) }
    }
}

// Whether `band` is some whole lines of an area, and each of its cells covers just those lines.
spec fn Layout.is_band(self, band: Area, area: Area, axis: Axis) -> Bool {
  @contains(area)
    and area.contains(band)
    and band.lines(axis.other()) == area.lines(axis.other())
    and @is_expanded(band)
    and (every p: Position {
      if band.has(p) { @area_at(p).lines(axis) == band.lines(axis) }
    })
    and every line in band.lines(axis).start..band.lines(axis).end {
      @band_at(area, axis, line) == band
    }
}
