// Merging and splitting cells.

part of mergegrid

// Expands the selection, makes it one cell, and returns that cell's area. `combine` is given the
// contents of the cells that are joined, in reading order, and returns the new cell's. It isn't
// called if the selection is one cell already. If it fails, the grid is left as it was.
pub fn Grid.merge<T: Owned + Copy, E>(
  edit self,
  selection: Area,
  combine: fn([T]) -> T fails E,
) -> ignorable Area fails OutOfBounds | E {
  claim if fails { identical(self, old self) }
  claim identical(@blank, old @blank)
  claim (fails OutOfBounds) == not (old self).contains(selection)

  // Inside the grid, only `combine` can refuse a merge.
  claim if (old self).contains(selection) {
    spec joined = (old self).expand(selection)
    spec is_one_cell = joined == (old self).area(joined.top_left())
    succeeds == (is_one_cell or combine((old self).contents_in(joined)) succeeds)
  }

  claim if succeeds {
    result == (old self).expand(selection) and @is_same_size(old self)
  }

  claim if succeeds {
    every p: Position {
      if @has(p) {
        if result.has(p) { @area(p) == result } else { @has_same_cell(old self, p) }
      }
    }
  }

  claim if succeeds {
    spec first = result.top_left()
    if result == (old self).area(first) {
      identical(self, old self)
    } else {
      identical(@content(first), combine((old self).contents_in(result)))
    }
  }

  area = @expand(selection)
  if @is_one_cell(area) { return area }
  content = combine(@contents_in(area))
  @put(area, content)
  area
}

// Expands the selection, and makes each of its rows one cell, or each of its columns. Returns the
// areas of the cells that now fill the selection, in reading order.
//
// A cell that covers several of those lines stays as it is if it covers all of each. Otherwise it
// would have to be torn apart, so the merge is refused before `combine` is called.
//
// `combine` is called as for `merge`, once for each new cell and in that same order. If any call
// fails, the grid is left as it was.
pub fn Grid.merge_across<T: Owned + Copy, E>(
  edit self,
  selection: Area,
  axis: Axis,
  combine: fn([T]) -> T fails E,
) -> ignorable List<Area> fails OutOfBounds | WouldTear | E {
  claim if fails { identical(self, old self) }
  claim identical(@blank, old @blank) and @is_same_size(old self)
  claim (fails OutOfBounds) == not (old self).contains(selection)

  // It's refused if a cell covers only part of several lines, with the first such cell.
  claim if fails WouldTear(torn) {
    spec area = (old self).expand(selection)
    (old @layout).has_area(torn.area)
      and area.contains(torn.area)
      and torn.area.blocks_merge_across(area, axis)
  }

  claim if (old self).contains(selection) {
    spec area = (old self).expand(selection)
    every p: Position {
      if area.has(p) and (old self).area(p).blocks_merge_across(area, axis) {
        fails WouldTear(torn) and not (old self).area(p).top_left().is_before(torn.area.top_left())
      }
    }
  }

  // Otherwise only `combine` can refuse it.
  claim if (old self).contains(selection) and not (fails WouldTear) {
    spec area = (old self).expand(selection)
    succeeds == every line in area.lines(axis).start..area.lines(axis).end {
      spec joined = (old @layout).band_at(area, axis, line)
      joined == (old self).area(joined.top_left())
        or combine((old self).contents_in(joined)) succeeds
    }
  }

  // Each line ends up in one cell, which reaches across the whole selection.
  claim if succeeds {
    spec area = (old self).expand(selection)
    every p: Position {
      if area.has(p) {
        spec joined = (old @layout).band_at(area, axis, p.line(axis))
        @area(p) == joined
          and if joined == (old self).area(p) {
            identical(@content(p), (old self).content(p))
          } else {
            identical(@content(p), combine((old self).contents_in(joined)))
          }
      } else if @has(p) {
        @has_same_cell(old self, p)
      }
    }
  }

  // No cell is torn apart, so no content has to be shared out or dropped.
  claim every p: Position {
    if @has(p) { @area(p).contains((old self).area(p)) }
  }

  // Cells from different lines are never joined.
  claim every p: Position {
    if @has(p) { @area(p).lines(axis) == (old self).area(p).lines(axis) }
  }

  // The result has each cell of the selection once, in reading order.
  claim if succeeds {
    spec area = (old self).expand(selection)
    (every cell in result { area.contains(cell) and @layout.has_area(cell) })
      and (every i in 1..result.size { result[i - 1].top_left().is_before(result[i].top_left()) })
      and every p: Position {
        if area.has(p) { result.has(@area(p)) }
      }
  }

  spec before = self
  area = @expand(selection)
  if @layout.first_to_block_merge_across(area, axis) is some(cell) { fail WouldTear { area: cell } }
  bands = @layout.bands(area, axis)
  prove every p: Position {
    if area.has(p) {
      any band in bands { band.has(p) }
    }
  } by {
    if area.has(p) {
      prove any band in bands { band.lines(axis).has(p.line(axis)) }
    }
  }

  // Every content is made before any is stored, since a later one may fail.
  contents = bands.map(band => {
    if @is_one_cell(band) { none } else { some(combine(@contents_in(band))) }
  })

  @put_each(bands, contents)
  prove every band in bands {
    every p: Position {
      if band.has(p) {
        @area(p) == band and band == before.layout.band_at(area, axis, p.line(axis))
      }
    }
  }

  bands
}

// Splits the cell that covers a position into single cells, and returns the area that it had. The
// top left one keeps its content, and the others are blank.
pub fn Grid.split(edit self, position: Position) -> ignorable Area fails OutOfBounds {
  claim fails == not (old self).has(position)
  claim if fails { identical(self, old self) }
  claim identical(@blank, old @blank)
  claim if succeeds {
    result == (old self).area(position) and @is_same_size(old self)
  }

  claim if succeeds {
    every p: Position {
      if p == result.top_left() {
        @area(p).is_single() and identical(@content(p), (old self).content(position))
      } else if result.has(p) {
        @is_fresh(p)
      } else if @has(p) {
        @has_same_cell(old self, p)
      }
    }
  }

  if not @has(position) { fail OutOfBounds {} }
  area = @layout.area_at(position)
  @layout.separate(area)
  area
}

fn Grid.is_one_cell(self, area: Area) -> Bool {
  require @contains(area)

  area == @layout.area_at(area.top_left())
}

// The contents of the cells that begin in an area, in reading order.
fn Grid.contents_in(self, area: Area) -> List<T> {
  require @contains(area)
  spec anchors = @layout.anchors_in(area)
  claim result.size == anchors.size and every i, p in anchors { identical(result[i], @content(p)) }

  @layout.anchors_in(area).map(p => @content_at(p))
}

// Replaces the cells of each area with one cell, unless there's no content for it.
fn Grid.put_each(edit self, areas: [Area], take contents: List<T?>) {
  require contents.size == areas.size and areas.all(area => @contains(area))
  proved require every area in areas { @is_selectable(area) }
  proved require every j in 0..areas.size {
    every i in 0..j { not areas[i].overlaps(areas[j]) }
  }

  claim @has_put(old self, areas, old contents, areas.size)

  for i, content in take contents {
    invariant @has_put(old self, areas, old contents, i)

    if take content is some(combined) { @put(areas[i], combined) }
  }
}

// Whether the first `count` areas have been given their contents, and nothing else has changed.
spec fn Grid.has_put(self, before: Grid<T>, areas: [Area], contents: [T?], count: Int) -> Bool {
  @is_same_size(before)
    and identical(@blank, before.blank)
    and (every i in 0..count {
      every p: Position {
        if areas[i].has(p) {
          if contents[i] is some(content) {
            @has(p) and @area(p) == areas[i] and identical(@content(p), content)
          } else {
            @has_same_cell(before, p)
          }
        }
      }
    })
    and every p: Position {
      if @has(p) and (every i in 0..count { not areas[i].has(p) }) { @has_same_cell(before, p) }
    }
}
