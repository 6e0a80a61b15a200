// Selecting, merging and splitting cells.

part of mergegrid

// Returns the selection that a drag between two positions makes, in either direction. That's the
// smallest rectangle that has both and cuts through no cell.
pub fn Grid.select(self, from: Position, to: Position) -> Area fails OutOfBounds {
  claim fails == not (@has(from) and @has(to))
  claim if succeeds {
    result.has(from) and result.has(to) and @is_selectable(result)
  }

  claim if succeeds {
    every other: Area {
      if other.has(from) and other.has(to) and @is_selectable(other) { other.contains(result) }
    }
  }

  if not (@has(from) and @has(to)) { fail OutOfBounds {} }
  @layout.expand(Area.at(from).hull(Area.at(to)))
}

// Returns the smallest rectangle that contains the selection and cuts through no cell.
pub fn Grid.expand(self, selection: Area) -> Area fails OutOfBounds {
  claim fails == not @contains(selection)
  claim if succeeds { result.contains(selection) and @is_selectable(result) }
  claim if succeeds {
    every other: Area {
      if other.contains(selection) and @is_selectable(other) { other.contains(result) }
    }
  }

  if not @contains(selection) { fail OutOfBounds {} }
  @layout.expand(selection)
}

// Expands the selection, makes it one cell, and returns that cell's area. `combine` is given the
// contents of the cells that are joined, in reading order, and returns the new cell's. It isn't
// called if the selection is one cell already. If it fails, the grid is left as it was.
pub fn Grid.merge<T: Owned + Copy, E>(
  edit self,
  selection: Area,
  combine: fn([T]) -> T fails E,
) -> ignorable Area fails OutOfBounds | E {
  claim if fails { identical(self, old self) }
  claim identical(@blank, old @blank)
  claim (fails OutOfBounds) == not (old self).contains(selection)

  // Inside the grid, only `combine` can refuse a merge.
  claim if (old self).contains(selection) {
    spec joined = (old self).expand(selection)
    spec is_one_cell = joined == (old self).area(joined.top_left())
    succeeds == (is_one_cell or combine((old self).contents_in(joined)) succeeds)
  }

  claim if succeeds {
    result == (old self).expand(selection) and @is_same_size(old self)
  }

  claim if succeeds {
    every p: Position {
      if @has(p) {
        if result.has(p) { @area(p) == result } else { @has_same_cell(old self, p) }
      }
    }
  }

  claim if succeeds {
    spec first = result.top_left()
    if result == (old self).area(first) {
      identical(self, old self)
    } else {
      identical(@content(first), combine((old self).contents_in(result)))
    }
  }

  area = @expand(selection)
  if @is_one_cell(area) { return area }
  content = combine(@contents_in(area))
  @put(area, content)
  area
}

// Expands the selection, and makes each of its rows one cell, or each of its columns. Lines that
// share a cell become one cell together. Returns the areas of the cells that now fill the
// selection, in reading order.
//
// `combine` is called as for `merge`, once for each new cell and in that same order. If any call
// fails, the grid is left as it was.
pub fn Grid.merge_across<T: Owned + Copy, E>(
  edit self,
  selection: Area,
  axis: Axis,
  combine: fn([T]) -> T fails E,
) -> ignorable List<Area> fails OutOfBounds | E {
  bands = @layout.bands(@expand(selection), axis)

  // Every content is made before any is stored, since a later one may fail.
  contents = bands.map(band => {
    if @is_one_cell(band) { none } else { some(combine(@contents_in(band))) }
  })

  for i, content in take contents {
    if take content is some(combined) { @put(bands[i], combined) }
  }

  bands
}

// Splits the cell that covers a position into single cells, and returns the area that it had. The
// top left one keeps its content, and the others are blank.
pub fn Grid.split(edit self, position: Position) -> ignorable Area fails OutOfBounds {
  claim fails == not (old self).has(position)
  claim if fails { identical(self, old self) }
  claim identical(@blank, old @blank)
  claim if succeeds {
    result == (old self).area(position) and @is_same_size(old self)
  }

  claim if succeeds {
    every p: Position {
      if p == result.top_left() {
        @area(p).is_single() and identical(@content(p), (old self).content(position))
      } else if result.has(p) {
        @is_fresh(p)
      } else if @has(p) {
        @has_same_cell(old self, p)
      }
    }
  }

  if not @has(position) { fail OutOfBounds {} }
  area = @layout.area_at(position)
  @layout.separate(area)
  area
}

fn Grid.is_one_cell(self, area: Area) -> Bool {
  require @contains(area)

  area == @layout.area_at(area.top_left())
}

// The contents of the cells that begin in an area, in reading order.
fn Grid.contents_in(self, area: Area) -> List<T> {
  require @contains(area)
  spec anchors = @layout.anchors_in(area)
  claim result.size == anchors.size and every i, p in anchors { identical(result[i], @content(p)) }

  @layout.anchors_in(area).map(p => @content_at(p))
}

// Replaces the cells of an area with one cell.
fn Grid.put(edit self, area: Area, take content: T) {
  require @contains(area)
  proved require @is_selectable(area)
  claim @is_same_size(old self) and identical(@blank, old @blank)
  claim every p: Position {
    if area.has(p) {
      @area(p) == area and identical(@content(p), old content)
    } else if @has(p) {
      @has_same_cell(old self, p)
    }
  }

  proof layout.outside_stays_outside(@layout, area)
  @layout.join(area)
  matrix.fill(edit @contents, area.rows, area.columns, @blank)
  @contents[area.rows.start][area.columns.start] = content
}
