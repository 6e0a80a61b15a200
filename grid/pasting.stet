// Copying cells from one table to another.

part of mergegrid

// Expands the selection, and returns a copy of its cells as a table of their own.
pub fn Grid.extract(self, selection: Area) -> Grid<T> fails OutOfBounds {
  claim fails == not @contains(selection)
  claim if succeeds {
    @shows(result, @expand(selection)) and identical(result.blank, @blank)
  }

  Area { rows, columns } = @expand(selection)
  Grid {
    layout: @layout.crop(Area(rows, columns)),
    contents: @contents[rows.start..rows.end].map(row => copy row[columns.start..columns.end]),
    blank: @blank,
  }
}

// Copies another table's cells over this one's, with its top left at a position. That may be one
// past the last row or column, and the grid grows as far as it has to.
//
// A table of just one position replaces the content of the cell that covers `at`, which keeps its
// shape. A larger one trims each cell that it covers only partly. If what's left isn't a rectangle,
// it becomes up to four: the rows above the paste, those below it, and a piece on each side. The
// first in reading order keeps the content, and the others are blank.
//
// Returns the old area of each cell that it trimmed, in reading order.
pub fn Grid.paste(edit self, at: Position, source: Grid<T>) -> ignorable List<Area>
    fails OutOfBounds {
  claim fails
    == not (0 <= at.row <= (old self).row_count() and 0 <= at.column <= (old self).column_count())
  claim if fails or source.bounds() is none { identical(self, old self) }
  claim identical(@blank, old @blank)

  // One position reshapes no cell, and changes the content of only the one that it lands in.
  spec is_one_position = source.row_count() == 1 and source.column_count() == 1
  claim every p: Position {
    if succeeds and is_one_position and (old self).has(p) {
      spec is_hit = (old self).area(p).has(at)
      @has(p)
        and @area(p) == (old self).area(p)
        and identical(
          @content(p),
          if is_hit { source.content(Position(0, 0)) } else { (old self).content(p) },
        )
    }
  }

  claim if succeeds and source.bounds() is some(bounds) {
    spec target = bounds.moved(at.row, at.column)
    @row_count() == max((old self).row_count(), target.rows.end)
      and @column_count() == max((old self).column_count(), target.columns.end)
      and every p: Position {
        if @has(p) and not (old self).has(p) and not target.has(p) { @is_fresh(p) }
      }
  }

  // A larger table arrives exactly as it was. So does one position that's past the last line.
  claim if succeeds
      and source.bounds() is some(bounds)
      and not (is_one_position and (old self).has(at)) {
    spec target = bounds.moved(at.row, at.column)
    @shows(source, target) and @keeps_rest(old self, target)
  }

  // The result names exactly the cells that were trimmed, once each and in reading order.
  claim if succeeds and (is_one_position or source.bounds() is none) { result.is_empty() }
  claim if succeeds and not is_one_position and source.bounds() is some(bounds) {
    (old @layout).are_trimmed_by_paste(result, bounds.moved(at.row, at.column))
  }

  if not (0 <= at.row <= @row_count() and 0 <= at.column <= @column_count()) { fail OutOfBounds {} }
  bounds = source.bounds() else return []
  if bounds.is_single() and @has(at) {
    @set(at, source.content_at(bounds.top_left()))
    return []
  }

  target = bounds.moved(at.row, at.column)
  @grow_to(:rows, target.rows.end)
  @grow_to(:columns, target.columns.end)
  trimmed = @layout.cells_trimmed_by_paste(target)
  @overwrite(target, source)
  trimmed
}

// Adds blank lines at the end, until there are at least this many.
fn Grid.grow_to(edit self, axis: Axis, count: Size) fails OutOfBounds {
  claim succeeds
  claim @layout.is_resized(old @layout, axis, max(count - (old self).line_count(axis), 0))
  claim every p: Position {
    if (old self).has(p) { @has_same_cell(old self, p) } else if @has(p) { @is_fresh(p) }
  }

  claim identical(@blank, old @blank)

  end = @line_count(axis)
  if count > end { @insert(axis, end, count - end) }
}

fn Grid.overwrite(edit self, target: Area, source: Grid<T>) {
  require @contains(target)
  require target.rows.size() == source.row_count()
    and target.columns.size() == source.column_count()
  claim @is_same_size(old self) and identical(@blank, old @blank)
  claim @shows(source, target) and @keeps_rest(old self, target)

  rescue_contents(edit @contents, @layout, target)
  matrix.fill_by(edit @contents, target.rows, target.columns, (row, column) => {
    from = Position(row - target.rows.start, column - target.columns.start)

    // The source's blank may not be the same as this grid's.
    if source.layout.is_anchor(from) { source.content_at(from) } else { @blank }
  })

  @layout.overlay(target, source.layout)

  // Outside the paste, a piece's top left was a position of the cell that it came from.
  prove every p: Position {
    if @has(p) and not target.has(p) {
      spec first = @area(p).top_left()
      (old self).has(first)
        and not target.has(first)
        and (old self).area(first) == (old self).area(p)
    }
  }
}

// Whether an area holds exactly the cells of another grid.
pub spec fn Grid.shows(self, other: Grid<T>, area: Area) -> Bool {
  @contains(area)
    and area.rows.size() == other.row_count()
    and area.columns.size() == other.column_count()
    and every p: Position {
      if area.has(p) {
        spec q = Position(p.row - area.rows.start, p.column - area.columns.start)
        @area(p) == other.area(q).moved(area.rows.start, area.columns.start)
          and identical(@content(p), other.content(q))
      }
    }
}

// Whether the cells of `before` are still here, apart from what a hole took of them. A cell that
// the hole missed is the same. One that it cut is in pieces, of which the first has its content.
pub spec fn Grid.keeps_rest(self, before: Grid<T>, hole: Area) -> Bool {
  every p: Position {
    if before.has(p) and not hole.has(p) {
      spec cell = before.area(p)
      spec first = if hole.has(cell.top_left()) { cell.first_beyond(hole) } else { cell.top_left() }
      if cell.overlaps(hole) {
        @has(p)
          and @area(p) == cell.piece_at(p, hole)
          and cell.contains(@area(p))
          and cell.has(first)
          and not hole.has(first)
          and identical(@content(p), if @area(p).has(first) { before.content(p) } else { @blank })
      } else {
        @has_same_cell(before, p)
      }
    }
  }
}
