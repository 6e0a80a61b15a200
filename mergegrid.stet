// An editable table whose cells may span rows and columns. Whatever is done to it, every position
// is covered by exactly one rectangular cell.

pub module

import ./geometry { skip_lines }
import ./layout { Layout }
import ./matrix

pub type Axis = geometry.Axis
pub type Position = geometry.Position
pub type Span = geometry.Span
pub type Area = geometry.Area

// A table of cells that each hold a T.
pub type Grid<T: Owned + Copy> {
  layout: Layout,
  // By row, and then by column. A cell's content is at its top left position.
  contents: List<List<T>>,
  // The content of a cell that an edit creates.
  pub readonly blank: T,
}
  claim @contents.size == @layout.row_count()
  claim every row in @contents { row.size == @layout.column_count() }
  // A cell's other positions are blank, so old content can't come back when the cell is split.
  claim every p: Position {
    if @layout.has(p) and not @layout.is_anchor(p) { identical(@contents[p.row][p.column], @blank) }
  }

// A view of one cell, which borrows its content from the grid.
pub data Cell<T: Owned> { area: Area, content: read T }

// An edit named a position or a line that the grid doesn't have. The grid is left as it was.
pub data OutOfBounds {}

OutOfBounds is Shown {
  fn text(self) -> Text { "that's outside the grid" }
}

// Makes a grid of blank cells, none of which is merged.
pub fn Grid.new(row_count: Size, column_count: Size, take blank: T) -> Grid<T> {
  claim result.row_count() == row_count and result.column_count() == column_count
  claim identical(result.blank, old blank)
  claim every p: Position {
    if result.has(p) { result.is_fresh(p) }
  }

  contents = List.filled(row_count, List.filled(column_count, blank))
  Grid { layout: Layout(row_count, column_count), contents, blank }
}

pub fn Grid.row_count(self) -> Size { @layout.row_count() }

pub fn Grid.column_count(self) -> Size { @layout.column_count() }

// The number of rows or of columns.
pub fn Grid.line_count(self, axis: Axis) -> Size { @layout.line_count(axis) }

pub fn Grid.has(self, position: Position) -> Bool { @layout.has(position) }

// The area of the whole grid, or none if it has no positions.
pub fn Grid.bounds(self) -> Area? { @layout.bounds() }

// Whether all of an area is inside the grid.
pub fn Grid.contains(self, area: Area) -> Bool { @layout.contains(area) }

// Returns the cell that covers a position, or none if that's outside the grid.
pub fn Grid.cell_at(self, position: Position) -> Cell<T>? {
  claim (result is not none) == @has(position)
  claim if result is some(cell) {
    cell.area == @area(position) and identical(cell.content, @content(position))
  }

  if not @has(position) { return none }
  area = @layout.area_at(position)
  Cell { area, content: @contents[area.rows.start][area.columns.start] }
}

// Replaces the content of the cell that covers a position.
pub fn Grid.set(edit self, position: Position, take content: T) fails OutOfBounds {
  claim fails == not (old self).has(position)
  claim if fails { identical(self, old self) }
  claim identical(@layout, old @layout) and identical(@blank, old @blank)
  claim if succeeds {
    every p: Position {
      if @has(p) {
        identical(
          @content(p),
          if @area(position).has(p) { old content } else { (old self).content(p) },
        )
      }
    }
  }

  if not @has(position) { fail OutOfBounds {} }
  anchor = @layout.area_at(position).top_left()
  @contents[anchor.row][anchor.column] = content
}

// Returns the selection that a drag between two positions makes, in either direction. That's the
// smallest rectangle that has both and cuts through no cell.
pub fn Grid.select(self, from: Position, to: Position) -> Area fails OutOfBounds {
  claim fails == not (@has(from) and @has(to))
  claim if succeeds {
    result.has(from) and result.has(to) and @is_selectable(result)
  }

  claim if succeeds {
    every other: Area {
      if other.has(from) and other.has(to) and @is_selectable(other) { other.contains(result) }
    }
  }

  if not (@has(from) and @has(to)) { fail OutOfBounds {} }
  @layout.expand(Area.at(from).hull(Area.at(to)))
}

// Returns the smallest rectangle that contains the selection and cuts through no cell.
pub fn Grid.expand(self, selection: Area) -> Area fails OutOfBounds {
  claim fails == not @contains(selection)
  claim if succeeds { result.contains(selection) and @is_selectable(result) }
  claim if succeeds {
    every other: Area {
      if other.contains(selection) and @is_selectable(other) { other.contains(result) }
    }
  }

  if not @contains(selection) { fail OutOfBounds {} }
  @layout.expand(selection)
}

// Expands the selection, makes it one cell, and returns that cell's area. `combine` is given the
// contents of the cells that are joined, in reading order, and returns the new cell's. It isn't
// called if the selection is one cell already. If it fails, the grid is left as it was.
pub fn Grid.merge<T: Owned + Copy, E>(
  edit self,
  selection: Area,
  combine: fn([T]) -> T fails E,
) -> ignorable Area fails OutOfBounds | E {
  claim if fails { identical(self, old self) }
  claim (fails OutOfBounds) == not (old self).contains(selection)
  claim if succeeds {
    result == (old self).expand(selection) and @is_same_size(old self)
  }

  claim if succeeds {
    every p: Position {
      if @has(p) {
        if result.has(p) { @area(p) == result } else { @has_same_cell(old self, p) }
      }
    }
  }

  claim if succeeds {
    spec first = result.top_left()
    if result == (old self).area(first) {
      identical(self, old self)
    } else {
      identical(@content(first), combine((old self).contents_in(result)))
    }
  }

  area = @expand(selection)
  if area == @layout.area_at(area.top_left()) { return area }
  content = combine(@contents_in(area))
  @put(area, content)
  area
}

// Splits the cell that covers a position into single cells, and returns the area that it had. The
// top left one keeps its content, and the others are blank.
pub fn Grid.split(edit self, position: Position) -> ignorable Area fails OutOfBounds {
  claim fails == not (old self).has(position)
  claim if fails { identical(self, old self) }
  claim if succeeds {
    result == (old self).area(position) and @is_same_size(old self)
  }

  claim if succeeds {
    every p: Position {
      if p == result.top_left() {
        @area(p).is_single() and identical(@content(p), (old self).content(position))
      } else if result.has(p) {
        @is_fresh(p)
      } else if @has(p) {
        @has_same_cell(old self, p)
      }
    }
  }

  if not @has(position) { fail OutOfBounds {} }
  area = @layout.area_at(position)
  @layout.separate(area)
  area
}

// Inserts blank rows or columns before line `at`, which may be one past the last. A cell that they
// pass through grows to cover them.
pub fn Grid.insert(edit self, axis: Axis, at: Int, count: Size = 1) fails OutOfBounds {
  claim fails == not (0 <= at <= (old self).line_count(axis))
  claim if fails { identical(self, old self) }
  claim identical(@blank, old @blank)
  claim if succeeds { @layout.is_resized(old @layout, axis, count) }

  // Each cell keeps its content, and still covers the positions that it did, wherever they've
  // moved.
  claim if succeeds {
    every p: Position {
      if (old self).has(p) {
        spec moved = skip_lines(p, axis, at, count)
        @area(moved) == (old self).area(p).after_insert(axis, at, count)
          and identical(@content(moved), (old self).content(p))
      }
    }
  }

  // A new position is a blank cell, unless it's part of one from before the new lines.
  claim if succeeds {
    every p: Position {
      if @has(p) and at <= p.line(axis) < at + count {
        @is_fresh(p) or (@area(p).lines(axis).start < at and @area(p).lines(axis).end > at + count)
      }
    }
  }

  if not 0 <= at <= @line_count(axis) { fail OutOfBounds {} }
  matrix.insert(edit @contents, axis, at, count, @column_count(), @blank)
  @layout.insert(axis, at, count)
}

// Deletes rows or columns, starting at line `at`. A cell that also extends into a surviving line
// shrinks, and keeps its content.
pub fn Grid.delete(edit self, axis: Axis, at: Int, count: Size = 1) fails OutOfBounds {
  claim fails == not (0 <= at and at + count <= (old self).line_count(axis))
  claim if fails or count == 0 { identical(self, old self) }
  claim identical(@blank, old @blank)
  claim if succeeds { @layout.is_resized(old @layout, axis, -count) }

  // Each surviving position has the content that it had, and shares a cell with the same others.
  claim if succeeds {
    every p: Position {
      if @has(p) {
        identical(@content(p), (old self).content(skip_lines(p, axis, at, count)))
      }
    }
  }

  claim if succeeds {
    every p: Position {
      every q: Position {
        if @has(p) and @has(q) {
          @area(p).has(q)
            == (old self).area(skip_lines(p, axis, at, count)).has(skip_lines(q, axis, at, count))
        }
      }
    }
  }

  if not 0 <= at <= @line_count(axis) - count { fail OutOfBounds {} }
  if count == 0 { return }
  lines = Span(at, at + count)
  if @layout.bounds() is some(bounds) {
    rescue_contents(edit @contents, @layout, bounds.with_lines(axis, lines))
  }

  matrix.delete(edit @contents, axis, lines)
  @layout.delete(axis, lines)

  // A cell's new top left was a position of that same cell.
  prove every p: Position {
    if @has(p) {
      spec first = skip_lines(@area(p).top_left(), axis, at, count)
      (old self).has(first)
        and (old self).area(first) == (old self).area(skip_lines(p, axis, at, count))
    }
  } by {
    layout.shares_cell(
      old @layout,
      skip_lines(p, axis, at, count),
      skip_lines(@area(p).top_left(), axis, at, count),
    )
  }
}

// Copies another table's cells over this one's, with its top left at a position. That may be one
// past the last row or column, and the grid grows as far as it has to.
//
// A cell that's covered only partly is trimmed. If what's left isn't a rectangle, it becomes up to
// four: the rows above the paste, those below it, and a piece on each side. The first in reading
// order keeps the content, and the others are blank.
pub fn Grid.paste(edit self, at: Position, source: Grid<T>) fails OutOfBounds {
  claim fails
    == not (0 <= at.row <= (old self).row_count() and 0 <= at.column <= (old self).column_count())
  claim if fails or source.bounds() is none { identical(self, old self) }
  claim if succeeds and source.bounds() is some(bounds) {
    spec target = bounds.moved(at.row, at.column)
    @row_count() == max((old self).row_count(), target.rows.end)
      and @column_count() == max((old self).column_count(), target.columns.end)
      and @shows(source, target)
      and @keeps_rest(old self, target)
      and every p: Position {
        if @has(p) and not (old self).has(p) and not target.has(p) { @is_fresh(p) }
      }
  }

  if not (0 <= at.row <= @row_count() and 0 <= at.column <= @column_count()) { fail OutOfBounds {} }
  bounds = source.bounds() else return
  target = bounds.moved(at.row, at.column)
  @grow_to(:rows, target.rows.end)
  @grow_to(:columns, target.columns.end)
  @overwrite(target, source)
}

// Adds blank lines at the end, until there are at least this many.
fn Grid.grow_to(edit self, axis: Axis, count: Size) fails OutOfBounds {
  claim succeeds
  claim @layout.is_resized(old @layout, axis, max(count - (old self).line_count(axis), 0))
  claim every p: Position {
    if (old self).has(p) { @has_same_cell(old self, p) } else if @has(p) { @is_fresh(p) }
  }

  claim identical(@blank, old @blank)

  end = @line_count(axis)
  if count > end { @insert(axis, end, count - end) }
}

fn Grid.overwrite(edit self, target: Area, source: Grid<T>) {
  require @contains(target)
  require target.rows.size() == source.row_count()
    and target.columns.size() == source.column_count()
  claim @is_same_size(old self) and identical(@blank, old @blank)
  claim @shows(source, target) and @keeps_rest(old self, target)

  rescue_contents(edit @contents, @layout, target)
  matrix.fill_by(edit @contents, target.rows, target.columns, (row, column) => {
    from = Position(row - target.rows.start, column - target.columns.start)

    // The source's blank may not be the same as this grid's.
    if source.layout.is_anchor(from) { source.contents[from.row][from.column] } else { @blank }
  })

  @layout.overlay(target, source.layout)

  // Outside the paste, a piece's top left was a position of the cell that it came from.
  prove every p: Position {
    if @has(p) and not target.has(p) {
      spec first = @area(p).top_left()
      (old self).has(first)
        and not target.has(first)
        and (old self).area(first) == (old self).area(p)
    }
  } by {
    layout.shares_cell(old @layout, p, @area(p).top_left())
  }
}

// Before an edit removes the positions of `hole`, this finds the cells that begin there and reach
// outside, and copies each one's content to the first position that it will have left.
fn rescue_contents<T: Owned + Copy>(edit contents: List<List<T>>, layout: Layout, hole: Area) {
  require layout.contains(hole)
  proved require fits(contents, layout)
  claim fits(contents, layout)
  claim every p: Position {
    if layout.has(p) {
      spec source = if is_heir(layout, hole, p) { layout.area_at(p).top_left() } else { p }
      identical(contents[p.row][p.column], (old contents)[source.row][source.column])
    }
  }

  anchors = layout.anchors_in(hole)
  for done, anchor in anchors {
    invariant fits(contents, layout)
    invariant every p: Position {
      if layout.has(p) {
        spec first = layout.area_at(p).top_left()
        spec source = if is_heir(layout, hole, p) and anchors[..done].has(first) {
          first
        } else {
          p
        }

        identical(contents[p.row][p.column], (old contents)[source.row][source.column])
      }
    }

    area = layout.area_at(anchor)
    if hole.contains(area) { continue }
    heir = area.first_beyond(hole)
    contents[heir.row][heir.column] = contents[anchor.row][anchor.column]
  }
}

// Whether a position is the first that's left of a cell that begins in the hole.
spec fn is_heir(layout: Layout, hole: Area, p: Position) -> Bool {
  layout.has(p)
    and hole.has(layout.area_at(p).top_left())
    and p == layout.area_at(p).first_beyond(hole)
}

spec fn fits<T: Exact>(contents: [List<T>], layout: Layout) -> Bool {
  contents.size == layout.row_count()
    and every row in contents { row.size == layout.column_count() }
}

// The contents of the cells that begin in an area, in reading order.
fn Grid.contents_in(self, area: Area) -> List<T> {
  require @contains(area)

  @layout.anchors_in(area).map(p => @contents[p.row][p.column])
}

// Replaces the cells of an area with one cell.
fn Grid.put(edit self, area: Area, take content: T) {
  require @contains(area)
  proved require @is_selectable(area)
  claim @is_same_size(old self) and identical(@blank, old @blank)
  claim every p: Position {
    if area.has(p) {
      @area(p) == area and identical(@content(p), old content)
    } else if @has(p) {
      @has_same_cell(old self, p)
    }
  }

  proof layout.outside_stays_outside(@layout, area)
  @layout.join(area)
  matrix.fill(edit @contents, area.rows, area.columns, @blank)
  @contents[area.rows.start][area.columns.start] = content
}

// The claims above are written in these terms.

// The area of the cell that covers a position.
pub spec fn Grid.area(self, p: Position) -> Area {
  require @has(p)

  @layout.area_at(p)
}

// The content of the cell that covers a position.
pub spec fn Grid.content(self, p: Position) -> T {
  require @has(p)

  @contents[@area(p).rows.start][@area(p).columns.start]
}

// Whether a position is a blank cell by itself.
pub spec fn Grid.is_fresh(self, p: Position) -> Bool {
  @has(p) and @area(p).is_single() and identical(@content(p), @blank)
}

// Whether an area is inside the grid, and cuts through no cell.
pub spec fn Grid.is_selectable(self, area: Area) -> Bool {
  @contains(area) and @layout.cuts_no_cell(area)
}

pub spec fn Grid.is_same_size(self, other: Grid<T>) -> Bool { @layout.is_same_size(other.layout) }

// Whether the cell that covers a position has the same area and content in both grids.
pub spec fn Grid.has_same_cell(self, other: Grid<T>, p: Position) -> Bool {
  @has(p)
    and other.has(p)
    and @area(p) == other.area(p)
    and identical(@content(p), other.content(p))
}

// Whether an area holds exactly the cells of another grid.
pub spec fn Grid.shows(self, other: Grid<T>, area: Area) -> Bool {
  @contains(area)
    and area.rows.size() == other.row_count()
    and area.columns.size() == other.column_count()
    and every p: Position {
      if area.has(p) {
        spec q = Position(p.row - area.rows.start, p.column - area.columns.start)
        @area(p) == other.area(q).moved(area.rows.start, area.columns.start)
          and identical(@content(p), other.content(q))
      }
    }
}

// Whether the cells of `before` are still here, apart from what a hole took of them. A cell that
// the hole missed is the same. One that it cut is in pieces, of which the first has its content.
pub spec fn Grid.keeps_rest(self, before: Grid<T>, hole: Area) -> Bool {
  every p: Position {
    if before.has(p) and not hole.has(p) {
      spec cell = before.area(p)
      spec first = if hole.has(cell.top_left()) { cell.first_beyond(hole) } else { cell.top_left() }
      if cell.overlaps(hole) {
        @has(p)
          and cell.contains(@area(p))
          and cell.has(first)
          and not hole.has(first)
          and identical(@content(p), if @area(p).has(first) { before.content(p) } else { @blank })
      } else {
        @has_same_cell(before, p)
      }
    }
  }
}
