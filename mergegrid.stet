// An editable table whose cells may span rows and columns. Whatever is done to it, every position
// is covered by exactly one rectangular cell.

pub module

part grid/selecting
part grid/cursor
part grid/merging
part grid/inserting
part grid/deleting
part grid/pasting
part grid/moving
part grid/sorting
part grid/reordering
part grid/importing
part grid/saving
part grid/contents
part proofs/saving, proofs/reordering

import ./geometry { straddles_run, skip_lines }
import ./grouping
import ./layout { Layout }
import ./matrix
import ./permutation { Permutation }
import ./placement { Placement }
import ./repairs

pub type Axis = geometry.Axis
pub type Position = geometry.Position
pub type Span = geometry.Span
pub type Area = geometry.Area

// A table of cells that each hold a T.
pub type Grid<T: Owned + Copy> {
  layout: Layout,
  // By row, and then by column. A cell's content is at its top left position.
  contents: List<List<T>>,
  // The content of a cell that an edit creates.
  pub readonly blank: T,
}
  claim @contents.size == @layout.row_count()
  claim every row in @contents { row.size == @layout.column_count() }
  // A cell's other positions are blank, so old content can't come back when the cell is split.
  claim every p: Position {
    if @layout.has(p) and not @layout.is_anchor(p) { identical(@contents[p.row][p.column], @blank) }
  }

Grid is Equal

// A view of one cell, which borrows its content from the grid.
pub data Cell<T: Owned> { area: Area, content: read T }

// An edit named a position or a line that the grid doesn't have. The grid is left as it was.
pub data OutOfBounds {}

OutOfBounds is Shown {
  fn text(self) -> Text { "that's outside the grid" }
}

// A move, a sort or a merge across would have torn a cell apart. `area` is that of the first such
// cell in reading order. The grid is left as it was.
pub data WouldTear { area: Area }

WouldTear is Shown {
  fn text(self) -> Text {
    "that would tear apart the cell at row {@area.rows.start}, column {@area.columns.start}"
  }
}

// Makes a grid of blank cells, none of which is merged.
pub fn Grid.new(row_count: Size, column_count: Size, take blank: T) -> Grid<T> {
  claim result.row_count() == row_count and result.column_count() == column_count
  claim identical(result.blank, old blank)
  claim every p: Position {
    if result.has(p) { result.is_fresh(p) }
  }

  contents = List.filled(row_count, List.filled(column_count, blank))
  Grid { layout: Layout(row_count, column_count), contents, blank }
}

pub fn Grid.row_count(self) -> Size { @layout.row_count() }

pub fn Grid.column_count(self) -> Size { @layout.column_count() }

// The number of rows or of columns.
pub fn Grid.line_count(self, axis: Axis) -> Size { @layout.line_count(axis) }

pub fn Grid.has(self, position: Position) -> Bool { @layout.has(position) }

// The area of the whole grid, or none if it has no positions.
pub fn Grid.bounds(self) -> Area? {
  // The claims of `paste` and `cells` ask nothing about a grid that has no bounds.
  claim every p: Position { @has(p) == (result is some(area) and area.has(p)) }

  @layout.bounds()
}

// Whether all of an area is inside the grid.
pub fn Grid.contains(self, area: Area) -> Bool { @layout.contains(area) }

// Whether the grid has `count` lines from line `at`. A run of none may start one past the last.
fn Grid.has_run(self, axis: Axis, at: Int, count: Size) -> Bool {
  0 <= at <= @line_count(axis) - count
}

// Returns the cell that covers a position, or none if that's outside the grid.
pub fn Grid.cell_at(self, position: Position) -> Cell<T>? {
  claim (result is not none) == @has(position)
  claim if result is some(cell) {
    cell.area == @area(position) and identical(cell.content, @content(position))
  }

  if not @has(position) { return none }
  area = @layout.area_at(position)
  Cell { area, content: @contents[area.rows.start][area.columns.start] }
}

// Replaces the content of the cell that covers a position.
pub fn Grid.set(edit self, position: Position, take content: T) fails OutOfBounds {
  claim fails == not (old self).has(position)
  claim if fails { identical(self, old self) }
  claim identical(@layout, old @layout) and identical(@blank, old @blank)
  claim if succeeds {
    every p: Position {
      if @has(p) {
        identical(
          @content(p),
          if @area(position).has(p) { old content } else { (old self).content(p) },
        )
      }
    }
  }

  if not @has(position) { fail OutOfBounds {} }
  _ = @replace_content(position, content)
}

// Changes the content of the cell that covers a position in place, without copying it.
pub fn Grid.update(edit self, position: Position, change: fn(edit T)) fails OutOfBounds {
  claim fails == not (old self).has(position)
  claim if fails { identical(self, old self) }
  claim identical(@layout, old @layout) and identical(@blank, old @blank)
  claim every p: Position {
    if succeeds and @has(p) and not @area(position).has(p) { @has_same_cell(old self, p) }
  }

  claim if succeeds {
    identical(@content(position), changed((old self).content(position), change))
  }

  if not @has(position) { fail OutOfBounds {} }

  // The content is moved out and back, since an index that's written beside a call of the user's
  // closure can't be proved to be in range.
  var content = @replace_content(position, @blank)
  change(edit content)
  _ = @replace_content(position, content)
}

// Gives the cell that covers a position a new content, and returns its old one.
fn Grid.replace_content(edit self, position: Position, take content: T) -> T {
  require @has(position)

  anchor = @layout.area_at(position).top_left()
  replace(edit @contents[anchor.row][anchor.column], content)
}

// The claims here and in grid/ are written in these terms.

// What a change makes of a copy of some content.
fn changed<T: Owned + Copy>(content: T, change: fn(edit T)) -> T {
  var copied = copy content
  change(edit copied)
  copied
}

// The area of the cell that covers a position.
pub spec fn Grid.area(self, p: Position) -> Area {
  require @has(p)

  @layout.area_at(p)
}

// The content of the cell that covers a position.
pub spec fn Grid.content(self, p: Position) -> T {
  require @has(p)

  @contents[@area(p).rows.start][@area(p).columns.start]
}

// Whether the grid has a cell with exactly this area and content.
pub spec fn Grid.has_cell(self, area: Area, content: T) -> Bool {
  @has(area.top_left())
    and @area(area.top_left()) == area
    and identical(@content(area.top_left()), content)
}

// Whether a position is a blank cell by itself.
pub spec fn Grid.is_fresh(self, p: Position) -> Bool {
  @has(p) and @area(p).is_single() and identical(@content(p), @blank)
}

// Whether an area is inside the grid, and cuts through no cell.
pub spec fn Grid.is_selectable(self, area: Area) -> Bool {
  @contains(area) and @layout.is_expanded(area)
}

pub spec fn Grid.is_same_size(self, other: Grid<T>) -> Bool { @layout.is_same_size(other.layout) }

// Whether the cell that covers a position has the same area and content in both grids.
pub spec fn Grid.has_same_cell(self, other: Grid<T>, p: Position) -> Bool {
  @has(p)
    and other.has(p)
    and @area(p) == other.area(p)
    and identical(@content(p), other.content(p))
}
