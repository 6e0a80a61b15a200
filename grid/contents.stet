// Reading and placing cells' contents, for the edits that share these steps.

part of mergegrid

// The content of the cell that begins at a position. Closures read through this, since an index
// that's written inside one can't be proved to be in range.
fn Grid.content_at(self, anchor: Position) -> read T {
  require @has(anchor)

  @contents[anchor.row][anchor.column]
}

// Replaces the cells of an area with one cell.
fn Grid.put(edit self, area: Area, take content: T) {
  require @contains(area)
  proved require @is_selectable(area)
  claim @is_same_size(old self) and identical(@blank, old @blank)
  claim every p: Position {
    if area.has(p) {
      @area(p) == area and identical(@content(p), old content)
    } else if @has(p) {
      @has_same_cell(old self, p)
    }
  }

  proof layout.outside_stays_outside(@layout, area)
  @layout.join(area)
  matrix.fill(edit @contents, area.rows, area.columns, @blank)
  @contents[area.rows.start][area.columns.start] = content
}

// Before an edit removes the positions of `hole`, this finds the cells that begin there and reach
// outside, and copies each one's content to the first position that it will have left.
fn rescue_contents<T: Owned + Copy>(edit contents: List<List<T>>, layout: Layout, hole: Area) {
  require layout.contains(hole)
  proved require fits(contents, layout)
  claim fits(contents, layout)
  claim every p: Position {
    if layout.has(p) {
      spec source = if is_first_survivor(layout, hole, p) {
        layout.area_at(p).top_left()
      } else {
        p
      }

      identical(contents[p.row][p.column], (old contents)[source.row][source.column])
    }
  }

  anchors = layout.anchors_in(hole)
  for done, anchor in anchors {
    invariant every p: Position {
      if layout.has(p) {
        spec first = layout.area_at(p).top_left()
        spec source = if is_first_survivor(layout, hole, p) and anchors[..done].has(first) {
          first
        } else {
          p
        }

        identical(contents[p.row][p.column], (old contents)[source.row][source.column])
      }
    }

    area = layout.area_at(anchor)
    if hole.contains(area) { continue }
    survivor = area.first_beyond(hole)
    contents[survivor.row][survivor.column] = contents[anchor.row][anchor.column]
  }
}

// Whether a position is the first that's left of a cell that begins in the hole.
spec fn is_first_survivor(layout: Layout, hole: Area, p: Position) -> Bool {
  layout.has(p)
    and hole.has(layout.area_at(p).top_left())
    and p == layout.area_at(p).first_beyond(hole)
}

// Whether the contents have an item for each position of a layout.
spec fn fits<T: Exact>(contents: [List<T>], layout: Layout) -> Bool {
  contents.size == layout.row_count()
    and every row in contents { row.size == layout.column_count() }
}
