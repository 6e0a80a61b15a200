// Selecting cells, and listing them.

part of mergegrid

// Returns the selection that a drag between two positions makes, in either direction. That's the
// smallest rectangle that has both and cuts through no cell.
pub fn Grid.select(self, from: Position, to: Position) -> Area fails OutOfBounds {
  claim fails == not (@has(from) and @has(to))
  claim if succeeds {
    result.has(from) and result.has(to) and @is_selectable(result)
  }

  claim if succeeds {
    every other: Area {
      if other.has(from) and other.has(to) and @is_selectable(other) { other.contains(result) }
    }
  }

  if not (@has(from) and @has(to)) { fail OutOfBounds {} }
  @layout.expand(Area.at(from).hull(Area.at(to)))
}

// Returns the smallest rectangle that contains the selection and cuts through no cell.
pub fn Grid.expand(self, selection: Area) -> Area fails OutOfBounds {
  claim fails == not @contains(selection)
  claim if succeeds { result.contains(selection) and @is_selectable(result) }
  claim if succeeds {
    every other: Area {
      if other.contains(selection) and @is_selectable(other) { other.contains(result) }
    }
  }

  if not @contains(selection) { fail OutOfBounds {} }
  @layout.expand(selection)
}

// Returns each cell once, in the reading order of their top left positions.
pub fn Grid.cells(self) -> List<Cell<T>> {
  claim if @bounds() is some(bounds) { @lists(result, bounds) } else { result.is_empty() }

  bounds = @bounds() else return []
  @cells_beginning_in(bounds)
}

// Expands the selection, and returns its cells in the same order.
pub fn Grid.cells_in(self, selection: Area) -> List<Cell<T>> fails OutOfBounds {
  claim fails == not @contains(selection)
  claim if succeeds { @lists(result, @expand(selection)) }

  @cells_beginning_in(@expand(selection))
}

fn Grid.cells_beginning_in(self, area: Area) -> List<Cell<T>> {
  require @contains(area)
  proved require @is_selectable(area)
  claim @lists(result, area)

  anchors = @layout.anchors_in(area)
  var cells = List<Cell<T>>()
  cells.reserve(anchors.size)
  for done, p in anchors {
    invariant cells.size == done and every i, cell in cells {
      cell.area == @area(anchors[i]) and identical(cell.content, @content(anchors[i]))
    }

    cells.push(Cell { area: @layout.area_at(p), content: @contents[p.row][p.column] })
  }

  prove every p: Position {
    if area.has(p) {
      any cell in cells { cell.area.has(p) }
    }
  } by {
    if area.has(p) {
      layout.shares_cell(@layout, p, @area(p).top_left())
      prove anchors.find(@area(p).top_left()) is some(i) and cells[i].area.has(p)
    }
  }

  cells
}

// Whether these are the cells that cover an area, once each and in reading order.
pub spec fn Grid.lists(self, cells: [Cell<T>], area: Area) -> Bool {
  (every cell in cells {
    area.contains(cell.area) and @has_cell(cell.area, cell.content)
  })
    and (every i in 1..cells.size {
      cells[i - 1].area.top_left().is_before(cells[i].area.top_left())
    })
    and every p: Position {
      if area.has(p) {
        any cell in cells { cell.area.has(p) }
      }
    }
}
