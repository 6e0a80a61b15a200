// Puts the package's answers in the model's terms, so that the two can be compared.

import mergegrid { Area, Cell, Grid, OutOfBounds, Position, WouldTear }
import ./model { Model, Outcome, Rect, Tile }

pub fn rect_of(area: Area) -> Rect {
  Area { rows, columns } = area
  Rect { top: rows.start, left: columns.start, bottom: rows.end, right: columns.end }
}

pub fn tiles_of(cells: [Cell<Text>]) -> List<Tile> {
  cells.map(cell => Tile { rect: rect_of(cell.area), text: cell.content })
}

pub fn outcome_of(change: fn() -> List<Int> fails OutOfBounds | WouldTear) -> Outcome {
  Outcome.done(change()) catch problem {
    match problem {
      OutOfBounds(_) => :outside
      WouldTear(torn) => :torn(rect_of(torn.area))
    }
  }
}

pub fn expect_same(grid: Grid<Text>, model: Model) {
  expect grid.row_count() == model.height and grid.column_count() == model.width
  for row in -1..=model.height {
    for column in -1..=model.width {
      cell = grid.cell_at(Position(row, column))
      tile = model.tile_at(row, column)
      expect cell.map(found => rect_of(found.area)) == tile?.rect
      expect cell.map(found => found.content[..]) == tile.map(found => found.text[..])
    }
  }

  cells = grid.cells()
  expect tiles_of(cells) == model.tiles
  corners = cells.map(cell => cell.area.top_left())
  for i, corner in corners {
    expect grid.next_cell(corner) == corners.get(i + 1)
    expect grid.previous_cell(corner) == corners.get(i - 1)
  }

  // This also shows that no content is left behind a merged cell, where only `==` or a split would
  // see it.
  if model.height > 0 {
    expect Grid<Text>.from_rows(grid.to_rows(), ".") == (grid, [])
  }
}
