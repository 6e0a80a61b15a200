import mergegrid { Direction, Position }
import ./pictures { grid_of }

const pinwheel = "a < b / c d ^ / ^ e <"

fn neighbor(row: Int, column: Int, direction: Direction) -> (Int, Int)? {
  to = try grid_of(pinwheel).neighbor(Position(row, column), direction)
  (to.row, to.column)
}

test neighbor {
  1, 1, :up    => (0, 1)
  1, 1, :down  => (2, 1)
  1, 1, :left  => (1, 0)
  1, 1, :right => (1, 2)
  0, 0, :right => (0, 2)
  2, 2, :left  => (2, 0)
  0, 2, :down  => (2, 2)
  2, 0, :up    => (0, 0)
  0, 1, :left  => none
  1, 0, :down  => none
  -1, 0, :down => none
}

test "a cursor that crosses a merged cell stays in its row" {
  grid = grid_of("a m b / c ^ d")
  inside = try grid.neighbor(Position(1, 0), :right)
  expect grid.cell_at(inside)?.content == "m"
  expect grid.neighbor(inside, :right) == Position(1, 2)
}

test "tabbing passes over rows in which no cell begins" {
  grid = grid_of("a b / ^ ^ / c <")
  expect grid.next_cell(Position(1, 0)) == Position(0, 1)
  expect grid.next_cell(Position(0, 1)) == Position(2, 0)
  expect grid.previous_cell(Position(2, 1)) == Position(0, 1)
  expect grid.next_cell(Position(2, 0)) is none and grid.previous_cell(Position(1, 0)) is none
  expect grid.next_cell(Position(-1, 0)) is none and grid.previous_cell(Position(3, 0)) is none
}
