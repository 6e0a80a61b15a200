// Draws random tables and edits. Each table comes with a model of it.

import mergegrid { Axis, Grid, Position }
import random
import ./comparing { rect_of }
import ./model { Listed, Model, single }

// The numbers reach just outside the grid, so that some edits are refused.
pub fn any_position(edit rng: random.Rng, model: Model) -> Position {
  Position(rng.below(model.height + 2) - 1, rng.below(model.width + 2) - 1)
}

// A grid whose cells all have different contents.
pub fn numbered(height: Size, width: Size, prefix: Str) -> (Grid<Text>, Model) {
  var grid = Grid<Text>.new(height, width, "."), model = Model(height, width)
  for row in 0..height {
    for column in 0..width {
      grid.set(Position(row, column), "{prefix}{row},{column}")
      _ = model.set(row, column, "{prefix}{row},{column}")
    }
  }

  (grid, model)
}

// A table with cells of any size, which are mostly long along one axis.
pub fn merged_along(axis: Axis, max_lines: Int, edit rng: random.Rng) -> (Grid<Text>, Model) {
  length = rng.below(max_lines + 1)
  width = rng.below(6)
  size = Position.along(axis, length, width)
  var (grid, model) = numbered(size.row, size.column, "g")
  for _ in 0..rng.below(2 * max_lines) {
    from = any_position(edit rng, model)
    reach = from.line(axis) + rng.below(1 + rng.below(max_lines))
    to = Position(from.row + rng.below(6) / 5, from.column + rng.below(6) / 5)
      .with_line(axis, reach)

    // Merges that take in other merged cells would soon leave just one.
    area = grid.select(from, to) catch _ { continue }
    if not grid.cells_in(area).all(cell => cell.area.is_single()) { continue }
    grid.merge(area, texts => texts.join("+"))
    _ = model.merge(single(from.row, from.column), single(to.row, to.column))
  }

  (grid, model)
}

// A table whose cells are nested several deep, which random merges seldom are. The cells of each
// line across it divide those of the one before.
pub fn nested_along(axis: Axis, edit rng: random.Rng) -> (Grid<Text>, Model) {
  length = 16
  size = Position.along(axis, length, 6)
  var (grid, model) = numbered(size.row, size.column, "g")
  var edges: List<Int> = [0, length]
  for across in 0..5 {
    for _ in 0..=across { edges.push_unique(rng.below(length)) }
    edges.sort()
    for i in 1..edges.size {
      from = Position.along(axis, edges[i - 1], across)
      to = from.with_line(axis, edges[i] - 1)
      grid.merge(grid.select(from, to), texts => texts.join("+"))
      _ = model.merge(single(from.row, from.column), single(to.row, to.column))
    }
  }

  (grid, model)
}

// There are few keys, so that many are equal or absent.
pub fn key_of(text: Str, salt: Int) -> Int? {
  var rng = random.new(u64(text.bytes.sum(byte => Int(byte) * Int(byte)) + salt))
  key = rng.below(6)
  if key == 0 { none } else { key }
}

// Rows of any length, whose spans may be too small, too large or in each other's way.
pub fn uneven_rows(edit rng: random.Rng) -> List<List<Listed>> {
  List.filled_by(rng.below(7), row => {
    List.filled_by(rng.below(5), index => {
      // A few are wide enough to ask for columns beyond several other cells, or beyond the grid.
      width = if rng.below(8) == 0 { rng.below(12) } else { rng.below(5) - 1 }
      Listed { text: "{row},{index}", height: rng.below(6) - 1, width }
    })
  })
}

pub type Edit = set | merge | split | insert(Axis) | delete(Axis) | paste

pub const edits: List<Edit> = [
  :set,
  :merge,
  :split,
  :insert(:rows),
  :insert(:columns),
  :delete(:rows),
  :delete(:columns),
  :paste,
]

// Makes a random edit of one kind to a grid and to its model, which have to agree on refusing it.
pub fn edit_both(edit grid: Grid<Text>, edit model: Model, edit rng: random.Rng, kind: Edit) {
  at = any_position(edit rng, model)
  Position { row, column } = at
  count = rng.below(3)
  var is_accepted = true
  {
    match kind {
      :set => {
        text = "{rng.below(1000)}"
        is_accepted = model.set(row, column, text)
        grid.set(at, text)
      }
      :merge => {
        // Small merges leave more cells for later edits to cut through.
        to = Position(row + rng.below(3) - 1, column + rng.below(3) - 1)
        is_accepted = model.merge(single(row, column), single(to.row, to.column))
        grid.merge(grid.select(at, to), texts => texts.join("+"))
      }
      :split => {
        is_accepted = model.split(row, column)
        grid.split(at)
      }
      :insert(axis) => {
        is_accepted = model.insert(axis, at.line(axis), count)
        grid.insert(axis, at.line(axis), count)
      }
      :delete(axis) => {
        is_accepted = model.delete(axis, at.line(axis), count)
        grid.delete(axis, at.line(axis), count)
      }
      :paste => {
        var (source, source_model) = numbered(rng.below(4), rng.below(4), "p")
        for _ in 0..3 { edit_both(edit source, edit source_model, edit rng, :merge) }
        trimmed = model.paste(row, column, source_model)
        is_accepted = trimmed is not none
        areas = grid.paste(at, source)
        expect areas.map(rect_of) == trimmed
      }
    }
  } catch _ {
    expect not is_accepted
    return
  }

  expect is_accepted
}
