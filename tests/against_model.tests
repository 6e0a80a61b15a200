// Makes the same edits to a grid and to the model, and compares them after each one.

import mergegrid {
  Area, Axis, Cell, Grid, OutOfBounds, Position, Repair, Resize, Span, SortOrder, SpanningCell,
  WouldTear,
}
import random
import ./model { Rect, Listed, Model, Outcome, Tile, from_rows, single }

// The numbers reach just outside the grid, so that some edits are refused.
fn any_position(edit rng: random.Rng, model: Model) -> Position {
  Position(rng.below(model.height + 2) - 1, rng.below(model.width + 2) - 1)
}

fn rect_of(area: Area) -> Rect {
  Area { rows, columns } = area
  Rect { top: rows.start, left: columns.start, bottom: rows.end, right: columns.end }
}

fn tiles_of(cells: [Cell<Text>]) -> List<Tile> {
  cells.map(cell => Tile { rect: rect_of(cell.area), text: cell.content })
}

type Edit = set | merge | split | insert(Axis) | delete(Axis) | paste

const edits: List<Edit> = [
  :set,
  :merge,
  :split,
  :insert(:rows),
  :insert(:columns),
  :delete(:rows),
  :delete(:columns),
  :paste,
]

fn edit_both(edit grid: Grid<Text>, edit model: Model, edit rng: random.Rng, kind: Edit) {
  at = any_position(edit rng, model)
  Position { row, column } = at
  count = rng.below(3)
  var is_accepted = true
  {
    match kind {
      :set => {
        text = "{rng.below(1000)}"
        is_accepted = model.set(row, column, text)
        grid.set(at, text)
      }
      :merge => {
        // Small merges leave more cells for later edits to cut through.
        to = Position(row + rng.below(3) - 1, column + rng.below(3) - 1)
        is_accepted = model.merge(single(row, column), single(to.row, to.column))
        grid.merge(grid.select(at, to), texts => texts.join("+"))
      }
      :split => {
        is_accepted = model.split(row, column)
        grid.split(at)
      }
      :insert(axis) => {
        is_accepted = model.insert(axis, at.line(axis), count)
        grid.insert(axis, at.line(axis), count)
      }
      :delete(axis) => {
        is_accepted = model.delete(axis, at.line(axis), count)
        grid.delete(axis, at.line(axis), count)
      }
      :paste => {
        var (source, source_model) = numbered(rng.below(4), rng.below(4), "p")
        for _ in 0..3 { edit_both(edit source, edit source_model, edit rng, :merge) }
        trimmed = model.paste(row, column, source_model)
        is_accepted = trimmed is not none
        areas = grid.paste(at, source)
        expect areas.map(rect_of) == trimmed
      }
    }
  } catch _ {
    expect not is_accepted
    return
  }

  expect is_accepted
}

fn expect_same(grid: Grid<Text>, model: Model) {
  expect grid.row_count() == model.height and grid.column_count() == model.width
  for row in -1..=model.height {
    for column in -1..=model.width {
      cell = grid.cell_at(Position(row, column))
      tile = model.tile_at(row, column)
      expect cell.map(found => rect_of(found.area)) == tile?.rect
      expect cell.map(found => found.content[..]) == tile.map(found => found.text[..])
    }
  }

  cells = grid.cells()
  expect tiles_of(cells) == model.tiles
  corners = cells.map(cell => cell.area.top_left())
  for i, corner in corners {
    expect grid.next_cell(corner) == corners.get(i + 1)
    expect grid.previous_cell(corner) == corners.get(i - 1)
  }

  // This also shows that no content is left behind a merged cell, where only `==` or a split would
  // see it.
  if model.height > 0 {
    expect Grid<Text>.from_rows(grid.to_rows(), ".") == (grid, [])
  }
}

// A grid whose cells all have different contents.
fn numbered(height: Size, width: Size, prefix: Str) -> (Grid<Text>, Model) {
  var grid = Grid<Text>.new(height, width, "."), model = Model(height, width)
  for row in 0..height {
    for column in 0..width {
      grid.set(Position(row, column), "{prefix}{row},{column}")
      _ = model.set(row, column, "{prefix}{row},{column}")
    }
  }

  (grid, model)
}

test "a grid agrees with a plain list of rectangles" (seed: u64) {
  var rng = random.new(seed)
  var (grid, model) = numbered(rng.below(7), rng.below(7), "g")
  for _ in 0..60 {
    // Most other edits undo merges, so half of the edits are merges.
    kind = if rng.below(2) == 0 { Edit.merge } else { edits[rng.below(edits.size)] }
    edit_both(edit grid, edit model, edit rng, kind)
    expect_same(grid, model)

    from = any_position(edit rng, model)
    to = any_position(edit rng, model)
    selected: Rect? = rect_of(grid.select(from, to)) catch _ { none }
    expect selected == model.select(single(from.row, from.column), single(to.row, to.column))

    rect = selected else continue
    dragged = Area.at(from).hull(Area.at(to))
    expect tiles_of(grid.cells_in(dragged)) == model.tiles.filter(tile => rect.contains(tile.rect))

    // Pasting a selection back where it came from changes nothing.
    selection = grid.select(from, to)
    expect grid.paste(selection.top_left(), grid.extract(selection)) == []
    expect_same(grid, model)
  }
}

data Refused {}

test "a selection is merged across, or refused, as it is in the model" (axis: Axis, seed: u64) {
  var rng = random.new(seed)
  var (grid, model) = numbered(rng.below(8), rng.below(8), "g")
  for _ in 0..rng.below(16) { edit_both(edit grid, edit model, edit rng, :merge) }
  for _ in 0..8 {
    // These may be one past the last row or column.
    from = Position(rng.below(model.height + 1), rng.below(model.width + 1))
    to = Position(rng.below(model.height + 1), rng.below(model.width + 1))
    refused_call = rng.below(6)
    var merged = copy grid, merged_model = copy model, asked = List<List<Text>>()
    var torn: Rect? = none
    areas: List<Area>? = merged.merge_across(Area.at(from).hull(Area.at(to)), axis, texts => {
      asked.push(copy texts)
      if asked.size == refused_call { fail Refused {} }
      texts.join("+")
    }) catch problem {
      if problem is WouldTear(refusal) { torn = rect_of(refusal.area) }
      none
    }

    rect = model.select(single(from.row, from.column), single(to.row, to.column)) else {
      expect areas is none and asked.is_empty() and merged == grid
      continue
    }

    expect torn == model.blocker_in(rect, axis)
    if torn is not none {
      expect asked.is_empty() and merged == grid
      continue
    }

    slices = model.slices_of(rect, axis)
    joined = slices.map(slice => model.texts_in(slice)).filter(texts => texts.size > 1)
    if 1 <= refused_call <= joined.size {
      expect areas is none and asked == joined[..refused_call] and merged == grid
      continue
    }

    expect areas.map(found => found.map(rect_of)) == slices and asked == joined
    for slice in slices { merged_model.join(slice) }
    expect_same(merged, merged_model)

    // It does just what one merge for each line does.
    var one_by_one = copy grid
    area = grid.select(from, to)
    for line in area.lines(axis).start..area.lines(axis).end {
      one_by_one.merge(area.with_lines(axis, Span.at(line)), texts => texts.join("+"))
    }

    expect merged == one_by_one
  }
}

// A table with cells of any size, which are mostly long along one axis.
fn merged_along(axis: Axis, max_lines: Int, edit rng: random.Rng) -> (Grid<Text>, Model) {
  length = rng.below(max_lines + 1)
  width = rng.below(6)
  size = Position.along(axis, length, width)
  var (grid, model) = numbered(size.row, size.column, "g")
  for _ in 0..rng.below(2 * max_lines) {
    from = any_position(edit rng, model)
    reach = from.line(axis) + rng.below(1 + rng.below(max_lines))
    to = Position(from.row + rng.below(6) / 5, from.column + rng.below(6) / 5)
      .with_line(axis, reach)

    // Merges that take in other merged cells would soon leave just one.
    area = grid.select(from, to) catch _ { continue }
    if not grid.cells_in(area).all(cell => cell.area.is_single()) { continue }
    grid.merge(area, texts => texts.join("+"))
    _ = model.merge(single(from.row, from.column), single(to.row, to.column))
  }

  (grid, model)
}

fn outcome_of(change: fn() -> List<Int> fails OutOfBounds | WouldTear) -> Outcome {
  Outcome.done(change()) catch problem {
    match problem {
      OutOfBounds(_) => :outside
      WouldTear(torn) => :torn(rect_of(torn.area))
    }
  }
}

test "a run goes to each place, or is refused, as it is in the model" (axis: Axis, seed: u64) {
  var rng = random.new(seed)
  (grid, model) = merged_along(axis, 8, edit rng)
  length = model.line_count(axis)
  for _ in 0..6 {
    at = rng.below(length + 2) - 1
    count = rng.below(4)
    var places = List<Int>()
    for before in -1..=length + 1 {
      var moved = copy grid, moved_model = copy model
      expected = moved_model.move(axis, at, count, before)
      expect outcome_of(() => [moved.move(axis, at, count, before)]) == expected
      expect_same(moved, moved_model)
      if expected is :done(_) { places.push(before) }
    }

    // A run that's in the grid can at least stay where it is.
    expect outcome_of(() => grid.drop_places(axis, at, count).map(place => Int(place)))
      == if places.is_empty() { :outside } else { :done(places) }
  }
}

// There are few keys, so that many are equal or absent.
fn key_of(text: Str, salt: Int) -> Int? {
  var rng = random.new(u64(text.bytes.sum(byte => Int(byte) * Int(byte)) + salt))
  key = rng.below(6)
  if key == 0 { none } else { key }
}

// A table whose cells are nested several deep, which random merges seldom are. The cells of each
// line across it divide those of the one before.
fn nested_along(axis: Axis, edit rng: random.Rng) -> (Grid<Text>, Model) {
  length = 16
  size = Position.along(axis, length, 6)
  var (grid, model) = numbered(size.row, size.column, "g")
  var edges: List<Int> = [0, length]
  for across in 0..5 {
    for _ in 0..=across { edges.push_unique(rng.below(length)) }
    edges.sort()
    for i in 1..edges.size {
      from = Position.along(axis, edges[i - 1], across)
      to = from.with_line(axis, edges[i] - 1)
      grid.merge(grid.select(from, to), texts => texts.join("+"))
      _ = model.merge(single(from.row, from.column), single(to.row, to.column))
    }
  }

  (grid, model)
}

test "a run is sorted, or refused, as it is in the model" (axis: Axis, is_nested: Bool, seed: u64) {
  var rng = random.new(seed)
  var (grid, model) = if is_nested {
    nested_along(axis, edit rng)
  } else {
    merged_along(axis, 14, edit rng)
  }

  length = model.line_count(axis)
  width = model.line_count(axis.other())
  for salt in 0..12 {
    is_whole = rng.below(2) == 0
    at = if is_whole { 0 } else { rng.below(length + 2) - 1 }
    count = if is_whole { length } else { rng.below(length + 1) }
    key_line = rng.below(width + 2) - 1
    order = SortOrder.all[rng.below(2)]
    var asked = List<Text>()
    outcome = outcome_of(() => {
      grid
        .sort(axis, at, count, key_line, order, text => {
          asked.push(text)
          key_of(text, salt)
        })
        .map(line => Int(line))
    })

    is_descending = order is :descending
    expect (outcome, asked)
      == model.sort(axis, at, count, key_line, is_descending, text => key_of(text, salt))
    expect_same(grid, model)
  }
}

// The repairs that turned these rows into the model, in the order that NOTES.md gives.
fn repairs_of(listed: [List<Listed>], model: Model, places: [List<Rect>]) -> List<Repair> {
  var repairs = List<Repair>()
  for row, cells in listed {
    for index, cell in cells {
      rect = places[row][index]
      tall = Resize { row, index, axis: :rows, from: cell.height, to: rect.bottom - rect.top }
      if tall.from < tall.to { repairs.push(:invalid_span(tall)) }
      if tall.from > tall.to { repairs.push(:past_last_row(tall)) }
      wide = Resize { row, index, axis: :columns, from: cell.width, to: rect.right - rect.left }
      if wide.from < wide.to { repairs.push(:invalid_span(wide)) }
      if wide.from > wide.to {
        is_blocked = model.tile_at(row, rect.right) is some(tile) and tile.rect.top < row
        repairs.push(if is_blocked { :overlap(wide) } else { :past_last_column(wide) })
      }
    }

    var start = 0
    for column in 0..=model.width {
      if model.tile_at(row, column) is some(tile) and tile.text == "." { continue }
      if start < column {
        repairs.push(:gap(Area(Span(row, row + 1), Span(start, column))))
      }

      start = column + 1
    }
  }

  repairs
}

test "uneven rows are placed as the model places them, and every repair is listed" (seed: u64) {
  var rng = random.new(seed)
  listed = List.filled_by(rng.below(7), row => {
    List.filled_by(rng.below(5), index => {
      // A few are wide enough to ask for columns beyond several other cells, or beyond the grid.
      width = if rng.below(8) == 0 { rng.below(12) } else { rng.below(5) - 1 }
      Listed { text: "{row},{index}", height: rng.below(6) - 1, width }
    })
  })

  (model, places) = from_rows(listed)
  var rows = listed.map(cells => {
    cells.map(cell => SpanningCell<Text> {
      content: cell.text,
      row_span: cell.height,
      column_span: cell.width,
    })
  })

  positions = model.height * model.width
  if positions > 0 {
    expect Grid<Text>.from_rows(rows, ".", positions - 1) fails _
  }

  (grid, repairs) = Grid<Text>.from_rows(rows, ".", positions)
  expect_same(grid, model)
  expect repairs == repairs_of(listed, model, places)

  // Making just the listed repairs by hand gives the model's spans and its blank cells.
  var blanks = List<Rect>()
  for repair in repairs {
    match repair {
      :invalid_span(resize)
          | :past_last_row(resize)
          | :past_last_column(resize)
          | :overlap(resize) => {
        edit cell = rows[resize.row][resize.index]
        edit span = if resize.axis is :rows { cell.row_span } else { cell.column_span }
        expect span == resize.from and span != resize.to
        span = resize.to
      }
      :gap(area) => for column in area.columns.start..area.columns.end {
        expect area.rows.size() == 1
        blanks.push(single(area.rows.start, column))
      }
    }
  }

  expect blanks == model.tiles.filter(tile => tile.text == ".").map(tile => tile.rect)
  expect rows.map(cells => cells.map(cell => (cell.row_span, cell.column_span)))
    == places.map(rects => rects.map(rect => (rect.bottom - rect.top, rect.right - rect.left)))
}
