// Makes the same edits to a grid and to the model, and compares them after each one.

import mergegrid { Area, Axis, Grid, Position, SortOrder, Span, SpanningCell, WouldTear }
import random
import ./comparing { expect_same, outcome_of, rect_of, tiles_of }
import ./generators {
  Edit, any_position, edit_both, edits, key_of, merged_along, nested_along, numbered, uneven_rows,
}
import ./model { Rect, from_rows, repairs_of, single }

test "a grid agrees with a plain list of rectangles" (seed: u64) {
  var rng = random.new(seed)
  var (grid, model) = numbered(rng.below(7), rng.below(7), "g")
  for _ in 0..60 {
    // Most other edits undo merges, so half of the edits are merges.
    kind = if rng.below(2) == 0 { Edit.merge } else { edits[rng.below(edits.size)] }
    edit_both(edit grid, edit model, edit rng, kind)
    expect_same(grid, model)

    from = any_position(edit rng, model)
    to = any_position(edit rng, model)
    selected: Rect? = rect_of(grid.select(from, to)) catch _ { none }
    expect selected == model.select(single(from.row, from.column), single(to.row, to.column))

    rect = selected else continue
    dragged = Area.at(from).hull(Area.at(to))
    expect tiles_of(grid.cells_in(dragged)) == model.tiles.filter(tile => rect.contains(tile.rect))

    // Pasting a selection back where it came from changes nothing.
    selection = grid.select(from, to)
    expect grid.paste(selection.top_left(), grid.extract(selection)) == []
    expect_same(grid, model)
  }
}

data Refused {}

test "a selection is merged across, or refused, as it is in the model" (axis: Axis, seed: u64) {
  var rng = random.new(seed)
  var (grid, model) = numbered(rng.below(8), rng.below(8), "g")
  for _ in 0..rng.below(16) { edit_both(edit grid, edit model, edit rng, :merge) }
  for _ in 0..8 {
    // These may be one past the last row or column.
    from = Position(rng.below(model.height + 1), rng.below(model.width + 1))
    to = Position(rng.below(model.height + 1), rng.below(model.width + 1))
    refused_call = rng.below(6)
    var merged = copy grid, merged_model = copy model, asked = List<List<Text>>()
    var torn: Rect? = none
    areas: List<Area>? = merged.merge_across(Area.at(from).hull(Area.at(to)), axis, texts => {
      asked.push(copy texts)
      if asked.size == refused_call { fail Refused {} }
      texts.join("+")
    }) catch problem {
      if problem is WouldTear(refusal) { torn = rect_of(refusal.area) }
      none
    }

    rect = model.select(single(from.row, from.column), single(to.row, to.column)) else {
      expect areas is none and asked.is_empty() and merged == grid
      continue
    }

    expect torn == model.blocker_in(rect, axis)
    if torn is not none {
      expect asked.is_empty() and merged == grid
      continue
    }

    slices = model.slices_of(rect, axis)
    joined = slices.map(slice => model.texts_in(slice)).filter(texts => texts.size > 1)
    if 1 <= refused_call <= joined.size {
      expect areas is none and asked == joined[..refused_call] and merged == grid
      continue
    }

    expect areas.map(found => found.map(rect_of)) == slices and asked == joined
    for slice in slices { merged_model.join(slice) }
    expect_same(merged, merged_model)

    // It does just what one merge for each line does.
    var one_by_one = copy grid
    area = grid.select(from, to)
    for line in area.lines(axis).start..area.lines(axis).end {
      one_by_one.merge(area.with_lines(axis, Span.at(line)), texts => texts.join("+"))
    }

    expect merged == one_by_one
  }
}

test "a run goes to each place, or is refused, as it is in the model" (axis: Axis, seed: u64) {
  var rng = random.new(seed)
  (grid, model) = merged_along(axis, 8, edit rng)
  length = model.line_count(axis)
  for _ in 0..6 {
    at = rng.below(length + 2) - 1
    count = rng.below(4)
    var places = List<Int>()
    for before in -1..=length + 1 {
      var moved = copy grid, moved_model = copy model
      expected = moved_model.move(axis, at, count, before)
      expect outcome_of(() => [moved.move(axis, at, count, before)]) == expected
      expect_same(moved, moved_model)
      if expected is :done(_) { places.push(before) }
    }

    // A run that's in the grid can at least stay where it is.
    expect outcome_of(() => grid.drop_places(axis, at, count).map(place => Int(place)))
      == if places.is_empty() { :outside } else { :done(places) }
  }
}

test "a run is sorted, or refused, as it is in the model" (axis: Axis, is_nested: Bool, seed: u64) {
  var rng = random.new(seed)
  var (grid, model) = if is_nested {
    nested_along(axis, edit rng)
  } else {
    merged_along(axis, 14, edit rng)
  }

  length = model.line_count(axis)
  width = model.line_count(axis.other())
  for salt in 0..12 {
    is_whole = rng.below(2) == 0
    at = if is_whole { 0 } else { rng.below(length + 2) - 1 }
    count = if is_whole { length } else { rng.below(length + 1) }
    key_line = rng.below(width + 2) - 1
    order = SortOrder.all[rng.below(2)]
    var asked = List<Text>()
    outcome = outcome_of(() => {
      grid
        .sort(axis, at, count, key_line, order, text => {
          asked.push(text)
          key_of(text, salt)
        })
        .map(line => Int(line))
    })

    is_descending = order is :descending
    expect (outcome, asked)
      == model.sort(axis, at, count, key_line, is_descending, text => key_of(text, salt))
    expect_same(grid, model)
  }
}

test "uneven rows are placed as the model places them, and every repair is listed" (seed: u64) {
  var rng = random.new(seed)
  listed = uneven_rows(edit rng)
  (model, places) = from_rows(listed)
  var rows = listed.map(cells => {
    cells.map(cell => SpanningCell<Text> {
      content: cell.text,
      row_span: cell.height,
      column_span: cell.width,
    })
  })

  positions = model.height * model.width
  if positions > 0 {
    expect Grid<Text>.from_rows(rows, ".", positions - 1) fails _
  }

  (grid, repairs) = Grid<Text>.from_rows(rows, ".", positions)
  expect_same(grid, model)
  expect repairs == repairs_of(listed, model, places)

  // Making just the listed repairs by hand gives the model's spans and its blank cells.
  var blanks = List<Rect>()
  for repair in repairs {
    match repair {
      :invalid_span(resize)
          | :past_last_row(resize)
          | :past_last_column(resize)
          | :overlap(resize) => {
        edit cell = rows[resize.row][resize.index]
        edit span = if resize.axis is :rows { cell.row_span } else { cell.column_span }
        expect span == resize.from and span != resize.to
        span = resize.to
      }
      :gap(area) => for column in area.columns.start..area.columns.end {
        expect area.rows.size() == 1
        blanks.push(single(area.rows.start, column))
      }
    }
  }

  expect blanks == model.tiles.filter(tile => tile.text == ".").map(tile => tile.rect)
  expect rows.map(cells => cells.map(cell => (cell.row_span, cell.column_span)))
    == places.map(rects => rects.map(rect => (rect.bottom - rect.top, rect.right - rect.left)))
}
