// This file is only here for its proofs. Generic code is proved for the types and closures that
// something gives it.

// These cover the whole package. If they were in mergegrid.stet, an importer's release would be
// refused, since it checks the generic code's guards again without the help of the claims.
must not panic
must terminate

import ./mergegrid { Area, Axis, Grid, Position, SortOrder }

pub data TooLong {}

pub fn merge_lines(edit grid: Grid<Text>, selection: Area) -> Area {
  grid.merge(selection, lines => if lines.size > 3 { fail TooLong {} } else { lines.join("\n") })
}

pub fn merge_lines_across(edit grid: Grid<Text>, selection: Area, axis: Axis) -> List<Area> {
  grid.merge_across(selection, axis, lines => {
    if lines.size > 3 { fail TooLong {} } else { lines.join("\n") }
  })
}

pub fn type_into(edit grid: Grid<Text>, position: Position, typed: Str) {
  grid.update(position, (edit text) => text.add(typed))
}

pub fn tab(grid: Grid<Text>, from: Position, is_backward: Bool) -> Position? {
  if is_backward { grid.previous_cell(from) } else { grid.next_cell(from) }
}

pub data NotANumber {}

// Blank cells go last, and any other text has to be a number.
pub fn sort_numbers(
  edit grid: Grid<Text>,
  axis: Axis,
  at: Int,
  count: Size,
  key_line: Int,
  order: SortOrder,
) -> List<Size> {
  grid.sort(axis, at, count, key_line, order, text => {
    if text.is_empty() { none } else { some(text.to_int() else fail NotANumber {}) }
  })
}

pub fn sort_texts(
  edit grid: Grid<Text>,
  axis: Axis,
  key_line: Int,
  order: SortOrder,
) -> List<Size> {
  grid.sort(axis, 0, grid.line_count(axis), key_line, order, text => text)
}
