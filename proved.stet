// This file is only here for its proofs. Generic code is proved for the types and closures that
// something gives it.

// These cover the whole package. If they were in mergegrid.stet, an importer's release would be
// refused, since it checks the generic code's guards again without the help of the claims.
must not panic
must terminate

import ./mergegrid { Area, Grid, Position }

pub data TooLong {}

pub fn merge_lines(edit grid: Grid<Text>, selection: Area) -> Area {
  grid.merge(selection, lines => if lines.size > 3 { fail TooLong {} } else { lines.join("\n") })
}

pub fn type_into(edit grid: Grid<Text>, position: Position, typed: Str) {
  grid.update(position, (edit text) => text.add(typed))
}

pub fn tab(grid: Grid<Text>, from: Position, is_backward: Bool) -> Position? {
  if is_backward { grid.previous_cell(from) } else { grid.next_cell(from) }
}
