// This file is only here for its proofs. The claims of a function that takes a closure are only
// confirmed if something calls it.

import ./mergegrid { Area, Grid, Position }

pub data TooLong {}

pub fn merge_lines(edit grid: Grid<Text>, selection: Area) -> Area {
  grid.merge(selection, lines => if lines.size > 3 { fail TooLong {} } else { lines.join("\n") })
}

pub fn type_into(edit grid: Grid<Text>, position: Position, typed: Str) {
  grid.update(position, (edit text) => text.add(typed))
}
