// Both the code and its claims use the helpers on areas, so a slip in one would change both. These
// laws say what each helper means in terms of positions alone.

part of geometry

pub proof fn has_its_positions(area: Area, row: Int, column: Int) {
  claim area.has(Position(row, column))
    == (area.rows.start <= row < area.rows.end and area.columns.start <= column < area.columns.end)
}

pub proof fn reading_order_goes_by_rows(p: Position, q: Position) {
  claim if p.row != q.row { p.is_before(q) == (p.row < q.row) }
  claim if p.row == q.row { p.is_before(q) == (p.column < q.column) }
}

pub proof fn top_left_comes_first(area: Area, p: Position) {
  claim area.has(area.top_left())
  claim if area.has(p) { not p.is_before(area.top_left()) }
}

pub proof fn single_has_one_position(area: Area, p: Position) {
  claim if area.is_single() and area.has(p) { p == area.top_left() }
  claim if not area.is_single() {
    area.has(bottom_right(area)) and bottom_right(area) != area.top_left()
  }
}

pub proof fn contains_every_position(outer: Area, inner: Area, p: Position) {
  claim if outer.contains(inner) and inner.has(p) { outer.has(p) }
  claim if outer.has(inner.top_left()) and outer.has(bottom_right(inner)) { outer.contains(inner) }
}

pub proof fn overlap_shares_a_position(a: Area, b: Area) {
  claim a.overlaps(b) == any p: Position { a.has(p) and b.has(p) }

  spec shared = Position(max(a.rows.start, b.rows.start), max(a.columns.start, b.columns.start))
  prove if a.overlaps(b) { a.has(shared) and b.has(shared) }
}

pub proof fn moving_shifts_each_position(area: Area, down: Size, across: Size, p: Position) {
  require area.rows.end + down <= Size.largest() and area.columns.end + across <= Size.largest()
  claim area.moved(down, across).has(p)
    == (area.rows.start <= p.row - down < area.rows.end
      and area.columns.start <= p.column - across < area.columns.end)
}

// What's left of an area begins at the position that inherits its content.
pub proof fn first_beyond_comes_first(area: Area, hole: Area, p: Position) {
  require hole.has(area.top_left()) and area.has(p) and not hole.has(p)

  spec first = area.first_beyond(hole)
  claim area.has(first) and not hole.has(first) and not p.is_before(first)
}

// Two positions stay together if they're both above a hole, both below it, or on the same side.
pub proof fn pieces_surround_the_hole(area: Area, hole: Area, p: Position, q: Position) {
  require area.overlaps(hole) and area.has(p) and not hole.has(p)
  claim area.piece_at(p, hole).has(q) == (area.has(q) and side_of(hole, q) == side_of(hole, p))
}

pub proof fn other_axis_is_across(axis: Axis) { claim axis.other() != axis }

pub proof fn a_line_is_a_row_or_a_column(area: Area, line: Size, p: Position) {
  require line < Size.largest()
  claim p.line(:rows) == p.row and p.line(:columns) == p.column
  claim area.lines(:rows) == area.rows and area.lines(:columns) == area.columns
  claim area.with_lines(:rows, Span.at(line)).has(p)
    == (p.row == line and area.columns.has(p.column))
  claim area.with_lines(:columns, Span.at(line)).has(p)
    == (p.column == line and area.rows.has(p.row))
}

pub proof fn along_is_on_both_lines(axis: Axis, line: Int, across: Int) {
  spec p = Position.along(axis, line, across)
  claim p.line(axis) == line and p.line(axis.other()) == across
}

pub proof fn straddling_leaves_lines_out_of_both(span: Span, run: Span) {
  claim straddles_run(span, run)
    == ((any line: Int { span.has(line) and run.has(line) })
      and (any line: Int { span.has(line) and not run.has(line) })
      and any line: Int { run.has(line) and not span.has(line) })
}

pub proof fn blocking_cell_has_part_of_each_line(cell: Area, selection: Area) {
  require selection.contains(cell)
  claim cell.blocks_merge_across(selection, :rows)
    == (cell.rows.has(cell.rows.start + 1) and cell.columns != selection.columns)
  claim cell.blocks_merge_across(selection, :columns)
    == (cell.columns.has(cell.columns.start + 1) and cell.rows != selection.rows)
}

type Side = above | below | left | right | inside

spec fn side_of(hole: Area, p: Position) -> Side {
  if p.row < hole.rows.start { return :above }
  if p.row >= hole.rows.end { return :below }
  if p.column < hole.columns.start { return :left }
  if p.column >= hole.columns.end { :right } else { :inside }
}

spec fn bottom_right(area: Area) -> Position { Position(area.rows.end - 1, area.columns.end - 1) }
