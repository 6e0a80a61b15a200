// Moving rows and columns.

part of mergegrid

// A move or a sort would have torn a cell apart. `area` is that of the first such cell in reading
// order. The grid is left as it was.
pub data WouldTear { area: Area }

WouldTear is Shown {
  fn text(self) -> Text {
    "that would tear apart the cell at row {@area.rows.start}, column {@area.columns.start}"
  }
}

// Moves `count` rows or columns, starting at line `at`, to just before line `before`, and returns
// the new number of the first. `before` is numbered as it was before the move, and may be one past
// the last line. Every cell's lines have to be next to each other afterwards.
pub fn Grid.move(edit self, axis: Axis, at: Int, count: Size, before: Int) -> ignorable Size
    fails OutOfBounds | WouldTear {
  if not (@has_run(axis, at, count) and 0 <= before <= @line_count(axis)) { fail OutOfBounds {} }
  if count == 0 or at <= before <= at + count { return at }

  // The run changes places with the lines that it passes. A cell stays in one piece if it's within
  // either of those, outside both, or over all of both.
  affected = Span(min(at, before), max(at + count, before))
  if @layout.first_torn(axis, affected, [at, at + count, before]) is some(area) {
    fail WouldTear { area }
  }

  @reorder(axis, Permutation.rotation(affected, if before < at { at } else { at + count }))
  if before < at { before } else { before - count }
}

// Returns each `before` for which `move` would succeed, in rising order.
pub fn Grid.drop_places(self, axis: Axis, at: Int, count: Size = 1) -> List<Size>
    fails OutOfBounds {
  if not @has_run(axis, at, count) { fail OutOfBounds {} }
  every_place: List<Size> = List.filled_by(@line_count(axis) + 1, place => place)
  if count == 0 { return every_place }

  // This is the test that `move` makes, with the run's own edges only looked at once.
  all = Span(0, @line_count(axis))
  run_ties = [@layout.tie_at(axis, all, at), @layout.tie_at(axis, all, at + count)]
  every_place.filter(before => {
    if at <= before <= at + count { return true }
    affected = Span(min(at, before), max(at + count, before))
    run_ties.all(tie => tie.contains(affected))
      and @layout.tie_at(axis, all, before).contains(affected)
  })
}

fn Grid.has_run(self, axis: Axis, at: Int, count: Size) -> Bool {
  0 <= at <= @line_count(axis) - count
}

// Puts lines in a new order, which has to keep each cell's lines next to each other.
fn Grid.reorder(edit self, axis: Axis, order: Permutation) {
  if @layout.bounds() is some(bounds) {
    for anchor in @layout.anchors_in(bounds.with_lines(axis, order.lines)) {
      heir = anchor.with_line(axis, order.first_of(@layout.area_at(anchor).lines(axis)))
      if heir == anchor { continue }
      content = replace(edit @contents[anchor.row][anchor.column], @blank)
      @contents[heir.row][heir.column] = content
    }
  }

  matrix.reorder(edit @contents, axis, order)
  @layout.reorder(axis, order)
}
