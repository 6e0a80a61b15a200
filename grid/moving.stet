// Moving rows and columns.

part of mergegrid

// Moves `count` rows or columns, starting at line `at`, to just before line `before`, and returns
// the new number of the first. `before` is numbered as it was before the move, and may be one past
// the last line. Every cell's lines have to be next to each other afterwards.
pub fn Grid.move(edit self, axis: Axis, at: Int, count: Size, before: Int) -> ignorable Size
    fails OutOfBounds | WouldTear {
  spec length = (old self).line_count(axis)
  spec is_inside = 0 <= at and at + count <= length and 0 <= before <= length
  claim (fails OutOfBounds) == not is_inside
  claim succeeds == (old self).can_move(axis, at, count, before)
  claim if fails or count == 0 or at <= before <= at + count { identical(self, old self) }
  claim identical(@blank, old @blank)

  // A refusal names the first cell that would be torn.
  claim if fails WouldTear(torn) {
    (old @layout).has_area(torn.area)
      and not survives_move(torn.area.lines(axis), at, count, before)
      and every p: Position {
        if (old self).has(p)
            and not survives_move((old self).area(p).lines(axis), at, count, before) {
          not (old self).area(p).top_left().is_before(torn.area.top_left())
        }
      }
  }

  claim if succeeds {
    result == start_after_move(at, count, before)
      and @is_reordering_of(old self, axis, place => source_of_move(place, at, count, before))
  }

  if not (@has_run(axis, at, count) and 0 <= before <= @line_count(axis)) { fail OutOfBounds {} }
  if count == 0 or at <= before <= at + count { return at }
  proof tearing_is_found_at_edges(at, count, before)

  // The run changes places with the lines that it passes. A cell stays in one piece if it's within
  // either of those, outside both, or over all of both.
  affected = Span(min(at, before), max(at + count, before))
  if @layout.first_to_block_reordering(axis, affected, [at, at + count, before]) is some(area) {
    fail WouldTear { area }
  }

  permutation = Permutation.rotation(affected, if before < at { at } else { at + count })
  prove every place: Int {
    permutation.source(place) == source_of_move(place, at, count, before)
  }

  @reorder(axis, permutation)
  if before < at { before } else { before - count }
}

// Returns each `before` for which `move` would succeed, in rising order.
pub fn Grid.drop_places(self, axis: Axis, at: Int, count: Size = 1) -> List<Size>
    fails OutOfBounds {
  claim fails == not (0 <= at and at + count <= @line_count(axis))
  claim if succeeds {
    (every before: Size { result.has(before) == @can_move(axis, at, count, before) })
      and every i in 1..result.size { result[i - 1] < result[i] }
  }

  if not @has_run(axis, at, count) { fail OutOfBounds {} }
  if count == 0 { return List.filled_by(@line_count(axis) + 1, place => place) }

  // This is the test that `move` makes, with the run's own edges only looked at once.
  all = Span(0, @line_count(axis))
  start_tie = @layout.tie_at(axis, all, at)
  end_tie = @layout.tie_at(axis, all, at + count)
  var places = List<Size>()
  for before in 0..all.end + 1 {
    invariant every place: Size {
      places.has(place) == (place < before and @can_move(axis, at, count, place))
    }

    affected = Span(min(at, before), max(at + count, before))
    is_allowed = at <= before <= at + count
      or (start_tie.contains(affected)
        and end_tie.contains(affected)
        and @layout.tie_at(axis, all, before).contains(affected))
    prove is_allowed == @can_move(axis, at, count, before) by {
      if not at <= before <= at + count {
        tearing_is_found_at_edges(at, count, before)
        prove is_allowed
          == (@layout.is_covered_at(axis, at, affected)
            and @layout.is_covered_at(axis, at + count, affected)
            and @layout.is_covered_at(axis, before, affected))
      }
    }

    if is_allowed { places.push(before) }
  }

  places
}

// The number that a run's first line has after a move.
pub spec fn start_after_move(at: Int, count: Int, before: Int) -> Int {
  if count == 0 or at <= before <= at + count { return at }
  if before < at { before } else { before - count }
}

// The old number of the line that a move brings to a place. The other lines close up over the run,
// and then make way for it.
pub spec fn source_of_move(place: Int, at: Int, count: Int, before: Int) -> Int {
  start = start_after_move(at, count, before)
  if start <= place < start + count { return at + place - start }
  among_others = if place < start { place } else { place - count }
  if among_others < at { among_others } else { among_others + count }
}

// Whether a span's lines are still next to each other after a move.
pub spec fn survives_move(span: Span, at: Int, count: Int, before: Int) -> Bool {
  every a: Int {
    every b: Int {
      every c: Int {
        if a < b < c
            and span.start <= source_of_move(a, at, count, before) < span.end
            and span.start <= source_of_move(c, at, count, before) < span.end {
          span.start <= source_of_move(b, at, count, before) < span.end
        }
      }
    }
  }
}

// Whether a move is inside the grid, and tears no cell.
pub spec fn Grid.can_move(self, axis: Axis, at: Int, count: Int, before: Int) -> Bool {
  0 <= at
    and at + count <= @line_count(axis)
    and 0 <= before <= @line_count(axis)
    and every p: Position {
      if @has(p) { survives_move(@area(p).lines(axis), at, count, before) }
    }
}
