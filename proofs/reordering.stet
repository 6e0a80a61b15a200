// Lemmas about moving and sorting lines.

part of mergegrid

// The claims of `move` rest on `source_of_move`, so this says what that does in a user's terms.
pub proof fn moving_loses_no_line(
  length: Size,
  at: Size,
  count: Size,
  before: Size,
  a: Size,
  b: Size,
) {
  require at + count <= length and before <= length and a < b < length

  spec from_a = source_of_move(a, at, count, before)
  spec from_b = source_of_move(b, at, count, before)

  // No line comes to two places, so with as many places as lines, none is lost.
  claim 0 <= from_a < length and 0 <= from_b < length and from_a != from_b

  // The run stays in its order, and so do the other lines.
  spec is_a_moved = at <= from_a < at + count
  spec is_b_moved = at <= from_b < at + count
  claim if is_a_moved == is_b_moved { from_a < from_b }

  // The other lines are ahead of the run just if they were ahead of line `before`.
  claim if is_b_moved and not is_a_moved { from_a < before }
  claim if is_a_moved and not is_b_moved { from_b >= before }
  claim if count > 0 {
    source_of_move(start_after_move(at, count, before), at, count, before) == at
  }
}

// A move tears exactly the cells that cross an end of the run or its new place, and don't cover all
// that it affects.
proof fn tearing_is_found_at_edges(at: Size, count: Size, before: Size) {
  require count > 0 and at + count <= Size.largest() and not at <= before <= at + count

  spec affected = Span(min(at, before), max(at + count, before))
  claim every span: Span {
    survives_move(span, at, count, before)
      == (span.contains(affected)
        or not (span.crosses(at) or span.crosses(at + count) or span.crosses(before)))
  } by {
    // The move joins lines that weren't next to each other at these three places.
    spec start = affected.start
    spec join = if before < at { before + count } else { before - count }
    spec end = affected.end
    if survives_move(span, at, count, before) {
      fills_between(span, at, count, before, start - 1, start, join)
      fills_between(span, at, count, before, join - 1, end - 1, end)
      fills_between(span, at, count, before, start, join - 1, end - 1)
      fills_between(span, at, count, before, start, join, end - 1)
    }
  }
}

proof fn fills_between(span: Span, at: Size, count: Size, before: Size, a: Int, b: Int, c: Int) {
  require survives_move(span, at, count, before) and -1 <= a <= b <= c <= Size.largest()
  claim if span.start <= source_of_move(a, at, count, before) < span.end
      and span.start <= source_of_move(c, at, count, before) < span.end {
    span.start <= source_of_move(b, at, count, before) < span.end
  }
}

// Once lines are reordered, each cell's top left is the position that its content was shifted to.
proof fn future_anchors_become_anchors(
  before: Layout,
  after: Layout,
  axis: Axis,
  permutation: Permutation,
) {
  require permutation.lines.end <= before.line_count(axis) and after.is_same_size(before)
  require before.allows(axis, permutation)
  require every p: Position {
    every q: Position {
      if after.has(p) {
        after.area_at(p).has(q)
          == before.area_at(permutation.origin(axis, p)).has(permutation.origin(axis, q))
      }
    }
  }

  claim every p: Position {
    if after.has(p) {
      spec origin = permutation.origin(axis, p)
      spec first = permutation.origin(axis, after.area_at(p).top_left())
      before.has(origin)
        and before.has(first)
        and before.area_at(first) == before.area_at(origin)
        and first == future_anchor(before.area_at(origin), axis, permutation)
        and after.is_anchor(p) == (origin == first)
    }
  } by {
    if after.has(p) {
      spec origin = permutation.origin(axis, p)
      spec future = future_anchor(before.area_at(origin), axis, permutation)
      spec moved = future.with_line(axis, permutation.target(future.line(axis)))
      prove permutation.origin(axis, moved) == future

      // No line of the cell comes before that position's.
      prove moved == after.area_at(p).top_left()
    }
  }
}
