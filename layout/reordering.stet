// Putting lines in a new order, and finding what would stop that. Moving and sorting share this.

part of layout

// Puts lines in a new order, which has to keep each cell's lines next to each other.
pub fn Layout.reorder(edit self, axis: Axis, permutation: Permutation) {
  require permutation.lines.end <= @line_count(axis)
  proved require @allows(axis, permutation)
  claim @is_same_size(old self)
  claim every p: Position {
    every q: Position {
      if @has(p) {
        @area_at(p).has(q)
          == (old self).area_at(permutation.origin(axis, p)).has(permutation.origin(axis, q))
      }
    }
  }

  if axis is :rows { @transpose() }
  @reorder_columns(permutation)
  if axis is :rows { @transpose() }
}

fn Layout.reorder_columns(edit self, permutation: Permutation) {
  require permutation.lines.end <= @column_count()
  proved require @allows(:columns, permutation)
  claim @is_same_size(old self)
  claim every p: Position {
    every q: Position {
      if @has(p) {
        @area_at(p).has(q) == (old self).area_at(permutation.origin(:columns, p))
          .has(permutation.origin(:columns, q))
      }
    }
  }

  spec before = self
  proof rows_can_be_reordered(self, permutation)

  permutation.apply(edit @row_spans)
  for edit row in @column_spans { reorder_spans(edit row, permutation) }

  proof reordering_tiles(before, permutation, @column_spans, @row_spans)
}

fn reorder_spans(edit line: List<Span>, permutation: Permutation) {
  require permutation.lines.end <= line.size
  proved require can_reorder(line, permutation)
  claim is_reordered(line, old line, permutation)

  Span { start, end } = permutation.lines

  // A cell that covers the whole run stays where it is. Any other one is all inside it.
  if line[start].contains(permutation.lines) { return }
  old_spans = copy line[start..end]
  var first = start
  while first < end {
    invariant every i in 0..line.size {
      if start <= i < first {
        follows(line[i], (old line)[permutation.source(i)], permutation)
      } else {
        line[i] == (old line)[i]
      }
    }

    // A new cell begins here.
    invariant first == start
      or first == end
      or not (old line)[permutation.source(first - 1)].has(permutation.source(first))

    cell = old_spans[permutation.source(first) - start]
    var next = first + 1
    while next < end and cell.has(permutation.source(next)) { next += 1 }

    // The order keeps the cell's lines together, so this stretch is all of them.
    prove follows(Span(first, next), cell, permutation)
    line[first..next].fill(Span(first, next))
    first = next
  }
}

// The first cell, in reading order, that stops a move or a sort from parting `lines` at some edges.
pub fn Layout.first_to_block_reordering(self, axis: Axis, lines: Span, edges: [Size]) -> Area? {
  claim if result is some(area) {
    @has_area(area) and blocks_reordering(area.lines(axis), lines, edges)
  }

  claim every p: Position {
    if @has(p) and blocks_reordering(@area_at(p).lines(axis), lines, edges) {
      result is some(area) and not @area_at(p).top_left().is_before(area.top_left())
    }
  }

  var first: Area? = none
  for done, edge in edges {
    if edge >= @line_count(axis) { continue }
    for across in 0..@line_count(axis.other()) {
      invariant every p: Position {
        if @has(p) {
          spec span = @area_at(p).lines(axis)
          spec is_seen =
            span.crosses(edge) and not span.contains(lines) and p.line(axis.other()) < across
          if is_seen or blocks_reordering(span, lines, edges[..done]) {
            first is some(area) and not @area_at(p).top_left().is_before(area.top_left())
          }
        }
      }

      area = @area_at(Position.along(axis, edge, across))
      if not area.lines(axis).crosses(edge) or area.lines(axis).contains(lines) { continue }
      if first is some(found) and found.top_left().is_before(area.top_left()) { continue }
      first = area
    }
  }

  first
}

// An edge's tie, which is the part of `lines` that's covered by every cell that crosses the edge.
// Lines on its two sides can only be parted by a move or a sort that stays within this.
pub fn Layout.tie_at(self, axis: Axis, lines: Span, edge: Size) -> Span {
  require lines.start <= edge <= lines.end <= @line_count(axis)
  claim lines.contains(result)
  claim every p: Position {
    if @has(p) and @area_at(p).lines(axis).crosses(edge) {
      @area_at(p).lines(axis).contains(result)
    }
  }

  claim every other: Span {
    if lines.contains(other) and @is_covered_at(axis, edge, other) { result.contains(other) }
  }

  if edge == @line_count(axis) { return lines }
  var tie = lines
  for across in 0..@line_count(axis.other()) {
    invariant every p: Position {
      if @has(p) and @area_at(p).lines(axis).crosses(edge) and p.line(axis.other()) < across {
        @area_at(p).lines(axis).contains(tie)
      }
    }

    span = @area_at(Position.along(axis, edge, across)).lines(axis)
    if span.crosses(edge) {
      tie = Span(max(tie.start, span.start), min(tie.end, span.end))
    }
  }

  tie
}

// The tie at each edge of a run, including both ends, with lines counted from the run's start.
pub fn Layout.ties_in(self, axis: Axis, run: Span) -> List<Span> {
  require run.end <= @line_count(axis)
  claim result.size == run.size() + 1
  claim every edge, tie in result {
    spec found = @tie_at(axis, run, run.start + edge)
    tie.start == found.start - run.start and tie.end == found.end - run.start
  }

  List.filled_by(run.size() + 1, edge => {
    tie = @tie_at(axis, run, run.start + edge)
    Span(tie.start - run.start, tie.end - run.start)
  })
}

// Whether no cell straddles the run, and a new order keeps each one's lines next to each other.
pub spec fn Layout.allows(self, axis: Axis, permutation: Permutation) -> Bool {
  every p: Position {
    if @has(p) {
      not straddles_run(@area_at(p).lines(axis), permutation.lines)
        and permutation.keeps_together(@area_at(p).lines(axis))
    }
  }
}

// Whether a cell's span stops a move or a sort from parting `lines` at some edges. It does if it
// crosses one of those edges, and doesn't cover all of `lines`.
pub spec fn blocks_reordering(span: Span, lines: Span, edges: [Size]) -> Bool {
  not span.contains(lines) and any edge in edges { span.crosses(edge) }
}

// Whether each cell that crosses an edge covers all of `lines`.
pub spec fn Layout.is_covered_at(self, axis: Axis, edge: Size, lines: Span) -> Bool {
  every p: Position {
    if @has(p) and @area_at(p).lines(axis).crosses(edge) { @area_at(p).lines(axis).contains(lines) }
  }
}
