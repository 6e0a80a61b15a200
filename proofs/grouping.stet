// Why sorting the groups of a run, from the innermost run out, keeps each cell's lines together.

part of grouping

// Whether `inner` is within one group of `outer`, or outside it altogether.
spec fn crosses_no_seam(inner: Span, outer: Span, ties: [Span]) -> Bool {
  outer.end < ties.size and every edge in outer.start..=outer.end {
    not (inner.crosses(edge) and ties[edge].contains(outer))
  }
}

// Whether each span ends before the next begins.
spec fn is_rising(spans: [Span]) -> Bool {
  every j in 0..spans.size {
    every i in 0..j { spans[i].end <= spans[j].start }
  }
}

// Whether each line is still on the side of an edge that it began on.
spec fn keeps_sides(lines: [Size], edge: Int) -> Bool {
  every place, line in lines { (place < edge) == (line < edge) }
}

// Whether each group of a run still has its own lines, in whatever order.
spec fn has_groups_in_place(lines: [Size], run: Span, ties: [Span]) -> Bool {
  run.end < ties.size and every edge in run.start..=run.end {
    if ties[edge].contains(run) { keeps_sides(lines, edge) }
  }
}

// Whether the ranks of a run's lines are the same within each group.
spec fn changes_at_seams(ranks: [Int], run: Span, ties: [Span]) -> Bool {
  run.start + ranks.size < ties.size and every i in 1..ranks.size {
    ranks[i] == ranks[i - 1] or ties[run.start + i].contains(run)
  }
}

// Whether these are the indexes of some ranks, from the lowest rank up, with equal ones in turn.
spec fn are_indexes_by_rank(indexes: [Size], ranks: [Int]) -> Bool {
  indexes.size == ranks.size
    and (every index in indexes { index < ranks.size })
    and every j in 0..indexes.size {
      every i in 0..j {
        ranks[indexes[i]] < ranks[indexes[j]]
          or (ranks[indexes[i]] == ranks[indexes[j]] and indexes[i] < indexes[j])
      }
    }
}

// Two lines with different ranks have a seam between them.
proof fn seam_between(ranks: [Int], run: Span, ties: [Span], i: Size, j: Size) {
  require changes_at_seams(ranks, run, ties) and i <= j < ranks.size
  claim ranks[i] == ranks[j]
    or any edge in run.start + i + 1..=run.start + j { ties[edge].contains(run) }
  decreases j

  if i < j { seam_between(ranks, run, ties, i, j - 1) }
}

// Whether `after` is `before` with the items of a run in the order of `sources`.
spec fn is_rearranged(before: [Size], after: [Size], run: Span, sources: [Size]) -> Bool {
  after.size == before.size
    and run.end <= before.size
    and sources.size == run.size()
    and (every source in sources { source < run.size() })
    and every place, line in after {
      line == before[if run.has(place) { run.start + sources[place - run.start] } else { place }]
    }
}

proof fn sorting_keeps_cells_together(
  before: [Size],
  after: [Size],
  run: Span,
  ties: [Span],
  ranks: [Int],
  sources: [Size],
) {
  require is_rearranged(before, after, run, sources) and are_indexes_by_rank(sources, ranks)
  require changes_at_seams(ranks, run, ties)
  require has_seams_at_ends(ties, run) and has_groups_in_place(before, run, ties)
  require keeps_cells_together(before, ties)
  claim keeps_cells_together(after, ties)

  prove every cell: Span {
    if fits_ties(cell, ties) { is_together(after, cell) }
  } by {
    if fits_ties(cell, ties) {
      // A cell that covers the run, or misses it, has the same places as before.
      if cell.overlaps(run) and not cell.contains(run) {
        inner_cell_stays_together(before, after, run, ties, ranks, sources, cell)
      }
    }
  }
}

// The lines of a cell that's within one group have the same rank, so only lines that were between
// them can be sorted between them.
proof fn inner_cell_stays_together(
  before: [Size],
  after: [Size],
  run: Span,
  ties: [Span],
  ranks: [Int],
  sources: [Size],
  cell: Span,
) {
  require is_rearranged(before, after, run, sources) and are_indexes_by_rank(sources, ranks)
  require changes_at_seams(ranks, run, ties) and has_groups_in_place(before, run, ties)
  require every place, line in after { run.has(place) == run.has(line) }
  require run.contains(cell) and crosses_no_seam(cell, run, ties) and is_together(before, cell)
  claim every c in 0..after.size {
    every b in 0..c {
      every a in 0..b {
        if cell.has(after[a]) and cell.has(after[c]) { cell.has(after[b]) }
      }
    }
  } by {
    if cell.has(after[a]) and cell.has(after[c]) {
      spec i = sources[a - run.start]
      spec k = sources[c - run.start]

      // Different ranks would have a seam between them.
      seam_between(ranks, run, ties, min(i, k), max(i, k))

      // There's none inside the cell.
      prove ranks[i] == ranks[k]
    }
  }
}
