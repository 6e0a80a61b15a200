// Works out the order that a sort gives to lines which cells tie into groups. Lines count from the
// start of the run that's being sorted.
//
// `ties` has an item for each edge, including the one after the last line. That's the span of lines
// that's covered by every cell that crosses the edge.

// proved.stet asks for more. This line is the one that `stet add` sees.
must only panic explicitly

part proofs/grouping

import ./geometry { Span }
import ./permutation { has_each_index_once }

// Returns the lines in their new order. A line with a lower rank comes first.
pub fn sorted_lines(ranks: [Int], ties: [Span]) -> List<Size> {
  require 0 < ranks.size and ties.size == ranks.size + 1
  proved require has_seams_at_ends(ties, Span(0, ranks.size))
  claim result.size == ranks.size and has_each_index_once(result)
  claim keeps_cells_together(result, ties)

  var lines: List<Size> = List.filled_by(ranks.size, line => line)
  runs = nested_runs(ties)
  for left, run in reverse runs {
    invariant every i in 0..left { has_groups_in_place(lines, runs[i], ties) }

    sort_groups(edit lines, run, ranks, ties)
  }

  lines
}

// Whether an edge is between two groups of a run, or at an end of it. A cell that covers the whole
// run ties nothing together.
fn is_seam(ties: [Span], run: Span, edge: Size) -> Bool {
  require edge < ties.size

  ties[edge].contains(run)
}

// The whole run, its groups, their groups and so on, with each before those that are inside it. One
// that's all one group is left out, along with whatever is inside it.
//
// Each level of nesting takes another cell beside the last, so no line is looked at more often than
// it has positions, plus one.
fn nested_runs(ties: [Span]) -> List<Span> {
  require ties.size > 1
  proved require has_seams_at_ends(ties, Span(0, ties.size - 1))
  claim every run in result { has_seams_at_ends(ties, run) }
  claim every j in 0..result.size {
    every i in 0..j { crosses_no_seam(result[j], result[i], ties) }
  }

  var runs = List<Span>(), pending: List<Span> = [Span(0, ties.size - 1)]

  // The bound lets `stet add` see that this ends without using a claim. It's never reached, since
  // n lines make fewer than 2n groups.
  for visited in 0..2 * ties.size {
    invariant every run in runs { has_seams_at_ends(ties, run) }
    invariant every run in pending { has_seams_at_ends(ties, run) }
    invariant every j in 0..runs.size {
      every i in 0..j { crosses_no_seam(runs[j], runs[i], ties) }
    }

    invariant every outer in runs {
      every inner in pending { crosses_no_seam(inner, outer, ties) }
    }

    invariant is_rising(pending)
    invariant visited + pending.sum(run => 2 * run.size() - 1) < 2 * ties.size

    run = pending.pop() else break
    groups = groups_in(run, ties)
    if groups.size == 1 { continue }
    runs.push(run)
    pending.extend(groups)
  }

  // No group is skipped.
  prove pending.is_empty()
  runs
}

fn groups_in(run: Span, ties: [Span]) -> List<Span> {
  require run.end < ties.size
  proved require has_seams_at_ends(ties, run)
  claim result.size > 0 and is_rising(result)
  claim result.sum(group => 2 * group.size() - 1) == 2 * run.size() - result.size
  claim every group in result {
    run.contains(group) and has_seams_at_ends(ties, group) and crosses_no_seam(group, run, ties)
  }

  var groups = List<Span>(), start = run.start
  for edge in run.start + 1..run.end {
    invariant run.start <= start < edge and is_seam(ties, run, start) and is_rising(groups)
    invariant every inside in start + 1..edge { not is_seam(ties, run, inside) }
    invariant groups.sum(group => 2 * group.size() - 1) == 2 * (start - run.start) - groups.size
    invariant every group in groups {
      run.start <= group.start
        and group.end <= start
        and has_seams_at_ends(ties, group)
        and crosses_no_seam(group, run, ties)
    }

    if is_seam(ties, run, edge) {
      groups.push(Span(start, edge))
      start = edge
    }
  }

  groups.push(Span(start, run.end))
  groups
}

// Orders the groups of a run by the line that's now first in each.
fn sort_groups(edit lines: List<Size>, run: Span, ranks: [Int], ties: [Span]) {
  require run.end <= lines.size and lines.size == ranks.size and ties.size == lines.size + 1
  proved require has_each_index_once(lines) and keeps_cells_together(lines, ties)
  proved require has_seams_at_ends(ties, run) and has_groups_in_place(lines, run, ties)
  claim lines.size == old lines.size
    and has_each_index_once(lines)
    and keeps_cells_together(lines, ties)
  claim every edge in 0..=lines.size {
    if not run.crosses(edge) and keeps_sides(old lines, edge) { keeps_sides(lines, edge) }
  }

  // Each line takes its group's rank, so a stable sort of the lines keeps the groups whole.
  shared_ranks = ranks_by_group(lines, run, ranks, ties)
  sources = indexes_by_rank(shared_ranks)
  lines.replace_range(run.start, run.end, sources.map(i => lines[run.start + i]))

  proof sorting_keeps_cells_together(old lines, lines, run, ties, shared_ranks, sources)
}

// For each line of a run, the rank of the line that's now first in its group.
fn ranks_by_group(lines: [Size], run: Span, ranks: [Int], ties: [Span]) -> List<Int> {
  require run.end <= lines.size and lines.size == ranks.size and ties.size == lines.size + 1
  proved require has_each_index_once(lines)
  claim result.size == run.size() and changes_at_seams(result, run, ties)

  var shared_ranks = List<Int>(), rank = 0
  for place in run.start..run.end {
    if is_seam(ties, run, place) { rank = ranks[lines[place]] }
    shared_ranks.push(rank)
  }

  shared_ranks
}

// The indexes of some ranks, from the lowest rank up. This is several times faster than
// `sorted_indexes`.
fn indexes_by_rank(ranks: [Int]) -> List<Size> {
  claim are_indexes_by_rank(result, ranks)

  var indexes: List<Size> = List.filled_by(ranks.size, i => i)
  indexes.sort_by_int(i => ranks[i])
  indexes
}

// Whether the lines of any cell that fits these ties are next to each other in a list.
pub spec fn keeps_cells_together(lines: [Size], ties: [Span]) -> Bool {
  every cell: Span {
    if fits_ties(cell, ties) { is_together(lines, cell) }
  }
}

// Whether a span could be that of a cell, since it covers the tie at each edge that it crosses.
pub spec fn fits_ties(cell: Span, ties: [Span]) -> Bool {
  cell.end < ties.size and every edge in cell.start + 1..cell.end { cell.contains(ties[edge]) }
}

pub spec fn is_together(lines: [Size], cell: Span) -> Bool {
  every c in 0..lines.size {
    every b in 0..c {
      every a in 0..b {
        if cell.has(lines[a]) and cell.has(lines[c]) { cell.has(lines[b]) }
      }
    }
  }
}

pub spec fn has_seams_at_ends(ties: [Span], run: Span) -> Bool {
  run.end < ties.size and ties[run.start].contains(run) and ties[run.end].contains(run)
}
