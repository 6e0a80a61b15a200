// Works out the order that a sort gives to lines which cells tie into groups. Lines count from the
// start of the run that's being sorted.
//
// `ties` has an item for each edge, including the one after the last line. That's the span of lines
// that's covered by every cell that crosses the edge.

// proved.stet asks for more. This line is the one that `stet add` sees.
must only panic explicitly

import ./geometry { Span }

// Returns the lines in their new order. A line with a lower rank comes first.
pub fn sorted_lines(ranks: [Int], ties: [Span]) -> List<Size> {
  require 0 < ranks.size and ties.size == ranks.size + 1

  var order: List<Size> = List.filled_by(ranks.size, line => line)
  runs = nested_runs(ties)
  for run in reverse runs { sort_groups(edit order, run, ranks, ties) }
  order
}

// Whether an edge is between two groups of a run, or at an end of it. A cell that covers the whole
// run ties nothing together.
fn is_seam(ties: [Span], run: Span, edge: Size) -> Bool {
  require edge < ties.size

  ties[edge].contains(run)
}

// The whole run, its groups, their groups and so on, with each before those that are inside it. One
// that's all one group is left out, along with whatever is inside it.
//
// Each level of nesting takes another cell beside the last, so no line is looked at more often than
// it has positions, plus one.
fn nested_runs(ties: [Span]) -> List<Span> {
  require ties.size > 1

  var runs = List<Span>(), pending: List<Span> = [Span(0, ties.size - 1)]
  while pending.pop() is some(run) {
    groups = groups_in(run, ties)
    if groups.size == 1 { continue }
    runs.push(run)
    pending.extend(groups)
  }

  runs
}

fn groups_in(run: Span, ties: [Span]) -> List<Span> {
  var groups = List<Span>(), start = run.start
  for edge in run.start + 1..run.end {
    if is_seam(ties, run, edge) {
      groups.push(Span(start, edge))
      start = edge
    }
  }

  groups.push(Span(start, run.end))
  groups
}

// Orders the groups of a run by the line that's now first in each.
fn sort_groups(edit order: List<Size>, run: Span, ranks: [Int], ties: [Span]) {
  // Each line takes its group's rank, so a stable sort of the lines keeps the groups whole.
  var group_ranks = List<Int>(), rank = 0
  for place in run.start..run.end {
    if is_seam(ties, run, place) { rank = ranks[order[place]] }
    group_ranks.push(rank)
  }

  var sources = List.filled_by(run.size(), i => i)
  sources.sort_by_int(i => group_ranks[i])
  order.replace_range(run.start, run.end, sources.map(i => order[run.start + i]))
}
