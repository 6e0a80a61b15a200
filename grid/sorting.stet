// Sorting rows and columns.

part of mergegrid

pub type SortOrder = ascending | descending

// Sorts `count` rows, starting at row `at`, by their keys in column `key_line`, or columns by their
// keys in a row. Returns their old numbers, in their new order.
//
// `key` is called once for each cell that covers `key_line` within the run, in order, and all of
// that cell's lines get its key. If it fails, the grid is left as it was. Lines with no key go
// last, and lines with equal keys keep their order.
//
// A cell that covers only some of the lines ties them into a group. Each group is sorted within
// itself in the same way, and then moves as one, by the key of its first line.
pub fn Grid.sort<T: Owned + Copy, K: Ordered + Copy, E>(
  edit self,
  axis: Axis,
  at: Int,
  count: Size,
  key_line: Int,
  order: SortOrder,
  key: fn(T) -> K? fails E,
) -> ignorable List<Size> fails OutOfBounds | WouldTear | E {
  spec is_inside = 0 <= at
    and at + count <= (old self).line_count(axis)
    and 0 <= key_line < (old self).line_count(axis.other())
  claim (fails OutOfBounds) == not is_inside
  claim if fails { identical(self, old self) }
  claim identical(@blank, old @blank)

  // It's refused if a cell straddles the run, with the first such cell.
  claim if fails WouldTear(torn) {
    count > 0
      and (old @layout).has_area(torn.area)
      and straddles_run(torn.area.lines(axis), Span(at, at + count))
  }

  claim every p: Position {
    if is_inside
        and count > 0
        and (old self).has(p)
        and straddles_run((old self).area(p).lines(axis), Span(at, at + count)) {
      fails WouldTear(torn) and not (old self).area(p).top_left().is_before(torn.area.top_left())
    }
  }

  // Otherwise only `key` can refuse it.
  claim if is_inside and not (fails WouldTear) {
    succeeds == every p: Position {
      if p.line(axis.other()) == key_line and at <= p.line(axis) < at + count {
        key((old self).content(p)) succeeds
      }
    }
  }

  // The result has each line of the run once, and says just where each one went.
  claim if succeeds {
    result.size == count
      and (every line in result { at <= line < at + count })
      and result.all_distinct(line => line)
      and @is_reordering_of(old self, axis, place => if at <= place < at + count {
        result[place - at]
      } else {
        place
      })
  }

  if not (@has_run(axis, at, count) and @has_run(axis.other(), key_line, 1)) { fail OutOfBounds {} }
  if count == 0 { return [] }
  run = Span(at, at + count)
  if @layout.first_to_block_reordering(axis, run, [run.start, run.end]) is some(area) {
    fail WouldTear { area }
  }

  (starts, contents) = @key_cells(axis, run, key_line)
  ranks = ranks_of(contents.map(key), order)

  permutation = permutation_by_rank(@layout, axis, run, spread_over_lines(run, starts, ranks))
  @reorder(axis, permutation)
  permutation.old_numbers()
}

// Puts a run's lines in order of their ranks, as far as the cells that tie them allow.
fn permutation_by_rank(layout: Layout, axis: Axis, run: Span, ranks: [Int]) -> Permutation {
  require run.end <= layout.line_count(axis) and ranks.size == run.size()
  proved require every p: Position {
    if layout.has(p) { not straddles_run(layout.area_at(p).lines(axis), run) }
  }

  claim result.lines == run and layout.allows(axis, result)

  ties = layout.ties_in(axis, run)
  prove layout.is_covered_at(axis, run.start, run) and layout.is_covered_at(axis, run.end, run)
  sources = grouping.sorted_lines(ranks, ties)
  spec sorted = sources
  permutation = Permutation(run, sources)
  prove every p: Position {
    if layout.has(p) { permutation.keeps_together(layout.area_at(p).lines(axis)) }
  } by {
    if layout.has(p) {
      spec span = layout.area_at(p).lines(axis)
      if run.contains(span) {
        spec cell = Span(span.start - run.start, span.end - run.start)
        prove every edge in cell.start + 1..cell.end { cell.contains(ties[edge]) } by {
          prove span.contains(layout.tie_at(axis, run, run.start + edge))
        }

        prove grouping.fits_ties(cell, ties)
        prove grouping.is_together(sorted, cell)
      } else {
        prove every place: Int { span.has(permutation.source(place)) == span.has(place) }
      }
    }
  }

  permutation
}

// Finds the cells that cover the key line within a run, once each and in order. Returns the first
// line that each has in the run, and their contents. A list of `Cell`s would make a long sort
// slower.
fn Grid.key_cells(self, axis: Axis, run: Span, key_line: Size) -> (List<Size>, List<read T>) {
  require run.end <= @line_count(axis) and key_line < @line_count(axis.other())
  claim @are_key_cells(result.0, result.1, axis, key_line, run.start, run.end)

  var starts = List<Size>(), contents = List<read T>(), next = run.start
  for line in run.start..run.end {
    invariant line <= next <= run.end
    invariant @are_key_cells(starts, contents, axis, key_line, run.start, next)

    if line < next { continue }

    // An index that only `sort` reaches can't be proved to be in range, so this uses `cell_at`.
    cell = @cell_at(Position.along(axis, line, key_line)) else never
    next = min(cell.area.lines(axis).end, run.end)
    starts.push(line)
    contents.push(cell.content)
  }

  (starts, contents)
}

// Gives each line of a run the rank of its key cell, which goes on until the next one starts.
fn spread_over_lines(run: Span, starts: [Size], cell_ranks: [Int]) -> List<Int> {
  proved require cell_ranks.size == starts.size and every start in starts { run.has(start) }
  claim result.size == run.size()

  var ranks = List.filled(run.size(), 0)
  for i, start in starts {
    end = starts.get(i + 1) else run.end
    for line in start..end { ranks[line - run.start] = cell_ranks[i] }
  }

  ranks
}

// Gives each key a number, which is lower if it should come first and the same for equal keys.
// Comparing those is cheap, however often a line is sorted as part of a larger group.
fn ranks_of<K: Ordered + Copy>(take keys: List<K?>, order: SortOrder) -> List<Int> {
  claim result.size == old keys.size

  var ranks = List.filled(keys.size, Int.max_value()), present = List<(K, Size)>()
  for index, key in take keys {
    // A NaN isn't equal to itself. It's neither less nor more than any other, so it can't be
    // ranked.
    if take key is some(value) and value == value { present.push((value, index)) }
  }

  present.sort_by(entry => entry.0)
  var rank = 0
  for i, entry in present {
    if i > 0 and present[i - 1].0 < entry.0 { rank = i }
    ranks[entry.1] = if order is :ascending { rank } else { -rank }
  }

  ranks
}

// Whether each content is the key line's at its start, and no cell of the key line is left out from
// line `from` up to line `to`.
spec fn Grid.are_key_cells(
  self,
  starts: [Size],
  contents: [read T],
  axis: Axis,
  key_line: Int,
  from: Int,
  to: Int,
) -> Bool {
  contents.size == starts.size
    and (every i, start in starts {
      from <= start < to and identical(contents[i], @content(Position.along(axis, start, key_line)))
    })
    and every line in from..to {
      any start in starts {
        @area(Position.along(axis, start, key_line)) == @area(Position.along(axis, line, key_line))
      }
    }
}
