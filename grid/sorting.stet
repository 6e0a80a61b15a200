// Sorting rows and columns.

part of mergegrid

pub type SortOrder = ascending | descending

// Sorts `count` rows, starting at row `at`, by their keys in column `key_line`, or columns by their
// keys in a row. Returns their old numbers, in their new order.
//
// `key` is called once for each line, in order, with the content of the cell that covers it in
// `key_line`. If it fails, the grid is left as it was. Lines with no key go last, and lines with
// equal keys keep their order.
//
// A cell that covers only some of the lines ties them into a group. Each group is sorted within
// itself in the same way, and then moves as one, by the key of its first line.
pub fn Grid.sort<T: Owned + Copy, K: Ordered + Copy, E>(
  edit self,
  axis: Axis,
  at: Int,
  count: Size,
  key_line: Int,
  order: SortOrder,
  key: fn(T) -> K? fails E,
) -> ignorable List<Size> fails OutOfBounds | WouldTear | E {
  if not (@has_run(axis, at, count) and @has_run(axis.other(), key_line, 1)) { fail OutOfBounds {} }
  if count == 0 { return [] }
  run = Span(at, at + count)
  if @layout.first_torn(axis, run, [run.start, run.end]) is some(area) { fail WouldTear { area } }

  ranks = ranks_of(@contents_along(axis, run, key_line).map(content => key(content)), order)

  sources = grouping.sorted_lines(ranks, @layout.ties_in(axis, run))
  old_numbers: List<Size> = sources.map(source => at + source)
  @reorder(axis, Permutation(run, sources))
  old_numbers
}

// For each line of a run, the content of the cell that covers it where line `across` crosses it.
fn Grid.contents_along(self, axis: Axis, run: Span, across: Size) -> List<read T> {
  var contents = List<read T>()
  for line in run.start..run.end {
    anchor = @layout.area_at(Position(across, across).with_line(axis, line)).top_left()
    contents.push(@contents[anchor.row][anchor.column])
  }

  contents
}

// Gives each key a number, which is lower if it should come first and the same for equal keys.
// Comparing those is cheap, however often a line is sorted as part of a larger group.
fn ranks_of<K: Ordered + Copy>(take keys: List<K?>, order: SortOrder) -> List<Int> {
  var ranks = List.filled(keys.size, Int.max_value()), present = List<(K, Size)>()
  for line, key in take keys {
    // A NaN isn't equal to itself. It's neither less nor more than any other, so it can't be
    // ranked.
    if take key is some(value) and value == value { present.push((value, line)) }
  }

  present.sort_by(entry => entry.0)
  var rank = 0
  for i, entry in present {
    if i > 0 and present[i - 1].0 < entry.0 { rank = i }
    ranks[entry.1] = if order is :ascending { rank } else { -rank }
  }

  ranks
}
