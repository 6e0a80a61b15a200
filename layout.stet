// The shape of a grid: which rectangle covers each position. It knows nothing of contents.

// proved.stet asks for more. This line is the one that `stet add` sees.
must only panic explicitly

part proofs/layout

import ./geometry { Area, Axis, Position, Span, straddles_run, skip_lines }
import ./matrix { fill, fill_by }
import ./permutation { Permutation }

// Each position records the whole extent of its cell, so a lookup never has to search. The two
// halves of that extent are kept apart, as mirror images, so that code which is written for columns
// does the same for rows once the two are swapped.
pub type Layout {
  column_spans: List<List<Span>>,  // By row, and then by column.
  row_spans: List<List<Span>>,     // By column, and then by row.
}
  claim every row in @column_spans { row.size == @row_spans.size }
  claim every column in @row_spans { column.size == @column_spans.size }
  // Each position is covered by a rectangle that's inside the layout.
  claim every p: Position {
    if @has(p) { @area_at(p).has(p) and @contains(@area_at(p)) }
  }
  // It's covered by no other, since all the positions of a rectangle record the same one.
  claim every p: Position {
    every q: Position {
      if @has(p) and @has(q) and @area_at(p).has(q) { @area_at(q) == @area_at(p) }
    }
  }

Layout is Equal

// Makes a layout in which nothing is merged.
pub fn Layout.new(row_count: Size, column_count: Size) -> Layout {
  claim result.row_count() == row_count and result.column_count() == column_count
  claim every p: Position {
    if result.has(p) { result.area_at(p).is_single() }
  }

  Layout {
    column_spans: List.filled(row_count, single_spans(column_count)),
    row_spans: List.filled(column_count, single_spans(row_count)),
  }
}

fn single_spans(count: Size) -> List<Span> { List.filled_by(count, line => Span.at(line)) }

pub fn Layout.row_count(self) -> Size { @column_spans.size }

pub fn Layout.column_count(self) -> Size { @row_spans.size }

pub fn Layout.line_count(self, axis: Axis) -> Size {
  if axis is :rows { @row_count() } else { @column_count() }
}

pub fn Layout.has(self, position: Position) -> Bool {
  0 <= position.row < @row_count() and 0 <= position.column < @column_count()
}

// Whether all of an area is inside the layout.
pub fn Layout.contains(self, area: Area) -> Bool {
  area.rows.end <= @row_count() and area.columns.end <= @column_count()
}

// The area of all the positions, or none if there aren't any.
pub fn Layout.bounds(self) -> Area? {
  claim every p: Position { @has(p) == (result is some(area) and area.has(p)) }

  if @row_count() == 0 or @column_count() == 0 { return none }
  Area(Span(0, @row_count()), Span(0, @column_count()))
}

// The area of the cell that covers a position.
pub fn Layout.area_at(self, position: Position) -> Area {
  require @has(position)

  Position { row, column } = position
  Area(@row_spans[column][row], @column_spans[row][column])
}

// Whether a position is the top left of its cell.
pub fn Layout.is_anchor(self, position: Position) -> Bool {
  require @has(position)

  @area_at(position).top_left() == position
}

// The top left positions of the cells that begin in an area, in reading order.
pub fn Layout.anchors_in(self, area: Area) -> List<Position> {
  require @contains(area)
  claim every p: Position { result.has(p) == (area.has(p) and @is_anchor(p)) }
  claim result.all(p => @has(p))
  claim every i in 1..result.size { result[i - 1].is_before(result[i]) }

  var anchors = List<Position>()
  for row in area.rows.start..area.rows.end {
    for column in area.columns.start..area.columns.end {
      invariant every p: Position {
        anchors.has(p) == (area.has(p) and @is_anchor(p) and p.is_before(Position(row, column)))
      }

      if @is_anchor(Position(row, column)) { anchors.push(Position(row, column)) }
    }
  }

  anchors
}

// For each row, the areas of the cells that begin in it, from left to right.
pub fn Layout.areas_by_row(self) -> List<List<Area>> {
  claim result.size == @row_count()
  claim every row, areas in result { @lists_row(areas, row, @column_count()) }

  var rows = List<List<Area>>()
  rows.reserve(@row_count())
  for row in 0..@row_count() {
    var areas = List<Area>()
    for column in 0..@column_count() {
      if @is_anchor(Position(row, column)) { areas.push(@area_at(Position(row, column))) }
    }

    rows.push(areas)
  }

  rows
}

// Returns the smallest area that contains the selection and cuts through no cell.
pub fn Layout.expand(self, selection: Area) -> Area {
  require @contains(selection)
  claim @contains(result) and result.contains(selection) and @is_expanded(result)
  claim every other: Area {
    if other.contains(selection) and @is_expanded(other) { other.contains(result) }
  }

  claim terminates

  // Each cell that's taken in may bring more positions. Only those are looked at next, since
  // starting over would take quadratic time on cells that are staggered like bricks.
  var seen = selection, wanted = @hull_of_cells(selection)
  while seen != wanted {
    invariant every p: Position {
      if seen.has(p) { wanted.contains(@area_at(p)) }
    }

    // This is why the result is the smallest: nothing is taken in that another answer could omit.
    invariant every other: Area {
      if other.contains(selection) and @is_expanded(other) { other.contains(wanted) }
    }

    // The bound is the type's, so that `stet add` can see that this ends without using a claim.
    decreases 2 * Size.largest() - seen.rows.size() - seen.columns.size()

    strip = next_strip(seen, wanted)
    seen = seen.hull(strip)
    wanted = wanted.hull(@hull_of_cells(strip))
  }

  wanted
}

// Returns a part of `outer` that runs along one whole side of `inner`.
fn next_strip(inner: Area, outer: Area) -> Area {
  require outer.contains(inner) and outer != inner

  Area { rows, columns } = inner
  if outer.rows.start < rows.start { return Area(Span(outer.rows.start, rows.start), columns) }
  if rows.end < outer.rows.end { return Area(Span(rows.end, outer.rows.end), columns) }
  if columns.end < outer.columns.end { return Area(rows, Span(columns.end, outer.columns.end)) }
  Area(rows, Span(outer.columns.start, columns.start))
}

// The smallest area that contains every cell that has a position in this one. A cell that reaches
// past a side has a position along that side, so the inside isn't looked at.
fn Layout.hull_of_cells(self, area: Area) -> Area {
  require @contains(area)
  claim @contains(result) and result.contains(area)
  claim every p: Position {
    if area.has(p) { result.contains(@area_at(p)) }
  }

  claim every other: Area {
    if other.contains(area) and @is_expanded(other) { other.contains(result) }
  }

  Area { rows, columns } = area
  var hull = area
  for row in rows.start..rows.end {
    hull = hull.hull(@area_at(Position(row, columns.start)))
    hull = hull.hull(@area_at(Position(row, columns.end - 1)))
  }

  for column in columns.start..columns.end {
    hull = hull.hull(@area_at(Position(rows.start, column)))
    hull = hull.hull(@area_at(Position(rows.end - 1, column)))
  }

  hull
}

// The cells that a paste over an area would trim, in reading order. Those are partly inside it and
// partly outside.
pub fn Layout.cells_trimmed_by_paste(self, area: Area) -> List<Area> {
  require @contains(area)
  claim @are_trimmed_by_paste(result, area)

  Area { rows, columns } = @expand(area)
  var trimmed = List<Area>()
  for row in rows.start..rows.end {
    for column in columns.start..columns.end {
      invariant every cell in trimmed { cell.top_left().is_before(Position(row, column)) }
      invariant every p: Position {
        if area.has(p)
            and not area.contains(@area_at(p))
            and @area_at(p).top_left().is_before(Position(row, column)) {
          trimmed.has(@area_at(p))
        }
      }

      if not @is_anchor(Position(row, column)) { continue }
      cell = @area_at(Position(row, column))
      if cell.overlaps(area) and not area.contains(cell) { trimmed.push(cell) }
    }
  }

  trimmed
}

// The first cell of an area, in reading order, that a merge across would have to tear apart.
pub fn Layout.first_to_block_merge_across(self, area: Area, axis: Axis) -> Area? {
  require @contains(area)
  proved require @is_expanded(area)
  claim if result is some(cell) {
    @has_area(cell) and area.contains(cell) and cell.blocks_merge_across(area, axis)
  }

  claim every p: Position {
    if area.has(p) and @area_at(p).blocks_merge_across(area, axis) {
      result is some(cell) and not @area_at(p).top_left().is_before(cell.top_left())
    }
  }

  for row in area.rows.start..area.rows.end {
    for column in area.columns.start..area.columns.end {
      invariant every p: Position {
        if area.has(p) and @area_at(p).top_left().is_before(Position(row, column)) {
          not @area_at(p).blocks_merge_across(area, axis)
        }
      }

      cell = @area_at(Position(row, column))
      if cell.blocks_merge_across(area, axis) { return cell }
    }
  }

  none
}

// Divides an area into the bands that a merge across makes cells of, and returns them in order. A
// band is one of its rows or columns, or one cell that covers all of several.
pub fn Layout.bands(self, area: Area, axis: Axis) -> List<Area> {
  require @contains(area)
  proved require @is_expanded(area) and every p: Position {
    if area.has(p) { not @area_at(p).blocks_merge_across(area, axis) }
  }

  claim @are_bands(result, area, axis, area.lines(axis).end)
  claim result.all(band => @contains(band))

  lines = area.lines(axis)
  var bands = List<Area>(), next = lines.start
  for line in lines.start..lines.end {
    invariant line <= next <= lines.end
    invariant @are_bands(bands, area, axis, next)

    if line < next { continue }
    band = @expand(area.with_lines(axis, Span.at(line)))
    proof band_has_whole_cells(self, area, axis, line)
    bands.push(band)
    next = band.lines(axis).end
  }

  bands
}

// Makes an area one cell.
pub fn Layout.join(edit self, area: Area) {
  require @contains(area)
  proved require @is_expanded(area)
  claim @is_same_size(old self)
  claim every p: Position {
    if @has(p) {
      @area_at(p) == if area.has(p) { area } else { (old self).area_at(p) }
    }
  }

  fill(edit @column_spans, area.rows, area.columns, area.columns)
  fill(edit @row_spans, area.columns, area.rows, area.rows)
}

// Makes each position of an area a cell by itself.
pub fn Layout.separate(edit self, area: Area) {
  require @contains(area)
  proved require @is_expanded(area)
  claim @is_same_size(old self)
  claim every p: Position {
    if @has(p) {
      @area_at(p) == if area.has(p) { Area.at(p) } else { (old self).area_at(p) }
    }
  }

  fill_by(edit @column_spans, area.rows, area.columns, (_, column) => Span.at(column))
  fill_by(edit @row_spans, area.columns, area.rows, (_, row) => Span.at(row))
}

// Inserts lines before line `at`. A cell that they pass through grows to cover them.
pub fn Layout.insert(edit self, axis: Axis, at: Size, count: Size) {
  require at <= @line_count(axis)
  claim @is_resized(old self, axis, count)
  claim every p: Position {
    if @has(p) {
      @area_at(p) == (old self).area_after_insert(axis, at, count, p)
    }
  }

  if axis is :rows { @transpose() }
  @insert_columns(at, count)
  if axis is :rows { @transpose() }
}

fn Layout.transpose(edit self) {
  claim @column_spans == old @row_spans and @row_spans == old @column_spans

  proof tiling_is_symmetric(self)
  swap(edit @column_spans, edit @row_spans)
}

fn Layout.insert_columns(edit self, at: Size, count: Size) {
  require at <= @column_count()
  claim @is_resized(old self, :columns, count)
  claim every p: Position {
    if @has(p) {
      @area_at(p) == (old self).area_after_insert(:columns, at, count, p)
    }
  }

  spec before = self
  proof rows_are_partitions(self)

  new_column = List.filled_by(@row_count(), row => {
    if is_crossed(@column_spans[row], at) { @row_spans[at][row] } else { Span.at(row) }
  })

  @row_spans.replace_range(at, at, List.filled(count, new_column))
  for edit row in @column_spans { insert_spans(edit row, at, count) }

  proof insertion_tiles(before, at, count)
  prove every p: Position {
    if 0 <= p.row < @column_spans.size and 0 <= p.column < @row_spans.size {
      Area(@row_spans[p.column][p.row], @column_spans[p.row][p.column])
        == before.area_after_insert(:columns, at, count, p)
    }
  }
}

// Whether one cell is on both sides of the edge before position `at` of a line.
fn is_crossed(line: [Span], at: Size) -> Bool { at < line.size and line[at].start < at }

fn insert_spans(edit line: List<Span>, at: Size, count: Size) {
  require at <= line.size and line.size + count <= Size.largest()
  proved require is_partition(line)
  claim line.size == old line.size + count
  claim every i in 0..line.size {
    line[i]
      == if i < at {
        (old line)[i].after_insert(at, count)
      } else if i >= at + count {
        (old line)[i - count].after_insert(at, count)
      } else if is_crossed(old line, at) {
        (old line)[at].after_insert(at, count)
      } else {
        Span.at(i)
      }
  }

  // Cells that end before the new lines are left alone, so adding lines at the end is cheap.
  first = if at < line.size { line[at].start } else { at }
  crossing = if is_crossed(line, at) { some(line[at].after_insert(at, count)) } else { none }
  for edit span in line[first..] { span = span.after_insert(at, count) }
  line.replace_range(at, at, List.filled_by(count, i => crossing else Span.at(at + i)))
}

// Deletes lines. A cell that they pass through shrinks.
pub fn Layout.delete(edit self, axis: Axis, lines: Span) {
  require lines.end <= @line_count(axis)
  claim @is_resized(old self, axis, -lines.size())
  claim every p: Position {
    if @has(p) {
      @area_at(p)
        == (old self).area_at(skip_lines(p, axis, lines.start, lines.size()))
          .after_delete(axis, lines)
    }
  }

  if axis is :rows { @transpose() }
  @delete_columns(lines)
  if axis is :rows { @transpose() }
}

fn Layout.delete_columns(edit self, columns: Span) {
  require columns.end <= @column_count()
  claim @is_resized(old self, :columns, -columns.size())
  claim every p: Position {
    if @has(p) {
      @area_at(p)
        == (old self).area_at(skip_lines(p, :columns, columns.start, columns.size()))
          .after_delete(:columns, columns)
    }
  }

  spec before = self
  proof rows_are_partitions(self)

  @row_spans.remove_range(columns.start, columns.end)
  for edit row in @column_spans { delete_spans(edit row, columns) }

  prove every p: Position {
    if 0 <= p.row < @column_spans.size and 0 <= p.column < @row_spans.size {
      Area(@row_spans[p.column][p.row], @column_spans[p.row][p.column])
        == before.area_at(skip_lines(p, :columns, columns.start, columns.size()))
          .after_delete(:columns, columns)
    }
  }
}

fn delete_spans(edit line: List<Span>, deleted: Span) {
  require deleted.end <= line.size
  proved require is_partition(line)
  claim line.size == old line.size - deleted.size()
  claim every i in 0..line.size {
    line[i]
      == (old line)[if i < deleted.start { i } else { i + deleted.size() }].after_delete(deleted)
  }

  first = line[deleted.start].start
  line.remove_range(deleted.start, deleted.end)
  for edit span in line[first..] { span = span.after_delete(deleted) }
}

// The first cell, in reading order, that stops a move or a sort from parting `lines` at some edges.
pub fn Layout.first_to_block_reordering(self, axis: Axis, lines: Span, edges: [Size]) -> Area? {
  claim if result is some(area) {
    @has_area(area) and blocks_reordering(area.lines(axis), lines, edges)
  }

  claim every p: Position {
    if @has(p) and blocks_reordering(@area_at(p).lines(axis), lines, edges) {
      result is some(area) and not @area_at(p).top_left().is_before(area.top_left())
    }
  }

  var first: Area? = none
  for done, edge in edges {
    if edge >= @line_count(axis) { continue }
    for across in 0..@line_count(axis.other()) {
      invariant every p: Position {
        if @has(p) {
          spec span = @area_at(p).lines(axis)
          spec is_seen =
            span.crosses(edge) and not span.contains(lines) and p.line(axis.other()) < across
          if is_seen or blocks_reordering(span, lines, edges[..done]) {
            first is some(area) and not @area_at(p).top_left().is_before(area.top_left())
          }
        }
      }

      area = @area_at(Position.along(axis, edge, across))
      if not area.lines(axis).crosses(edge) or area.lines(axis).contains(lines) { continue }
      if first is some(found) and found.top_left().is_before(area.top_left()) { continue }
      first = area
    }
  }

  first
}

// An edge's tie, which is the part of `lines` that's covered by every cell that crosses the edge.
// Lines on its two sides can only be parted by a move or a sort that stays within this.
pub fn Layout.tie_at(self, axis: Axis, lines: Span, edge: Size) -> Span {
  require lines.start <= edge <= lines.end <= @line_count(axis)
  claim lines.contains(result)
  claim every p: Position {
    if @has(p) and @area_at(p).lines(axis).crosses(edge) {
      @area_at(p).lines(axis).contains(result)
    }
  }

  claim every other: Span {
    if lines.contains(other) and @is_covered_at(axis, edge, other) { result.contains(other) }
  }

  if edge == @line_count(axis) { return lines }
  var tie = lines
  for across in 0..@line_count(axis.other()) {
    invariant every p: Position {
      if @has(p) and @area_at(p).lines(axis).crosses(edge) and p.line(axis.other()) < across {
        @area_at(p).lines(axis).contains(tie)
      }
    }

    span = @area_at(Position.along(axis, edge, across)).lines(axis)
    if span.crosses(edge) {
      tie = Span(max(tie.start, span.start), min(tie.end, span.end))
    }
  }

  tie
}

// Divides a run into the lines of each cell that covers it where line `across` crosses it, in
// order.
pub fn Layout.spans_along(self, axis: Axis, run: Span, across: Size) -> List<Span> {
  require run.end <= @line_count(axis) and across < @line_count(axis.other())
  claim result.all(span => run.contains(span))
  claim every line in run.start..run.end {
    any span in result {
      @area_at(Position.along(axis, span.start, across))
        == @area_at(Position.along(axis, line, across))
    }
  }

  var spans = List<Span>(), next = run.start
  for line in run.start..run.end {
    invariant line <= next <= run.end
    invariant every done in run.start..next {
      any span in spans {
        @area_at(Position.along(axis, span.start, across))
          == @area_at(Position.along(axis, done, across))
      }
    }

    if line < next { continue }
    next = min(@area_at(Position.along(axis, line, across)).lines(axis).end, run.end)
    spans.push(Span(line, next))
  }

  spans
}

// The tie at each edge of a run, including both ends, with lines counted from the run's start.
pub fn Layout.ties_in(self, axis: Axis, run: Span) -> List<Span> {
  require run.end <= @line_count(axis)
  claim result.size == run.size() + 1
  claim every edge, tie in result {
    spec found = @tie_at(axis, run, run.start + edge)
    tie.start == found.start - run.start and tie.end == found.end - run.start
  }

  List.filled_by(run.size() + 1, edge => {
    tie = @tie_at(axis, run, run.start + edge)
    Span(tie.start - run.start, tie.end - run.start)
  })
}

// Puts lines in a new order, which has to keep each cell's lines next to each other.
pub fn Layout.reorder(edit self, axis: Axis, order: Permutation) {
  require order.lines.end <= @line_count(axis)
  proved require @allows(axis, order)
  claim @is_same_size(old self)
  claim every p: Position {
    every q: Position {
      if @has(p) {
        @area_at(p).has(q) == (old self).area_at(order.origin(axis, p)).has(order.origin(axis, q))
      }
    }
  }

  if axis is :rows { @transpose() }
  @reorder_columns(order)
  if axis is :rows { @transpose() }
}

fn Layout.reorder_columns(edit self, order: Permutation) {
  require order.lines.end <= @column_count()
  proved require @allows(:columns, order)
  claim @is_same_size(old self)
  claim every p: Position {
    every q: Position {
      if @has(p) {
        @area_at(p).has(q)
          == (old self).area_at(order.origin(:columns, p)).has(order.origin(:columns, q))
      }
    }
  }

  spec before = self
  proof rows_can_be_reordered(self, order)

  order.apply(edit @row_spans)
  for edit row in @column_spans { reorder_spans(edit row, order) }

  proof reordering_tiles(before, order, @column_spans, @row_spans)
}

fn reorder_spans(edit line: List<Span>, order: Permutation) {
  require order.lines.end <= line.size
  proved require can_reorder(line, order)
  claim is_reordered(line, old line, order)

  Span { start, end } = order.lines

  // A cell that covers the whole run stays where it is. Any other one is all inside it.
  if line[start].contains(order.lines) { return }
  old_spans = copy line[start..end]
  var first = start
  while first < end {
    invariant every i in 0..line.size {
      if start <= i < first {
        follows(line[i], (old line)[order.source(i)], order)
      } else {
        line[i] == (old line)[i]
      }
    }

    // A new cell begins here.
    invariant first == start
      or first == end
      or not (old line)[order.source(first - 1)].has(order.source(first))

    cell = old_spans[order.source(first) - start]
    var next = first + 1
    while next < end and cell.has(order.source(next)) { next += 1 }

    // The order keeps the cell's lines together, so this stretch is all of them.
    prove follows(Span(first, next), cell, order)
    line[first..next].fill(Span(first, next))
    first = next
  }
}

// Returns the layout of just one area.
pub fn Layout.crop(self, area: Area) -> Layout {
  require @contains(area)
  proved require @is_expanded(area)
  claim result.row_count() == area.rows.size() and result.column_count() == area.columns.size()
  claim every p: Position {
    if result.has(p) {
      result.area_at(p).moved(area.rows.start, area.columns.start)
        == @area_at(Position(p.row + area.rows.start, p.column + area.columns.start))
    }
  }

  proof crop_tiles(self, area)
  Layout {
    column_spans: crop_spans(@column_spans, area.rows, area.columns),
    row_spans: crop_spans(@row_spans, area.columns, area.rows),
  }
}

fn crop_spans(lines: [List<Span>], outer: Span, inner: Span) -> List<List<Span>> {
  proved require outer.end <= lines.size and every i in outer.start..outer.end {
    inner.end <= lines[i].size and every j in inner.start..inner.end { inner.contains(lines[i][j]) }
  }

  List.filled_by(outer.size(), i => List.filled_by(inner.size(), j => {
    span = lines[outer.start + i][inner.start + j]
    Span(span.start - inner.start, span.end - inner.start)
  }))
}

// Lays another layout over an area of the same size. Cells that reach outside it are trimmed.
pub fn Layout.overlay(edit self, target: Area, source: Layout) {
  require @contains(target)
  require target.rows.size() == source.row_count()
    and target.columns.size() == source.column_count()
  claim @is_same_size(old self)
  claim every p: Position {
    if @has(p) {
      @area_at(p) == overlaid(p, (old self).area_at(p), target, source)
    }
  }

  spec before = self
  proof overlay_tiles(self, target, source)

  region = @expand(target)
  proof outside_stays_outside(self, region)

  Area { rows, columns } = region
  for row in rows.start..rows.end {
    for column in columns.start..columns.end {
      invariant is_overlaid(
        @column_spans,
        @row_spans,
        before,
        target,
        source,
        region,
        Position(row, column),
      )

      covered = Area(@row_spans[column][row], @column_spans[row][column])
      area = overlaid(Position(row, column), covered, target, source)
      @column_spans[row][column] = area.columns
      @row_spans[column][row] = area.rows
    }
  }
}

// The area that covers a position once `source` is laid over `target`, given the one that did.
pub fn overlaid(position: Position, covered: Area, target: Area, source: Layout) -> Area {
  require covered.has(position)
  require target.rows.size() == source.row_count()
    and target.columns.size() == source.column_count()

  if not target.has(position) { return covered.piece_at(position, target) }
  top = target.rows.start
  left = target.columns.start
  source.area_at(Position(position.row - top, position.column - left)).moved(top, left)
}

// The area that covers a position once lines have been inserted.
pub spec fn Layout.area_after_insert(self, axis: Axis, at: Size, count: Size, p: Position) -> Area {
  line = p.line(axis)
  source = p.with_line(axis, if line < at { line } else { max(line - count, at) })
  is_new = at <= line < at + count
  if @has(source) and (not is_new or @area_at(source).lines(axis).start < at) {
    @area_at(source).after_insert(axis, at, count)
  } else {
    Area.at(p)
  }
}

// Whether these are the cells that begin in a row before column `end`, from left to right.
pub spec fn Layout.lists_row(self, areas: [Area], row: Int, end: Int) -> Bool {
  (every area in areas {
    area.rows.start == row
      and area.columns.start < end
      and @has(area.top_left())
      and @area_at(area.top_left()) == area
  })
    and (every j in 0..areas.size {
      every i in 0..j { areas[i].columns.start < areas[j].columns.start }
    })
    and every p: Position {
      if p.row == row and p.column < end and @has(p) and @is_anchor(p) { areas.has(@area_at(p)) }
    }
}

// Whether these are the cells that are partly inside an area, once each and in reading order.
pub spec fn Layout.are_trimmed_by_paste(self, cells: [Area], area: Area) -> Bool {
  (every cell in cells {
    @has_area(cell) and cell.overlaps(area) and not area.contains(cell)
  })
    and (every i in 1..cells.size { cells[i - 1].top_left().is_before(cells[i].top_left()) })
    and every p: Position {
      if @has(p) and area.has(p) and not area.contains(@area_at(p)) { cells.has(@area_at(p)) }
    }
}

// What one row or column of an area expands to.
pub spec fn Layout.band_at(self, area: Area, axis: Axis, line: Int) -> Area {
  require @contains(area) and area.lines(axis).has(line)

  @expand(area.with_lines(axis, Span.at(line)))
}

// Whether these are the bands of an area's lines before line `end`, in order.
pub spec fn Layout.are_bands(self, bands: [Area], area: Area, axis: Axis, end: Int) -> Bool {
  (every band in bands { @is_band(band, area, axis) and band.lines(axis).end <= end })
    and (every j in 0..bands.size {
      every i in 0..j { bands[i].lines(axis).end <= bands[j].lines(axis).start }
    })
    and every line in area.lines(axis).start..end {
      any band in bands { band.lines(axis).has(line) }
    }
}

// Whether `band` is some whole lines of an area, and each of its cells covers just those lines.
spec fn Layout.is_band(self, band: Area, area: Area, axis: Axis) -> Bool {
  @contains(area)
    and area.contains(band)
    and band.lines(axis.other()) == area.lines(axis.other())
    and @is_expanded(band)
    and (every p: Position {
      if band.has(p) { @area_at(p).lines(axis) == band.lines(axis) }
    })
    and every line in band.lines(axis).start..band.lines(axis).end {
      @band_at(area, axis, line) == band
    }
}

// Whether the spans of one line cover each of its positions once.
spec fn is_partition(line: [Span]) -> Bool {
  every i in 0..line.size {
    line[i].has(i) and line[i].end <= line.size and every j in 0..line.size {
      if line[i].has(j) { line[j] == line[i] }
    }
  }
}

// Whether an area is exactly that of a cell.
pub spec fn Layout.has_area(self, area: Area) -> Bool {
  @has(area.top_left()) and @area_at(area.top_left()) == area
}

// Whether a cell's span stops a move or a sort from parting `lines` at some edges. It does if it
// crosses one of those edges, and doesn't cover all of `lines`.
pub spec fn blocks_reordering(span: Span, lines: Span, edges: [Size]) -> Bool {
  not span.contains(lines) and any edge in edges { span.crosses(edge) }
}

// Whether each cell that crosses an edge covers all of `lines`.
pub spec fn Layout.is_covered_at(self, axis: Axis, edge: Size, lines: Span) -> Bool {
  every p: Position {
    if @has(p) and @area_at(p).lines(axis).crosses(edge) { @area_at(p).lines(axis).contains(lines) }
  }
}

// Whether no cell straddles the run, and a new order keeps each one's lines next to each other.
pub spec fn Layout.allows(self, axis: Axis, order: Permutation) -> Bool {
  every p: Position {
    if @has(p) {
      not straddles_run(@area_at(p).lines(axis), order.lines)
        and order.keeps_together(@area_at(p).lines(axis))
    }
  }
}

// Whether this has `change` more lines than the other along one axis, and as many along the other.
pub spec fn Layout.is_resized(self, other: Layout, axis: Axis, change: Int) -> Bool {
  @row_count() == other.row_count() + (if axis is :rows { change } else { 0 })
    and @column_count() == other.column_count() + (if axis is :columns { change } else { 0 })
}

pub spec fn Layout.is_same_size(self, other: Layout) -> Bool {
  @row_count() == other.row_count() and @column_count() == other.column_count()
}

// Whether a selection needs no expanding, since each cell is either all inside it or all outside.
pub spec fn Layout.is_expanded(self, area: Area) -> Bool {
  every p: Position {
    if @has(p) and area.has(p) { area.contains(@area_at(p)) }
  }
}
