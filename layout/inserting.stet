// Inserting rows and columns.

part of layout

// Inserts lines before line `at`. A cell that they pass through grows to cover them.
pub fn Layout.insert(edit self, axis: Axis, at: Size, count: Size) {
  require at <= @line_count(axis)
  claim @is_resized(old self, axis, count)
  claim every p: Position {
    if @has(p) {
      @area_at(p) == (old self).area_after_insert(axis, at, count, p)
    }
  }

  if axis is :rows { @transpose() }
  @insert_columns(at, count)
  if axis is :rows { @transpose() }
}

fn Layout.insert_columns(edit self, at: Size, count: Size) {
  require at <= @column_count()
  claim @is_resized(old self, :columns, count)
  claim every p: Position {
    if @has(p) {
      @area_at(p) == (old self).area_after_insert(:columns, at, count, p)
    }
  }

  spec before = self
  proof rows_are_partitions(self)

  new_column = List.filled_by(@row_count(), row => {
    if is_crossed(@column_spans[row], at) { @row_spans[at][row] } else { Span.at(row) }
  })

  @row_spans.replace_range(at, at, List.filled(count, new_column))
  for edit row in @column_spans { insert_spans(edit row, at, count) }

  proof insertion_tiles(before, at, count)
  prove every p: Position {
    if 0 <= p.row < @column_spans.size and 0 <= p.column < @row_spans.size {
      Area(@row_spans[p.column][p.row], @column_spans[p.row][p.column])
        == before.area_after_insert(:columns, at, count, p)
    }
  }
}

// Whether one cell is on both sides of the edge before position `at` of a line.
fn is_crossed(line: [Span], at: Size) -> Bool { at < line.size and line[at].start < at }

fn insert_spans(edit line: List<Span>, at: Size, count: Size) {
  require at <= line.size and line.size + count <= Size.largest()
  proved require is_partition(line)
  claim line.size == old line.size + count
  claim every i in 0..line.size {
    line[i]
      == if i < at {
        (old line)[i].after_insert(at, count)
      } else if i >= at + count {
        (old line)[i - count].after_insert(at, count)
      } else if is_crossed(old line, at) {
        (old line)[at].after_insert(at, count)
      } else {
        Span.at(i)
      }
  }

  // Cells that end before the new lines are left alone, so adding lines at the end is cheap.
  first = if at < line.size { line[at].start } else { at }
  crossing = if is_crossed(line, at) { some(line[at].after_insert(at, count)) } else { none }
  for edit span in line[first..] { span = span.after_insert(at, count) }
  line.replace_range(at, at, List.filled_by(count, i => crossing else Span.at(at + i)))
}

// The area that covers a position once lines have been inserted.
pub spec fn Layout.area_after_insert(self, axis: Axis, at: Size, count: Size, p: Position) -> Area {
  line = p.line(axis)
  source = p.with_line(axis, if line < at { line } else { max(line - count, at) })
  is_new = at <= line < at + count
  if @has(source) and (not is_new or @area_at(source).lines(axis).start < at) {
    @area_at(source).after_insert(axis, at, count)
  } else {
    Area.at(p)
  }
}
