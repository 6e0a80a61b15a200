// Deleting rows and columns.

part of layout

// Deletes lines. A cell that they pass through shrinks.
pub fn Layout.delete(edit self, axis: Axis, lines: Span) {
  require lines.end <= @line_count(axis)
  claim @is_resized(old self, axis, -lines.size())
  claim every p: Position {
    if @has(p) {
      @area_at(p)
        == (old self).area_at(skip_lines(p, axis, lines.start, lines.size()))
          .after_delete(axis, lines)
    }
  }

  if axis is :rows { @transpose() }
  @delete_columns(lines)
  if axis is :rows { @transpose() }
}

fn Layout.delete_columns(edit self, columns: Span) {
  require columns.end <= @column_count()
  claim @is_resized(old self, :columns, -columns.size())
  claim every p: Position {
    if @has(p) {
      @area_at(p)
        == (old self).area_at(skip_lines(p, :columns, columns.start, columns.size()))
          .after_delete(:columns, columns)
    }
  }

  spec before = self
  proof rows_are_partitions(self)

  @row_spans.remove_range(columns.start, columns.end)
  for edit row in @column_spans { delete_spans(edit row, columns) }

  prove every p: Position {
    if 0 <= p.row < @column_spans.size and 0 <= p.column < @row_spans.size {
      Area(@row_spans[p.column][p.row], @column_spans[p.row][p.column])
        == before.area_at(skip_lines(p, :columns, columns.start, columns.size()))
          .after_delete(:columns, columns)
    }
  }
}

fn delete_spans(edit line: List<Span>, deleted: Span) {
  require deleted.end <= line.size
  proved require is_partition(line)
  claim line.size == old line.size - deleted.size()
  claim every i in 0..line.size {
    line[i]
      == (old line)[if i < deleted.start { i } else { i + deleted.size() }].after_delete(deleted)
  }

  first = line[deleted.start].start
  line.remove_range(deleted.start, deleted.end)
  for edit span in line[first..] { span = span.after_delete(deleted) }
}
