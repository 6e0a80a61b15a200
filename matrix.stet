// Edits to a list of lists, which both a grid's layout and its contents are kept in.

import ./geometry { Axis, Span }
import ./permutation { Permutation }

// Sets the items at `inner` in each of the lists at `outer`.
pub fn fill<T: Owned + Copy>(edit lists: List<List<T>>, outer: Span, inner: Span, item: T) {
  proved require outer.end <= lists.size and every list in lists { inner.end <= list.size }
  claim lists.size == old lists.size
  claim every i in 0..lists.size { lists[i].size == (old lists)[i].size }
  claim every i in 0..lists.size {
    every j in 0..lists[i].size {
      identical(lists[i][j], if outer.has(i) and inner.has(j) { item } else { (old lists)[i][j] })
    }
  }

  for i in outer.start..outer.end { lists[i][inner.start..inner.end].fill(item) }
}

// The same, with an item that's made from its two indexes.
pub fn fill_by<T: Owned>(
  edit lists: List<List<T>>,
  outer: Span,
  inner: Span,
  item_at: pure fn(Size, Size) -> T,
) {
  proved require outer.end <= lists.size and every list in lists { inner.end <= list.size }
  claim lists.size == old lists.size
  claim every i in 0..lists.size { lists[i].size == (old lists)[i].size }
  claim every i in 0..lists.size {
    every j in 0..lists[i].size {
      identical(
        lists[i][j],
        if outer.has(i) and inner.has(j) { item_at(i, j) } else { (old lists)[i][j] },
      )
    }
  }

  for i in outer.start..outer.end {
    for j in inner.start..inner.end { lists[i][j] = item_at(i, j) }
  }
}

// Inserts lines of one item before line `at`. The lists are rows, which each have `width` items.
pub fn insert<T: Owned + Copy>(
  edit rows: List<List<T>>,
  axis: Axis,
  at: Size,
  count: Size,
  width: Size,
  item: T,
) {
  proved require every row in rows { row.size == width }
  proved require at <= if axis is :rows { rows.size } else { width }
  spec down = if axis is :rows { count } else { 0 }
  spec across = count - down
  claim rows.size == old rows.size + down and every row in rows { row.size == width + across }
  claim every i in 0..rows.size {
    every j in 0..width + across {
      spec line = if axis is :rows { i } else { j }
      identical(
        rows[i][j],
        if line < at {
          (old rows)[i][j]
        } else if line < at + count {
          item
        } else {
          (old rows)[i - down][j - across]
        },
      )
    }
  }

  match axis {
    :rows => rows.replace_range(at, at, List.filled(count, List.filled(width, item)))
    :columns => for edit row in rows { row.replace_range(at, at, List.filled(count, item)) }
  }
}

// Deletes lines. The lists are rows.
pub fn delete<T: Owned>(edit rows: List<List<T>>, axis: Axis, lines: Span) {
  proved require if axis is :rows {
    lines.end <= rows.size
  } else {
    every row in rows { lines.end <= row.size }
  }

  spec down = if axis is :rows { lines.size() } else { 0 }
  spec across = lines.size() - down
  claim rows.size == old rows.size - down
  claim every i in 0..rows.size {
    spec source = (old rows)[if i < lines.start { i } else { i + down }]
    rows[i].size == source.size - across and every j in 0..rows[i].size {
      identical(rows[i][j], source[if j < lines.start { j } else { j + across }])
    }
  }

  match axis {
    :rows => rows.remove_range(lines.start, lines.end)
    :columns => for edit row in rows { row.remove_range(lines.start, lines.end) }
  }
}

// Puts lines in a new order. The lists are rows.
pub fn reorder<T: Owned>(edit rows: List<List<T>>, axis: Axis, permutation: Permutation) {
  proved require if axis is :rows {
    permutation.lines.end <= rows.size
  } else {
    every row in rows { permutation.lines.end <= row.size }
  }

  claim rows.size == old rows.size
  claim every i in 0..rows.size {
    spec source = (old rows)[if axis is :rows { permutation.source(i) } else { i }]
    rows[i].size == source.size and every j in 0..rows[i].size {
      identical(rows[i][j], source[if axis is :rows { j } else { permutation.source(j) }])
    }
  }

  match axis {
    :rows => permutation.apply(edit rows)
    :columns => for edit row in rows { permutation.apply(edit row) }
  }
}
