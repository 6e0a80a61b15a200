// Edits to a list of lists, which both a grid's layout and its contents are kept in.

import ./geometry { Span }

// Sets the items at `inner` in each of the lists at `outer`.
pub fn fill<T: Owned + Copy>(edit lists: List<List<T>>, outer: Span, inner: Span, item: T) {
  proved require outer.end <= lists.size and every list in lists { inner.end <= list.size }
  claim lists.size == old lists.size
  claim every i in 0..lists.size { lists[i].size == (old lists)[i].size }
  claim every i in 0..lists.size {
    every j in 0..lists[i].size {
      identical(lists[i][j], if outer.has(i) and inner.has(j) { item } else { (old lists)[i][j] })
    }
  }

  for i in outer.start..outer.end { lists[i][inner.start..inner.end].fill(item) }
}

// The same, with an item that's made from its two indexes.
pub fn fill_by<T: Owned>(
  edit lists: List<List<T>>,
  outer: Span,
  inner: Span,
  item_at: pure fn(Size, Size) -> T,
) {
  proved require outer.end <= lists.size and every list in lists { inner.end <= list.size }
  claim lists.size == old lists.size
  claim every i in 0..lists.size { lists[i].size == (old lists)[i].size }
  claim every i in 0..lists.size {
    every j in 0..lists[i].size {
      identical(
        lists[i][j],
        if outer.has(i) and inner.has(j) { item_at(i, j) } else { (old lists)[i][j] },
      )
    }
  }

  for i in outer.start..outer.end {
    for j in inner.start..inner.end { lists[i][j] = item_at(i, j) }
  }
}
