// Putting rows or columns in a new order, which is the last step of both a move and a sort.

part of mergegrid

// Puts lines in a new order, which has to keep each cell's lines next to each other.
fn Grid.reorder(edit self, axis: Axis, permutation: Permutation) {
  require permutation.lines.end <= @line_count(axis)
  proved require @layout.allows(axis, permutation)
  claim identical(@blank, old @blank)
  claim @is_reordering_of(old self, axis, place => permutation.source(place))

  shift_to_future_anchors(edit @contents, @layout, axis, permutation, @blank)
  matrix.reorder(edit @contents, axis, permutation)
  @layout.reorder(axis, permutation)

  proof future_anchors_become_anchors(old @layout, @layout, axis, permutation)
}

// Before lines are reordered, this moves each cell's content to the position that will become its
// top left.
fn shift_to_future_anchors<T: Owned + Copy>(
  edit contents: List<List<T>>,
  layout: Layout,
  axis: Axis,
  permutation: Permutation,
  blank: T,
) {
  require permutation.lines.end <= layout.line_count(axis)
  proved require fits(contents, layout)
  proved require every p: Position {
    if layout.has(p) and not layout.is_anchor(p) { identical(contents[p.row][p.column], blank) }
  }

  claim fits(contents, layout)
  claim every p: Position {
    if layout.has(p) {
      spec first = layout.area_at(p).top_left()
      identical(
        contents[p.row][p.column],
        if p == future_anchor(layout.area_at(p), axis, permutation) {
          (old contents)[first.row][first.column]
        } else {
          blank
        },
      )
    }
  }

  bounds = layout.bounds() else return
  anchors = layout.anchors_in(bounds.with_lines(axis, permutation.lines))
  for done, anchor in anchors {
    invariant fits(contents, layout)
    invariant done == anchors.size or every i in 0..done { anchors[i].is_before(anchors[done]) }
    invariant every p: Position {
      if layout.has(p) {
        spec first = layout.area_at(p).top_left()
        spec holder = if anchors[..done].has(first) {
          future_anchor(layout.area_at(p), axis, permutation)
        } else {
          first
        }

        identical(
          contents[p.row][p.column],
          if p == holder { (old contents)[first.row][first.column] } else { blank },
        )
      }
    }

    future = future_anchor(layout.area_at(anchor), axis, permutation)
    prove layout.has(future) and layout.area_at(future) == layout.area_at(anchor)
    if future == anchor { continue }
    content = replace(edit contents[anchor.row][anchor.column], blank)
    contents[future.row][future.column] = content
  }
}

// The position of a cell that will become its top left.
fn future_anchor(area: Area, axis: Axis, permutation: Permutation) -> Position {
  claim area.has(result)

  if not permutation.lines.has(area.lines(axis).start) { return area.top_left() }
  area.top_left().with_line(axis, permutation.first_of(area.lines(axis)))
}

// Whether each line is line `source` of another grid of the same size. Every position has brought
// its content along, and shares a cell with exactly the same others.
pub spec fn Grid.is_reordering_of(
  self,
  other: Grid<T>,
  axis: Axis,
  source: fn(Int) -> Int,
) -> Bool {
  @is_same_size(other)
    and (every p: Position {
      if @has(p) {
        0 <= source(p.line(axis)) < @line_count(axis)
          and identical(@content(p), other.content(p.with_line(axis, source(p.line(axis)))))
      }
    })
    and every p: Position {
      every q: Position {
        if @has(p) and @has(q) {
          @area(p).has(q) == other.area(p.with_line(axis, source(p.line(axis))))
            .has(q.with_line(axis, source(q.line(axis))))
        }
      }
    }
}
