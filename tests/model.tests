// A slow, plain table to compare the package with. It's only a list of rectangles, and it calls
// nothing of the package's.

// The bottom row and the right column are just outside it.
pub data Rect { top: Int, left: Int, bottom: Int, right: Int }

pub fn single(row: Int, column: Int) -> Rect {
  Rect { top: row, left: column, bottom: row + 1, right: column + 1 }
}

pub fn Rect.contains(self, other: Rect) -> Bool {
  @top <= other.top and @left <= other.left and other.bottom <= @bottom and other.right <= @right
}

pub fn Rect.overlaps(self, other: Rect) -> Bool {
  @top < other.bottom and other.top < @bottom and @left < other.right and other.left < @right
}

pub data Tile { rect: Rect, text: Text }

pub data Model { height: Int, width: Int, tiles: List<Tile> }

pub fn Model.new(height: Int, width: Int) -> Model {
  var model = Model { height, width, tiles: [] }
  model.tidy()
  model
}

// Puts a blank tile in each gap, and sorts the tiles into reading order.
fn Model.tidy(edit self) {
  for row in 0..@height {
    for column in 0..@width {
      if @tile_at(row, column) is none {
        @tiles.push(Tile { rect: single(row, column), text: "." })
      }
    }
  }

  @tiles.sort_by(tile => (tile.rect.top, tile.rect.left))
}

pub fn Model.tile_at(self, row: Int, column: Int) -> Tile? {
  @tiles.first_where(tile => tile.rect.contains(single(row, column)))
}

// Tries every rectangle that has both positions.
pub fn Model.select(self, a: Rect, b: Rect) -> Rect? {
  var uncut = List<Rect>()
  for top in 0..=min(a.top, b.top) {
    for left in 0..=min(a.left, b.left) {
      for bottom in max(a.bottom, b.bottom)..=@height {
        for right in max(a.right, b.right)..=@width {
          rect = Rect { top, left, bottom, right }
          if @tiles.all(tile => rect.contains(tile.rect) or not rect.overlaps(tile.rect)) {
            uncut.push(rect)
          }
        }
      }
    }
  }

  uncut.min_by(rect => (rect.bottom - rect.top) * (rect.right - rect.left))
}

pub fn Model.transpose(edit self) {
  swap(edit @height, edit @width)
  for edit tile in @tiles {
    Rect { top, left, bottom, right } = tile.rect
    tile.rect = Rect { top: left, left: top, bottom: right, right: bottom }
  }

  @tidy()
}

// Each edit returns false if it's refused.

pub fn Model.set(edit self, row: Int, column: Int, text: Str) -> Bool {
  edit tile = @tiles.first_where(each => each.rect.contains(single(row, column))) else return false
  tile.text = text
  true
}

pub fn Model.merge(edit self, a: Rect, b: Rect) -> Bool {
  rect = @select(a, b) else return false
  @join(rect)
  true
}

// The contents of the tiles inside a rectangle, in reading order.
pub fn Model.texts_in(self, rect: Rect) -> List<Text> {
  @tiles.filter(tile => rect.contains(tile.rect)).map(tile => tile.text)
}

pub fn Model.join(edit self, rect: Rect) {
  text = @texts_in(rect).join("+")
  @tiles.retain(tile => not rect.contains(tile.rect))
  @tiles.push(Tile { rect, text })
  @tidy()
}

// The tiles in a rectangle that have several rows and are narrower than it, or that have several
// columns and are shorter.
pub fn Model.tying_in(self, rect: Rect, is_by_rows: Bool) -> List<Rect> {
  @tiles.map(tile => tile.rect).filter(inner => {
    rect.contains(inner)
      and if is_by_rows {
        inner.bottom - inner.top > 1 and inner.right - inner.left < rect.right - rect.left
      } else {
        inner.right - inner.left > 1 and inner.bottom - inner.top < rect.bottom - rect.top
      }
  })
}

// Cuts a rectangle between each two rows, or each two columns, wherever no tile is in the way.
pub fn Model.slices_of(self, rect: Rect, is_by_rows: Bool) -> List<Rect> {
  var slices = List<Rect>(), rest = rect
  for edge in 0..=max(@height, @width) {
    slice = if is_by_rows { Rect { ..rest, bottom: edge } } else { Rect { ..rest, right: edge } }
    if slice.top >= slice.bottom or slice.left >= slice.right or not rect.contains(slice) {
      continue
    }

    if @tiles.any(tile => slice.overlaps(tile.rect) and not slice.contains(tile.rect)) { continue }
    slices.push(slice)
    rest = if is_by_rows { Rect { ..rest, top: edge } } else { Rect { ..rest, left: edge } }
  }

  slices
}

pub fn Model.split(edit self, row: Int, column: Int) -> Bool {
  edit tile = @tiles.first_where(each => each.rect.contains(single(row, column))) else return false
  tile.rect = single(tile.rect.top, tile.rect.left)
  @tidy()
  true
}

pub fn Model.insert_rows(edit self, at: Int, count: Int) -> Bool {
  if at < 0 or at > @height { return false }
  for _ in 0..count {
    @height += 1
    for edit tile in @tiles {
      if tile.rect.top >= at { tile.rect.top += 1 }
      if tile.rect.bottom - 1 >= at { tile.rect.bottom += 1 }
    }
  }

  @tidy()
  true
}

pub fn Model.delete_rows(edit self, at: Int, count: Int) -> Bool {
  if at < 0 or at + count > @height { return false }
  for _ in 0..count {
    @height -= 1
    for edit tile in @tiles {
      if tile.rect.top > at { tile.rect.top -= 1 }
      if tile.rect.bottom > at { tile.rect.bottom -= 1 }
    }

    @tiles.retain(tile => tile.rect.top < tile.rect.bottom)
  }

  @tidy()
  true
}

// The places that a tile's rows go to, in rising order, if `order` lists the rows' old numbers.
fn places_of(tile: Tile, order: [Int]) -> List<Int> {
  numbers(0, order.size).filter(place => tile.rect.top <= order[place] < tile.rect.bottom)
}

pub fn numbers(from: Int, to: Int) -> List<Int> { List.filled_by(to - from, i => from + i) }

// The tiles whose rows wouldn't be next to each other in a new order.
pub fn Model.torn_by(self, order: [Int]) -> List<Rect> {
  @tiles
    .filter(tile => {
      places = places_of(tile, order)
      places != numbers(places[0], places[0] + places.size)
    })
    .map(tile => tile.rect)
}

pub fn Model.reorder_rows(edit self, order: [Int]) {
  for edit tile in @tiles {
    places = places_of(tile, order)
    tile.rect = Rect { ..tile.rect, top: places[0], bottom: places[0] + places.size }
  }

  @tidy()
}

// The rows' old numbers in the order that a move would leave them, or none if it's outside.
pub fn Model.order_after_move(self, at: Int, count: Int, before: Int) -> List<Int>? {
  if at < 0 or at + count > @height or before < 0 or before > @height { return none }
  others = numbers(0, at) + numbers(at + count, @height)
  others.filter(row => row < before) + numbers(at, at + count) + others.filter(row => row >= before)
}

// The tiles that are partly inside a run of rows and partly outside, and don't cover all of it.
pub fn Model.cut_by(self, top: Int, bottom: Int) -> List<Rect> {
  @tiles.map(tile => tile.rect).filter(rect => {
    inside = numbers(top, bottom).count(row => rect.top <= row < rect.bottom)
    0 < inside < rect.bottom - rect.top and inside < bottom - top
  })
}

// The old numbers of a run's rows, once they're sorted. `keys` has one for each row of the table.
pub fn Model.sorted_rows(
  self,
  top: Int,
  bottom: Int,
  keys: [Int?],
  is_descending: Bool,
) -> List<Int> {
  tying =
    @tiles.map(tile => tile.rect).filter(rect => not (rect.top <= top and bottom <= rect.bottom))
  var groups = List<List<Int>>()
  for row in top..bottom {
    if not tying.any(rect => rect.top < row < rect.bottom) { groups.push([]) }
    groups[groups.size - 1].push(row)
  }

  if groups.size <= 1 { return numbers(top, bottom) }
  var sorted = List<List<Int>>()
  for group in groups {
    rows = @sorted_rows(group[0], group[0] + group.size, keys, is_descending)
    place = sorted.find_where(other => goes_before(keys[rows[0]], keys[other[0]], is_descending))
    sorted.insert(place else sorted.size, rows)
  }

  sorted.flatten()
}

fn goes_before(key: Int?, other: Int?, is_descending: Bool) -> Bool {
  a = key else return false
  b = other else return true
  if is_descending { a > b } else { a < b }
}

// Returns the old places of the tiles that were trimmed, or none if it's refused.
pub fn Model.paste(edit self, row: Int, column: Int, source: Model) -> List<Rect>? {
  if row < 0 or row > @height or column < 0 or column > @width { return none }
  if source.tiles.is_empty() { return [] }
  if source.height * source.width == 1 and @set(row, column, source.tiles[0].text) { return [] }
  hole = Rect { top: row, left: column, bottom: row + source.height, right: column + source.width }
  cut = @tiles
    .filter(tile => trimmed(tile, hole).any(piece => piece != tile))
    .map(tile => tile.rect)
  @tiles = @tiles.flat_map(tile => trimmed(tile, hole))
  for tile in source.tiles {
    Rect { top, left, bottom, right } = tile.rect
    rect = Rect { top: top + row, left: left + column, bottom: bottom + row, right: right + column }
    @tiles.push(Tile { rect, text: tile.text })
  }

  @height = max(@height, hole.bottom)
  @width = max(@width, hole.right)
  @tidy()
  cut
}

fn trimmed(tile: Tile, hole: Rect) -> List<Tile> {
  rect = tile.rect
  if not rect.overlaps(hole) { return [tile] }
  beside = Rect { ..rect, top: max(rect.top, hole.top), bottom: min(rect.bottom, hole.bottom) }
  pieces = [
    Rect { ..rect, bottom: hole.top },
    Rect { ..beside, right: hole.left },
    Rect { ..beside, left: hole.right },
    Rect { ..rect, top: hole.bottom },
  ].filter(piece => piece.top < piece.bottom and piece.left < piece.right)

  List.filled_by(pieces.size, i => Tile {
    rect: pieces[i],
    text: if i == 0 { tile.text } else { "." },
  })
}

// A cell of uneven rows.
pub data Listed { text: Text, height: Int, width: Int }

// Begins each cell in the first column that no earlier one asked for, and gives it as much as it
// asks for of what's free, up to the last column. Returns the table, and each cell's place.
pub fn from_rows(rows: [List<Listed>]) -> (Model, List<List<Rect>>) {
  var model = Model(rows.size, 0), places = List<List<Rect>>(), asked = List<Rect>()
  for top, cells in rows {
    places.push([])
    for cell in cells {
      var left = 0
      while asked.any(earlier => earlier.contains(single(top, left))) { left += 1 }
      asked.push(Rect {
        top,
        left,
        bottom: top + max(cell.height, 1),
        right: left + max(cell.width, 1),
      })

      var rect = single(top, left)
      while rect.bottom < min(top + cell.height, rows.size) { rect.bottom += 1 }
      while rect.right < left + cell.width {
        wider = Rect { ..rect, right: rect.right + 1 }
        if model.tiles.any(tile => tile.rect.overlaps(wider)) { break }
        rect = wider
      }

      model.tiles.push(Tile { rect, text: cell.text })
      places[top].push(rect)
    }
  }

  // The table is as wide as its shortest row, or just wide enough for every cell to begin.
  rects = places.flatten()
  lengths = numbers(0, rows.size).map(row => {
    rects.filter(rect => rect.top <= row < rect.bottom).map(rect => rect.right).max() else 0
  })

  model.width = max(lengths.min() else 0, rects.map(rect => rect.left + 1).max() else 0)
  for edit tile in model.tiles { tile.rect.right = min(tile.rect.right, model.width) }
  for edit row in places {
    for edit rect in row { rect.right = min(rect.right, model.width) }
  }

  model.tidy()
  (model, places)
}
