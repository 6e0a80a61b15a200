// A slow, plain table to compare the package with. It's only a list of rectangles, and it calls
// nothing of the package's, though it borrows some plain types.
//
// Whatever takes an axis is written for rows, and handles columns by working on a turned copy.

import mergegrid { Area, Axis, Repair, Resize, Span }

// The bottom row and the right column are just outside it.
pub data Rect { top: Int, left: Int, bottom: Int, right: Int }

pub fn single(row: Int, column: Int) -> Rect {
  Rect { top: row, left: column, bottom: row + 1, right: column + 1 }
}

pub fn Rect.contains(self, other: Rect) -> Bool {
  @top <= other.top and @left <= other.left and other.bottom <= @bottom and other.right <= @right
}

pub fn Rect.overlaps(self, other: Rect) -> Bool {
  @top < other.bottom and other.top < @bottom and @left < other.right and other.left < @right
}

// The same rectangle, with the lines of this axis as its rows. Turning it again undoes that.
fn Rect.turned(self, axis: Axis) -> Rect {
  if axis is :rows {
    self
  } else {
    Rect { top: @left, left: @top, bottom: @right, right: @bottom }
  }
}

// The first of a turned table's rectangles, in the reading order of the table that it came from.
fn first_unturned(rects: [Rect], axis: Axis) -> Rect? {
  rects.map(rect => rect.turned(axis)).min_by(rect => (rect.top, rect.left))
}

pub data Tile { rect: Rect, text: Text }

pub data Model { height: Int, width: Int, tiles: List<Tile> }

pub fn Model.new(height: Int, width: Int) -> Model {
  var model = Model { height, width, tiles: [] }
  model.tidy()
  model
}

// Puts a blank tile in each gap, and sorts the tiles into reading order.
fn Model.tidy(edit self) {
  for row in 0..@height {
    for column in 0..@width {
      if @tile_at(row, column) is none {
        @tiles.push(Tile { rect: single(row, column), text: "." })
      }
    }
  }

  @tiles.sort_by(tile => (tile.rect.top, tile.rect.left))
}

pub fn Model.tile_at(self, row: Int, column: Int) -> Tile? {
  @tiles.first_where(tile => tile.rect.contains(single(row, column)))
}

// Tries every rectangle that has both positions.
pub fn Model.select(self, a: Rect, b: Rect) -> Rect? {
  var uncut = List<Rect>()
  for top in 0..=min(a.top, b.top) {
    for left in 0..=min(a.left, b.left) {
      for bottom in max(a.bottom, b.bottom)..=@height {
        for right in max(a.right, b.right)..=@width {
          rect = Rect { top, left, bottom, right }
          if @tiles.all(tile => rect.contains(tile.rect) or not rect.overlaps(tile.rect)) {
            uncut.push(rect)
          }
        }
      }
    }
  }

  uncut.min_by(rect => (rect.bottom - rect.top) * (rect.right - rect.left))
}

// The same table, with the lines of this axis as its rows. Turning it again undoes that.
fn Model.turned(self, axis: Axis) -> Model {
  size = Rect { top: 0, left: 0, bottom: @height, right: @width }.turned(axis)
  tiles = @tiles.map(tile => Tile { rect: tile.rect.turned(axis), text: tile.text })
  var model = Model { height: size.bottom, width: size.right, tiles }
  model.tidy()
  model
}

pub fn Model.line_count(self, axis: Axis) -> Int { @turned(axis).height }

// An edit that returns a Bool returns false if it's refused.

pub fn Model.set(edit self, row: Int, column: Int, text: Str) -> Bool {
  edit tile = @tiles.first_where(each => each.rect.contains(single(row, column))) else return false
  tile.text = text
  true
}

pub fn Model.merge(edit self, a: Rect, b: Rect) -> Bool {
  rect = @select(a, b) else return false
  @join(rect)
  true
}

// The contents of the tiles inside a rectangle, in reading order.
pub fn Model.texts_in(self, rect: Rect) -> List<Text> {
  @tiles.filter(tile => rect.contains(tile.rect)).map(tile => tile.text)
}

pub fn Model.join(edit self, rect: Rect) {
  text = @texts_in(rect).join("+")
  @tiles.retain(tile => not rect.contains(tile.rect))
  @tiles.push(Tile { rect, text })
  @tidy()
}

// The first tile in a rectangle that has several of its lines, and only part of each.
pub fn Model.blocker_in(self, rect: Rect, axis: Axis) -> Rect? {
  outer = rect.turned(axis)
  blockers = @turned(axis).tiles.map(tile => tile.rect).filter(inner => {
    outer.contains(inner)
      and inner.bottom - inner.top > 1
      and inner.right - inner.left < outer.right - outer.left
  })

  first_unturned(blockers, axis)
}

// Cuts a rectangle between each two lines, wherever no tile is in the way.
pub fn Model.slices_of(self, rect: Rect, axis: Axis) -> List<Rect> {
  tiles = @turned(axis).tiles
  var slices = List<Rect>(), rest = rect.turned(axis)
  for edge in rest.top + 1..=rest.bottom {
    slice = Rect { ..rest, bottom: edge }
    if tiles.any(tile => slice.overlaps(tile.rect) and not slice.contains(tile.rect)) { continue }
    slices.push(slice.turned(axis))
    rest.top = edge
  }

  slices
}

pub fn Model.split(edit self, row: Int, column: Int) -> Bool {
  edit tile = @tiles.first_where(each => each.rect.contains(single(row, column))) else return false
  tile.rect = single(tile.rect.top, tile.rect.left)
  @tidy()
  true
}

pub fn Model.insert(edit self, axis: Axis, at: Int, count: Int) -> Bool {
  var turned = @turned(axis)
  if at < 0 or at > turned.height { return false }
  for _ in 0..count {
    turned.height += 1
    for edit tile in turned.tiles {
      if tile.rect.top >= at { tile.rect.top += 1 }
      if tile.rect.bottom - 1 >= at { tile.rect.bottom += 1 }
    }
  }

  self = turned.turned(axis)
  true
}

pub fn Model.delete(edit self, axis: Axis, at: Int, count: Int) -> Bool {
  var turned = @turned(axis)
  if at < 0 or at + count > turned.height { return false }
  for _ in 0..count {
    turned.height -= 1
    for edit tile in turned.tiles {
      if tile.rect.top > at { tile.rect.top -= 1 }
      if tile.rect.bottom > at { tile.rect.bottom -= 1 }
    }

    turned.tiles.retain(tile => tile.rect.top < tile.rect.bottom)
  }

  self = turned.turned(axis)
  true
}

// How a move or a sort ends.
pub type Outcome = done(List<Int>) | outside | torn(Rect)

// If it's done, it gives the new number of the run's first line.
pub fn Model.move(edit self, axis: Axis, at: Int, count: Int, before: Int) -> Outcome {
  var turned = @turned(axis)
  rows = turned.rows_after_move(at, count, before) else return :outside
  if first_unturned(turned.scattered_by(rows), axis) is some(rect) { return :torn(rect) }
  turned.reorder_rows(rows)
  self = turned.turned(axis)
  :done([if count == 0 { at } else { rows.find(at) else panic("a row was lost") }])
}

// If it's done, it gives the run's old numbers, and the texts that keys should be made from.
pub fn Model.sort(
  edit self,
  axis: Axis,
  at: Int,
  count: Int,
  key_line: Int,
  is_descending: Bool,
  key: fn(Text) -> Int?,
) -> (Outcome, List<Text>) {
  var turned = @turned(axis)
  end = at + count
  if at < 0 or end > turned.height or key_line < 0 or key_line >= turned.width {
    return (:outside, [])
  }

  if first_unturned(turned.straddling(at, end), axis) is some(rect) { return (:torn(rect), []) }
  keys = numbers(0, turned.height).map(row => {
    key((turned.tile_at(row, key_line) else panic("a position isn't covered")).text)
  })

  key_rect = Rect { top: at, left: key_line, bottom: end, right: key_line + 1 }
  key_tiles = turned.tiles.filter(tile => count > 0 and tile.rect.overlaps(key_rect))
  rows = turned.sorted_rows(at, end, keys, is_descending)
  turned.reorder_rows(numbers(0, at) + rows + numbers(end, turned.height))
  self = turned.turned(axis)
  (:done(rows), key_tiles.map(tile => tile.text))
}

// The places that a tile's rows go to, in rising order, if `order` lists the rows' old numbers.
fn places_of(tile: Tile, order: [Int]) -> List<Int> {
  numbers(0, order.size).filter(place => tile.rect.top <= order[place] < tile.rect.bottom)
}

fn numbers(from: Int, to: Int) -> List<Int> { List.filled_by(to - from, i => from + i) }

// The tiles whose rows wouldn't be next to each other in a new order.
fn Model.scattered_by(self, order: [Int]) -> List<Rect> {
  @tiles
    .filter(tile => {
      places = places_of(tile, order)
      places != numbers(places[0], places[0] + places.size)
    })
    .map(tile => tile.rect)
}

fn Model.reorder_rows(edit self, order: [Int]) {
  for edit tile in @tiles {
    places = places_of(tile, order)
    tile.rect = Rect { ..tile.rect, top: places[0], bottom: places[0] + places.size }
  }

  @tidy()
}

// The rows' old numbers in the order that a move would leave them, or none if it's outside.
fn Model.rows_after_move(self, at: Int, count: Int, before: Int) -> List<Int>? {
  if at < 0 or at + count > @height or before < 0 or before > @height { return none }
  others = numbers(0, at) + numbers(at + count, @height)
  others.filter(row => row < before) + numbers(at, at + count) + others.filter(row => row >= before)
}

// The tiles that are partly inside a run of rows and partly outside, and don't cover all of it.
fn Model.straddling(self, top: Int, bottom: Int) -> List<Rect> {
  @tiles.map(tile => tile.rect).filter(rect => {
    inside = numbers(top, bottom).count(row => rect.top <= row < rect.bottom)
    0 < inside < rect.bottom - rect.top and inside < bottom - top
  })
}

// The old numbers of a run's rows, once they're sorted. `keys` has one for each row of the table.
fn Model.sorted_rows(self, top: Int, bottom: Int, keys: [Int?], is_descending: Bool) -> List<Int> {
  tying =
    @tiles.map(tile => tile.rect).filter(rect => not (rect.top <= top and bottom <= rect.bottom))
  var groups = List<List<Int>>()
  for row in top..bottom {
    if not tying.any(rect => rect.top < row < rect.bottom) { groups.push([]) }
    groups[groups.size - 1].push(row)
  }

  if groups.size <= 1 { return numbers(top, bottom) }
  var sorted = List<List<Int>>()
  for group in groups {
    rows = @sorted_rows(group[0], group[0] + group.size, keys, is_descending)
    place = sorted.find_where(other => goes_before(keys[rows[0]], keys[other[0]], is_descending))
    sorted.insert(place else sorted.size, rows)
  }

  sorted.flatten()
}

fn goes_before(key: Int?, other: Int?, is_descending: Bool) -> Bool {
  a = key else return false
  b = other else return true
  if is_descending { a > b } else { a < b }
}

// Returns the old places of the tiles that were trimmed, or none if it's refused.
pub fn Model.paste(edit self, row: Int, column: Int, source: Model) -> List<Rect>? {
  if row < 0 or row > @height or column < 0 or column > @width { return none }
  if source.tiles.is_empty() { return [] }
  if source.height * source.width == 1 and @set(row, column, source.tiles[0].text) { return [] }
  hole = Rect { top: row, left: column, bottom: row + source.height, right: column + source.width }
  cut = @tiles
    .filter(tile => trimmed(tile, hole).any(piece => piece != tile))
    .map(tile => tile.rect)
  @tiles = @tiles.flat_map(tile => trimmed(tile, hole))
  for tile in source.tiles {
    Rect { top, left, bottom, right } = tile.rect
    rect = Rect { top: top + row, left: left + column, bottom: bottom + row, right: right + column }
    @tiles.push(Tile { rect, text: tile.text })
  }

  @height = max(@height, hole.bottom)
  @width = max(@width, hole.right)
  @tidy()
  cut
}

fn trimmed(tile: Tile, hole: Rect) -> List<Tile> {
  rect = tile.rect
  if not rect.overlaps(hole) { return [tile] }
  beside = Rect { ..rect, top: max(rect.top, hole.top), bottom: min(rect.bottom, hole.bottom) }
  pieces = [
    Rect { ..rect, bottom: hole.top },
    Rect { ..beside, right: hole.left },
    Rect { ..beside, left: hole.right },
    Rect { ..rect, top: hole.bottom },
  ].filter(piece => piece.top < piece.bottom and piece.left < piece.right)

  List.filled_by(pieces.size, i => Tile {
    rect: pieces[i],
    text: if i == 0 { tile.text } else { "." },
  })
}

// A cell of uneven rows.
pub data Listed { text: Text, height: Int, width: Int }

// Begins each cell in the first column that no earlier one asked for, and gives it as much as it
// asks for of what's free, up to the last column. Returns the table, and each cell's place.
pub fn from_rows(rows: [List<Listed>]) -> (Model, List<List<Rect>>) {
  var model = Model(rows.size, 0), places = List<List<Rect>>(), asked = List<Rect>()
  for top, cells in rows {
    places.push([])
    for cell in cells {
      var left = 0
      while asked.any(earlier => earlier.contains(single(top, left))) { left += 1 }
      asked.push(Rect {
        top,
        left,
        bottom: top + max(cell.height, 1),
        right: left + max(cell.width, 1),
      })

      var rect = single(top, left)
      while rect.bottom < min(top + cell.height, rows.size) { rect.bottom += 1 }
      while rect.right < left + cell.width {
        wider = Rect { ..rect, right: rect.right + 1 }
        if model.tiles.any(tile => tile.rect.overlaps(wider)) { break }
        rect = wider
      }

      model.tiles.push(Tile { rect, text: cell.text })
      places[top].push(rect)
    }
  }

  // The table is as wide as its shortest row, or just wide enough for every cell to begin.
  rects = places.flatten()
  lengths = numbers(0, rows.size).map(row => {
    rects.filter(rect => rect.top <= row < rect.bottom).map(rect => rect.right).max() else 0
  })

  model.width = max(lengths.min() else 0, rects.map(rect => rect.left + 1).max() else 0)
  for edit tile in model.tiles { tile.rect.right = min(tile.rect.right, model.width) }
  for edit row in places {
    for edit rect in row { rect.right = min(rect.right, model.width) }
  }

  model.tidy()
  (model, places)
}

// The repairs that turned these rows into the model, in the order that NOTES.md gives.
pub fn repairs_of(listed: [List<Listed>], model: Model, places: [List<Rect>]) -> List<Repair> {
  var repairs = List<Repair>()
  for row, cells in listed {
    for index, cell in cells {
      rect = places[row][index]
      tall = Resize { row, index, axis: :rows, from: cell.height, to: rect.bottom - rect.top }
      if tall.from < tall.to { repairs.push(:invalid_span(tall)) }
      if tall.from > tall.to { repairs.push(:past_last_row(tall)) }
      wide = Resize { row, index, axis: :columns, from: cell.width, to: rect.right - rect.left }
      if wide.from < wide.to { repairs.push(:invalid_span(wide)) }
      if wide.from > wide.to {
        is_blocked = model.tile_at(row, rect.right) is some(tile) and tile.rect.top < row
        repairs.push(if is_blocked { :overlap(wide) } else { :past_last_column(wide) })
      }
    }

    var start = 0
    for column in 0..=model.width {
      if model.tile_at(row, column) is some(tile) and tile.text == "." { continue }
      if start < column {
        repairs.push(:gap(Area {
          rows: Span { start: row, end: row + 1 },
          columns: Span { start, end: column },
        }))
      }

      start = column + 1
    }
  }

  repairs
}
