import mergegrid { OutOfBounds, Position }
import ./pictures { area, grid_of, picture_of }

test "a merge combines each cell once, in reading order" {
  var grid = grid_of("a b < x / c ^ ^ y / d e f z")
  expect grid.merge(area(1, 0, 3, 2), texts => texts.join("")) == area(0, 0, 3, 3)
  expect picture_of(grid) == "abcdef < < x / ^ ^ ^ y / ^ ^ ^ z"
}

test "a selection to merge has to be inside the grid" {
  var grid = grid_of("a b / c d")
  expect grid.merge(area(0, 0, 3, 1), texts => texts.join("")) fails OutOfBounds {}
}

test "merging one cell doesn't combine its content again" {
  var grid = grid_of("a < b")
  expect grid.merge(area(0, 1, 1, 2), _ => "combined") == area(0, 0, 1, 2)
  expect picture_of(grid) == "a < b"
}

// A `combine` may have effects, such as asking the user, and a claim can't count a closure's calls.
test "combine is called once if there are cells to join, and otherwise not at all" {
  var grid = grid_of("a < b"), calls = 0
  (right, expected) = each((2, 0), (3, 1), (4, 0))
  _ = grid.merge(area(0, 0, 1, right), texts => {
    calls += 1
    texts.join("")
  }) catch OutOfBounds(_) {
    expect right == 4
  }

  expect calls == expected
}

data Clash {}

test "a merge whose contents can't be combined changes nothing" {
  var grid = grid_of("a b")
  expect grid.merge(area(0, 0, 1, 2), texts => if texts.size > 1 {
    fail Clash {}
  } else {
    ""
  }) fails Clash {}

  expect picture_of(grid) == "a b"
}

test "an OutOfBounds from combine is passed on, though the selection is inside the grid" {
  var grid = grid_of("a b"), other = grid_of("x")
  expect grid.merge(area(0, 0, 1, 2), texts => {
    other.set(Position(1, 0), texts[0])
    texts[1]
  }) fails OutOfBounds {}

  expect picture_of(grid) == "a b"
}

test "any position of a merged cell reaches its content" {
  var grid = grid_of("a < / ^ ^")
  grid.set(Position(1, 1), "b")
  expect grid.cell_at(Position(each(0, 1), each(0, 1)))?.content == "b"
}

test "a split leaves the content at the top left, and doesn't bring back what was merged" {
  var grid = grid_of("a b x / c d ^")
  grid.merge(area(0, 0, 2, 2), texts => texts.join(""))
  expect grid.split(Position(1, 1)) == area(0, 0, 2, 2)
  expect picture_of(grid) == "abcd . x / . . ^"
}

test "splitting a single cell changes nothing, and one outside the grid is refused" {
  var grid = grid_of("a b <")
  grid.split(Position(0, 0))
  expect grid.split(Position(0, 3)) fails OutOfBounds {}
  expect picture_of(grid) == "a b <"
}
