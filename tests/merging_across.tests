import mergegrid { Area, Axis, Grid, OutOfBounds, Position }
import ./pictures { area, grid_of, picture_of, torn_by }

fn staff() -> Grid<Text> { grid_of("Staff < < / Ann Lee 31 / Bo Park 45 / Cy Diaz 28") }

// Joins contents with "+". Returns the areas, and what `combine` was given in each call.
fn join_across(edit grid: Grid<Text>, selection: Area, axis: Axis) -> (List<Area>, List<Text>) {
  var asked = List<Text>()
  areas = grid.merge_across(selection, axis, texts => {
    asked.push(texts.join(","))
    texts.join("+")
  })

  (areas, asked)
}

test "each row of the selection becomes one cell, from the top down" {
  var grid = staff()
  (areas, asked) = join_across(edit grid, area(1, 0, 4, 2), :rows)
  expect picture_of(grid) == "Staff < < / Ann+Lee < 31 / Bo+Park < 45 / Cy+Diaz < 28"
  expect areas == [area(1, 0, 2, 2), area(2, 0, 3, 2), area(3, 0, 4, 2)]
  expect asked == ["Ann,Lee", "Bo,Park", "Cy,Diaz"]
}

test "each column of the selection becomes one cell, from left to right" {
  var grid = staff()
  (areas, asked) = join_across(edit grid, area(1, 1, 4, 3), :columns)
  expect picture_of(grid) == "Staff < < / Ann Lee+Park+Diaz 31+45+28 / Bo ^ ^ / Cy ^ ^"
  expect areas == [area(1, 1, 4, 2), area(1, 2, 4, 3)]
  expect asked == ["Lee,Park,Diaz", "31,45,28"]
}

test "the selection is expanded first, and a row that's one cell already isn't combined" {
  var grid = staff()
  (areas, asked) = join_across(edit grid, area(0, 0, 2, 1), :rows)
  expect picture_of(grid) == "Staff < < / Ann+Lee+31 < < / Bo Park 45 / Cy Diaz 28"
  expect areas == [area(0, 0, 1, 3), area(1, 0, 2, 3)]
  expect asked == ["Ann,Lee,31"]
}

test "merging the rows of one column changes nothing, and returns its cells" {
  var grid = staff()
  (areas, asked) = join_across(edit grid, area(1, 2, 4, 3), :rows)
  expect grid == staff() and asked.is_empty()
  expect areas == [area(1, 2, 2, 3), area(2, 2, 3, 3), area(3, 2, 4, 3)]
}

test "a selection to merge across has to be inside the grid" {
  var grid = staff(), calls = 0
  expect grid.merge_across(area(2, 0, 5, 2), each(Axis.all), texts => {
    calls += 1
    texts.join("+")
  }) fails OutOfBounds {}

  expect grid == staff() and calls == 0
}

test "a wide cell is combined once, and blanks are included" {
  var grid = Grid<Text>.new(2, 3, "")
  grid.merge(area(0, 0, 1, 2), _ => "a")
  grid.set(Position(0, 2), "b")
  grid.set(Position(1, 0), "c")
  grid.set(Position(1, 2), "d")
  (areas, asked) = join_across(edit grid, area(0, 0, 2, 3), :rows)
  expect picture_of(grid) == "a+b < < / c++d < <"
  expect areas == [area(0, 0, 1, 3), area(1, 0, 2, 3)]
  expect asked == ["a,b", "c,,d"]
}

// The area of the cell that refuses a merge across. Nothing may be combined first.
fn blocker(grid: Grid<Text>, selection: Area, axis: Axis) -> Area? {
  torn_by(grid, (edit merged) => merged.merge_across(selection, axis, _ => panic("it combined")))
}

test "a tall cell that's narrower than the selection refuses a merge by rows" {
  var grid = grid_of("Team Ann Lee / ^ Bo Park")
  expect blocker(grid, area(0, 0, 2, 3), :rows) == area(0, 0, 2, 1)
  grid.merge_across(area(0, 1, 2, 3), :rows, texts => texts.join("+"))
  expect picture_of(grid) == "Team Ann+Lee < / ^ Bo+Park <"
}

test "a wide cell that's shorter than the expanded selection refuses a merge by columns" {
  expect blocker(grid_of("Staff < < / Ann Lee 31 / Bo Park 45"), area(0, 0, 3, 1), :columns)
    == area(0, 0, 1, 3)
  expect blocker(grid_of("a b c / d e f / g < h"), area(0, 0, 3, 3), :columns) == area(2, 0, 3, 2)
}

test "a refusal names the first such cell in reading order, along either axis" {
  expect blocker(grid_of("a b / c d / ^ e / f ^ / g h"), area(0, 0, 5, 2), :rows)
    == area(1, 0, 3, 1)
  expect blocker(grid_of("a b c < / d < e f"), area(0, 0, 2, 4), :columns) == area(0, 2, 1, 4)
}

test "a cell that covers all of several lines stays, and its area is returned once" {
  var grid = grid_of("Note < / ^ ^ / a b")
  expect join_across(edit grid, area(0, 0, 3, 2), :rows)
    == ([area(0, 0, 2, 2), area(2, 0, 3, 2)], ["a,b"])
  expect picture_of(grid) == "Note < / ^ ^ / a+b <"

  grid = grid_of("Note < a / ^ ^ b")
  expect join_across(edit grid, area(0, 0, 2, 3), :columns)
    == ([area(0, 0, 2, 2), area(0, 2, 2, 3)], ["a,b"])
  expect picture_of(grid) == "Note < a+b / ^ ^ ^"
}

test "a tall cell that's as wide as the selection stays, and one beside it blocks nothing" {
  var grid = grid_of("a < x / ^ ^ ^ / b c ^ / d e ^")
  (areas, asked) = join_across(edit grid, area(0, 0, 4, 2), :rows)
  expect picture_of(grid) == "a < x / ^ ^ ^ / b+c < ^ / d+e < ^"
  expect areas == [area(0, 0, 2, 2), area(2, 0, 3, 2), area(3, 0, 4, 2)]
  expect asked == ["b,c", "d,e"]
}

data Clash { first: Text }

test "a failure on any row is passed on at once, and no row is merged" {
  var grid = staff(), calls = 0
  (name, expected_calls) = each(("Ann", 1), ("Bo", 2), ("Cy", 3))
  expect grid.merge_across(area(1, 0, 4, 2), :rows, texts => {
    calls += 1
    if texts[0] == name { fail Clash { first: texts[0] } }
    texts.join("+")
  }) fails Clash { first: name }

  expect grid == staff() and calls == expected_calls
}

test "a combined content may itself be none" {
  var grid = Grid<Int?>.new(1, 2, 7)
  grid.merge_across(area(0, 0, 1, 2), :rows, _ => none)
  expect grid.cells().map(cell => (cell.area, cell.content is none)) == [(area(0, 0, 1, 2), true)]
}
