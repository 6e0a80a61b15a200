// A program that uses the package. It reads a timetable from uneven rows, edits it, and draws it
// after each step.

import mergegrid { Grid, Position, SpanningCell }
import ./drawing

fn cell(content: Str, row_span: Int = 1, column_span: Int = 1) -> SpanningCell<Text> {
  SpanningCell<Text> { content, row_span, column_span }
}

fn show(title: Str, grid: Grid<Text>) { Console.print("\n{title}\n{drawing.draw(grid)}") }

fn main() {
  rows: List<List<SpanningCell<Text>>> = [
    [cell("Time"), cell("Hall"), cell("Studio"), cell("Garden")],
    [cell("9:00"), cell("Keynote", row_span: 2, column_span: 2), cell("Yoga")],
    [cell("10:00")],
    [cell("11:00"), cell("Panel"), cell("Q&A"), cell("Picnic", row_span: 3)],
  ]

  var (grid, repairs) = Grid<Text>.from_rows(rows, blank: "", max_positions: 10_000)
  for repair in repairs { Console.print("Repaired {repair}") }
  show("The timetable, once it's repaired:", grid)

  grid.insert(:rows, at: 2)
  grid.set(Position(2, 0), "9:30")
  show("The keynote grows over a new row:", grid)

  grid.delete(:rows, at: 1)
  show("It keeps its title when its first row is deleted:", grid)

  grid.merge(grid.select(Position(3, 1), Position(3, 2)), titles => titles.join(", "))
  show("Two sessions are merged:", grid)

  // This drag ends inside the merged cell, so the selection takes in all of it.
  last_hour = grid.extract(grid.select(Position(3, 0), Position(3, 1)))
  grid.paste(Position(4, 0), last_hour)
  grid.set(Position(4, 0), "12:00")
  grid.split(Position(1, 1))
  show("They're repeated at noon, and the keynote is split:", grid)

  // The cursor is in the right half of the merged cell.
  cursor = Position(3, 2)
  show_move("Down", grid, grid.neighbor(cursor, :down))
  show_move("Left", grid, grid.neighbor(cursor, :left))
  show_move("Tab", grid, grid.next_cell(cursor))
  show_move("Shift-Tab from the corner", grid, grid.previous_cell(Position(0, 0)))

  // The garden can't go between the two columns of the merged cells.
  Console.print("\nThe garden can be dropped before columns {grid.drop_places(:columns, at: 3)}")
  grid.move(:columns, at: 3, count: 1, before: 1)
  grid.sort(
    :rows,
    at: 1,
    count: 4,
    key_line: 0,
    :descending,
    time => time.replace(":", "").to_int(),
  )
  show("It's moved beside the times, and the latest session comes first:", grid)

  grid.merge_across(grid.select(Position(3, 2), Position(4, 3)), :rows, titles => titles.join(""))
  show("The hall and the studio become one room at 9:30 and at 10:00:", grid)
}

fn show_move(key: Str, grid: Grid<Text>, destination: Position?) {
  if destination is some(to) and grid.cell_at(to) is some(found) {
    Console.print("{key} leads to row {to.row}, column {to.column}: {found.content}")
  } else {
    Console.print("{key} leads nowhere")
  }
}
