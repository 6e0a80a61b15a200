#!/bin/sh
# Releases a program that rules out panics for a type and closures of its own, as the README says
# to. It takes over a minute with an empty cache. Run it from the project's top.
set -eu

. test/support/importer_project.sh

cat > src/main.stet <<'END'
import docs/mergegrid { Grid, Position }

data Paragraph { text: Text = "", indent: F64 = 0.0 }

fn edit_at(edit grid: Grid<Paragraph>, from: Position, to: Position) {
  claim never panics

  grid.update(from, (edit paragraph) => paragraph.text.add("a"))
  grid.merge_across(grid.select(from, to), :rows, row => row.first() else Paragraph {})
  grid.merge(grid.select(from, to), paragraphs => paragraphs.first() else Paragraph {})
  grid.paste(to, grid.extract(grid.select(from, to)))
  grid.split(from)
  grid.delete(:rows, from.row)
  grid.insert(:columns, to.column)
  if grid.drop_places(:rows, 0).has(2) { grid.move(:rows, 0, 1, 2) }
  grid.sort(:rows, 0, grid.row_count(), 0, :descending, paragraph => paragraph.indent)
  grid = Grid<Paragraph>.from_rows(grid.to_rows(), grid.blank, 100).0
}

fn main() {
  var grid = Grid<Paragraph>.new(2, 2, Paragraph {})
  edit_at(edit grid, Position(0, 0), Position(1, 1))
  Console.print(grid.cells().map(cell => "[{cell.content.text}]").join(""))
}
END

stet release
test "$(out/main)" = "[][][a][][]"
