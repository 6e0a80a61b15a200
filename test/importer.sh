#!/bin/sh
# Releases a program that adds the package and uses it with a type of its own. That checks the
# generic code again, and can fail even though this project's own proofs pass.
set -eu

. test/support/importer_project.sh
if grep 'may not terminate' added.txt; then exit 1; fi

cat > src/main.stet <<'END'
import docs/mergegrid { Grid, Position }

data Paragraph { text: Text = "", indent: F64 = 0.0 }

fn main() {
  var grid = Grid<Paragraph>.new(2, 2, Paragraph {})
  grid.update(Position(0, 0), (edit paragraph) => paragraph.text.add("a"))
  grid.merge_across(grid.select(Position(0, 0), Position(1, 1)), :columns, column => column[0])
  grid.merge(grid.select(Position(0, 0), Position(1, 1)), paragraphs => paragraphs[0])
  grid.paste(Position(2, 0), grid.extract(grid.select(Position(0, 0), Position(0, 0))))
  grid.delete(:rows, 0)
  grid.insert(:columns, 2)
  if grid.drop_places(:rows, 0).has(3) { grid.move(:rows, 0, 1, 3) }
  grid.sort(:columns, 0, 3, 0, :descending, paragraph => paragraph.indent)
  (loaded, _) = Grid<Paragraph>.from_rows(grid.to_rows(), grid.blank, 100)
  Console.print(loaded.cells().map(cell => "[{cell.content.text}]").join(""))
}
END

stet release
test "$(out/main)" = "[a][][][a][]"
