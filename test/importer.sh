#!/bin/sh
# Releases a program that adds the package and uses it with a type of its own. That checks the
# generic code again, and can fail even though this project's own proofs pass.
set -eu

package=$PWD
project=$(mktemp -d)
trap 'rm -rf "$project"' EXIT
cd "$project"

stet new . tool empty
stet add "$package" docs/mergegrid > added.txt 2>&1 || { cat added.txt; exit 1; }
if grep 'may not terminate' added.txt; then exit 1; fi

cat > src/main.stet <<'END'
import docs/mergegrid { Grid, Position }

data Paragraph { text: Text = "", indent: F64 = 0.0 }

fn main() {
  var grid = Grid<Paragraph>.new(2, 2, Paragraph {})
  grid.update(Position(0, 0), (edit paragraph) => paragraph.text.add("a"))
  grid.merge(grid.select(Position(0, 0), Position(1, 1)), paragraphs => paragraphs[0])
  grid.paste(Position(2, 0), grid.extract(grid.select(Position(0, 0), Position(0, 0))))
  grid.delete(:rows, 0)
  grid.insert(:columns, 2)
  (loaded, _) = Grid<Paragraph>.from_rows(grid.to_rows(), grid.blank, 100)
  Console.print(loaded.cells().map(cell => "[{cell.content.text}]").join(""))
}
END

stet release
test "$(out/main)" = "[a][][a][][]"

# This is how the README says to rule out panics for a type and closures of your own.
cat > src/main.stet <<'END'
import docs/mergegrid { Grid, Position }

data Paragraph { text: Text = "", indent: F64 = 0.0 }

fn edit_at(edit grid: Grid<Paragraph>, from: Position, to: Position) {
  claim never panics

  grid.update(from, (edit paragraph) => paragraph.text.add("a"))
  grid.merge(grid.select(from, to), paragraphs => paragraphs.first() else Paragraph {})
  grid.paste(to, grid.extract(grid.select(from, to)))
  grid.split(from)
  grid.delete(:rows, from.row)
  grid.insert(:columns, to.column)
  if grid.drop_places(:rows, 0).has(2) { grid.move(:rows, 0, 1, 2) }
  grid.sort(:rows, 0, grid.row_count(), 0, :descending, paragraph => paragraph.indent)
  grid = Grid<Paragraph>.from_rows(grid.to_rows(), grid.blank, 100).0
}

fn main() {
  var grid = Grid<Paragraph>.new(2, 2, Paragraph {})
  edit_at(edit grid, Position(0, 0), Position(1, 1))
  Console.print(grid.cells().map(cell => "[{cell.content.text}]").join(""))
}
END

stet release
test "$(out/main)" = "[][][a][][]"
