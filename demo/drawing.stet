// Draws a grid as text, in columns of a fixed width. Contents have to be ASCII.

import mergegrid { Grid }

const column_width = 10

pub fn draw(grid: Grid<Text>) -> Text {
  blank_line = List.filled(grid.column_count() * column_width + 1, u8(' '))
  var canvas = List.filled(grid.row_count() * 2 + 1, blank_line)
  for cell in grid.cells() {
    top = cell.area.rows.start * 2
    bottom = cell.area.rows.end * 2
    left = cell.area.columns.start * column_width
    right = cell.area.columns.end * column_width
    for y in top..=bottom {
      for x in left..=right {
        is_side = x == left or x == right
        is_end = y == top or y == bottom
        if canvas[y][x] == '+' or (is_side and is_end) {
          canvas[y][x] = '+'
        } else if is_side or is_end {
          canvas[y][x] = if is_side { '|' } else { '-' }
        }
      }
    }

    for i, letter in cell.content.first_bytes(right - left - 3).bytes {
      canvas[top + 1][left + 2 + i] = letter
    }
  }

  canvas.map(line => line.utf8_lossy()).join("\n")
}
