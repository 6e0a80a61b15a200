import mergegrid { Grid, SpanningCell, TooLarge }
import ./pictures { picture_of }

fn cell(content: Str, row_span: Int = 1, column_span: Int = 1) -> SpanningCell<Text> {
  SpanningCell<Text> { content, row_span, column_span }
}

fn built(rows: [List<SpanningCell<Text>>]) -> Text { picture_of(Grid<Text>.from_rows(rows, ".")) }

test "each cell goes in the first free column of its row" {
  expect built([[cell("a", 1, 2), cell("b", 2)], [cell("c", 2), cell("d")], [cell("e", 1, 2)]])
    == "a < b / c d ^ / ^ e <"
}

test "no rows, or only empty ones, make a grid without positions" {
  expect Grid<Text>.from_rows([], ".") == Grid<Text>.new(0, 0, ".")
  expect Grid<Text>.from_rows([[], []], ".") == Grid<Text>.new(2, 0, ".")
}

test "a grid that would be too large is refused before it's allocated" {
  rows: List<List<SpanningCell<Text>>> = [[cell("a", 1, 3)], []]
  expect Grid<Text>.from_rows(rows, ".", max_positions: 6) succeeds
  expect Grid<Text>.from_rows(rows, ".", max_positions: 5) fails TooLarge { max_positions: 5 }
  expect Grid<Text>.from_rows([[cell("a", 1, 1 << 40)]], ".", 1000) fails TooLarge { .. }
  expect built([[cell("a"), cell("b", 1, Int.max_value())]]) fails TooLarge { .. }
}
