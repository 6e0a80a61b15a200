// Saving a grid as rows of spanning cells. proofs/saving.stet shows that it loads again as it was.

part of mergegrid

// Lists the cells that begin in each row, as a document would store them. from_rows turns them back
// into the same grid with no repairs, except that a grid with no rows forgets its columns.
pub fn Grid.to_rows(self) -> List<List<SpanningCell<T>>> {
  claim @is_saved_as(result, @layout.areas_by_row())

  @layout.areas_by_row().map(areas => areas.map(area => SpanningCell<T> {
    content: @contents[area.rows.start][area.columns.start],
    row_span: area.rows.size(),
    column_span: area.columns.size(),
  }))
}

// Whether the rows have the spans and the contents of the cells at these areas.
pub spec fn Grid.is_saved_as(self, rows: [List<SpanningCell<T>>], placed: [List<Area>]) -> Bool {
  rows.size == placed.size and every row, areas in placed {
    rows[row].size == areas.size and every i, area in areas {
      spec cell = rows[row][i]
      cell.row_span == area.rows.size()
        and cell.column_span == area.columns.size()
        and @has_cell(area, cell.content)
    }
  }
}
