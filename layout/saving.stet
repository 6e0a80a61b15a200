// Listing the cells row by row, as a document stores them.

part of layout

// For each row, the areas of the cells that begin in it, from left to right.
pub fn Layout.areas_by_row(self) -> List<List<Area>> {
  claim result.size == @row_count()
  claim every row, areas in result { @lists_row(areas, row, @column_count()) }

  var rows = List<List<Area>>()
  rows.reserve(@row_count())
  for row in 0..@row_count() {
    var areas = List<Area>()
    for column in 0..@column_count() {
      if @is_anchor(Position(row, column)) { areas.push(@area_at(Position(row, column))) }
    }

    rows.push(areas)
  }

  rows
}

// Whether these are the cells that begin in a row before column `end`, from left to right.
pub spec fn Layout.lists_row(self, areas: [Area], row: Int, end: Int) -> Bool {
  (every area in areas {
    area.rows.start == row
      and area.columns.start < end
      and @has(area.top_left())
      and @area_at(area.top_left()) == area
  })
    and (every j in 0..areas.size {
      every i in 0..j { areas[i].columns.start < areas[j].columns.start }
    })
    and every p: Position {
      if p.row == row and p.column < end and @has(p) and @is_anchor(p) { areas.has(@area_at(p)) }
    }
}
