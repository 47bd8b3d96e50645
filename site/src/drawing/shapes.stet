// SVG paths for a sheet's materials. In every picture, a cell is one unit wide.
import ../rules/grid { Cell, cell_at, column_of, neighbor, row_of, side }
import ../rules/sheet { Sheet }

pub data Point { x: F64, y: F64 }

pub fn middle_of(cell: Cell) -> Point {
  Point { x: F64(column_of(cell)) + 0.5, y: F64(row_of(cell)) + 0.5 }
}

pub fn line_through(points: [Point]) -> Text {
  if points.is_empty() { return "" }
  "M" + points.map(point => "{point.x.to_fixed(2)} {point.y.to_fixed(2)}").join("L")
}

// Covers the chosen cells, with one rectangle for each run of them along a row.
pub fn area(is_inside: fn(Cell) -> Bool) -> Text {
  var path = ""
  for row in 0..side {
    var start = 0
    for column in 0..=side {
      if column < side and is_inside(cell_at(column, row)) { continue }
      if column > start { path.add("M{start} {row}H{column}v1H{start}z") }
      start = column + 1
    }
  }

  path
}

// Draws each edge that's between two different materials.
pub fn borders(sheet: Sheet) -> Text {
  var path = ""
  for cell in 0..grid.cell_count {
    if neighbor(cell, :left) is some(left) and sheet.at(left) != sheet.at(cell) {
      path.add("M{column_of(cell)} {row_of(cell)}v1")
    }

    if neighbor(cell, :up) is some(above) and sheet.at(above) != sheet.at(cell) {
      path.add("M{column_of(cell)} {row_of(cell)}h1")
    }
  }

  path
}

expect area(cell => cell is 58..=61) == "M58 0H60v1H58zM0 1H2v1H0z"

expect borders(Sheet.filled(:room).plus(:brick, columns: (0, 1), rows: (0, 0)))
  == "M2 0v1M0 1h1M1 1h1"
