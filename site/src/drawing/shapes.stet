// SVG paths for a sheet's materials. In every picture, a cell is one unit wide.
import ../rules/grid { Block, Cell, cell_at, column_of, neighbor, row_of, side }
import ../rules/materials { Material }
import ../rules/sheet { Sheet }

pub data Point { x: F64, y: F64 }

pub fn middle_of(cell: Cell) -> Point {
  Point { x: F64(column_of(cell)) + 0.5, y: F64(row_of(cell)) + 0.5 }
}

pub fn line_through(points: [Point]) -> Text {
  if points.is_empty() { return "" }
  "M" + points.map(point => "{point.x.to_fixed(2)} {point.y.to_fixed(2)}").join("L")
}

pub fn lines_through(lines: [List<Point>]) -> Text {
  lines.map(line => line_through(line)).join("")
}

// Covers the chosen cells, with one rectangle for each run of them along a row.
pub fn area(is_inside: fn(Cell) -> Bool) -> Text {
  var path = ""
  for row in 0..side {
    var start = 0
    for column in 0..=side {
      if column < side and is_inside(cell_at(column, row)) { continue }
      if column > start { path.add("M{start} {row}H{column}v1H{start}z") }
      start = column + 1
    }
  }

  path
}

// Draws each edge that's between two different materials.
pub fn borders(sheet: Sheet) -> Text { edges_where((a, b) => sheet.at(a) != sheet.at(b)) }

pub fn edges_where(are_apart: fn(Cell, Cell) -> Bool) -> Text {
  var path = ""
  for cell in 0..grid.cell_count {
    if neighbor(cell, :left) is some(left) and are_apart(left, cell) {
      path.add("M{column_of(cell)} {row_of(cell)}v1")
    }

    if neighbor(cell, :up) is some(above) and are_apart(above, cell) {
      path.add("M{column_of(cell)} {row_of(cell)}h1")
    }
  }

  path
}

// Returns the middle of a clear patch of some air that has room for its name. The room's is sought
// from the bottom right and the other from the top left, which keeps both away from the junction.
pub fn label_place(sheet: Sheet, air: Material) -> Point? {
  (width, height) = (20, 5)
  for step in 0..grid.cell_count {
    cell = if air == :room { grid.cell_count - 1 - step } else { step }
    (left, top) = (column_of(cell), row_of(cell))
    if left + width > side or top + height > side { continue }
    if is_all(sheet, Block { left, top, right: left + width - 1, bottom: top + height - 1 }, air) {
      return Point { x: F64(left) + F64(width) / 2.0, y: F64(top) + F64(height) / 2.0 }
    }
  }

  none
}

fn is_all(sheet: Sheet, block: Block, material: Material) -> Bool {
  for row in block.top..=block.bottom {
    for column in block.left..=block.right {
      if sheet.at(cell_at(column, row)) != material { return false }
    }
  }

  true
}

pub const tag_width = 11.0
pub const tag_height = 3.6

// Returns the middle of a spot's tag, on the sheet and where it meets the fewest marked cells.
pub fn tag_place(spot: Point, marked: [Cell]) -> Point {
  places = [6.0, -6.0, 11.0, -11.0].flat_map(down => [9.0, -9.0].map(across => Point {
    x: spot.x + across,
    y: spot.y + down,
  }))

  places
      .filter(place => 7.0 <= place.x <= F64(side) - 7.0 and 3.0 <= place.y <= F64(side) - 3.0)
      .min_by(place => marked.count(cell => is_under_tag(middle_of(cell), place)))
    else panic("the sheet has room on some side of any spot")
}

fn is_under_tag(middle: Point, tag: Point) -> Bool {
  (middle.x - tag.x).abs() < tag_width / 2.0 + 1.0
    and (middle.y - tag.y).abs() < tag_height / 2.0 + 1.0
}

test "every cell's tag is on the sheet" {
  for cell in 0..grid.cell_count {
    place = tag_place(middle_of(cell), [])
    expect 5.5 <= place.x <= 54.5 and 1.8 <= place.y <= 58.2
  }
}

expect area(cell => cell is 58..=61) == "M58 0H60v1H58zM0 1H2v1H0z"

expect borders(Sheet.filled(:room).plus(:brick, columns: (0, 1), rows: (0, 0)))
  == "M2 0v1M0 1h1M1 1h1"

expect label_place(Sheet.filled(:room).plus(:brick, rows: (50, 59)), :room)
  == Point { x: 50.0, y: 47.5 }

expect label_place(Sheet.filled(:room).plus(:brick, columns: (19, 40)), :room) is none
