fn painted(tool: Tool, width: Width, stops: [Cell]) -> List<Cell> {
  var stroke = Stroke(Pen { tool, material: :brick, width }, Sheet.filled(:room), stops[0])
  for stop in stops[1..] { stroke.move_to(stop) }
  grid.cells_where(cell => stroke.sheet.at(cell) == :brick)
}

test "a box that's dragged back gives up what it covered" {
  expect painted(:box, 5, [0, cell_at(30, 30), cell_at(1, 1)]) == [0, 1, 60, 61]
}

test "a brush keeps its trail, and leaves no gap when it's moved fast" {
  expect painted(:brush, 1, [0, 3, cell_at(3, 2)]) == [0, 1, 2, 3, 63, 123]
}

test "a brush is as wide as it says, and stops at the edge" {
  expect painted(:brush, 2, [cell_at(9, 9)]).size == 4
  expect painted(:brush, 5, [cell_at(9, 9)]).size == 25
  expect painted(:brush, 3, [59]) == [58, 59, 118, 119]
}

test "a path joins its ends, edge to edge" (from: Cell, to: Cell) {
  cells = path(from, to)
  expect cells.first() == from and cells.last() == to
  for i in 1..cells.size { expect grid.distance(cells[i - 1], cells[i]) <= 1.0 }
}
