import ./grid { cell_at }

fn count(sheet: Sheet, material: Material) -> Int { sheet.cells.count(it => it == material) }

test "a block is painted whichever way it was dragged" {
  var sheet = Sheet.filled(:room)
  sheet.paint(Block.between(cell_at(9, 2), cell_at(5, 4)), :brick)
  expect count(sheet, :brick) == 15
  expect sheet.at(cell_at(5, 2)) == :brick and sheet.at(cell_at(9, 4)) == :brick
}

test "the end of a row doesn't touch the start of the next" {
  sheet = Sheet.filled(:brick).plus(:room, columns: (0, 0))
  expect sheet.faces(cell_at(1, 7), :left, :room)
  expect not sheet.faces(cell_at(59, 7), :right, :room)
}

test "a flood fills one piece, and doesn't cross a corner" {
  var sheet = Sheet.filled(:room)
    .plus(:brick, columns: (0, 2), rows: (0, 2))
    .plus(:brick, columns: (3, 4), rows: (3, 4))
  sheet.flood(cell_at(1, 1), :timber)
  expect (count(sheet, :timber), count(sheet, :brick)) == (9, 4)
  sheet.flood(cell_at(1, 1), :timber)
  expect count(sheet, :timber) == 9
}

test "a wall has a hole only where the two airs share an edge" {
  wall = Sheet.filled(:room).plus(:outdoors, columns: (0, 9)).plus(:brick, columns: (10, 10))
  expect not wall.has_hole()
  expect wall.plus(:room, columns: (10, 10), rows: (4, 4)).has_hole()
}

test "a sheet reads back as it was saved" (blocks: List<(Block, Material)>) {
  var sheet = Sheet.filled(:room)
  for (block, material) in blocks { sheet.paint(block, material) }
  expect Sheet.read(sheet.text()) == sheet
}

test "text of the wrong length, or with an unknown letter, isn't a sheet" {
  expect Sheet.read("b".repeat(3599) + each("", "bb", "?", "é")) is none
}

test "a drawing that was saved earlier still has the same materials" {
  sheet = Sheet.read("bticpsgaro".repeat(360)) else panic("it isn't a sheet")
  expect List.filled_by(10, column => sheet.at(cell_at(column, 0)))
    == [:brick, :timber, :insulation, :concrete, :plaster, :steel, :glazing, :gap, :room, :outdoors]
}
