import ./grid { Block, cell_at, distance }
import ./junctions { Junction }
import ./materials { Material }

test "a corner is one stretch, from the bottom of the sheet to its right" {
  [stretch] = stretches(Junction.corner.as_built()) else panic("it isn't one stretch")
  expect stretch.size == 70
  expect [0, 34, 35, 69].map(i => stretch[i].cell)
    == [cell_at(24, 59), cell_at(24, 25), cell_at(25, 24), cell_at(59, 24)]
}

test "a balcony has a room above and below, and a post is walked round" {
  sheet = Junction.balcony.as_built().plus(:timber, columns: (50, 52), rows: (50, 51))
  expect stretches(sheet).map(stretch => stretch.size) == [51, 51, 10]
}

test "every face is walked once, with no jumps" (blocks: List<(Block, Material)>) {
  var sheet = Sheet.filled(:room)
  for (block, material) in blocks { sheet.paint(block, material) }
  walked = stretches(sheet).flat_map(stretch => stretch)
  expect walked.sorted_by(face => (face.cell, Int(face.toward))) == all_faces(sheet)
  for stretch in stretches(sheet) {
    for i in 1..stretch.size { expect distance(stretch[i - 1].cell, stretch[i].cell) < 1.5 }
  }
}
