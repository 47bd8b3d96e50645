import ./comparison { compare }
import ./grid { Block }
import ./helpers { report_on, sealed_by_hand, speckled }
import ./junctions { Junction }
import ./weather { Weather }

test "sealed room air gets the figures, marks and verdict of an air gap, and no other air does" (
  junction: Junction,
  gaps: (Cell, Cell),
  specks: (Cell, Cell),
  seed: u16,
  weather: Weather,
) {
  set_time_limit(120s)
  var built = junction.as_built()
  built.paint(Block.between(gaps.0, gaps.1), :gap)
  drawing = speckled(built, Block.between(specks.0, specks.1), :room, seed)
  painted = sealed_by_hand(drawing)
  (found, wanted) = (report_on(drawing, weather), report_on(painted, weather))
  expect found.balance == wanted.balance
  expect (found.surfaces, found.damp, found.moldy())
    == (wanted.surfaces, wanted.damp, wanted.moldy())
  expect found.field == wanted.field and found.field.sheet == painted
  before = report_on(junction.as_built(), weather)
  expect compare(before, found) == compare(before, wanted)
}

fn sealed_places(drawing: Sheet) -> List<(Int, Int)> {
  sealed_cells(drawing).map(cell => (cell % 60, cell / 60))
}

test "air that meets the room or the outdoors only at a corner is sealed" {
  line = each(24, 9)
  drawing = Sheet.filled(:brick)
    .plus(:outdoors, columns: (0, 8), rows: (0, 8))
    .plus(:room, columns: (25, 59), rows: (25, 59))
    .plus(:room, columns: (line, line), rows: (line, line))
  expect sealed_places(drawing) == [(line, line)]
}

test "air is the room on any edge of the sheet, and sealed one cell short of it" {
  (on_edge, inside) = each((0, 1), (59, 58))
  brick = Sheet.filled(:brick)
  expect sealed_places(brick.plus(:room, columns: (on_edge, on_edge), rows: (7, 7))) == []
  expect sealed_places(brick.plus(:room, columns: (7, 7), rows: (on_edge, on_edge))) == []
  expect sealed_places(brick.plus(:room, columns: (inside, inside), rows: (7, 7))) == [(inside, 7)]
  expect sealed_places(brick.plus(:room, columns: (7, 7), rows: (inside, inside))) == [(7, inside)]
}

test "an air gap that reaches the edge doesn't open the room air that it touches" {
  drawing = Sheet.filled(:gap).plus(:room, columns: (7, 7), rows: (9, 9))
  expect sealed_places(drawing) == [(7, 9)]
}
