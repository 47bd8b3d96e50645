import ./comparison { compare }
import ./grid { Block }
import ./helpers { report_on, sealed_by_hand, speckled }
import ./junctions { Junction }
import ./weather { Weather }

test "sealed room air gets the figures, marks and verdict of an air gap, and no other air does" (
  junction: Junction,
  gaps: (Cell, Cell),
  specks: (Cell, Cell),
  seed: u16,
  weather: Weather,
) {
  set_time_limit(120s)
  var built = junction.as_built()
  built.paint(Block.between(gaps.0, gaps.1), :gap)
  drawing = speckled(built, Block.between(specks.0, specks.1), :room, seed)
  painted = sealed_by_hand(drawing)
  (found, wanted) = (report_on(drawing, weather), report_on(painted, weather))
  expect found.balance == wanted.balance
  expect (found.surfaces, found.damp, found.moldy())
    == (wanted.surfaces, wanted.damp, wanted.moldy())
  expect found.field == wanted.field and found.field.sheet == painted
  before = report_on(junction.as_built(), weather)
  expect compare(before, found) == compare(before, wanted)
}
