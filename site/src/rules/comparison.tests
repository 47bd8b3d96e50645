import ./grid { Block, Cell, cell_at, column_of, row_of }
import ./helpers { Mirror, brick_wall, mirrored, report_on, winter }
import ./junctions { Junction }
import ./sheet { Sheet }
import ./weather { Humidity, Weather }

fn compared(before: Sheet, after: Sheet, humidity: Humidity) -> Comparison {
  weather = Weather { ..winter, humidity }
  compare(report_on(before, weather), report_on(after, weather)) else panic("there's no surface")
}

// The upper of its two concrete posts is wider, and so colder.
fn bridged_wall() -> Sheet {
  brick_wall()
    .plus(:concrete, columns: (10, 21), rows: (8, 15))
    .plus(:concrete, columns: (10, 21), rows: (45, 47))
}

test "a wall is unchanged from itself" {
  expect compared(bridged_wall(), bridged_wall(), each(20, 50, 100)).verdict == :unchanged
}

test "insulating a damp wall cures it, insulating a dry one helps, and undoing either is worse" {
  insulated = brick_wall().plus(:insulation, columns: (6, 9))
  expect compared(brick_wall(), insulated, 60).verdict == :cured
  expect compared(brick_wall(), insulated, 30).verdict == :helps
  expect compared(insulated, brick_wall(), each(30, 60)).verdict == :worse
}

test "mending one of two bridges moves the cold spot to the other, unless that's dry" {
  mended = bridged_wall().plus(:brick, columns: (10, 21), rows: (8, 15))
  found = compared(bridged_wall(), mended, 50)
  expect (found.verdict, row_of(found.from.cell), row_of(found.to.cell)) == (:moved, 11, 46)
  expect compared(bridged_wall(), mended, 20).verdict == :helps
}

test "a new bridge is worse, and isn't a move, since the old spot is no warmer" {
  pierced = bridged_wall().plus(:steel, columns: (10, 21), rows: (30, 32))
  expect compared(bridged_wall(), pierced, 50).verdict == :worse
}

test "less damp around a colder spot is mixed" {
  lined = bridged_wall().plus(:insulation, columns: (22, 24), rows: (16, 59))
  expect compared(bridged_wall(), lined, 60).verdict == :mixed
}

test "there's nothing to compare without a room" {
  expect compare(report_on(brick_wall(), winter), report_on(Sheet.filled(:brick), winter)) is none
}

// A room between two brick walls, each this many cells thick. By hand, a surface is 0.4155 of the
// way to the outdoor temperature behind 12 cells, and 0.3983 behind 13. So that one cell is worth
// 0.196 °C when the airs are 11.4 °C apart, and 0.203 °C when they're 11.8 °C apart.
fn two_walls(left: Int, right: Int) -> Sheet {
  Sheet.filled(:outdoors)
    .plus(:brick, columns: (25 - left, 34 + right))
    .plus(:room, columns: (25, 34))
}

// Returns the verdicts when that cell is worth just under 0.2 °C, and just over.
fn either_side_of_noticeable(before: Sheet, after: Sheet, humidity: Humidity) -> List<Verdict> {
  [8.6, 8.2].filter_map(outdoor => {
    weather = Weather { indoor: 20.0, outdoor, humidity }
    compare(report_on(before, weather), report_on(after, weather))?.verdict
  })
}

test "a wall has to get 0.2 °C warmer to be helped, or that much colder to be worse" {
  (thin, thick, humidity) = (two_walls(12, 12), two_walls(13, 13), each(20, 100))
  expect either_side_of_noticeable(thin, thick, humidity) == [:unchanged, :helps]
  expect either_side_of_noticeable(thick, thin, humidity) == [:unchanged, :worse]
}

test "the cold spot has moved only if the old one has warmed by 0.2 °C" {
  expect either_side_of_noticeable(two_walls(12, 20), two_walls(13, 12), 20) == [:unchanged, :moved]
}

test "the cold spot has moved only if the new one used to be 0.2 °C warmer" {
  expect either_side_of_noticeable(two_walls(12, 13), two_walls(20, 12), 20) == [:unchanged, :moved]
}

test "the cold spot has moved only if the new one is 0.2 °C colder than the old one is now" {
  expect either_side_of_noticeable(two_walls(6, 20), two_walls(13, 12), 100) == [:helps, :moved]
}

test "a cold spot that moves and brings the first damp is worse" {
  expect compared(two_walls(12, 20), two_walls(20, 6), 45).verdict == :worse
  expect compared(two_walls(12, 20), two_walls(20, 6), each(20, 55)).verdict == :moved
}

// At 79%, a wall of 16 cells or fewer is damp, and one of 22 is dry.
test "a cold spot that moves and spreads the damp is worse once it's 0.2 °C colder too" {
  expect either_side_of_noticeable(two_walls(13, 22), two_walls(16, 12), 79) == [:moved, :worse]
}

test "a patch moves a balcony's cold spot, whether it's above the slab or below" {
  balcony = Junction.balcony.as_built()
  patched = balcony.plus(:insulation, columns: (34, 36), rows: each((22, 24), (35, 37)))

  // Where there's damp, the patch spreads that too.
  (humidity, verdict) = each((20, Verdict.moved), (55, Verdict.worse))
  found = compared(balcony, patched, humidity)
  expect found.verdict == verdict and grid.distance(found.from.cell, found.to.cell) < 5.0
}

type Reach = Int where 1 <= it <= 6
type Rank = Int where 0 <= it < 6

// Lays insulation in the room's air, around one of the wall's few coldest cells.
fn patched_near(sheet: Sheet, rank: Rank, across: Reach, down: Reach) -> Sheet {
  spot = report_on(sheet, winter).surfaces.sorted_by(it => it.temperature)[rank].cell
  var patched = sheet
  for cell in grid.cells_where(it => sheet.at(it) == :room) {
    is_near = (column_of(cell) - column_of(spot)).abs() <= across
      and (row_of(cell) - row_of(spot)).abs() <= down
    if is_near { patched.paint(Block.between(cell, cell), :insulation) }
  }

  patched
}

test "a repair and its mirror image get the same verdict" (
  junction: Junction,
  rank: Rank,
  across: Reach,
  down: Reach,
  mirror: Mirror,
  humidity: Humidity,
) {
  set_time_limit(120s)
  before = junction.as_built()
  after = patched_near(before, rank, across, down)
  expect compared(mirrored(before, mirror), mirrored(after, mirror), humidity).verdict
    == compared(before, after, humidity).verdict
}

test "a block of insulation in a corner moves the cold spot to its foot" {
  (corner, last) = (Junction.corner.as_built(), each(25, 26, 29, 34))
  humidity = each(20, 55)
  found =
    compared(corner, corner.plus(:insulation, columns: (25, last), rows: (25, last)), humidity)

  // The two larger blocks chill the wall by over 0.2 °C, and spread any damp.
  verdict: Verdict = if last >= 29 and humidity == 55 { :worse } else { :moved }
  expect (found.verdict, found.to.cell) == (verdict, cell_at(last + 1, 24))
}

test "a corner that's lined all over, or cut into, keeps its cold spot" {
  corner = Junction.corner.as_built()
  lined = corner
    .plus(:plaster, columns: (25, 59), rows: (25, 59))
    .plus(:room, columns: (27, 59), rows: (27, 59))
  expect compared(corner, lined, 55).verdict == :helps
  expect compared(corner, corner.plus(:room, columns: (25, 25), rows: (24, 24)), 55).verdict
    == :mixed
}
