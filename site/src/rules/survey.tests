import ./grid { Block, cell_at }
import ./helpers { brick_wall, niche, report_on, winter }
import ./junctions { Junction }
import ./lining { Thickness }
import ./solver { solve }
import ./weather { Humidity, Margin, Weather, cold_night }

fn tried(drawing: Sheet, weather: Weather, side: Side, thickness: Thickness) -> Lined {
  :lined(lined) = try_out(Lining { side, thickness }, drawing, report_on(drawing, weather), solve)
    else panic("it has no figures")
  lined
}

fn words_for(found: Answer) -> Text {
  match found {
    :needs_none => "needs none"
    :thinnest(lined) => "{2 * lined.lining.thickness} cm"
    :out_of_reach => "none"
  }
}

// These are against dew and then against mold too, inside and then outside.
fn answers(drawing: Sheet, humidity: Humidity, margin: Margin = 0.0) -> List<Text> {
  bare = report_on(drawing, Weather { ..cold_night, humidity, margin })
  candidates = lining.all.map(it => try_out(it, drawing, bare, solve))
  Side.all.flat_map(side => Goal.all.map(goal => words_for(answer(bare, candidates, side, goal))))
}

test "the Corner takes more lining in a damper room, and none that doesn't fit is named" {
  corner = Junction.corner.as_built()
  expect answers(corner, 55) == ["4 cm", "10 cm", "2 cm", "6 cm"]
  expect answers(corner, 65) == ["8 cm", "none", "4 cm", "14 cm"]
  expect answers(corner.plus(:brick, columns: (3, 8), rows: (9, 59)), 65)[2..] == ["4 cm", "none"]
}

test "the Corner takes more lining as the margin grows" {
  corner = Junction.corner.as_built()
  expect answers(corner, 55, margin: 1.0) == ["4 cm", "12 cm", "4 cm", "8 cm"]
  expect answers(corner, 55, margin: 2.0) == ["6 cm", "18 cm", "4 cm", "10 cm"]
}

test "no lining is named if none meets the goal" {
  expect answers(Junction.window.as_built(), 55) == ["none", "none", "2 cm", "none"]
}

test "a thin lining is named even though every thicker one is damp" {
  var window = Junction.window.as_built()
  window.flood(cell_at(0, 20), :concrete)
  weather = Weather { ..cold_night, humidity: 44 }
  expect answers(window, 44)[..2] == ["2 cm", "none"]
  expect tried(window, weather, :inside, 1).report.coldest()?.temperature.to_fixed(1) == "7.5"
  expect List.filled_by(10, i => tried(window, weather, :inside, i + 1).report.damp.size)
    == [0, 2, 2, 2, 2, 2, 2, 2, 2, 2]
}

test "the answer can lie beyond linings that don't fit" {
  expect answers(niche(), 55)[..3] == ["needs none", "8 cm", "needs none"]
  expect tried(niche(), cold_night, :inside, 1).report.moldy().size == 8
}

test "a lining that doesn't settle is passed over" {
  corner = Junction.corner.as_built()
  bare = report_on(corner, cold_night)
  spoiled = tried(corner, cold_night, :inside, 2).sheet
  candidates = lining.all.map(it => {
    try_out(it, corner, bare, sheet => if sheet == spoiled { solve(corner) } else { solve(sheet) })
  })

  expect candidates[1] == :unsettled(Lining { side: :inside, thickness: 2 })
  expect words_for(answer(bare, candidates, :inside, :no_dew)) == "6 cm"
}

// The brick wall resists 0.6017 m²·K/W. The middle of its last cell is 0.263 from the room, and a
// lining adds 0.5714 to both for each cell.
test "the temperature behind a flat lining is that of a sum by hand" {
  cells = each(1, 4, 10)
  added = F64(cells) * 0.02 / 0.035
  by_hand = 20.0 - 25.0 * (0.25 + 0.01 / 0.77 + added) / (0.29 + 0.24 / 0.77 + added)
  expect tried(brick_wall(), winter, :inside, cells).behind?.is_near(by_hand, 1e-6) == true
  expect tried(brick_wall(), winter, :outside, 1).behind is none
}

test "a vapor barrier is needed at the dew point and below, and not above it" {
  wrapped = Junction.corner.repairs()[1].sheet
  found = [1, 2].map(cells => tried(wrapped, winter, :inside, cells))
  expect found.map(it => (it.behind?.to_fixed(1) else "", it.needs_vapor_barrier()))
    == [("10.7", false), ("7.7", true)]
  saturated = Weather { indoor: 20.0, outdoor: 20.0, humidity: 100 }
  expect tried(wrapped, saturated, :inside, 1).needs_vapor_barrier()
}

test "a lining that meets the old surface only at a corner has nothing behind it" {
  // The brick is cased in glass, and the outdoors is behind a pane in the picture's far corner.
  drawing = Sheet.filled(:room)
    .plus(:glazing, columns: (0, 5), rows: (0, 5))
    .plus(:outdoors, columns: (0, 4), rows: (0, 4))
    .plus(:glazing, columns: (29, 31), rows: (29, 31))
    .plus(:brick, columns: (30, 30), rows: (30, 30))
  lined = tried(drawing, winter, :inside, 2)
  expect lined.behind is none and not lined.needs_vapor_barrier()
}

test "each answer is the first lining that meets its goal when it's painted" (
  junction: Junction,
  block: (Cell, Cell),
  is_steel: Bool,
  side: Side,
  weather: Weather,
) {
  set_time_limit(120s)
  var drawing = junction.as_built()
  drawing.paint(Block.between(block.0, block.1), if is_steel { :steel } else { :glazing })
  bare = report_on(drawing, weather)
  candidates = lining.all.filter(it => it.side == side).map(it => try_out(it, drawing, bare, solve))
  var painted: List<(Text, Report)> = [("needs none", bare)]
  for thickness in 1..=10 {
    :fits(sheet, _) = Lining { side, thickness }.fit(drawing) else continue
    report = report_on(sheet, weather)
    expect report.flaw() is none
    expect candidates.any(
      it => it is :lined(lined) and lined.sheet == sheet and lined.report == report
    )
    painted.push(("{2 * thickness} cm", report))
  }

  dry = painted.filter(it => it.1.damp.size == 0)
  clean = dry.filter(it => it.1.moldy().size == 0)
  expect Goal.all.map(goal => words_for(answer(bare, candidates, side, goal)))
    == [dry.first()?.0 else "none", clean.first()?.0 else "none"]
}
