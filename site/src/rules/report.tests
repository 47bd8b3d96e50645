import ./grid { Block, cell_at }
import ./helpers { brick_wall, report_on, winter }
import ./junctions { Junction }
import ./sheet { Sheet }
import ./weather { Margin, Weather }

test "a plain wall goes from dry to moldy to damp as the room gets more humid" {
  (humidity, moldy, damp) = each((40, 0, 0), (42, 60, 0), (51, 60, 0), (52, 0, 60))
  report = report_on(brick_wall(), Weather { ..winter, humidity })
  expect (report.surfaces.size, report.moldy().size, report.damp.size) == (60, moldy, damp)
  expect report.surfaces.all(surface => surface.temperature.is_near(9.61, 0.005))
}

test "the coldest spot of a corner is in the corner" {
  sheet = Sheet.filled(:outdoors)
    .plus(:brick, columns: (5, 59), rows: (5, 59))
    .plus(:room, columns: (20, 59), rows: (20, 59))
  coldest = report_on(sheet, winter).coldest() else panic("there's no surface")
  expect [cell_at(20, 19), cell_at(19, 20)].has(coldest.cell)
}

test "a cell exactly at the dew point is damp, and counts once however many edges are wet" {
  post = Sheet.filled(:room).plus(:timber, columns: (7, 7), rows: (9, 9))
  expect report_on(post, Weather { ..winter, humidity: 100 }).damp == [cell_at(7, 9)]
  expect report_on(post, Weather { ..winter, humidity: 99 }).damp.is_empty()
}

test "a surface that's outdoors is never damp" {
  report = report_on(brick_wall().plus(:outdoors, columns: (22, 59)), winter)
  expect report.damp.is_empty() and report.coldest() is none
}

test "a field that doesn't balance gets no report" {
  expect assess(Field(brick_wall(), winter, List.filled(cell_count, 0.5))) is :unsettled(_)
}

// Two boards line a brick corner, and only touch at its tip. The finer solver puts that at 1 °C.
test "dew is found at the tip of a corner, though the boards each side of it are warm" {
  sheet = Sheet.filled(:outdoors)
    .plus(:brick, columns: (15, 59), rows: (15, 59))
    .plus(:insulation, columns: (25, 59), rows: (22, 24))
    .plus(:insulation, columns: (22, 24), rows: (25, 59))
    .plus(:room, columns: (25, 59), rows: (25, 59))
  expect report_on(sheet, winter).damp == [cell_at(25, 24), cell_at(24, 25)]
}

// The surface is at 9.61 °C. At 40%, mold starts at 9.3 °C and dew at 6.0 °C.
test "a plain wall goes from dry to moldy to damp as the margin grows" {
  (margin, moldy, damp) = each((0.2, 0, 0), (0.4, 60, 0), (3.5, 60, 0), (3.7, 0, 60))
  report = report_on(brick_wall(), Weather { ..winter, humidity: 40, margin })
  expect (report.moldy().size, report.damp.size) == (moldy, damp)
  expect report.surfaces.all(surface => surface.temperature.is_near(9.61 - margin, 0.005))
}

// The surface is 0.4155 of the way to the outdoor temperature, and the dew point is 16.4 °C.
test "the margin takes no surface below the coldest air, whichever air that is" {
  (outdoor, by_hand) = each((18.0, 18.0), (20.0, 20.0), (25.0, 20.0), (40.0, 23.31))
  report = report_on(brick_wall(), Weather { indoor: 20.0, outdoor, humidity: 80, margin: 5.0 })
  expect report.surfaces.all(surface => surface.temperature.is_near(by_hand, 0.005))
  expect report.damp.is_empty()
}

test "the coldest surface is marked in the corner, even when the margin makes all of them tie" {
  report = report_on(Junction.corner.as_built(), Weather { ..winter, outdoor: 15.0, margin: 5.0 })
  expect report.cold_spots().size == 70
  expect report.coldest() == Surface { cell: cell_at(25, 24), temperature: 15.0 }
}

test "a margin lowers each surface, takes no damp mark away, and changes nothing else" (
  junction: Junction,
  block: (Cell, Cell),
  weather: Weather,
  other: Margin,
) {
  set_time_limit(120s)
  var drawing = junction.as_built()
  drawing.paint(Block.between(block.0, block.1), :steel)
  plain = report_on(drawing, Weather { ..weather, margin: 0.0 })
  small = report_on(drawing, Weather { ..weather, margin: min(weather.margin, other) })
  large = report_on(drawing, Weather { ..weather, margin: max(weather.margin, other) })
  expect large.surfaces == plain.surfaces.map(it => {
    wanted = it.temperature - max(weather.margin, other)
    is_allowed = wanted >= weather.indoor or wanted >= weather.outdoor
    Surface { ..it, temperature: if is_allowed { wanted } else { weather.coldest() } }
  })

  expect plain.damp.all(cell => small.damp.has(cell))
  expect small.damp.all(cell => large.damp.has(cell))
  expect large.coldest()?.cell == plain.coldest()?.cell
  expect large.balance == plain.balance
  expect large.field.weather.dew_point() == plain.field.weather.dew_point()
  expect large.field.weather.mold_point() == plain.field.weather.mold_point()
  for cell in 0..cell_count { expect large.field.at(cell) == plain.field.at(cell) }
}
