import ./grid { cell_at }
import ./helpers { brick_wall, report_on, winter }
import ./sheet { Sheet }
import ./weather { Weather }

test "a plain wall goes from dry to moldy to damp as the room gets more humid" {
  (humidity, moldy, damp) = each((40, 0, 0), (42, 60, 0), (51, 60, 0), (52, 0, 60))
  report = report_on(brick_wall(), Weather { ..winter, humidity })
  expect (report.surfaces.size, report.moldy().size, report.damp.size) == (60, moldy, damp)
  expect report.surfaces.all(surface => surface.temperature.is_near(9.61, 0.005))
}

test "the coldest spot of a corner is in the corner" {
  sheet = Sheet.filled(:outdoors)
    .plus(:brick, columns: (5, 59), rows: (5, 59))
    .plus(:room, columns: (20, 59), rows: (20, 59))
  coldest = report_on(sheet, winter).coldest() else panic("there's no surface")
  expect [cell_at(20, 19), cell_at(19, 20)].has(coldest.cell)
}

test "a cell exactly at the dew point is damp, and counts once however many edges are wet" {
  post = Sheet.filled(:room).plus(:timber, columns: (7, 7), rows: (9, 9))
  expect report_on(post, Weather { ..winter, humidity: 100 }).damp == [cell_at(7, 9)]
  expect report_on(post, Weather { ..winter, humidity: 99 }).damp.is_empty()
}

test "a surface that's outdoors is never damp" {
  report = report_on(brick_wall().plus(:outdoors, columns: (22, 59)), winter)
  expect report.damp.is_empty() and report.coldest() is none
}

test "a field that doesn't balance gets no report" {
  expect assess(Field(brick_wall(), winter, List.filled(cell_count, 0.5))) is :unsettled(_)
}

// Two boards line a brick corner, and only touch at its tip. The finer solver puts that at 1 °C.
test "dew is found at the tip of a corner, though the boards each side of it are warm" {
  sheet = Sheet.filled(:outdoors)
    .plus(:brick, columns: (15, 59), rows: (15, 59))
    .plus(:insulation, columns: (25, 59), rows: (22, 24))
    .plus(:insulation, columns: (22, 24), rows: (25, 59))
    .plus(:room, columns: (25, 59), rows: (25, 59))
  expect report_on(sheet, winter).damp == [cell_at(25, 24), cell_at(24, 25)]
}
