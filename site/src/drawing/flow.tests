import ../rules/helpers { brick_wall, report_on, winter }
import ../rules/junctions { Junction }
import ../rules/weather { Weather }

test "a plain wall's 49.86 W/m are 25 level lines, evenly spaced, from the room outward" {
  flow = follow_heat(report_on(brick_wall(), winter).field)
  expect (flow.watts_each, flow.lines.size) == (2.0, 25)
  for i, line in flow.lines {
    expect line.all(point => point.y.is_near(60.0 - F64(2 * i + 1) * 60.0 / 49.86, 0.01))
    expect line[0].x.is_near(22.0, 0.02) and line[line.size - 1].x < 10.0
  }
}

test "the lines run inward in summer, and there are none between equal airs" {
  summer = follow_heat(report_on(brick_wall(), Weather { ..winter, outdoor: 45.0 }).field)
  expect summer.lines.size == 25 and summer.lines.all(line => line[0].x < 10.0)
  expect follow_heat(report_on(brick_wall(), Weather { ..winter, outdoor: 20.0 }).field).lines
    .is_empty()
}

test "a line carries more once there would be too many" {
  flow = follow_heat(report_on(brick_wall(), Weather { ..winter, outdoor: -30.0 }).field)
  expect (flow.watts_each, flow.lines.size) == (4.0, 25)
}

test "in every example, each line ends outdoors" {
  field = report_on(each(Junction.all).as_built(), winter).field
  for line in follow_heat(field).lines {
    expect cell_under(line[line.size - 1]) is some(cell) and field.sheet.at(cell) == :outdoors
  }
}
