import ../rules/helpers { report_on, winter }
import ../rules/junctions { Junction }
import ../rules/weather { Weather }

test "a balcony's two rooms are side by side, and mirror each other" {
  report = report_on(Junction.balcony.as_built(), winter)
  profile = unroll(report, none)
  points = profile.now.flat_map(line => line)
  expect profile.now.size == 2 and profile.before.is_empty() and profile.cells.size == 102
  for i, point in points {
    expect point.x == F64(i) + 0.5 and point.y.is_near(points[101 - i].y, 1e-9)
    expect -point.y == report.surface_near(profile.cells[i]).temperature
    expect profile.lowest < -point.y <= profile.highest
  }
}

test "the graph dips as low as the coldest surface, with or without a margin" {
  weather = each(
    winter,
    Weather { ..winter, margin: 2.0 },
    Weather { ..winter, outdoor: 15.0, margin: 4.0 },
  )
  report = report_on(each(Junction.all).as_built(), weather)
  temperatures = unroll(report, none).now.flat_map(line => line).map(point => -point.y)
  expect temperatures.min() == report.coldest()?.temperature
}
