import ../rules/helpers { brick_wall, report_on, winter }

test "the bands of a plain wall start where its temperature reaches them" {
  drawn = paths(report_on(brick_wall(), winter).field)
  expect drawn[0].starts_with("M10 0H22v1H10z")

  // Band 10 starts at 7.5 °C, which is halfway through the resistance, or 20.09 cm into the brick.
  expect drawn[10].starts_with("M21 0H22v1H21z")
  expect drawn[10].contains("M20.04 0.00L21.00 0.00L21.00 1.00L20.04 1.00z")

  // Band 12 starts at 10 °C, and no brick is that warm.
  expect drawn[11] != "" and drawn[12] == ""
}
