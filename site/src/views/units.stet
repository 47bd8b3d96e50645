// How quantities are written.
import ../rules/grid

// Uses a true minus sign, and leaves it off a number that rounds to zero.
pub fn tenths(number: F64) -> Text {
  digits = number.abs().to_fixed(1)
  if number < 0.0 and digits != "0.0" { "−{digits}" } else { digits }
}

pub fn degrees(temperature: F64) -> Text { "{tenths(temperature)} °C" }

pub fn watts(heat: F64) -> Text { "{tenths(heat)} W/m" }

pub fn centimeters(cells: Int) -> Text { "{cells * grid.cell_centimeters} cm" }

expect [-5.0, -0.04, 9.26].map(degrees) == ["−5.0 °C", "0.0 °C", "9.3 °C"]
