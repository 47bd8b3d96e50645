// What the tests of several files share.
import ./field { Field }
import ./materials { Material }
import ./report { Report, assess }
import ./sheet { Sheet }
import ./solver { solve }
import ./weather { Weather }

pub const winter = Weather { indoor: 20.0, outdoor: -5.0, humidity: 50 }

// This is 24 cm of brick, with the outdoors on its left. With its films it resists 0.6017 m²·K/W.
// So in winter it passes 41.55 W/m², or 49.86 W/m, and its indoor surface is at 9.61 °C.
pub fn brick_wall() -> Sheet {
  Sheet.filled(:room).plus(:outdoors, columns: (0, 9)).plus(:brick, columns: (10, 21))
}

pub fn report_on(sheet: Sheet, weather: Weather) -> Report {
  assess(Field(sheet, weather, solve(sheet))).report() else panic("it didn't settle")
}

// The conductivities are written out again, so that a slip in materials.stet can't change both
// sides of a test. Open air has none.
pub table conductivity_by_hand(material: Material) -> F64? {
  :brick             => 0.77
  :timber            => 0.13
  :insulation        => 0.035
  :concrete          => 2.3
  :plaster           => 0.5
  :steel             => 50.0
  :glazing           => 0.037
  :gap               => 0.22
  :room or :outdoors => none
}
