fn room(indoor: Celsius, humidity: Humidity) -> Weather {
  Weather { indoor, outdoor: 0.0, humidity }
}

test "dew points match the published tables" {
  expect room(20.0, 50).dew_point().is_near(9.3, 0.06)
  expect room(20.0, 60).dew_point().is_near(12.0, 0.06)
  expect room(30.0, 80).dew_point().is_near(26.2, 0.06)
  expect room(10.0, 70).dew_point().is_near(4.8, 0.06)
}

test "mold starts at the 12.6 °C of DIN 4108-2, in a room at 20 °C and 50%" {
  expect room(20.0, 50).mold_point().is_near(12.6, 0.06)
}

test "a more humid room has a higher dew point" (indoor: Celsius, a: Humidity, b: Humidity) {
  expect (a < b) == (room(indoor, a).dew_point() < room(indoor, b).dew_point())
}

test "a surface stays dry until the dew point reaches it" {
  weather = room(20.0, 70)
  expect weather.highest_dry_humidity(9.4) == 50
  expect weather.highest_dry_humidity(room(20.0, 50).dew_point()) == 49
  expect weather.highest_dry_humidity(20.0) == 99
  expect weather.highest_dry_humidity(25.0) == 100
  expect weather.highest_dry_humidity(-45.0) is none
}

// This is Buck's formula, in hPa over liquid water, and not the one that the page uses.
fn saturation(celsius: F64) -> F64 {
  6.1121 * ((18.678 - celsius / 234.5) * celsius / (257.14 + celsius)).exp()
}

test "in any room from 0 to 40 °C, the dew and mold points are within 0.1 °C by another formula" {
  for indoor in 0..=40 {
    for humidity in 20..=100 {
      weather = room(F64(indoor), humidity)
      vapor = saturation(F64(indoor)) * F64(humidity) / 100.0
      (dew, mold) = (weather.dew_point(), weather.mold_point())
      expect saturation(dew - 0.1) < vapor < saturation(dew + 0.1)
      expect saturation(mold - 0.1) < vapor / 0.8 < saturation(mold + 0.1)
    }
  }
}

fn read_margin(typed: Str) -> Margin? { Margin.of(try read_number(typed)) }

test "a margin is any number from 0 to 5, with a point or a comma, and nothing else" {
  for (typed, margin) in [
    ("0", 0.0), ("5", 5.0), (" 0.04 ", 0.04), (".5", 0.5), ("2.", 2.0), ("1,25", 1.25),
  ] {
    expect read_margin(typed) == margin
  }

  for typed in ["", " ", "5.0001", "-0.1", "−1", "1.2.3", "1e", "two", "NaN", "inf", "1e999"] {
    expect read_margin(typed) is none
  }
}
