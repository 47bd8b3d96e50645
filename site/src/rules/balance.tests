import ./grid { cell_at }
import ./sheet { Sheet }
import ./weather { Weather }

const winter = Weather { indoor: 20.0, outdoor: 0.0, humidity: 50 }

// With its two films, 2 cm of plaster has a resistance of 0.25 + 0.04 + 0.04, and its middle is
// 0.27 of that from the room.
const steady_chill = 0.27 / 0.33

fn plaster_wall(chills: [F64], weather: Weather = winter) -> Field {
  sheet = Sheet.filled(:room).plus(:outdoors, columns: (0, 9)).plus(:plaster, columns: (10, 10))
  Field(sheet, weather, chills)
}

test "steady temperatures balance, whichever way the heat goes" {
  weather = each(winter, Weather { ..winter, outdoor: 40.0 })
  balance = Balance.measure(plaster_wall(List.filled(cell_count, steady_chill), weather: weather))
  expect balance.entering.is_near(1.2 * 20.0 / 0.33, 1e-9)
  expect balance.leaving.is_near(1.2 * 20.0 / 0.33, 1e-9)
  expect balance.is_settled()
}

test "a wall that's slightly too cold takes in more than it gives off" {
  balance = Balance.measure(plaster_wall(List.filled(cell_count, steady_chill + 3e-6)))
  expect 0.001 < balance.entering - balance.leaving < 0.002
  expect not balance.is_settled()
}

test "two errors that cancel out aren't settled" {
  var chills = List.filled(cell_count, steady_chill)
  chills[cell_at(10, 5)] += 0.01
  chills[cell_at(10, 50)] -= 0.01
  balance = Balance.measure(plaster_wall(chills))
  expect balance.entering.is_near(balance.leaving, 1e-9)
  expect not balance.is_settled()
}

test "a wild proposal is kept between the airs, and isn't settled" {
  field = plaster_wall(List.filled(cell_count, each(-3.0, 7.0, F64.nan(), F64.infinity())))
  expect 0.0 <= field.at(cell_at(10, 0)) <= 20.0
  expect not Balance.measure(field).is_settled()
}
