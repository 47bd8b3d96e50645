import ./grid { cell_at }
import ./sheet { Sheet }
import ./weather { Weather }

const freezing = Weather { indoor: 20.0, outdoor: 0.0, humidity: 50 }

// With its two films, 2 cm of plaster has a resistance of 0.25 + 0.04 + 0.04, and its middle is
// 0.27 of that from the room.
const steady_chill = 0.27 / 0.33

fn plaster_wall(chills: [F64], weather: Weather = freezing) -> Field {
  sheet = Sheet.filled(:room).plus(:outdoors, columns: (0, 9)).plus(:plaster, columns: (10, 10))
  Field(sheet, weather, chills)
}

test "steady temperatures balance, whichever way the heat goes" {
  weather = each(freezing, Weather { ..freezing, outdoor: 40.0 })
  balance = Balance.measure(plaster_wall(List.filled(cell_count, steady_chill), weather: weather))
  expect balance.entering.is_near(1.2 * 20.0 / 0.33, 1e-9)
  expect balance.leaving.is_near(1.2 * 20.0 / 0.33, 1e-9)
  expect balance.is_settled()
}

test "a wall that's slightly too cold takes in more than it gives off" {
  balance = Balance.measure(plaster_wall(List.filled(cell_count, steady_chill + 3e-6)))
  expect 0.001 < balance.entering - balance.leaving < 0.002
  expect not balance.is_settled()
}

// A timber post, 2 cm square, has the room above it and to its left, and the outdoors on its other
// sides. It's given a temperature of 5 °C, which is a little too cold.
test "each edge that meets air is counted once, whichever way it faces" {
  sheet = Sheet.filled(:room)
    .plus(:outdoors, columns: (30, 59), rows: (30, 59))
    .plus(:timber, columns: (30, 30), rows: (30, 30))
  balance = Balance.measure(Field(sheet, freezing, List.filled(cell_count, 0.75)))
  entering = 2.0 * 0.02 * 15.0 / (0.25 + 0.01 / 0.13)
  leaving = 2.0 * 0.02 * 5.0 / (0.04 + 0.01 / 0.13)
  expect balance.entering.is_near(entering, 1e-9) and balance.leaving.is_near(leaving, 1e-9)
  expect balance.astray.is_near(entering - leaving, 1e-9)
}

// The room holds a bar of two cells, at 15 °C and 5 °C. Heat passes between them, but only what
// comes from the air has entered the wall.
test "heat that passes between solid cells neither enters nor leaves" {
  sheet = Sheet.filled(:room).plus(:brick, columns: (0, 1), rows: (0, 0))
  var chills = List.filled(cell_count, 0.25)
  chills[cell_at(1, 0)] = 0.75
  balance = Balance.measure(Field(sheet, freezing, chills))
  (film, passed) = (0.02 / (0.25 + 0.01 / 0.77), 0.77 * 10.0)
  expect balance.entering.is_near(film * (5.0 + 2.0 * 15.0), 1e-9) and balance.leaving == 0.0
  expect balance.astray.is_near((passed - film * 5.0) + (passed + film * 2.0 * 15.0), 1e-9)
}

test "two errors that cancel out aren't settled" {
  var chills = List.filled(cell_count, steady_chill)
  chills[cell_at(10, 5)] += 0.01
  chills[cell_at(10, 50)] -= 0.01
  balance = Balance.measure(plaster_wall(chills))
  expect balance.entering.is_near(balance.leaving, 1e-9)
  expect not balance.is_settled()
}

test "a wild proposal is kept between the airs, and isn't settled" {
  field = plaster_wall(List.filled(cell_count, each(-3.0, 7.0, F64.nan(), F64.infinity())))
  expect 0.0 <= field.at(cell_at(10, 0)) <= 20.0
  expect not Balance.measure(field).is_settled()
}
