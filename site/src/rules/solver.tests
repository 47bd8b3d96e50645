import ./balance { Balance }
import ./field { Field }
import ./grid { Block, cell_at }
import ./materials { Material }
import ./weather { Weather }

const winter = Weather { indoor: 20.0, outdoor: -5.0, humidity: 50 }

fn solved(sheet: Sheet) -> Field { Field(sheet, winter, solve(sheet)) }

test "a layered wall matches the sum of its resistances, upright or lying down" {
  upright = Sheet.filled(:room)
    .plus(:outdoors, columns: (0, 4))
    .plus(:insulation, columns: (5, 9))
    .plus(:brick, columns: (10, 21))
  lying = Sheet.filled(:outdoors)
    .plus(:room, rows: (0, 4))
    .plus(:brick, rows: (5, 16))
    .plus(:insulation, rows: (17, 21))
  flux = 25.0 / (0.04 + 0.10 / 0.035 + 0.24 / 0.77 + 0.25)
  expect Balance.measure(solved(each(upright, lying))).entering.is_near(flux * 1.2, 1e-8)
  expect solved(upright).on_edge(cell_at(21, 30), :right).is_near(20.0 - flux * 0.25, 1e-8)
  expect solved(lying).on_edge(cell_at(0, 21), :down).is_near(-5.0 + flux * 0.04, 1e-8)
}

// Beyond its two flat walls, a square corner passes 0.559 times the conductivity for each degree
// (Langmuir, Adams and Meikle, 1913). Each film counts here as a little more insulation.
test "a corner loses as much extra heat as its shape factor says" {
  corner = Sheet.filled(:outdoors)
    .plus(:insulation, columns: (1, 59), rows: (1, 59))
    .plus(:room, columns: (21, 59), rows: (21, 59))
  (thickness, length) = (0.40 + 0.29 * 0.035, 0.78 - 0.25 * 0.035)
  shape_factor = Balance.measure(solved(corner)).entering / (0.035 * 25.0)
  expect (shape_factor - 2.0 * length / thickness).is_near(0.559, 0.03)
}

test "any painting settles, with no help from the bounds" (
  ground: Material,
  blocks: List<(Block, Material)>,
  weather: Weather,
) {
  set_time_limit(120s)
  var sheet = Sheet.filled(ground)
  for (block, material) in blocks { sheet.paint(block, material) }
  chills = solve(sheet)
  expect chills.all(chill => -1e-8 <= chill <= 1.0 + 1e-8)
  expect Balance.measure(Field(sheet, weather, chills)).is_settled()
}

test "a sheet of steel with one cell of each air settles" {
  sheet = Sheet.filled(:steel)
    .plus(:room, columns: (0, 0), rows: (0, 0))
    .plus(:outdoors, columns: (59, 59), rows: (59, 59))
  balance = Balance.measure(solved(sheet))
  expect balance.is_settled() and balance.entering.is_near(25.0 * 0.04 / 0.29, 0.1)
}
