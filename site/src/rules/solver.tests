import random
import ./balance { Balance }
import ./field { Field }
import ./grid { Block, cell_at }
import ./helpers { Solid, conductivity_by_hand, film_by_hand, report_on, winter }
import ./materials { Material }
import ./weather { Weather }

fn solved(sheet: Sheet) -> Field { Field(sheet, winter, solve(sheet)) }

test "a layered wall matches the sum of its resistances, upright or lying down" {
  upright = Sheet.filled(:room)
    .plus(:outdoors, columns: (0, 4))
    .plus(:insulation, columns: (5, 9))
    .plus(:brick, columns: (10, 21))
  lying = Sheet.filled(:outdoors)
    .plus(:room, rows: (0, 4))
    .plus(:brick, rows: (5, 16))
    .plus(:insulation, rows: (17, 21))
  flux = 25.0 / (0.04 + 0.10 / 0.035 + 0.24 / 0.77 + 0.25)
  expect Balance.measure(solved(each(upright, lying))).entering.is_near(flux * 1.2, 1e-8)
  expect solved(upright).on_edge(cell_at(21, 30), :right).is_near(20.0 - flux * 0.25, 1e-8)
  expect solved(lying).on_edge(cell_at(0, 21), :down).is_near(-5.0 + flux * 0.04, 1e-8)
}

type Thickness = Int where 1 <= it <= 9
type Layers = List<(Solid, Thickness)> where 1 <= it.size <= 6

// The layers go from the outdoors to the room, and their thicknesses are in cells.
fn layered(layers: Layers, is_upright: Bool) -> Sheet {
  var lines: List<Material> = [:outdoors]
  for (material, cells) in layers { lines.grow_by(cells, material) }
  var sheet = Sheet.filled(:room)
  for line, material in lines {
    sheet = if is_upright {
      sheet.plus(material, columns: (line, line))
    } else {
      sheet.plus(material, rows: (line, line))
    }
  }

  sheet
}

// A flat wall's resistance, in m²·K/W, gives its heat and the temperature of all its surface.
fn expect_resistance(sheet: Sheet, weather: Weather, resistance: F64, film: F64 = 0.25) {
  report = report_on(sheet, weather)
  flux = (weather.indoor - weather.outdoor) / resistance
  expect report.balance.entering.is_near(flux.abs() * 1.2, 1e-6)
  expect report.surfaces.size == 60
  coldest_air = min(weather.indoor, weather.outdoor)
  by_hand = max(weather.indoor - flux * film - weather.margin, coldest_air)
  expect report.surfaces.all(it => it.temperature.is_near(by_hand, 1e-6))
}

test "walls with timber, glazing and an air gap match their sums by hand" {
  is_upright = each(true, false)
  expect_resistance(layered([(:timber, 5)], is_upright), winter, 0.29 + 0.10 / 0.13)
  expect_resistance(layered([(:glazing, 1)], is_upright), winter, 0.17 + 0.02 / 0.037, film: 0.13)
  expect_resistance(
    layered([(:brick, 5), (:gap, 2), (:brick, 5), (:plaster, 1)], is_upright),
    winter,
    0.29 + 0.20 / 0.77 + 0.04 / 0.22 + 0.02 / 0.5,
  )
  expect_resistance(
    layered([(:steel, 1), (:insulation, 4), (:concrete, 8)], is_upright),
    winter,
    0.29 + 0.02 / 50.0 + 0.08 / 0.035 + 0.16 / 2.3,
  )
}

fn resistance_with_films(material: Solid, cells: Thickness) -> F64 {
  25.0 * 1.2 / Balance.measure(solved(layered([(material, cells)], true))).entering
}

// A window's U is quoted with films of 0.13 and 0.04, and a closed cavity resists 0.18 (ISO 6946).
test "glazing acts as a double pane, and an air gap as a closed cavity" {
  expect (1.0 / resistance_with_films(:glazing, 1)).is_near(1.4, 0.01)
  expect (resistance_with_films(:gap, 2) - 0.29).is_near(0.18, 0.005)
}

// Layers of Air gap that touch are one cavity, and only its first 4 cm count.
fn resistance_by_hand(layers: Layers) -> F64 {
  var total = 0.0, cavity = 0
  for (material, cells) in layers {
    counted = if material == :gap { min(cavity + cells, 2) - min(cavity, 2) } else { cells }
    cavity = if material == :gap { cavity + cells } else { 0 }
    total += 0.02 * F64(counted) / (conductivity_by_hand(material) else panic("it's air"))
  }

  total
}

test "a flat cavity of any width from 4 cm resists as much as 4 cm" {
  set_time_limit(120s)
  for cells in 2..=58 {
    sheet = Sheet.filled(:room).plus(:outdoors, rows: (0, 0)).plus(:gap, rows: (1, cells))
    expect_resistance(sheet, winter, 0.29 + 0.04 / 0.22)
  }
}

test "any layers match the sum of their resistances, in any weather" (
  layers: Layers,
  is_upright: Bool,
  weather: Weather,
) {
  set_time_limit(120s)
  film = film_by_hand(layers[layers.size - 1].0)
  resistance = 0.04 + resistance_by_hand(layers) + film
  for margin in [0.0, weather.margin] {
    expect_resistance(
      layered(layers, is_upright),
      Weather { ..weather, margin },
      resistance,
      film: film,
    )
  }
}

// Beyond its two flat walls, a square corner passes 0.559 times the conductivity for each degree
// (Langmuir, Adams and Meikle, 1913). Each film counts here as a little more insulation.
test "a corner loses as much extra heat as its shape factor says" {
  corner = Sheet.filled(:outdoors)
    .plus(:insulation, columns: (1, 59), rows: (1, 59))
    .plus(:room, columns: (21, 59), rows: (21, 59))
  (thickness, length) = (0.40 + 0.29 * 0.035, 0.78 - 0.25 * 0.035)
  shape_factor = Balance.measure(solved(corner)).entering / (0.035 * 25.0)
  expect (shape_factor - 2.0 * length / thickness).is_near(0.559, 0.03)
}

test "any painting settles, with no help from the bounds" (
  ground: Material,
  blocks: List<(Block, Material)>,
  weather: Weather,
) {
  set_time_limit(120s)
  var sheet = Sheet.filled(ground)
  for (block, material) in blocks { sheet.paint(block, material) }
  chills = solve(sheet)
  expect chills.all(chill => -1e-8 <= chill <= 1.0 + 1e-8)
  expect Balance.measure(Field(sheet, weather, chills)).is_settled()
}

test "a sheet of steel with one cell of each air settles" {
  sheet = Sheet.filled(:steel)
    .plus(:room, columns: (0, 0), rows: (0, 0))
    .plus(:outdoors, columns: (59, 59), rows: (59, 59))
  balance = Balance.measure(solved(sheet))
  expect balance.is_settled() and balance.entering.is_near(25.0 * 0.04 / 0.29, 0.1)
}

// Blocks seldom make specks, sealed pockets or cells that meet only at a corner.
test "a speckled painting settles in the harshest weather" (
  seed: u16,
  palette: (Material, Material, Material),
) {
  set_time_limit(120s)
  var rng = random.new(Int(seed))
  materials = [palette.0, palette.1, palette.2, Material.steel]
  text = List.filled_by(cell_count, _ => materials[rng.below(4)].letter).utf8_lossy()
  sheet = Sheet.read(text) else panic("it isn't a sheet")
  chills = solve(sheet)
  expect chills.all(chill => -1e-8 <= chill <= 1.0 + 1e-8)
  harshest = Weather { indoor: 50.0, outdoor: -50.0, humidity: 50 }
  expect Balance.measure(Field(sheet, harshest, chills)).is_settled()
}
