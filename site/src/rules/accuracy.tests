// How far the page's 2 cm cells can be from the truth. README.md quotes these figures, so change
// it with them.
import ./fine_model { second_opinion }
import ./helpers { Solid, report_on }
import ./junctions { Junction }
import ./materials { Material }
import ./sheet { Sheet }
import ./weather { cold_night }

// The second opinion has squares of 5 mm.
const splits = 4

fn coldest_on_page(sheet: Sheet) -> F64 {
  report_on(sheet, cold_night).coldest()?.temperature else panic("there's no surface")
}

test "the Corner as built reads 7.1 °C, and its tip is really at 7.4 °C" {
  set_time_limit(120s)
  sheet = Junction.corner.as_built()
  expect coldest_on_page(sheet).is_near(7.05, 0.005)

  // Halving the squares no longer changes the answer, so that's the true figure.
  for finer in [2, splits] {
    expect second_opinion(sheet, finer).coldest.is_near(7.39, 0.01)
  }
}

// Each row has a version's position, and how much warmer its coldest spot reads than it really is.
const examples: List<(Junction, Size, F64)> = [
  (:corner, 0, -0.34), (:corner, 1, -0.5), (:corner, 2, -0.11),
  (:window, 0, -0.53), (:window, 1, -0.32), (:window, 2, -1.08), (:window, 3, -0.13),
  (:balcony, 0, -0.07), (:balcony, 1, -0.13), (:balcony, 2, 0.0),
  (:frame, 0, 0.04), (:frame, 1, -0.42), (:frame, 2, -0.05),
]

test "each example's coldest spot and heat are as near a second opinion as README.md says" {
  set_time_limit(120s)
  (junction, position, too_warm_by) = each(examples)
  sheet = junction.first_shelf().versions[position].sheet
  opinion = second_opinion(sheet, splits)
  expect (coldest_on_page(sheet) - opinion.coldest).is_near(too_warm_by, 0.01)

  // The cells understate the heat, and most of all around steel.
  share = report_on(sheet, cold_night).balance.entering / opinion.heat
  least = match (junction, position) {
    (:frame, _) => 0.94
    (:window, 2) => 0.989
    (:window, 3) => 0.986
    else => 0.99
  }

  expect least <= share <= 1.0
}

test "a corner of one material reads colder the thinner it is, and the better it insulates" {
  set_time_limit(120s)
  (material, cells, too_warm_by) = each(
    (Material.concrete, 5, -0.12),
    (Material.brick, 5, -0.31),
    (Material.timber, 5, -0.91),
    (Material.timber, 1, -1.58),
    (Material.glazing, 1, -2.47),
  )
  sheet = Sheet.filled(:outdoors)
    .plus(material, columns: (25 - cells, 59), rows: (25 - cells, 59))
    .plus(:room, columns: (25, 59), rows: (25, 59))
  expect (coldest_on_page(sheet) - second_opinion(sheet, splits).coldest).is_near(too_warm_by, 0.01)
}

type Thickness = Int where 1 <= it <= 4

// Each board is let into one wall, and they meet only at the tip unless `is_lapped`. The corner is
// small, so that the second opinion is quick.
fn expect_close_corner(
  wall: Solid,
  upper_board: Solid,
  left_board: Solid,
  cells: Thickness,
  is_lapped: Bool,
) {
  (back, end) = (54 - cells, if is_lapped { 54 - cells } else { 54 })
  sheet = Sheet.filled(:outdoors)
    .plus(wall, columns: (49, 59), rows: (49, 59))
    .plus(upper_board, columns: (end, 59), rows: (back, 53))
    .plus(left_board, columns: (back, 53), rows: (54, 59))
    .plus(:room, columns: (54, 59), rows: (54, 59))

  // Where steel tips meet in a wide cavity, squares of 1 cm are themselves 0.07 °C too cold.
  is_sharp = wall == :gap and upper_board == :steel and left_board == :steel and not is_lapped
  opinion = second_opinion(sheet, if is_sharp { 8 } else { 2 })
  expect -3.0 < coldest_on_page(sheet) - opinion.coldest < 0.2
}

test "no corner of three materials reads noticeably warmer than it is, or 3 °C colder" (
  wall: Solid,
  upper_board: Solid,
  left_board: Solid,
  cells: Thickness,
  is_lapped: Bool,
) {
  set_time_limit(120s)
  expect_close_corner(wall, upper_board, left_board, cells, is_lapped)
}

test "nor do two steel boards whose tips meet in a wide cavity" {
  set_time_limit(120s)
  expect_close_corner(:gap, :steel, :steel, each(1..=4), false)
}

// The second opinion lets heat through the point where they meet, and the page lets none through.
test "steel that meets other steel only at a corner can read 4 °C too warm" {
  set_time_limit(120s)
  sheet = Junction.frame.as_built().plus(:timber, columns: (37, 41), rows: (26, 26))
  expect (coldest_on_page(sheet) - second_opinion(sheet, splits).coldest).is_near(4.0, 0.01)
}
