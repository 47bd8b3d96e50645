// What a settled field says about the room's side of the wall. The page draws every result from a
// Report, and there's no way to make one from a field that doesn't balance.
import ./balance { Balance }
import ./field { Field, differ_only_in_margin, is_between_airs }
import ./grid { Cell, Direction, cell_count, neighbor, squared_distance }
import ./sheet { keeps_out_the_cold }
import ./weather { more_margin_is_never_warmer }

// Temperatures that are this close differ only by rounding, as a symmetric wall's two spots do.
const rounding = 1e-9

// A solid cell that shares an edge with the room's air, and the coldest point on such an edge,
// less the safety margin.
pub data Surface { cell: Cell, temperature: F64 }

pub type Report {
  pub readonly field: Field,
  pub readonly balance: Balance,
  pub readonly surfaces: List<Surface>,
  pub readonly damp: List<Cell>,
}
  // The heat that enters and the heat that leaves agree, within the tolerance that the page states.
  claim (@balance.entering - @balance.leaving).abs() <= 0.001
  // Those totals are this field's own, and its cells' errors add up to no more than that either.
  claim identical(@balance, Balance.measure(@field)) and @balance.astray <= 0.001
  claim every surface in @surfaces { is_between_airs(surface.temperature, @field.weather) }
  // Every indoor surface cell is listed just once, at its own temperature, and no other cell is.
  claim every cell in 0..cell_count {
    @surfaces.any(surface => surface.cell == cell) == is_indoor_surface(@field, cell)
  }
  claim is_in_order(@surfaces)
  claim @surfaces.size == range_list(0, cell_count).count(cell => is_indoor_surface(@field, cell))
  claim every surface in @surfaces {
    is_own_temperature(@field, surface.cell, surface.temperature)
  }
  // Every indoor surface cell at or below the dew point is listed just once, and no other cell is.
  claim every cell in 0..cell_count { @damp.has(cell) == gathers_dew(@field, cell) }
  claim @damp.size == range_list(0, cell_count).count(cell => gathers_dew(@field, cell))

// What keeps a drawing from being a whole wall. It may then look dry, but that means nothing.
pub type Flaw = no_surface | no_outdoors | hole

pub type Outcome = settled(Report) | unsettled(Balance)

spec fn is_indoor_edge(field: Field, cell: Int, direction: Direction) -> Bool {
  0 <= cell < cell_count
    and field.sheet.at(cell).is_solid()
    and neighbor(cell, direction) is some(next)
    and field.sheet.at(next) == :room
}

spec fn is_indoor_surface(field: Field, cell: Int) -> Bool {
  any direction: Direction { is_indoor_edge(field, cell, direction) }
}

// An edge is read at its coldest point, less the margin, and no lower than the colder air.
spec fn reading(field: Field, cell: Cell, direction: Direction) -> F64 {
  claim result <= field.coldest_on_edge(cell, direction)

  weather = field.weather
  max(field.coldest_on_edge(cell, direction) - weather.margin, min(weather.indoor, weather.outdoor))
}

// Whether the cell has an indoor edge that's at or below this temperature.
spec fn is_as_cold_as(field: Field, cell: Int, limit: F64) -> Bool {
  any direction: Direction {
    is_indoor_edge(field, cell, direction) and reading(field, cell, direction) <= limit
  }
}

spec fn gathers_dew(field: Field, cell: Int) -> Bool {
  is_as_cold_as(field, cell, field.weather.dew_point())
}

// Whether this is the temperature on the coldest of the cell's indoor edges.
spec fn is_own_temperature(field: Field, cell: Cell, temperature: F64) -> Bool {
  (any direction: Direction {
    is_indoor_edge(field, cell, direction) and temperature == reading(field, cell, direction)
  })
    and every direction: Direction {
      if is_indoor_edge(field, cell, direction) { temperature <= reading(field, cell, direction) }
    }
}

spec fn is_in_order(surfaces: [Surface]) -> Bool {
  every later in 0..surfaces.size {
    every earlier in 0..later { surfaces[earlier].cell < surfaces[later].cell }
  }
}

pub fn assess(take field: Field) -> Outcome {
  claim (result is :settled(_)) == Balance.measure(old field).is_settled()
  claim if result is :settled(report) {
    identical(report.field, old field) and identical(report.balance, Balance.measure(old field))
  }

  claim if result is :unsettled(refused) { identical(refused, Balance.measure(old field)) }

  balance = Balance.measure(field)
  if not balance.is_settled() { return :unsettled(balance) }
  :settled(Report { balance, surfaces: find_surfaces(field), damp: find_damp(field), field })
}

// Returns the temperature of an edge that the room touches, less the margin.
pub fn face_temperature(field: Field, cell: Cell, direction: Direction) -> F64 {
  claim identical(result, reading(field, cell, direction))
  claim is_between_airs(result, field.weather)

  field.weather.lowered(field.coldest_on_edge(cell, direction))
}

// Reads each of the cell's edges that the room touches. Returns none if there are no such edges.
fn coldest_face(field: Field, cell: Cell, temperature_of: fn(Direction) -> F64) -> F64? {
  claim (result is not none) == is_indoor_surface(field, cell)

  Direction.all
    .filter_map(it => if field.sheet.faces(cell, it, :room) { temperature_of(it) } else { none })
    .min()
}

fn surface_temperature(field: Field, cell: Cell) -> F64? {
  claim if result is some(temperature) { is_between_airs(temperature, field.weather) }
  claim (result is some(temperature) and temperature <= field.weather.dew_point())
    == gathers_dew(field, cell)
  claim (result is not none) == is_indoor_surface(field, cell)
  claim if result is some(temperature) { is_own_temperature(field, cell, temperature) }

  coldest_face(field, cell, direction => face_temperature(field, cell, direction))
}

fn find_surfaces(field: Field) -> List<Surface> {
  claim every cell in 0..cell_count {
    result.any(surface => surface.cell == cell) == is_indoor_surface(field, cell)
  }

  claim is_in_order(result)
  claim result.size == range_list(0, cell_count).count(cell => is_indoor_surface(field, cell))
  claim every surface in result { is_own_temperature(field, surface.cell, surface.temperature) }
  claim every surface in result { is_between_airs(surface.temperature, field.weather) }

  var surfaces = List<Surface>()
  for cell in 0..cell_count {
    temperature = surface_temperature(field, cell) else continue
    surfaces.push(Surface { cell, temperature })
  }

  surfaces
}

fn find_damp(field: Field) -> List<Cell> {
  claim every cell in 0..cell_count { result.has(cell) == gathers_dew(field, cell) }
  claim result.size == range_list(0, cell_count).count(cell => gathers_dew(field, cell))

  dew_point = field.weather.dew_point()
  var damp = List<Cell>()
  for cell in 0..cell_count {
    if surface_temperature(field, cell) is some(temperature) and temperature <= dew_point {
      damp.push(cell)
    }
  }

  damp
}

pub fn Outcome.report(self) -> read Report? {
  if self is :settled(report) { report } else { none }
}

pub fn Report.flaw(self) -> Flaw? {
  claim (result is none) == (not @surfaces.is_empty() and keeps_out_the_cold(@field.sheet))

  if @surfaces.is_empty() { return :no_surface }
  if not @field.sheet.has(:outdoors) { return :no_outdoors }
  if @field.sheet.has_hole() { :hole } else { none }
}

pub fn Report.coldest(self) -> Surface? {
  claim (result is none) == @surfaces.is_empty()
  claim if result is some(coldest) {
    every surface in @surfaces { coldest.temperature <= surface.temperature }
  }

  // The figure is a real surface's, and the cell that's marked is as cold, but for rounding.
  claim if result is some(coldest) { @surfaces.any(it => it.temperature == coldest.temperature) }
  claim if result is some(coldest) {
    @surfaces.any(
      it => it.cell == coldest.cell and it.temperature.is_near(coldest.temperature, 1e-9)
    )
  }

  claim if result is some(coldest) { -50.0 <= coldest.temperature <= 50.0 }

  // No part of the wall that the room touches is colder than the person is told.
  claim every cell in 0..cell_count {
    every direction: Direction {
      if is_indoor_edge(@field, cell, direction) {
        result is some(coldest)
          and coldest.temperature <= @field.coldest_on_edge(cell, direction)
          and coldest.temperature <= reading(@field, cell, direction)
      }
    }
  }

  lowest = try @surfaces.min_by(surface => surface.temperature)
  Surface { ..lowest, cell: cell_to_mark(@field, @tied_with(lowest)) }
}

// Returns the cells of all the surfaces that are as cold as this one, but for rounding.
fn Report.tied_with(self, surface: Surface) -> List<Cell> {
  claim every cell in 0..cell_count {
    result.has(cell)
      == @surfaces.any(it => it.cell == cell and it.temperature.is_near(surface.temperature, 1e-9))
  }

  @surfaces.filter(it => it.temperature.is_near(surface.temperature, rounding)).map(it => it.cell)
}

// Surfaces that the margin has taken down to the coldest air all tie, so the mark goes by how cold
// they'd be without it. If that's a tie too, taking the first keeps the mark still.
fn cell_to_mark(field: Field, tied: [Cell]) -> Cell {
  proved require not tied.is_empty(), every cell in tied { is_indoor_surface(field, cell) }
  claim never panics
  claim tied.has(result)

  least = tied.map(cell => without_margin(field, cell)).min() else panic("there's a cell")
  tied.first_where(cell => without_margin(field, cell).is_near(least, rounding))
    else panic("one of them is the least")
}

fn without_margin(field: Field, cell: Cell) -> F64 {
  proved require is_indoor_surface(field, cell)
  claim never panics
  claim -50.0 <= result <= 50.0

  coldest_face(field, cell, it => field.coldest_on_edge(cell, it))
    else panic("it's an indoor surface")
}

// Returns every cell that's as cold as the coldest, but for rounding. A symmetric wall has several.
pub fn Report.cold_spots(self) -> List<Cell> {
  claim every cell in 0..cell_count {
    result.has(cell)
      == (@coldest() is some(coldest)
        and @surfaces.any(
          it => it.cell == cell and it.temperature.is_near(coldest.temperature, 1e-9)
        ))
  }

  @tied_with(@coldest() else return [])
}

// Returns the surface cells that are above the dew point, but cold enough for mold.
pub fn Report.moldy(self) -> List<Cell> {
  claim every cell in 0..cell_count {
    result.has(cell)
      == (is_as_cold_as(@field, cell, @field.weather.mold_point()) and not @damp.has(cell))
  }

  claim every later in 0..result.size {
    every earlier in 0..later { result[earlier] != result[later] }
  }

  (dew_point, mold_point) = (@field.weather.dew_point(), @field.weather.mold_point())
  @surfaces
    .filter(it => it.temperature <= mold_point and not (it.temperature <= dew_point))
    .map(it => it.cell)
}

// Whether the cell is solid, with none of the room's air against it.
pub fn Report.is_buried(self, cell: Cell) -> Bool {
  claim result == (@field.sheet.at(cell).is_solid() and not is_indoor_surface(@field, cell))

  @field.sheet.at(cell).is_solid() and not @surfaces.any(surface => surface.cell == cell)
}

// A patch buries the surface that it's laid on, so this finds what has taken that surface's place.
// Of several that are equally near, it's the coldest.
pub fn Report.surface_near(self, cell: Cell) -> Surface {
  require not @surfaces.is_empty()
  claim if is_indoor_surface(@field, cell) { result.cell == cell }
  claim @surfaces.has(result)
  claim every other in @surfaces {
    squared_distance(result.cell, cell) <= squared_distance(other.cell, cell)
  }

  @surfaces.min_by(surface => (squared_distance(surface.cell, cell), surface.temperature))
    else panic("there are surfaces")
}

// A cold spot is its own nearest surface, so that's never noticeably warmer than the coldest.
pub proof fn cold_spots_are_nearest_themselves(report: Report, coldest: Surface) {
  require report.coldest() == coldest
  claim every cell in report.cold_spots() {
    report.surface_near(cell).temperature < coldest.temperature + 0.2
  }

  // This is the very value that cold_spots goes by. `coldest` only equals it, as 0 does −0.
  lowest = report.coldest()?.temperature else return
  prove every cell in report.cold_spots() {
    report.surface_near(cell).temperature < coldest.temperature + 0.2
  } by {
    prove report.surfaces.any(it => it.cell == cell and it.temperature.is_near(lowest, 1e-9))
    prove report.surface_near(cell).cell == cell
    prove every other in report.surfaces {
      if other.cell == cell { identical(other, report.surface_near(cell)) }
    }

    prove report.surface_near(cell).temperature.is_near(lowest, 1e-9)
    rounding_is_slight(report.surface_near(cell).temperature, lowest)
  }
}

proof fn rounding_is_slight(a: F64, b: F64) {
  require -50.0 <= b <= 50.0, a.is_near(b, 1e-9)
  claim a < b + 0.2
}

// Whether these are for one wall in one weather, and `high` has at least the margin of `low`.
pub spec fn is_raised(low: Report, high: Report) -> Bool {
  differ_only_in_margin(low.field, high.field)
    and low.field.weather.margin <= high.field.weather.margin
}

// Nobody is told that a cell is dry, or free of mold, for having been more careful.
pub proof fn raising_the_margin_clears_no_mark(low: Report, high: Report, cell: Cell) {
  require is_raised(low, high)
  claim if low.damp.has(cell) { high.damp.has(cell) }
  claim if low.moldy().has(cell) { high.moldy().has(cell) or high.damp.has(cell) }

  prove every direction: Direction {
    reading(high.field, cell, direction) <= reading(low.field, cell, direction)
  } by {
    more_margin_is_never_warmer(
      low.field.weather,
      high.field.weather.margin,
      low.field.coldest_on_edge(cell, direction),
    )
  }

  more_margin_is_never_warmer(low.field.weather, high.field.weather.margin, 0.0)
}
