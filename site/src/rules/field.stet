// A temperature for every cell of a sheet.
import ./conduction { Medium, conductance, media_of, resistance }
import ./grid {
  Cell, Corner, Direction, cell_at, cell_count, column_of, ends_of_edge, neighbor, row_of, side,
}
import ./materials { Material }
import ./pockets { as_counted, counts_as, is_sealed }
import ./sheet { Sheet }
import ./weather { Margin, Weather }

// `sheet` is the drawing, with Air gap in place of any room air that's sealed.
pub type Field {
  pub readonly sheet: Sheet,
  pub readonly weather: Weather,
  media: List<Medium>,
  temperatures: List<F64>,
}
  claim @media.size == cell_count and @temperatures.size == cell_count
  // Air that's sealed into the wall is never taken for the room.
  claim every cell in 0..cell_count { not is_sealed(@sheet, cell) }
  // No cell is warmer than the warmest air, or colder than the coldest.
  claim every temperature in @temperatures { is_between_airs(temperature, @weather) }
  // Each air is at the temperature that was entered for it, whatever the solver proposed.
  claim every cell in 0..cell_count {
    (if @sheet.at(cell) == :room { @temperatures[cell] == @weather.indoor })
      and (if @sheet.at(cell) == :outdoors { @temperatures[cell] == @weather.outdoor })
  }

pub spec fn is_between_airs(temperature: F64, weather: Weather) -> Bool {
  weather.outdoor <= temperature <= weather.indoor
    or weather.indoor <= temperature <= weather.outdoor
}

// A cell's chill is how far it is from the room's temperature, at 0, to the outdoor one, at 1.
// The chills are only a proposal. Whether they're steady is judged afterward, on the temperatures
// that are kept here, so holding those within bounds can't hide a bad answer.
pub fn Field.new(drawing: Sheet, weather: Weather, chills: [F64]) -> Field {
  require chills.size == cell_count
  claim every cell in 0..cell_count { result.sheet.at(cell) == counts_as(drawing, cell) }
  claim result.weather == weather

  sheet = as_counted(drawing)
  temperatures = List.filled_by(cell_count, cell => chilled(sheet.at(cell), chills[cell], weather))
  Field { media: media_of(sheet), sheet, weather, temperatures }
}

// A drawing with sealed room air has the very field that it would have with Air gap painted there.
// Every figure, mark and verdict comes from that.
pub proof fn sealed_air_is_an_air_gap(
  drawing: Sheet,
  painted: Sheet,
  weather: Weather,
  chills: [F64],
) {
  require chills.size == cell_count
  require every cell in 0..cell_count { painted.at(cell) == counts_as(drawing, cell) }
  claim if Field(drawing, weather, chills) returns drawn
      and Field(painted, weather, chills) returns filled {
    identical(drawn, filled)
  }

  prove if as_counted(drawing) returns sheet { identical(sheet, painted) }
}

fn chilled(material: Material, chill: F64, weather: Weather) -> F64 {
  claim is_between_airs(result, weather)
  claim if material == :room { result == weather.indoor }
  claim if material == :outdoors { result == weather.outdoor }

  match material {
    :room => weather.indoor
    :outdoors => weather.outdoor
    else => bounded(weather.indoor + chill * (weather.outdoor - weather.indoor), weather)
  }
}

// Rounding can take a temperature a hair past the air's. Unlike `clamp`, this also bounds a NaN.
fn bounded(temperature: F64, weather: Weather) -> F64 {
  claim is_between_airs(result, weather)
  claim if is_between_airs(temperature, weather) { result == temperature }

  if temperature > weather.warmest() { return weather.warmest() }
  if temperature >= weather.coldest() { temperature } else { weather.coldest() }
}

// Returns the temperature in the middle of a cell.
pub fn Field.at(self, cell: Cell) -> F64 {
  claim is_between_airs(result, @weather)

  @temperatures[cell]
}

// Returns the temperature halfway along one edge of a cell. Where that meets air, it's what a
// thermometer on the wall would read.
pub fn Field.on_edge(self, cell: Cell, direction: Direction) -> F64 {
  claim is_between_airs(result, @weather)

  next = neighbor(cell, direction) else return @at(cell)
  (here, there) = (@media[cell], @media[next])
  (near, far) = (resistance(here, there.material), resistance(there, here.material))
  bounded(@at(cell) + (@at(next) - @at(cell)) * near / (near + far), @weather)
}

// Where cells meet, each one pulls the temperature toward its own, as hard as it conducts.
pub fn Field.at_corner(self, corner: Corner) -> F64 {
  claim is_between_airs(result, @weather)

  var total = 0.0, weights = 0.0
  for row in max(corner.y - 1, 0)..=min(corner.y, side - 1) {
    for column in max(corner.x - 1, 0)..=min(corner.x, side - 1) {
      cell = cell_at(column, row)
      weight = @pull(cell, corner)
      total += weight * @at(cell)
      weights += weight
    }
  }

  bounded(total / weights, @weather)
}

// The room's air pulls through the films on the faces that it touches at the corner. Where one is
// glass and the other isn't, it's the mean of the two.
fn Field.pull(self, cell: Cell, corner: Corner) -> F64 {
  medium = @media[cell]
  across: Direction = if corner.x > column_of(cell) { :right } else { :left }
  along: Direction = if corner.y > row_of(cell) { :down } else { :up }
  var total = 0.0, faces = 0.0
  for direction in [across, along] {
    if medium.material == :room
        and neighbor(cell, direction) is some(next)
        and @sheet.at(next).is_solid() {
      total += 1.0 / resistance(medium, @sheet.at(next))
      faces += 1.0
    }
  }

  if faces > 0.0 { total / faces } else { 1.0 / resistance(medium, medium.material) }
}

// Dew starts at the coldest point of an edge, and in a corner of the room that's one of its ends.
pub fn Field.coldest_on_edge(self, cell: Cell, direction: Direction) -> F64 {
  spec ends = ends_of_edge(cell, direction)
  spec readings = [@on_edge(cell, direction), @at_corner(ends.0), @at_corner(ends.1)]
  claim readings.has(result) and every reading in readings { result <= reading }
  claim is_between_airs(result, @weather)

  (start, end) = ends_of_edge(cell, direction)
  min(@on_edge(cell, direction), min(@at_corner(start), @at_corner(end)))
}

// Returns the heat that leaves a cell by one edge, in W/m. It's negative if heat comes in there.
pub fn Field.outflow(self, cell: Cell, direction: Direction) -> F64 {
  // Heat never runs from cold to warm, and none crosses the edge of the sheet.
  claim match neighbor(cell, direction) {
    some(next) => if @at(cell) >= @at(next) { result >= 0.0 } else { result <= 0.0 }
    none => result == 0.0
  }

  next = neighbor(cell, direction) else return 0.0
  conductance(@media[cell], @media[next]) * (@at(cell) - @at(next))
}

// No heat is made or lost on its way from one cell to the next.
pub proof fn heat_is_passed_on(
  field: Field,
  cell: Cell,
  forth: Direction,
  next: Cell,
  back: Direction,
) {
  require neighbor(cell, forth) == next and neighbor(next, back) == cell
  claim (field.outflow(cell, forth) + field.outflow(next, back)).abs() <= 1e-9

  (here, there) = (field.media[cell], field.media[next])
  prove identical(conductance(here, there), conductance(there, here))
  flows_cancel(conductance(here, there), field.at(cell), field.at(next))
}

proof fn flows_cancel(link: F64, a: F64, b: F64) {
  require 0.0 <= link <= 100.0, -50.0 <= a <= 50.0, -50.0 <= b <= 50.0
  claim (link * (a - b) + link * (b - a)).abs() <= 1e-9
}

pub spec fn differ_only_in_margin(a: Field, b: Field) -> Bool {
  identical(a.sheet, b.sheet)
    and identical(a.media, b.media)
    and identical(a.temperatures, b.temperatures)
    and identical(b.weather, Weather { ..a.weather, margin: b.weather.margin })
}

pub proof fn margin_changes_no_field(
  drawing: Sheet,
  weather: Weather,
  margin: Margin,
  chills: [F64],
) {
  require chills.size == cell_count
  claim if Field(drawing, weather, chills) returns a
      and Field(drawing, Weather { ..weather, margin }, chills) returns b {
    differ_only_in_margin(a, b)
  }
}

// The colors, the heat and the temperatures within the wall all come from these.
pub proof fn margin_changes_no_reading(
  a: Field,
  b: Field,
  cell: Cell,
  direction: Direction,
  corner: Corner,
) {
  require differ_only_in_margin(a, b)
  claim identical(a.at(cell), b.at(cell))
  claim identical(a.at_corner(corner), b.at_corner(corner))
  claim identical(a.on_edge(cell, direction), b.on_edge(cell, direction))
  claim identical(a.outflow(cell, direction), b.outflow(cell, direction))
}
