// How easily heat crosses from one cell to the next. Heat is counted for one meter of the wall's
// length, at right angles to the slice. None crosses the edge of the sheet, where the wall is taken
// to go on unchanged.
import ./cavities { Width }
import ./grid { cell_count }
import ./materials { Material }
import ./sheet { Sheet }

const cell_meters = F64(grid.cell_centimeters) / 100.0

// A film of still air clings to each surface. These are its resistances, in m²·K/W. The indoor one
// is the cautious value that ISO 13788 gives for corners and for walls behind furniture, but
// glass has the usual one.
const indoor_film = 0.25
const indoor_film_on_glass = 0.13
const outdoor_film = 0.04

// Air circulates in a cavity, so one that's wider than this many cells resists no more.
const widest_still_cavity = 2

// What the heat meets in one cell.
pub data Medium { material: Material, cavity: Width }

pub fn media_of(sheet: Sheet) -> List<Medium> {
  claim result.size == cell_count

  widths = cavities.widths(sheet)
  List.filled_by(cell_count, cell => Medium { material: sheet.at(cell), cavity: widths[cell] })
}

fn Medium.conductivity(self) -> F64 {
  if @material != :gap or @cavity <= widest_still_cavity { return @material.conductivity }
  @material.conductivity * F64(@cavity) / F64(widest_still_cavity)
}

// Returns the resistance between the middle of a cell and one of its edges, in m²·K/W. `beyond` is
// what's across that edge.
pub fn resistance(medium: Medium, beyond: Material) -> F64 {
  claim result > 0.0

  match medium.material {
    :room => if beyond == :glazing { indoor_film_on_glass } else { indoor_film }
    :outdoors => outdoor_film
    else => cell_meters / 2.0 / medium.conductivity()
  }
}

// Returns the heat that passes between two neighbors for each degree between them, in W/(m·K).
// Drafts aren't modeled, so none passes from air to air.
pub fn conductance(a: Medium, b: Medium) -> F64 {
  claim 0.0 <= result <= 100.0

  if a.material.is_air() and b.material.is_air() { return 0.0 }
  cell_meters / (resistance(a, b.material) + resistance(b, a.material))
}
