// How easily heat crosses from one cell to the next. Heat is counted for one meter of the wall's
// length, at right angles to the slice. None crosses the edge of the sheet, where the wall is taken
// to go on unchanged.
import ./grid
import ./materials { Material }

const cell_meters = F64(grid.cell_centimeters) / 100.0

// A film of still air clings to each surface. These are its resistances, in m²·K/W. The indoor one
// is the cautious value that ISO 13788 gives for corners and for walls behind furniture.
const indoor_film = 0.25
const outdoor_film = 0.04

// Returns the resistance between the middle of a cell and one of its edges, in m²·K/W.
pub fn resistance(material: Material) -> F64 {
  claim result > 0.0

  match material {
    :room => indoor_film
    :outdoors => outdoor_film
    else => cell_meters / 2.0 / material.conductivity
  }
}

// Returns the heat that passes between two neighbors for each degree between them, in W/(m·K).
// Drafts aren't modeled, so none passes from air to air.
pub fn conductance(a: Material, b: Material) -> F64 {
  claim 0.0 <= result <= 100.0

  if a.is_air() and b.is_air() { return 0.0 }
  cell_meters / (resistance(a) + resistance(b))
}
