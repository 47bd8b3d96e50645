// Finds the steady state, in which each solid cell gives off just the heat that it takes in.
import ./cholesky { Equations }
import ./conduction { conductance, media_of }
import ./grid { Direction, cell_count, neighbor }
import ./pockets { as_counted }
import ./sheet { Sheet }

// Returns each cell's chill, from 0 for the room's temperature to 1 for the outdoor one. Chills
// don't depend on the weather, so a sheet is solved once, however the temperatures are changed.
pub fn solve(drawing: Sheet) -> List<F64> {
  sheet = as_counted(drawing)
  solids = grid.cells_where(cell => sheet.at(cell).is_solid())
  var chills = List.filled(cell_count, 0.0)

  // With no air at all, any even temperature is steady, and the equations have no single answer.
  if solids.size == cell_count { return chills }

  media = media_of(sheet)
  var unknown_of = List.filled(cell_count, Size(0))
  var equations = Equations(), to_outdoors = List.filled(solids.size, 0.0)
  for unknown, cell in solids {
    unknown_of[cell] = unknown
    var terms = List<(Size, F64)>(), to_all = 0.0
    for direction in Direction.all {
      next = neighbor(cell, direction) else continue
      link = conductance(media[cell], media[next])
      to_all += link
      if sheet.at(next) == :outdoors { to_outdoors[unknown] += link }
      if sheet.at(next).is_solid() and next < cell { terms.push((unknown_of[next], -link)) }
    }

    equations.add(terms, to_all)
  }

  for unknown, chill in equations.solve(to_outdoors) { chills[solids[unknown]] = chill }
  chills
}
