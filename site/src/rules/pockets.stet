// Room air that's sealed into the wall. Nothing heats it, so it counts as an air gap.
import ./grid { Cell, Direction, neighbor }
import ./materials { Material }
import ./sheet { Sheet }

spec data Steps { count: Int }

// Whether room air leads from the cell to the sheet's edge or to outdoor air, within this many
// steps. Each step crosses a side of a cell, and never a corner.
spec fn gets_out(drawing: Sheet, cell: Cell, steps: Int) -> Bool {
  decreases steps

  steps > 0 and drawing.at(cell) == :room and any direction: Direction {
    match neighbor(cell, direction) {
      none => true
      some(next) => drawing.at(next) == :outdoors or gets_out(drawing, next, steps - 1)
    }
  }
}

pub spec fn is_sealed(drawing: Sheet, cell: Cell) -> Bool {
  drawing.at(cell) == :room and not (any steps: Steps { gets_out(drawing, cell, steps.count) })
}

pub spec fn counts_as(drawing: Sheet, cell: Cell) -> Material {
  if is_sealed(drawing, cell) { :gap } else { drawing.at(cell) }
}
