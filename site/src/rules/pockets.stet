// Room air that's sealed into the wall. Nothing heats it, so it counts as an air gap.
import ./grid { Cell, Direction, cell_count, neighbor }
import ./materials { Material }
import ./sheet { Sheet }

spec data Steps { count: Int }

// Whether room air leads from the cell to the sheet's edge or to outdoor air, within this many
// steps. Each step crosses a side of a cell, and never a corner.
spec fn gets_out(drawing: Sheet, cell: Cell, steps: Int) -> Bool {
  decreases steps

  steps > 0 and drawing.at(cell) == :room and any direction: Direction {
    match neighbor(cell, direction) {
      none => true
      some(next) => drawing.at(next) == :outdoors or gets_out(drawing, next, steps - 1)
    }
  }
}

spec fn is_open(drawing: Sheet, cell: Cell) -> Bool {
  any steps: Steps { gets_out(drawing, cell, steps.count) }
}

pub spec fn is_sealed(drawing: Sheet, cell: Cell) -> Bool {
  drawing.at(cell) == :room and not is_open(drawing, cell)
}

pub spec fn counts_as(drawing: Sheet, cell: Cell) -> Material {
  if is_sealed(drawing, cell) { :gap } else { drawing.at(cell) }
}

// Returns the sheet that the results are worked out for.
pub fn as_counted(drawing: Sheet) -> Sheet {
  claim every cell in 0..cell_count { result.at(cell) == counts_as(drawing, cell) }
  claim every cell in 0..cell_count { not is_sealed(result, cell) }

  var sheet = drawing
  sheet.paint_cells(sealed_cells(drawing), :gap)
  prove every cell in 0..cell_count { not is_sealed(sheet, cell) } by {
    prove every steps: Steps {
      if gets_out(drawing, cell, steps.count) { is_open(sheet, cell) }
    } by {
      ways_out_are_kept(drawing, sheet, cell, steps.count)
    }
  }

  sheet
}

pub fn sealed_cells(drawing: Sheet) -> List<Cell> {
  claim every cell in 0..cell_count { result.has(cell) == is_sealed(drawing, cell) }
  claim result.size == range_list(0, cell_count).count(cell => is_sealed(drawing, cell))

  is_reached = find_open_air(drawing)
  grid.cells_where(cell => drawing.at(cell) == :room and not is_reached[cell])
}

// Whether the cell is room air that's on the sheet's edge, or against outdoor air.
fn is_opening(drawing: Sheet, cell: Cell) -> Bool {
  drawing.at(cell) == :room and Direction.all.any(direction => {
    next = neighbor(cell, direction) else return true
    drawing.at(next) == :outdoors
  })
}

// Spreads inward from the openings, and returns a flag for each cell.
fn find_open_air(drawing: Sheet) -> List<Bool> {
  claim result.size == cell_count
  claim every cell in 0..cell_count { result[cell] == is_open(drawing, cell) }

  var is_reached = List.filled(cell_count, false)
  var waiting = grid.cells_where(cell => is_opening(drawing, cell))
  prove every cell in waiting { is_open(drawing, cell) } by { is_open_within(drawing, cell, 1) }
  while waiting.pop() is some(cell) {
    invariant every it in waiting { is_open(drawing, it) }
    invariant every it in 0..cell_count {
      if is_reached[it] { is_open(drawing, it) }
    }

    invariant every it in 0..cell_count {
      if is_next_reached(drawing, is_reached, it) { is_reached[it] or waiting.has(it) }
    }

    if is_reached[cell] { continue }
    is_reached[cell] = true
    proof openness_spreads(drawing, cell)
    for direction in Direction.all {
      if neighbor(cell, direction) is some(next) and drawing.at(next) == :room {
        waiting.push(next)
      }
    }
  }

  prove every cell in 0..cell_count {
    every steps: Steps {
      if gets_out(drawing, cell, steps.count) { is_reached[cell] }
    }
  } by {
    no_way_is_missed(drawing, is_reached, cell, steps.count)
  }

  is_reached
}

// Whether the search has to come to this cell, given those that it has reached.
spec fn is_next_reached(drawing: Sheet, is_reached: [Bool], cell: Cell) -> Bool {
  is_reached.size == cell_count and drawing.at(cell) == :room and any direction: Direction {
    match neighbor(cell, direction) {
      none => true
      some(next) => drawing.at(next) == :outdoors or is_reached[next]
    }
  }
}

proof fn is_open_within(drawing: Sheet, cell: Cell, count: Int) {
  require gets_out(drawing, cell, count)
  claim is_open(drawing, cell)
}

proof fn openness_spreads(drawing: Sheet, cell: Cell) {
  require is_open(drawing, cell)
  claim every direction: Direction {
    if neighbor(cell, direction) is some(next) and drawing.at(next) == :room {
      is_open(drawing, next)
    }
  }

  prove every direction: Direction {
    if neighbor(cell, direction) is some(next) and drawing.at(next) == :room {
      is_open(drawing, next)
    }
  } by {
    if neighbor(cell, direction) is some(next) {
      prove every steps: Steps {
        if gets_out(drawing, cell, steps.count) { is_open(drawing, next) }
      } by {
        is_open_within(drawing, next, steps.count + 1)
      }
    }
  }
}

proof fn no_way_is_missed(drawing: Sheet, is_reached: [Bool], cell: Cell, steps: Int) {
  require is_reached.size == cell_count
  require every it in 0..cell_count {
    if is_next_reached(drawing, is_reached, it) { is_reached[it] }
  }

  claim if gets_out(drawing, cell, steps) { is_reached[cell] }
  decreases steps

  if steps > 0 {
    prove every next: Cell {
      if gets_out(drawing, next, steps - 1) { is_reached[next] }
    } by {
      no_way_is_missed(drawing, is_reached, next, steps - 1)
    }
  }
}

// No way out goes through sealed air, so filling that seals nothing more.
proof fn ways_out_are_kept(drawing: Sheet, sheet: Sheet, cell: Cell, steps: Int) {
  require every it in 0..cell_count { sheet.at(it) == counts_as(drawing, it) }
  claim if gets_out(drawing, cell, steps) { gets_out(sheet, cell, steps) }
  decreases steps

  if gets_out(drawing, cell, steps) {
    prove every next: Cell {
      if gets_out(drawing, next, steps - 1) { gets_out(sheet, next, steps - 1) }
    } by {
      ways_out_are_kept(drawing, sheet, next, steps - 1)
    }
  }
}
