// An even layer of insulation on one side of the wall, and whether there's room for it.
import ./grid { Block, Cell, Direction, Line, cell_at, cell_count, column_of, neighbor, row_of }
import ./materials { Material }
import ./pockets { as_counted, counts_as, is_sealed, sealed_cells }
import ./sheet { Sheet, keeps_out_the_cold }

pub table Side | label: Str | air: Material {
  inside       | "Inside"   | :room
  outside      | "Outside"  | :outdoors
}

pub const thickest = 10

// This counts cells.
pub type Thickness = Int where 1 <= it <= thickest

pub data Lining { side: Side, thickness: Thickness }

pub const all: List<Lining> =
  Side.all.flat_map(side => List.filled_by(thickest, i => Lining { side, thickness: i + 1 }))

pub type Misfit = takes_no_cell | reaches_the_edge | seals_air | leaves_no_whole_wall

// `sheet` is the drawing with the lining on it, and `cells` are those that the lining took.
pub type Fit = fits(sheet: Sheet, cells: List<Cell>) | misfit(Misfit)

// These give the rules as README.md does, and use none of the code below.
spec fn is_wall(drawing: Sheet, cell: Cell) -> Bool {
  counts_as(drawing, cell) is not (:room | :outdoors | :glazing)
}

spec fn is_within(a: Cell, b: Cell, cells: Int) -> Bool {
  (column_of(a) - column_of(b)).abs() <= cells and (row_of(a) - row_of(b)).abs() <= cells
}

spec fn is_in_sight(sheet: Sheet, cell: Cell, seen: Cell) -> Bool {
  (column_of(cell) == column_of(seen) or row_of(cell) == row_of(seen))
    and every between in 0..cell_count {
      if between != seen and Block.between(cell, seen).has(between) {
        sheet.at(between) == sheet.at(cell)
      }
    }
}

spec fn is_taken(drawing: Sheet, lining: Lining, cell: Cell) -> Bool {
  opaque

  counts_as(drawing, cell) == (if lining.side == :inside { Material.room } else { :outdoors })
    and (any wall in 0..cell_count {
      is_wall(drawing, wall) and is_within(cell, wall, lining.thickness)
    })
    and not any glass in 0..cell_count {
      drawing.at(glass) == :glazing and is_in_sight(drawing, cell, glass)
    }
}

pub spec fn is_lined(drawing: Sheet, lining: Lining, sheet: Sheet) -> Bool {
  every cell in 0..cell_count {
    sheet.at(cell) == if is_taken(drawing, lining, cell) { :insulation } else { drawing.at(cell) }
  }
}

spec fn is_whole(counted: Sheet) -> Bool {
  keeps_out_the_cold(counted) and any cell in 0..cell_count {
    any direction: Direction { counted.faces(cell, direction, :room) }
  }
}

spec fn is_far_along_edge(drawing: Sheet, cell: Cell, cells: Int) -> Bool {
  opaque

  (row_of(cell) is 0 | 59 and not any wall in 0..cell_count {
    is_wall(drawing, wall) and is_within(cell, wall, cells) and row_of(wall) == row_of(cell)
  })
    or (column_of(cell) is 0 | 59 and not any wall in 0..cell_count {
      is_wall(drawing, wall) and is_within(cell, wall, cells) and column_of(wall) == column_of(cell)
    })
}

pub fn Lining.fit(self, drawing: Sheet) -> Fit {
  spec takes_some = any cell in 0..cell_count { is_taken(drawing, self, cell) }
  spec strays = any cell in 0..cell_count {
    is_taken(drawing, self, cell) and is_far_along_edge(drawing, cell, @thickness)
  }

  claim (result is :misfit(:takes_no_cell)) == not takes_some
  claim (result is :misfit(:reaches_the_edge)) == strays
  claim if result is :fits(sheet, cells) {
    is_lined(drawing, self, sheet)
      and every cell in 0..cell_count { cells.has(cell) == is_taken(drawing, self, cell) }
  }

  // Any other lining is refused only for what it would really do to the drawing.
  claim if result is :misfit(:seals_air) {
    any lined: Sheet {
      is_lined(drawing, self, lined)
        and any cell in 0..cell_count { is_sealed(lined, cell) and not is_sealed(drawing, cell) }
    }
  }

  claim if result is :misfit(:leaves_no_whole_wall) {
    any lined: Sheet {
      is_lined(drawing, self, lined) and not is_whole(as_counted(lined))
    }
  }

  claim if result is :fits(sheet, _) { is_whole(as_counted(sheet)) }

  // A lining changes nothing but open air on its own side, and seals none of the room's.
  claim if result is :fits(sheet, _) {
    every cell in 0..cell_count {
      (sheet.at(cell) == drawing.at(cell)
          or (drawing.at(cell) == @side.air and not is_sealed(drawing, cell)))
        and (if is_sealed(sheet, cell) { is_sealed(drawing, cell) })
    }
  }

  counted = as_counted(drawing)
  var cells = List<Cell>()
  for cell in 0..cell_count {
    invariant every it in 0..cell_count {
      cells.has(it) == (it < cell and is_taken(drawing, self, it))
    }

    if @takes(drawing, counted, cell) { cells.push(cell) }
  }

  if cells.is_empty() { return :misfit(:takes_no_cell) }
  if cells.any(cell => strays_along_edge(drawing, counted, cell, @thickness)) {
    return :misfit(:reaches_the_edge)
  }

  var sheet = drawing
  sheet.paint_cells(cells, :insulation)
  prove is_lined(drawing, self, sheet)
  if sealed_cells(sheet).any(cell => counted.at(cell) == :room) { return :misfit(:seals_air) }
  if not is_whole_wall(as_counted(sheet)) { return :misfit(:leaves_no_whole_wall) }
  :fits(sheet, cells)
}

fn Lining.takes(self, drawing: Sheet, counted: Sheet, cell: Cell) -> Bool {
  proved require every it in 0..cell_count { counted.at(it) == counts_as(drawing, it) }
  claim result == is_taken(drawing, self, cell)

  counted.at(cell) == @side.air
    and has_wall(counted, around(cell, @thickness))
    and not Direction.all.any(direction => sees_glazing(drawing, cell, direction))
}

// Returns the cells that are at most this many columns and rows from one.
fn around(cell: Cell, reach: Thickness) -> Block {
  claim every other in 0..cell_count { result.has(other) == is_within(cell, other, reach) }

  Block {
    left: max(column_of(cell) - reach, 0),
    top: max(row_of(cell) - reach, 0),
    right: min(column_of(cell) + reach, grid.side - 1),
    bottom: min(row_of(cell) + reach, grid.side - 1),
  }
}

fn has_wall(counted: Sheet, block: Block) -> Bool {
  claim result == any cell in 0..cell_count {
    block.has(cell) and counted.at(cell) is not (:room | :outdoors | :glazing)
  }

  for row in block.top..=block.bottom {
    for column in block.left..=block.right {
      if counted.at(cell_at(column, row)) is not (:room | :outdoors | :glazing) { return true }
    }
  }

  false
}

// Whether Glazing is the first thing in that direction that's unlike the cell.
fn sees_glazing(drawing: Sheet, cell: Cell, direction: Direction) -> Bool {
  proved require drawing.at(cell) != :glazing
  claim result == any glass in 0..cell_count {
    drawing.at(glass) == :glazing
      and lies_toward(cell, glass, direction)
      and is_in_sight(drawing, cell, glass)
  }

  var reached = cell
  while drawing.at(reached) == drawing.at(cell) {
    invariant lies_toward(cell, reached, direction) and is_in_sight(drawing, cell, reached)

    reached = neighbor(reached, direction) else return false
  }

  drawing.at(reached) == :glazing
}

spec fn lies_toward(cell: Cell, other: Cell, direction: Direction) -> Bool {
  match direction {
    :up => column_of(other) == column_of(cell) and row_of(other) <= row_of(cell)
    :down => column_of(other) == column_of(cell) and row_of(other) >= row_of(cell)
    :left => row_of(other) == row_of(cell) and column_of(other) <= column_of(cell)
    :right => row_of(other) == row_of(cell) and column_of(other) >= column_of(cell)
  }
}

// Whether the cell is on an edge of the sheet that has no wall within reach of it.
fn strays_along_edge(drawing: Sheet, counted: Sheet, cell: Cell, reach: Thickness) -> Bool {
  proved require every it in 0..cell_count { counted.at(it) == counts_as(drawing, it) }
  claim result == is_far_along_edge(drawing, cell, reach)

  (column, row, near) = (column_of(cell), row_of(cell), around(cell, reach))
  (is_edge(row) and not has_wall(counted, Block { ..near, top: row, bottom: row }))
    or (is_edge(column) and not has_wall(counted, Block { ..near, left: column, right: column }))
}

fn is_edge(line: Line) -> Bool { line == 0 or line == grid.side - 1 }

// A Report knows this too, but a lining fits or doesn't whether or not it settles.
fn is_whole_wall(counted: Sheet) -> Bool {
  claim result == is_whole(counted)

  surfaces = grid.cells_where(cell => Direction.all.any(it => counted.faces(cell, it, :room)))
  not surfaces.is_empty() and counted.has(:outdoors) and not counted.has_hole()
}
