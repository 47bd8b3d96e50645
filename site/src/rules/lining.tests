import ./grid { cells_where }
import ./helpers { brick_wall, niche, sealed_by_hand, speckled }
import ./junctions { Junction }

fn fitted(drawing: Sheet, side: Side, thickness: Thickness) -> (Sheet, List<Cell>) {
  :fits(sheet, cells) = Lining { side, thickness }.fit(drawing) else panic("it doesn't fit")
  (sheet, cells)
}

// Returns the centimeters of each lining on that side that doesn't fit, and why.
fn misfits(drawing: Sheet, side: Side) -> List<(Int, Misfit)> {
  all.filter(it => it.side == side).filter_map(lining => {
    if lining.fit(drawing) is :misfit(why) { (2 * lining.thickness, why) } else { none }
  })
}

test "there are twenty linings, from 2 to 20 cm on each side" {
  expect all.map(it => (it.side, 2 * it.thickness))
    == Side.all.flat_map(side => [2, 4, 6, 8, 10, 12, 14, 16, 18, 20].map(it => (side, it)))
}

test "a lining has square corners, inside and outside" {
  corner = Junction.corner.as_built()
  expect fitted(corner, :inside, 5).0
    == corner
      .plus(:insulation, columns: (25, 59), rows: (25, 29))
      .plus(:insulation, columns: (25, 29), rows: (25, 59))
  expect fitted(corner, :outside, 4).0 == Junction.corner.repairs()[1].sheet
}

test "a lining doesn't fit once it runs along the picture's edge, even with air left elsewhere" {
  corner = Junction.corner.as_built()
  expect misfits(corner, :inside) == []
  expect misfits(corner, :outside) == [(18, :reaches_the_edge), (20, :reaches_the_edge)]
  expect misfits(corner.plus(:brick, columns: (3, 8), rows: (9, 59)), :outside)
    == [6, 8, 10, 12, 14, 16, 18, 20].map(it => (it, Misfit.reaches_the_edge))
}

// The corner cell is 2 cells from wall along the top, and 3 from wall down the left.
test "a cell in the picture's corner has to be near wall on both of its edges" {
  drawing = brick_wall()
    .plus(:brick, columns: (2, 9), rows: (0, 0))
    .plus(:brick, columns: (0, 9), rows: (3, 3))
    .plus(:brick, columns: (0, 9), rows: (50, 50))
  expect misfits(drawing, :outside)[0] == (4, :reaches_the_edge)
  expect fitted(drawing, :outside, 3).1.has(cell_at(0, 0))
}

test "windows stay clear" {
  window = Junction.window.as_built()
  (sheet, cells) = fitted(window, :outside, 1)
  expect cells.size == 43
  expect sheet
    == window
      .plus(:insulation, columns: (0, 34), rows: (19, 19))
      .plus(:insulation, columns: (34, 34), rows: (19, 23))
      .plus(:insulation, columns: (34, 38), rows: (23, 23))
  expect all.all(
    it => it.fit(window) is :fits(_, taken) and taken.all(cell => column_of(cell) < 39)
  )
}

test "a lining that closes the mouth of a niche doesn't fit, and one that fills the niche does" {
  expect misfits(niche(), :inside)
    == [(4, :seals_air), (6, :seals_air), (18, :reaches_the_edge), (20, :reaches_the_edge)]
  expect fitted(niche(), :inside, 4).0.at(cell_at(43, 30)) == :insulation
}

test "sealed room air is never painted, and is wall even where there's only glass around it" {
  pocketed = Junction.corner.as_built().plus(:room, columns: (21, 22), rows: (21, 22))
  (sheet, cells) = fitted(pocketed, :inside, 2)
  expect cells.size == 136 and sealed_cells(sheet) == sealed_cells(pocketed)
  expect sealed_cells(sheet).size == 4

  glazed = Sheet.filled(:room)
    .plus(:outdoors, columns: (0, 2))
    .plus(:glazing, columns: (3, 3))
    .plus(:glazing, columns: (29, 31), rows: (29, 31))
    .plus(:room, columns: (30, 30), rows: (30, 30))
    .plus(:brick, columns: (4, 4))
  expect fitted(glazed, :inside, 2).1.filter(it => column_of(it) > 6)
    == [cell_at(28, 28), cell_at(32, 28), cell_at(28, 32), cell_at(32, 32)]
}

test "a wall of glass takes no lining, and nor does a room that one would fill" {
  glass = brick_wall().plus(:glazing, columns: (10, 21))
  expect all.all(it => it.fit(glass) == :misfit(:takes_no_cell))
  closet = brick_wall().plus(:brick, columns: (22, 59)).plus(:room, columns: (30, 33), rows: (0, 9))
  expect misfits(closet, :inside)
    == [4, 6, 8, 10, 12, 14, 16, 18, 20].map(it => (it, Misfit.leaves_no_whole_wall))
}

// This follows "The linings" in README.md, spreading out from each cell of wall and of glass.
fn fit_by_hand(drawing: Sheet, lining: Lining) -> Fit {
  (counted, n) = (sealed_by_hand(drawing), Int(lining.thickness))
  air: Material = if lining.side == :inside { :room } else { :outdoors }
  walls = cells_where(
    it => [Material.room, :outdoors, :glazing].all(not_wall => counted.at(it) != not_wall)
  )
  var is_lined = List.filled(3600, false)
  for wall in walls {
    for y in max(wall / 60 - n, 0)..min(wall / 60 + n + 1, 60) {
      for x in max(wall % 60 - n, 0)..min(wall % 60 + n + 1, 60) { is_lined[60 * y + x] = true }
    }
  }

  for glass in cells_where(it => counted.at(it) == :glazing) {
    for (dx, dy) in [(1, 0), (-1, 0), (0, 1), (0, -1)] {
      var x = glass % 60 + dx, y = glass / 60 + dy
      while 0 <= x < 60 and 0 <= y < 60 and counted.at(60 * y + x) == air {
        is_lined[60 * y + x] = false
        (x, y) = (x + dx, y + dy)
      }
    }
  }

  cells = cells_where(it => is_lined[it] and counted.at(it) == air)
  if cells.is_empty() { return :misfit(:takes_no_cell) }
  for (first, step) in [(0, 1), (3540, 1), (0, 60), (59, 60)] {
    edge = List.filled_by(60, i => first + i * step)
    for i, cell in edge {
      if cells.has(cell) and not edge[max(i - n, 0)..min(i + n + 1, 60)].any(it => walls.has(it)) {
        return :misfit(:reaches_the_edge)
      }
    }
  }

  var sheet = drawing
  for cell in cells { sheet.paint(Block.between(cell, cell), :insulation) }
  after = sealed_by_hand(sheet)
  if not cells_where(it => counted.at(it) == :room and after.at(it) == :gap).is_empty() {
    return :misfit(:seals_air)
  }

  // With no hole, any room air that's left is against some wall.
  if after.has_hole() or not after.has(:room) or not after.has(:outdoors) {
    return :misfit(:leaves_no_whole_wall)
  }

  :fits(sheet, cells)
}

test "a lining takes the cells, and fits just when, a slow search says" (
  junction: Junction,
  lining: Lining,
  block: (Material, Cell, Cell),
  specks: (Material, Cell, Cell),
  seed: u16,
) {
  set_time_limit(120s)
  var built = junction.as_built()
  built.paint(Block.between(block.1, block.2), block.0)
  for drawing in [built, speckled(built, Block.between(specks.1, specks.2), specks.0, seed)] {
    expect lining.fit(drawing) == fit_by_hand(drawing, lining)
  }
}
