// Tells of room air that's counted as Air gap, and shows where it is.
import ../drawing/shapes
import ../rules/pockets { sealed_cells }
import ../state/wall

live cells = Set.of(sealed_cells(wall.sheet))

pub view Note() {
  if @cells.size == 0 { return }

  (verb, counts) = if @cells.size == 1 { ("is", "counts") } else { ("are", "count") }

  <p class="sealed-note" role="status">
    <i></i>
    <span>
      <strong>"{@cells.size.with_noun("cell", "cells")} of room air {verb} sealed"</strong>
      ", and {counts} as Air gap. A room has to reach the picture's edge."
    </span>
  </p>
}

pub view Marks() {
  if @cells.size == 0 { return }
  <path class="sealed-cells" d={shapes.area(cell => @cells.has(cell))}/>
  <path class="sealed-edge" d={shapes.edges_where((a, b) => @cells.has(a) != @cells.has(b))}/>
}
