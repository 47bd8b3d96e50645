// A painted slice through a wall.
import ./grid { Block, Cell, Direction, Line, cell_count, neighbor }
import ./materials { Material }

type Cells = List<Material> where it.size == cell_count

pub type Sheet { cells: Cells }

// A sheet is saved as a letter for each cell.
pub Sheet is Shown, FromText {
  fn text(self) -> Text { @cells.map(material => material.letter).utf8_lossy() }

  fn read(text: Str) -> Sheet? {
    if text.size != cell_count { return none }
    var cells = List<Material>()
    for letter in text.bytes {
      cells.push(try Material.all.first_where(it => it.letter == letter))
    }

    Sheet { cells }
  }
}

pub fn Sheet.filled(material: Material) -> Sheet {
  Sheet { cells: List.filled(cell_count, material) }
}

pub fn Sheet.at(self, cell: Cell) -> Material { @cells[cell] }

// Whether the cell is solid, and has this air against one of its edges.
pub fn Sheet.faces(self, cell: Cell, direction: Direction, air: Material) -> Bool {
  @at(cell).is_solid() and neighbor(cell, direction) is some(next) and @at(next) == air
}

// There's outdoor air, and the room's air never meets it.
pub spec fn keeps_out_the_cold(sheet: Sheet) -> Bool {
  (any cell in 0..cell_count { sheet.at(cell) == :outdoors }) and every cell in 0..cell_count {
    every direction: Direction {
      if sheet.at(cell) == :room and neighbor(cell, direction) is some(next) {
        sheet.at(next) != :outdoors
      }
    }
  }
}

// Whether the room's air meets the outdoor air anywhere, with no wall between them.
pub fn Sheet.has_hole(self) -> Bool {
  for cell in 0..cell_count {
    if @at(cell) != :room { continue }
    for direction in Direction.all {
      if neighbor(cell, direction) is some(next) and @at(next) == :outdoors { return true }
    }
  }

  false
}

pub fn Sheet.has(self, material: Material) -> Bool { @cells.has(material) }

pub fn Sheet.paint(edit self, block: Block, material: Material) {
  claim every cell in 0..cell_count {
    @at(cell) == if block.has(cell) { material } else { (old self).at(cell) }
  }

  for cell in 0..cell_count {
    if block.has(cell) { @cells[cell] = material }
  }
}

pub fn Sheet.paint_cells(edit self, chosen: [Cell], material: Material) {
  claim every cell in 0..cell_count {
    @at(cell) == if chosen.has(cell) { material } else { (old self).at(cell) }
  }

  for cell in chosen { @cells[cell] = material }
}

// Returns the sheet with a block painted on it. Each pair is a first and a last line.
pub fn Sheet.plus(
  take self,
  material: Material,
  columns: (Line, Line) = (0, grid.side - 1),
  rows: (Line, Line) = (0, grid.side - 1),
) -> Sheet {
  @paint(Block { left: columns.0, right: columns.1, top: rows.0, bottom: rows.1 }, material)
  self
}

// Repaints the whole piece that the cell is in. Cells that meet only at a corner aren't joined.
pub fn Sheet.flood(edit self, start: Cell, material: Material) {
  replaced = copy @at(start)
  if replaced == material { return }
  var waiting: List<Cell> = [start]
  while waiting.pop() is some(cell) {
    if @at(cell) != replaced { continue }
    @cells[cell] = material
    waiting.extend(Direction.all.filter_map(direction => neighbor(cell, direction)))
  }
}
