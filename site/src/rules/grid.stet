// The square of cells that a wall is painted on.

pub const side = 60
pub const cell_count = side * side
pub const cell_centimeters = 2

// Cells are numbered row by row, from the top left.
pub type Cell = Int where 0 <= it < cell_count

// The number of a row or a column.
pub type Line = Int where 0 <= it < side

// Where cells meet. Both numbers count cells, from the top left of the grid.
pub data Corner { x: Int, y: Int } where 0 <= x <= side and 0 <= y <= side

// These are in clockwise order.
pub table Direction | dx: Int | dy: Int {
  up                | 0       | -1
  right             | 1       | 0
  down              | 0       | 1
  left              | -1      | 0
}

pub fn cell_at(column: Line, row: Line) -> Cell {
  claim column_of(result) == column and row_of(result) == row

  row * side + column
}

pub fn column_of(cell: Cell) -> Line { cell % side }

pub fn row_of(cell: Cell) -> Line { cell / side }

// Returns none at the edge of the grid.
pub fn neighbor(cell: Cell, direction: Direction) -> Cell? {
  spec column = column_of(cell) + direction.dx
  spec row = row_of(cell) + direction.dy
  claim (result is not none) == (0 <= column < side and 0 <= row < side)
  claim if result is some(next) { column_of(next) == column and row_of(next) == row }

  match direction {
    :up if cell >= side => cell - side
    :down if cell < cell_count - side => cell + side
    :left if column_of(cell) > 0 => cell - 1
    :right if column_of(cell) < side - 1 => cell + 1
    else => none
  }
}

// Returns the two corners that a cell shares with whatever is in that direction.
pub fn ends_of_edge(cell: Cell, direction: Direction) -> (Corner, Corner) {
  claim is_corner_of(result.0, cell) and is_corner_of(result.1, cell)
  claim if neighbor(cell, direction) is some(next) {
    every corner: Corner {
      (is_corner_of(corner, cell) and is_corner_of(corner, next))
        == (corner == result.0 or corner == result.1)
    }
  }

  (x, y) = (column_of(cell), row_of(cell))
  match direction {
    :up => (Corner { x, y }, Corner { x: x + 1, y })
    :right => (Corner { x: x + 1, y }, Corner { x: x + 1, y: y + 1 })
    :down => (Corner { x, y: y + 1 }, Corner { x: x + 1, y: y + 1 })
    :left => (Corner { x, y }, Corner { x, y: y + 1 })
  }
}

pub spec fn is_corner_of(corner: Corner, cell: Cell) -> Bool {
  0 <= corner.x - column_of(cell) <= 1 and 0 <= corner.y - row_of(cell) <= 1
}

pub fn cells_where(is_wanted: fn(Cell) -> Bool) -> List<Cell> {
  claim every cell in 0..cell_count { result.has(cell) == is_wanted(cell) }
  claim result.size == range_list(0, cell_count).count(cell => is_wanted(cell))

  var cells = List<Cell>()
  for cell in 0..cell_count {
    if is_wanted(cell) { cells.push(cell) }
  }

  cells
}

// A rectangle of cells, with its edges included.
pub data Block { left: Line, top: Line, right: Line, bottom: Line }

// Returns the smallest block that has both cells.
pub fn Block.between(a: Cell, b: Cell) -> Block {
  claim result.has(a) and result.has(b)

  Block {
    left: min(column_of(a), column_of(b)),
    top: min(row_of(a), row_of(b)),
    right: max(column_of(a), column_of(b)),
    bottom: max(row_of(a), row_of(b)),
  }
}

pub fn Block.width(self) -> Int { @right - @left + 1 }

pub fn Block.height(self) -> Int { @bottom - @top + 1 }

pub fn Block.has(self, cell: Cell) -> Bool {
  @left <= column_of(cell) <= @right and @top <= row_of(cell) <= @bottom
}

// Returns how many cells apart two are, in a straight line.
pub fn distance(a: Cell, b: Cell) -> F64 { F64(squared_distance(a, b)).sqrt() }

pub fn squared_distance(a: Cell, b: Cell) -> Int {
  claim result >= 0 and (result == 0) == (a == b)

  (across, down) = (column_of(a) - column_of(b), row_of(a) - row_of(b))
  across * across + down * down
}
