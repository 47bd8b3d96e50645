// One gesture of painting, from the press to the release.
import ./grid { Block, Cell, Line, cell_at, column_of, row_of, side }
import ./materials { Material }
import ./sheet { Sheet }

pub table Tool | label: Str {
  box          | "Box"
  brush        | "Brush"
  fill         | "Fill"
}

// This counts cells, and only the brush uses it.
pub type Width = Int where 1 <= it <= side

pub data Pen { tool: Tool, material: Material, width: Width }

// `sheet` is what `before` would become if the stroke ended now.
pub type Stroke {
  pen: Pen,
  pub readonly before: Sheet,
  pub readonly sheet: Sheet,
  start: Cell,
  end: Cell,
}

pub fn Stroke.new(pen: Pen, sheet: Sheet, start: Cell) -> Stroke {
  var stroke = Stroke { pen, before: sheet, sheet, start, end: start }
  stroke.move_to(start)
  stroke
}

pub fn Stroke.move_to(edit self, cell: Cell) {
  match @pen.tool {
    :box => {
      @sheet = @before
      @sheet.paint(Block.between(@start, cell), @pen.material)
    }
    :brush => for step in path(@end, cell) { @sheet.paint(@pen.tip(step), @pen.material) }
    :fill => @sheet.flood(@start, @pen.material)
  }

  @end = cell
}

// Returns the box that's being dragged out, if this is one.
pub fn Stroke.box(self) -> Block? {
  if @pen.tool == :box { Block.between(@start, @end) } else { none }
}

// Returns the cells that are under the pen when it's at this one.
pub fn Pen.tip(self, cell: Cell) -> Block {
  claim result.has(cell)

  width = if @tool == :brush { @width } else { 1 }
  (back, ahead) = ((width - 1) / 2, width / 2)
  Block {
    left: max(column_of(cell) - back, 0),
    top: max(row_of(cell) - back, 0),
    right: min(column_of(cell) + ahead, side - 1),
    bottom: min(row_of(cell) + ahead, side - 1),
  }
}

// Each cell shares an edge with the one before, since heat doesn't cross a corner. Otherwise a
// slanting bar of steel would carry none along its length.
fn path(from: Cell, to: Cell) -> List<Cell> {
  steps = max((column_of(to) - column_of(from)).abs(), (row_of(to) - row_of(from)).abs())
  var cells: List<Cell> = [from], row = row_of(from)
  for step in 1..=steps {
    column = partway(column_of(from), column_of(to), step, steps)
    cells.push(cell_at(column, row))
    row = partway(row_of(from), row_of(to), step, steps)
    cells.push(cell_at(column, row))
  }

  cells
}

fn partway(from: Line, to: Line, step: Int, steps: Int) -> Line {
  (from * (steps - step) + to * step + steps / 2) / steps
}
