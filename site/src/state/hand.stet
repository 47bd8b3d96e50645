// What the person is holding, and which cell they're pointing at.
import ../rules/grid { Cell }
import ../rules/materials { Material }
import ../rules/stroke { Pen, Tool, Width }
import ./wall

pub var pen = Pen { tool: :box, material: :insulation, width: 3 }
pub var cursor: Cell? = none

pub fn pick_tool(tool: Tool) { @pen.tool = tool }

pub fn pick_material(material: Material) { @pen.material = material }

pub fn pick_width(width: Width) { @pen.width = width }

pub fn point_at(cell: Cell) {
  if @cursor == cell { return }
  @cursor = cell
  wall.extend_stroke(cell)
}

pub fn press(cell: Cell) {
  @cursor = cell
  wall.begin_stroke(@pen, cell)
}

pub fn leave() { @cursor = none }
