// What the person is holding, and which cell they're pointing at.
import ../rules/grid { Cell, Direction, cell_at, neighbor, side }
import ../rules/materials { Material }
import ../rules/stroke { Pen, Tool, Width }
import ./wall

pub type Device = keys | pointer(id: Int)

pub var pen = Pen { tool: :box, material: :insulation, width: 3 }
pub var cursor: Cell? = none

// This began the latest stroke. Others are ignored until that ends, though a pointer can take over
// from the keys.
var painter = Device.keys

live is_painting = wall.stroke is not none
pub live is_painting_by_pointer = @is_painting and @painter != :keys

// The keys start from the middle of the sheet.
live place = @cursor else cell_at(side / 2, side / 2)

pub fn pick_tool(tool: Tool) { @pen.tool = tool }

pub fn pick_material(material: Material) { @pen.material = material }

pub fn pick_width(width: Width) { @pen.width = width }

pub fn point_at(device: Device, cell: Cell) {
  if @cursor == cell or (@is_painting and device != @painter) { return }
  @cursor = cell
  wall.extend_stroke(cell)
}

pub fn press(device: Device, cell: Cell) {
  if @is_painting_by_pointer and device != @painter { return }
  (@painter, @cursor) = (device, cell)
  wall.begin_stroke(@pen, cell)
}

pub fn lift(device: Device) {
  if device == @painter { wall.finish_stroke() }
}

// The device has been interrupted, so its stroke is dropped.
pub fn withdraw(device: Device) {
  if device == @painter { wall.cancel_stroke() }
  leave()
}

pub fn leave() {
  if not @is_painting { @cursor = none }
}

pub fn move(direction: Direction, cells: Int) {
  for _ in 0..cells { point_at(:keys, neighbor(@place, direction) else return) }
}

pub fn press_or_lift() {
  if @is_painting { lift(:keys) } else { press(:keys, @place) }
}
