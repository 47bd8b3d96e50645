// What the person is holding, and which cell they're pointing at.
import ../rules/grid { Cell, Direction, cell_at, neighbor, side }
import ../rules/materials { Material }
import ../rules/stroke { Pen, Tool, Width }
import ./wall

pub type Device = keys | pointer(id: Int)

// The slowest double click takes this many milliseconds, and its presses are this many pixels
// apart.
const double_press_time = 800.0
const mouse_wobble = 20.0
const finger_wobble = 50.0

const reaction_time = 300ms

pub var pen = Pen { tool: :box, material: :insulation, width: 3 }
pub var cursor: Cell? = none

// This began the latest stroke. Others are ignored until that ends, though a pointer can take over
// from the keys.
var painter = Device.keys

// The latest press, or its release, unless it painted.
var idle_press: PointerEvent? = none

live is_painting = wall.stroke is not none

// The keys start from the middle of the sheet.
live place = @cursor else cell_at(side / 2, side / 2)

pub fn pick_tool(tool: Tool) { @pen.tool = tool }

pub fn pick_material(material: Material) { @pen.material = material }

pub fn pick_width(width: Width) { @pen.width = width }

pub fn point_at(device: Device, cell: Cell) {
  if @cursor == cell or (@is_painting and device != @painter) { return }
  @cursor = cell
  wall.extend_stroke(cell)
}

// The page tells these of every press and release, wherever it is, after a picture has had it.
pub fn notice_press(event: PointerEvent) {
  @idle_press = if @is_painting and @painter != :keys { none } else { event }
}

pub fn notice_release(event: PointerEvent) {
  if @idle_press is not none { @idle_press = event }
}

// When the page scrolls by itself, a press may already be on its way to something else.
pub action notice_scroll() {
  restart if running

  await sleep(reaction_time)
}

// The first half of a double click can scroll the page or close a dialog, which may leave a picture
// under the second half. That wasn't aimed at the picture.
pub fn press_pointer(event: PointerEvent, cell: Cell) {
  if notice_scroll.running or (@idle_press is some(first) and is_double(first, event)) { return }
  press(:pointer(event.id), cell)
}

fn is_double(first: PointerEvent, second: PointerEvent) -> Bool {
  apart = (second.client_x - first.client_x).hypot(second.client_y - first.client_y)
  second.time_stamp - first.time_stamp <= double_press_time
    and apart <= if second.touch or second.pen { finger_wobble } else { mouse_wobble }
}

fn press(device: Device, cell: Cell) {
  if @is_painting and device != @painter and @painter != :keys { return }
  (@painter, @cursor) = (device, cell)
  wall.begin_stroke(@pen, cell)
}

pub fn lift(device: Device) {
  if device == @painter { wall.finish_stroke() }
}

// The device has been interrupted, so its stroke is dropped.
pub fn withdraw(device: Device) {
  if device == @painter { wall.cancel_stroke() }
  leave()
}

pub fn leave() {
  if not @is_painting { @cursor = none }
}

pub fn move(direction: Direction, cells: Int) {
  for _ in 0..cells { point_at(:keys, neighbor(@place, direction) else return) }
}

pub fn press_or_lift() {
  if @is_painting { lift(:keys) } else { press(:keys, @place) }
}
