// Lines that follow the heat through the wall. Each carries the same amount, so they crowd together
// where most of it escapes.
import ../rules/field { Field }
import ../rules/grid { Cell, cell_at, side }
import ../rules/walks { Face }
import ./shapes { Point }

const most_lines = 40.0
const step_length = 0.4

// A line that has stalled is given up after enough steps to cross the sheet several times.
const most_steps = 1000

// Each line's points are in the order that the heat passes them.
pub data Flow { watts_each: F64, lines: List<List<Point>> }

pub fn follow_heat(field: Field) -> Flow {
  faces = walks.stretches(field.sheet).flat_map(stretch => stretch)
  heats = faces.map(face => field.outflow(face.cell, face.toward).abs())

  // The amount stays the same while it can, so that a better wall is seen to have fewer lines.
  var watts_each = 2.0
  while heats.sum() / watts_each > most_lines { watts_each *= 2.0 }

  var lines = List<List<Point>>(), due = watts_each / 2.0
  for i, face in faces {
    while due < heats[i] {
      lines.push(line_from(field, along(face, due / heats[i])))
      due += watts_each
    }

    due -= heats[i]
  }

  Flow { watts_each, lines }
}

// Returns a point just inside a face, this share of the way along it in the order of a walk.
fn along(face: Face, share: F64) -> Point {
  middle = shapes.middle_of(face.cell)
  (dx, dy, sideways) = (F64(face.toward.dx), F64(face.toward.dy), share - 0.5)
  Point { x: middle.x + 0.49 * dx + sideways * dy, y: middle.y + 0.49 * dy - sideways * dx }
}

// A line is always traced from the room, which is upstream if it's warmer outdoors.
fn line_from(field: Field, start: Point) -> List<Point> {
  is_upstream = field.weather.is_warmer_outdoors()
  var line: List<Point> = [start], point = start
  for _ in 0..most_steps {
    (dx, dy) = heading(field, point) else break
    length = if is_upstream { -step_length } else { step_length }
    point = Point { x: point.x + dx * length, y: point.y + dy * length }
    line.push(point)
  }

  if is_upstream { line.reverse() }
  line
}

// Returns which way the heat goes, by blending the flows through the cell's opposite edges.
fn heading(field: Field, point: Point) -> (F64, F64)? {
  cell = try cell_under(point)
  if field.sheet.at(cell).is_air() { return none }
  (across, down) = (point.x - point.x.floor(), point.y - point.y.floor())
  dx = field.outflow(cell, :right) * across - field.outflow(cell, :left) * (1.0 - across)
  dy = field.outflow(cell, :down) * down - field.outflow(cell, :up) * (1.0 - down)
  strength = (dx * dx + dy * dy).sqrt()
  if strength > 0.0 { (dx / strength, dy / strength) } else { none }
}

fn cell_under(point: Point) -> Cell? {
  cell_at(try point.x.floor().to_int(0, side - 1), try point.y.floor().to_int(0, side - 1))
}
