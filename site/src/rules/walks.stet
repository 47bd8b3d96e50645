// The indoor surface in order, as a hand that's run along it would meet it.
import ./grid { Cell, Direction, cell_count, neighbor }
import ./sheet { Sheet }

// An edge of a solid cell that has the room's air against it.
pub data Face { cell: Cell, toward: Direction }

// `at` counts the faces that the walk has passed.
pub data Turn { at: Size, is_left: Bool }

// Returns each unbroken stretch of the indoor surface. Every face is in just one.
pub fn stretches(sheet: Sheet) -> List<List<Face>> {
  faces = all_faces(sheet)
  followers = Set.of(faces.filter_map(face => next_face(sheet, face)))
  var found = List<List<Face>>(), seen = Set<Face>()

  // Once every stretch that has a beginning is walked, whatever is left goes round in loops.
  for start in faces.filter(face => not followers.has(face)) + faces {
    var stretch = List<Face>(), face = start
    while not seen.has(face) {
      seen.add(face)
      stretch.push(face)
      face = next_face(sheet, face) else break
    }

    if not stretch.is_empty() { found.push(stretch) }
  }

  found
}

// A loop is walked twice, so that it doesn't matter where the walk began.
pub fn turns(sheet: Sheet, stretch: [Face]) -> List<Turn> {
  is_loop = stretch.last() is some(last) and next_face(sheet, last) == stretch[0]
  var found = List<Turn>()
  for at in 1..if is_loop { 2 * stretch.size } else { stretch.size } {
    (from, to) = (stretch[(at - 1) % stretch.size].toward, stretch[at % stretch.size].toward)
    if to != from { found.push(Turn { at, is_left: to == turned(from, -1) }) }
  }

  found
}

fn all_faces(sheet: Sheet) -> List<Face> {
  var faces = List<Face>()
  for cell in 0..cell_count {
    for toward in Direction.all {
      if sheet.faces(cell, toward, :room) { faces.push(Face { cell, toward }) }
    }
  }

  faces
}

// The walk keeps the room on its right. It turns into an inside corner, or else goes straight on,
// or else turns round an outside corner.
fn next_face(sheet: Sheet, face: Face) -> Face? {
  onward = turned(face.toward, -1)
  ahead = try neighbor(face.cell, onward)
  across = try neighbor(ahead, face.toward)
  next = if sheet.at(across).is_solid() {
    Face { cell: across, toward: turned(face.toward, 1) }
  } else if sheet.at(ahead).is_solid() {
    Face { cell: ahead, toward: face.toward }
  } else {
    Face { cell: face.cell, toward: onward }
  }

  if sheet.faces(next.cell, next.toward, :room) { next } else { none }
}

fn turned(direction: Direction, clockwise_quarters: Int) -> Direction {
  Direction.all[(Int(direction) + clockwise_quarters).floor_mod(4)]
}
