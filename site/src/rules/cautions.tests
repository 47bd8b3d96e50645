import ./grid { Line }
import ./helpers { Mirror, mirrored }
import ./junctions { Junction }
import ./lining
import ./materials { Material }

// Paints a column down to the picture's edge from each row in turn, going right from column 38.
fn stepped(rows: [Int]) -> Sheet {
  var sheet = Junction.own.as_built()
  for i, row in rows {
    sheet = sheet.plus(:brick, columns: (38 + i, 38 + i), rows: (row, 59))
  }

  sheet
}

test "six turns that are at most 10 cm apart slant, and fewer or longer steps don't" {
  expect cautions_for(stepped([20, 25, 30])) == [:slants]
  for rows in [[20, 25, 25], [20, 26, 32], [20, 25, 31], [20, 26, 31]] {
    expect cautions_for(stepped(rows)) == []
  }

  // The third step's corner is off the picture, which leaves five turns.
  five = stepped([50, 55]).plus(:brick, columns: (40, 59), rows: (59, 59))
  expect cautions_for(five) == []
}

test "steps that face the outdoors or sealed air are no indoor surface" {
  var outside = Junction.own.as_built(), hollow = outside
  for i in 0..6 {
    outside = outside.plus(:brick, columns: (19 - i, 19 - i), rows: (20 + i, 59))
    hollow = hollow.plus(:room, columns: (25 + i, 25 + i), rows: (20 + i, 30))
  }

  expect cautions_for(outside) == [] and cautions_for(hollow) == []
  expect cautions_for(hollow.plus(:room, columns: (25, 40), rows: (30, 30))) == [:slants]
}

test "a post in the room slants wherever the walk round it begins" {
  // Each row that's cut from its top left adds two turns.
  var post = Junction.own.as_built().plus(:timber, columns: (42, 58), rows: (20, 35))
  for i in 0..3 {
    expect cautions_for(post) == []
    post = post.plus(:room, columns: (42, 51 - i), rows: (20 + i, 20 + i))
  }

  for mirror in Mirror.all[..] + Mirror.all {
    post = mirrored(post, mirror)
    expect cautions_for(post) == [:slants]
  }
}

type Stride = Int where 1 <= it <= 7

// The surface runs down the picture, and jogs to one side or the other. Each jog is two turns: the
// first toward that side, and the second back.
test "a surface slants just when a count of its turns says so, whichever way it faces" (
  jogs: [(Stride, Stride, Bool); 5],
  mirrors: List<Mirror>,
) {
  var sheet = Sheet.filled(:room).plus(:brick, columns: (0, 29)), column = 29, row = 0
  var trail = ""
  for (down, aside, is_outward) in jogs {
    next = if is_outward { column + aside } else { column - aside }
    if not (0 <= next <= 58) { break }
    (column, row) = (next, row + down)
    sheet = sheet.plus(:room, rows: (row, 59)).plus(:brick, columns: (0, column), rows: (row, 59))
    (first, second) = if is_outward { ("L", "R") } else { ("R", "L") }
    trail += "{if down > 5 { " " } else { "" }}{first}{if aside > 5 { " " } else { "" }}{second}"
  }

  for mirror in mirrors[..min(mirrors.size, 3)] { sheet = mirrored(sheet, mirror) }
  expect cautions_for(sheet).has(:slants) == (trail.contains("LRLRLR") or trail.contains("RLRLRL"))
}

test "wall lies along the edge from 82 cm, but not round the picture's corner" {
  corner = Junction.corner.as_built()
  expect cautions_for(corner.plus(:concrete, columns: (9, 49), rows: (0, 8))) == [:lies_along_edge]
  expect cautions_for(corner.plus(:concrete, columns: (9, 48), rows: (0, 8))) == []
  expect cautions_for(corner.plus(:concrete, columns: (0, 39), rows: (0, 39))) == []
  expect cautions_for(Junction.own.as_built().plus(:brick, columns: (10, 49))) == []
}

test "any material but the two airs counts, on any side" (material: Material, ends: (Line, Line)) {
  (first, last) = (min(ends.0, ends.1), max(ends.0, ends.1))
  var sheet = Sheet.filled(:outdoors).plus(material, columns: (first, last), rows: (0, 3))
  for mirror in [Mirror.top_to_bottom, :diagonal, :left_to_right, :diagonal] {
    sheet = mirrored(sheet, mirror)
    expect cautions_for(sheet).has(:lies_along_edge)
      == (material is not (:room | :outdoors) and 2 * (last - first + 1) > 80)
  }
}

test "no example is warned of, and nor is any lining that fits one" {
  set_time_limit(120s)
  junction = each(Junction.all)
  for drawing in [junction.as_built()] + junction.repairs().map(it => it.sheet) {
    expect cautions_for(drawing) == []
    for candidate in lining.all {
      if candidate.fit(drawing) is :fits(sheet, _) { expect cautions_for(sheet) == [] }
    }
  }
}
