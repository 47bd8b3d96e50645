// The thermal picture, as bands of color that are laid over each other from cold to warm.
import ../rules/field { Field }
import ../rules/grid { Cell, Corner, cell_count, column_of, row_of, side }
import ./shapes { Point }

pub const band_count = 20

// These are red, green and blue, from cold to warm, much as a thermal camera has them.
const ramp = [
  (24.0, 20.0, 72.0), (78.0, 24.0, 124.0), (152.0, 40.0, 124.0),
  (218.0, 74.0, 84.0), (248.0, 148.0, 62.0), (253.0, 226.0, 150.0),
]

type Reading { point: Point, temperature: F64 }

pub fn color(band: Int) -> (F64, F64, F64) {
  position = F64(band * (ramp.size - 1)) / F64(band_count - 1)
  stop = position.floor().to_int_clamped(0, ramp.size - 2)
  (from, to, share) = (ramp[stop], ramp[stop + 1], position - F64(stop))
  (
    mix(from.0, to.0, share).round(),
    mix(from.1, to.1, share).round(),
    mix(from.2, to.2, share).round(),
  )
}

fn mix(from: F64, to: F64, share: F64) -> F64 { from + (to - from) * share }

// Returns a path for each band. It covers all of the wall that's in that band or a warmer one.
pub fn paths(field: Field) -> List<Text> {
  lattice =
    List.filled_by((side + 1) * (side + 1), i => reading_at(field, i % (side + 1), i / (side + 1)))
  solids = grid.cells_where(cell => field.sheet.at(cell).is_solid())
  var lows = List.filled(cell_count, -F64.infinity()), highs = List.filled(cell_count, 0.0)
  for cell in solids {
    temperatures = corners_of(cell, lattice).map(corner => corner.temperature).sorted()
    (lows[cell], highs[cell]) = (temperatures[0], temperatures[3])
  }

  List.filled_by(band_count, band => {
    level = mix(field.weather.coldest(), field.weather.warmest(), F64(band) / F64(band_count))
    var path = shapes.area(cell => lows[cell] >= level)
    for cell in solids {
      if lows[cell] < level <= highs[cell] {
        path.add(shapes.line_through(warm_part(corners_of(cell, lattice), level)) + "z")
      }
    }

    path
  })
}

fn reading_at(field: Field, x: Int, y: Int) -> Reading {
  Reading { point: Point { x: F64(x), y: F64(y) }, temperature: field.at_corner(Corner { x, y }) }
}

// They're in clockwise order.
fn corners_of(cell: Cell, lattice: [Reading]) -> List<Reading> {
  top = row_of(cell) * (side + 1) + column_of(cell)
  bottom = top + side + 1
  [lattice[top], lattice[top + 1], lattice[bottom + 1], lattice[bottom]]
}

// Returns the outline of the part of a cell that's at least as warm as the level.
fn warm_part(corners: [Reading], level: F64) -> List<Point> {
  var outline = List<Point>()
  for i, from in corners {
    to = corners[(i + 1) % corners.size]
    if from.temperature >= level { outline.push(from.point) }
    if (from.temperature >= level) != (to.temperature >= level) {
      share = (level - from.temperature) / (to.temperature - from.temperature)
      outline.push(Point {
        x: mix(from.point.x, to.point.x, share),
        y: mix(from.point.y, to.point.y, share),
      })
    }
  }

  outline
}
