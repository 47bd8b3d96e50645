// The indoor surface, unrolled into a graph of its temperature.
import ../rules/grid { Cell }
import ../rules/report { Report, face_temperature }
import ../rules/walks
import ./shapes { Point }

// `cells` has one for each face, from left to right. `now` and `before` have a line for each
// stretch. A point's y is minus its temperature, since SVG counts downward.
pub data Profile {
  cells: List<Cell> = [],
  now: List<List<Point>> = [],
  before: List<List<Point>> = [],
  lowest: F64,
  highest: F64,
}

// The baseline's surface may have another shape, so each face is set beside the nearest part of it.
pub fn unroll(report: Report, baseline: Report?) -> Profile {
  weather = report.field.weather
  var profile = Profile { lowest: weather.indoor, highest: weather.indoor }
  profile.make_room_for(weather.dew_point())
  for stretch in walks.stretches(report.field.sheet) {
    now = profile.plot(stretch.map(face => face_temperature(report.field, face.cell, face.toward)))
    profile.now.push(now)
    if baseline is some(earlier) and not earlier.surfaces.is_empty() {
      before = profile.plot(stretch.map(face => earlier.surface_near(face.cell).temperature))
      profile.before.push(before)
    }

    profile.cells.extend(stretch.map(face => face.cell))
  }

  profile
}

fn Profile.plot(edit self, temperatures: [F64]) -> List<Point> {
  for temperature in temperatures { @make_room_for(temperature) }
  start = F64(@cells.size) + 0.5
  List.filled_by(temperatures.size, i => Point { x: start + F64(i), y: -temperatures[i] })
}

fn Profile.make_room_for(edit self, temperature: F64) {
  @lowest = min(@lowest, (temperature - 1.5).floor())
  @highest = max(@highest, temperature.ceil())
}
