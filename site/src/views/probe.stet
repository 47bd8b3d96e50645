// The line under the picture, which tells of whatever is being pointed at.
import ../rules/grid { Cell }
import ../rules/report { Report }
import ../state/hand
import ../state/results
import ../state/wall
import ./units { centimeters, degrees }

pub view Probe() {
  <span class="probe" role="status">
    if wall.stroke?.box() is some(box) {
      "{centimeters(box.width())} × {centimeters(box.height())}"
    } else if hand.cursor is some(cell) and results.settled is some(report) {
      {reading(report, cell)}
    } else {
      {wall.junction.description}
    }
  </span>
}

fn reading(report: Report, cell: Cell) -> Text {
  (drawn, counted) = (wall.sheet.at(cell), report.field.sheet.at(cell))
  material = if drawn == counted { counted.label } else { "Sealed air, counted as Air gap" }
  surface = report.surfaces.first_where(it => it.cell == cell)
    else return "{material}: {degrees(report.field.at(cell))}"

  state = if report.damp.has(cell) {
    "damp"
  } else if report.moldy().has(cell) {
    "at risk of mold"
  } else {
    "dry"
  }

  "{material}: {degrees(surface.temperature)} on its surface, {state}"
}
