import ./helpers { report_on }
import ./materials { Material }
import ./sheet { Sheet }
import ./weather { cold_night }

// Returns the coldest surface, the damp cells, those that only risk mold, and the heat.
fn figures(sheet: Sheet) -> (F64?, Int, Int, F64) {
  report = report_on(sheet, cold_night)
  coldest = report.coldest()?.temperature.round_to(1)
  (coldest, report.damp.size, report.moldy().size, report.balance.entering.round_to(1))
}

test "a cavity between two leaves of brick gains nothing beyond 4 cm" {
  (cells, is_upright) = (each(1, 2, 5, 10), each(true, false))
  layers = [
    (Material.outdoors, (0, 19)),
    (Material.brick, (20, 29 + cells)),
    (Material.gap, (25, 24 + cells)),
  ]
  var sheet = Sheet.filled(:room)
  for (material, (first, last)) in layers {
    sheet = if is_upright {
      sheet.plus(material, columns: (first, last))
    } else {
      sheet.plus(material, rows: (first, last))
    }
  }

  expect figures(sheet) == if cells == 1 { (10.2, 60, 0, 46.8) } else { (11.5, 0, 60, 41.0) }
}

// These figures are for Air gap that conducts 0.22 W/(m·K) all the way round.
test "a gap of 2 or 4 cm is no wider where it turns a corner" {
  (cells, coldest, heat) = each((1, 6.740666, 60.129383), (2, 7.675363, 54.998084))
  sheet = Sheet.filled(:outdoors)
    .plus(:brick, columns: (10, 59), rows: (10, 59))
    .plus(:gap, columns: (15, 59), rows: (15, 59))
    .plus(:brick, columns: (15 + cells, 59), rows: (15 + cells, 59))
    .plus(:room, columns: (22, 59), rows: (22, 59))
  report = report_on(sheet, cold_night)
  expect report.coldest()?.temperature.is_near(coldest, 1e-6) == true
  expect report.balance.entering.is_near(heat, 1e-6)
}
