import ./grid { Line }
import ./helpers { Mirror, brick_wall, mirrored, report_on, widths_by_hand }
import ./materials { Material }
import ./weather { cold_night }

// Returns the coldest surface, the damp cells, those that only risk mold, and the heat.
fn figures(sheet: Sheet) -> (F64?, Int, Int, F64) {
  report = report_on(sheet, cold_night)
  coldest = report.coldest()?.temperature.round_to(1)
  (coldest, report.damp.size, report.moldy().size, report.balance.entering.round_to(1))
}

test "a cavity between two leaves of brick gains nothing beyond 4 cm" {
  (cells, is_upright) = (each(1, 2, 5, 10), each(true, false))
  layers = [
    (Material.outdoors, (0, 19)),
    (Material.brick, (20, 29 + cells)),
    (Material.gap, (25, 24 + cells)),
  ]
  var sheet = Sheet.filled(:room)
  for (material, (first, last)) in layers {
    sheet = if is_upright {
      sheet.plus(material, columns: (first, last))
    } else {
      sheet.plus(material, rows: (first, last))
    }
  }

  expect figures(sheet) == if cells == 1 { (10.2, 60, 0, 46.8) } else { (11.5, 0, 60, 41.0) }
}

// These figures are for Air gap that conducts 0.22 W/(m·K) all the way round.
test "a gap of 2 or 4 cm is no wider where it turns a corner" {
  (cells, coldest, heat) = each((1, 6.740666, 60.129383), (2, 7.675363, 54.998084))
  sheet = Sheet.filled(:outdoors)
    .plus(:brick, columns: (10, 59), rows: (10, 59))
    .plus(:gap, columns: (15, 59), rows: (15, 59))
    .plus(:brick, columns: (15 + cells, 59), rows: (15 + cells, 59))
    .plus(:room, columns: (22, 59), rows: (22, 59))
  report = report_on(sheet, cold_night)
  expect report.coldest()?.temperature.is_near(coldest, 1e-6) == true
  expect report.balance.entering.is_near(heat, 1e-6)
}

test "sealed room air and the Air gap that it touches are one cavity" {
  gap = brick_wall().plus(:gap, columns: (12, 19))
  mixed = gap.plus(:room, columns: (14, 17), rows: (1, 58))
  expect report_on(mixed, cold_night).surfaces == report_on(gap, cold_night).surfaces
}

test "a thin gap stays thin where it crosses another, or opens into a hollow" {
  sheet = Sheet.filled(:brick)
    .plus(:gap, columns: (10, 11))
    .plus(:gap, rows: (10, 11))
    .plus(:gap, columns: (30, 39), rows: (8, 13))
  expect [9, 10, 29, 30, 39, 40].map(column => widths(sheet)[cell_at(column, 10)])
    == [2, 2, 2, 6, 6, 2]
}

type Span = Int where 0 <= it < 16

// Each hollow has a left, a top, and how far it goes on from those. They often meet.
fn hollowed(hollows: [(Span, Line, Span, Span)], offset: Line) -> Sheet {
  var sheet = brick_wall()
  for (across, top, width, height) in hollows {
    left = min(offset + across, 59)
    sheet =
      sheet.plus(:gap, columns: (left, min(left + width, 59)), rows: (top, min(top + height, 59)))
  }

  sheet
}

test "each cell of any cavity is as wide as the largest square that it's in" (
  hollows: List<(Span, Line, Span, Span)>,
  offset: Line,
) {
  set_time_limit(120s)
  sheet = hollowed(hollows, offset)
  expect widths(sheet).map(width => Int(width)) == widths_by_hand(sheet)
}

// Any turn is two of these mirrors.
test "a wall with any cavities reads the same in a mirror" (
  hollows: List<(Span, Line, Span, Span)>,
  mirror: Mirror,
) {
  set_time_limit(120s)
  sheet = hollowed(hollows, 10)
  (plain, other) = (report_on(sheet, cold_night), report_on(mirrored(sheet, mirror), cold_night))
  expect plain.balance.entering.is_near(other.balance.entering, 1e-6)
  temperatures = other.surfaces.map(it => it.temperature).sorted()
  for i, temperature in plain.surfaces.map(it => it.temperature).sorted() {
    expect temperature.is_near(temperatures[i], 1e-6)
  }
}
