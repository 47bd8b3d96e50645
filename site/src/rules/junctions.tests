import ./comparison { Verdict, compare }
import ./helpers { report_on }
import ./weather { cold_night }

fn verdicts(junction: Junction) -> List<Verdict> {
  before = report_on(junction.as_built(), cold_night)
  junction.repairs().filter_map(it => compare(before, report_on(it.sheet, cold_night))?.verdict)
}

test "each example has a repair that fails, and then one that works" {
  expect verdicts(:corner) == [:moved, :cured]
  expect verdicts(:window) == [:worse, :mixed, :cured]
  expect verdicts(:balcony) == [:moved, :cured]
  expect verdicts(:frame) == [:moved, :cured]
}
