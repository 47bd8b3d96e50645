// What the page shows when the solver's answer doesn't balance.
import test_tabs { BrowserTab, css, open_tab }
import ../rules/grid { cell_at }
import ../steps {
  answers, enter, figures, find_linings, linings, open_plain_wall, paint, point, worded,
}

// Each is an error in the chills of two cells on the plain wall's indoor surface.
table Fault   | upper: F64 | lower: F64 {
  slight      | 1e-5       | 0.0
  gross       | 0.2        | 0.2
  cancels_out | 0.2        | -0.2
}

// This goes wrong on any drawing that has steel in it.
type FaultySolver { fault: Fault }

FaultySolver is Solver {
  fn solve(self, sheet: Sheet) -> List<F64> {
    var chills = solver.solve(sheet)
    if sheet.has(:steel) {
      chills[cell_at(37, 10)] += @fault.upper
      chills[cell_at(37, 50)] += @fault.lower
    }

    chills
  }
}

// A speck of steel in the outdoor air sets off the fault, and changes nothing else.
fn unsettle(tab: BrowserTab) { paint(tab, "Steel", (3, 7), (3, 7)) }

// These are the parts of the page that give results for the drawing.
const results: List<Text> = [
  ".findings .headline", ".nearby .headline", ".findings dd", "#thermal .bands",
  "#thermal .flow-lines", ".scale small", "#built .damp-cells", "#thermal .damp-cells",
  "#built .moldy-cells", "#thermal .moldy-cells", "#built .cold-spot", "#thermal .cold-spot",
  ".graph",
]

test "a drawing that doesn't settle says so, and shows no results until it's undone"
    with test_tabs, Solver = FaultySolver { fault: each(Fault.all) } {
  tab = open_plain_wall()
  unsettle(tab)
  expect tab.texts(css(".books .status")) == ["Not settled"]
  expect tab.texts(css(".alert")) == ["The heat doesn't balance, so there are no results to show."]
  expect results.filter(part => tab.count(css(part)) > 0) == []
  point(tab, 37, 9)
  expect tab.texts(css(".probe")) == ["A plain wall, for you to turn into your own junction."]

  tab.click("Undo")
  expect tab.texts(css(".books .status, .alert")) == ["Settled"]
  expect results.filter(part => tab.count(css(part)) == 0) == []
}

// Two cells are 5 °C too cold, so each draws 5 × 0.02 / 0.263 W/m more from the room. The speck
// is at the outdoor temperature, and no more heat leaves.
test "the totals that don't agree are given as they are"
    with test_tabs, Solver = FaultySolver { fault: :gross } {
  tab = open_plain_wall()
  unsettle(tab)
  expect tab.texts(css(".books span")) == [
    "Not settled",
    "Heat enters at 40.363 W/m and leaves at 39.602 W/m. They have to agree within 0.001 W/m.",
  ]
}

test "a version that doesn't settle has no figures, and no verdict rests on it"
    with test_tabs, Solver = FaultySolver { fault: :slight } {
  no_verdict: List<Text> = [
    "To be compared, both need a whole wall between the two airs, and have to be settled.",
  ]
  tab = open_plain_wall()
  tab.type("Humidity slider", "60")
  enter(tab, "Name for this version", "Sound")
  unsettle(tab)
  enter(tab, "Name for this version", "Faulty")
  expect tab.texts(css(".trial p, .trial .badge")) == no_verdict
  expect tab.texts(css("tbody tr"))
    == ["Sound 11.7 °C 60 0 39.6 W/m The one to beat Open", "Faulty Showing Not settled Open"]
  expect tab.count(css("tbody tr:nth-child(1) .damp-cells")) == 1
  expect tab.count(css("tbody tr:nth-child(2) .damp-cells")) == 0

  // Now the drawing is settled, but the version to beat isn't.
  tab.type("Version to compare with", "Faulty")
  tab.click("Open Sound")
  expect figures(tab)[2] == "60 of 60"
  expect tab.texts(css(".trial p, .trial .badge")) == no_verdict
  expect tab.texts(css("tbody tr"))
    == ["Sound Showing 11.7 °C 60 0 39.6 W/m Open", "Faulty Not settled The one to beat Open"]
  expect tab.texts(css(".graph .legend")) == ["Now", "Mold", "Dew"]
  expect tab.attribute(css("path.before"), "d") == ""
}

test "a drawing that doesn't settle gets that reason in place of any linings"
    with test_tabs, Solver = FaultySolver { fault: :slight } {
  set_time_limit(120s)
  tab = open_plain_wall()
  find_linings(tab)
  expect answers(tab).size == 4
  unsettle(tab)
  expect tab.texts(css(".linings .alert, .linings dd, .linings td"))
    == ["No lining can be tried. This drawing isn't settled, since its heat doesn't balance."]
}

// This goes wrong on the plain wall's thinnest outside lining, and on no other.
type FaultyOnOneLining {}

FaultyOnOneLining is Solver {
  fn solve(self, sheet: Sheet) -> List<F64> {
    var chills = solver.solve(sheet)
    if sheet.at(19) == :insulation and sheet.at(18) == :outdoors { chills[cell_at(37, 10)] += 1e-5 }
    chills
  }
}

test "a lining that doesn't settle says so, has no figures, and isn't named"
    with test_tabs, Solver = FaultyOnOneLining {} {
  set_time_limit(120s)
  tab = open_plain_wall()
  find_linings(tab)
  expect linings(tab)[10] == "Outside 2 cm Not settled. Its heat doesn't balance."
  expect answers(tab) == worded(["needs none", "2", "needs none", "4"])
}
