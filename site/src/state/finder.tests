import test_tabs { wait }
import ../rules/solver
import ../steps { answers, hold, open_plain_wall, point }

// Every lining of the plain wall has Insulation in its top row, and none of the Corner's versions
// has.
type NoLinings {}

NoLinings is Solver {
  fn solve(self, sheet: Sheet) -> List<F64> {
    if sheet.at(19) == :insulation or sheet.at(38) == :insulation { panic("a lining was solved") }
    solver.solve(sheet)
  }
}

test "no lining is solved while they're put away, during a stroke, or while a slider moves"
    with test_tabs, Solver = NoLinings {} {
  set_time_limit(120s)
  tab = open_plain_wall()
  wait(1s)
  tab.click("Brick")
  tab.click("Find a lining")
  for humidity in 56..60 {
    tab.type("Humidity slider", "{humidity}")
    wait(100ms)
  }

  hold(tab, (38, 10), (40, 20))
  wait(1s)
  point(tab, 41, 30)
  wait(1s)
  expect answers(tab) == [] and tab.is_visible("Waiting for your stroke to end…")
}
