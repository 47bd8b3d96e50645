// Where the page gets its chills. No drawing is known that the solver fails on, so it's behind a
// port, and a test can put a faulty one in its place.
import ../rules/sheet { Sheet }
import ../rules/solver

pub port Solver {
  solve(sheet: Sheet) pure -> List<F64>
}

pub data DirectSolver {}

pub DirectSolver is Solver {
  fn solve(self, sheet: Sheet) -> List<F64> { solver.solve(sheet) }
}
