// The answer for the wall that's showing. It's all derived, so it can never be out of date.
import ../rules/cautions { Caution, cautions_for }
import ../rules/field { Field }
import ../rules/report { Report, assess }
import ../rules/sheet { Sheet }
import ./climate
import ./solving { Solver }
import ./wall

live chills = Solver.solve(wall.sheet)

pub live outcome = assess(Field(wall.sheet, climate.current, @chills))
pub live settled: Report? = @outcome.report()
pub live cautions = @checked.cautions

live checked = caution_check(wall.sheet, @settled)

// Only a whole wall that's settled gets cautions. That's a value of its own, so that a change in
// the weather doesn't set off another search of the drawing.
pub helper caution_check(drawing: Sheet, settled: Report?) {
  live is_whole = settled is some(report) and report.flaw() is none
  pub live cautions: List<Caution> = if @is_whole { cautions_for(drawing) } else { [] }
}
