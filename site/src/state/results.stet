// The answer for the wall that's showing. It's all derived, so it can never be out of date.
import ../rules/cautions { Caution, cautions_for }
import ../rules/field { Field }
import ../rules/report { Report, assess }
import ./climate
import ./solving { Solver }
import ./wall

live chills = Solver.solve(wall.sheet)

pub live outcome = assess(Field(wall.sheet, climate.current, @chills))
pub live settled: Report? = @outcome.report()
pub live cautions: List<Caution> = if @is_whole { cautions_for(wall.sheet) } else { [] }

live is_whole = @settled is some(report) and report.flaw() is none
