// The answer for the wall that's showing. It's all derived, so it can never be out of date.
import ../rules/cautions { Caution, can_get_cautions, cautions_for }
import ../rules/field { Field }
import ../rules/report { Report, assess }
import ./climate
import ./solving { Solver }
import ./wall

live chills = Solver.solve(wall.sheet)

pub live outcome = assess(Field(wall.sheet, climate.current, @chills))
pub live settled: Report? = @outcome.report()
pub live cautions: List<Caution> = if @is_checked { cautions_for(wall.sheet) } else { [] }

// This is a value of its own, so that a change in the weather doesn't search the drawing again.
live is_checked = can_get_cautions(@settled)
