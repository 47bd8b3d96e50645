// How each lining does on one drawing, and which is the thinnest that works.
import ./balance { Balance }
import ./field { Field }
import ./grid { Cell, Direction, cell_count, neighbor }
import ./lining { Lining, Misfit, Side, is_lined }
import ./pockets { counts_as }
import ./report { Report, assess, is_raised, raising_the_margin_clears_no_mark }
import ./sheet { Sheet }

// A lining that fits and settles. `sheet` is the drawing with it on, and `behind` is the lowest
// temperature of the old indoor surface that it covers.
pub data Lined { lining: Lining, sheet: Sheet, report: Report, behind: F64? }

pub type Candidate = lined(Lined) | misfit(Lining, Misfit) | unsettled(Lining)

pub type Goal = no_dew | no_dew_or_mold

pub type Answer = needs_none | thinnest(Lined) | out_of_reach

// `bare` is the drawing's own report. The lined drawing goes the same way as one that's painted.
pub fn try_out(
  lining: Lining,
  drawing: Sheet,
  bare: Report,
  solve: fn(Sheet) -> List<F64>,
) -> Candidate {
  // The report is for the very drawing that trying the lining gives, in the same weather.
  claim if result is :lined(lined) {
    lined.lining == lining
      and is_lined(drawing, lining, lined.sheet)
      and lined.report.field.weather == bare.field.weather
      and every cell in 0..cell_count {
        lined.report.field.sheet.at(cell) == counts_as(lined.sheet, cell)
      }
  }

  // A lining has figures just if it fits and settles.
  claim match lining.fit(drawing) {
    :misfit(why) => result is :misfit(it, reason) and it == lining and reason == why
    :fits(sheet, _) => result is not :misfit(_, _)
      and (result is :lined(_))
        == Balance.measure(Field(sheet, bare.field.weather, solve(sheet))).is_settled()
  }

  claim if result is :lined(lined) and lining.fit(drawing) is :fits(_, cells) {
    if lining.side == :inside {
      is_coldest_behind(lined.behind, bare, lined.report.field, cells)
    } else {
      lined.behind is none
    }
  }

  match lining.fit(drawing) {
    :misfit(why) => :misfit(lining, why)
    :fits(sheet, cells) => match assess(Field(sheet, bare.field.weather, solve(sheet))) {
      :unsettled(_) => :unsettled(lining)
      :settled(report) => {
        behind = if lining.side == :inside {
          coldest_behind(bare, report.field, cells)
        } else {
          none
        }

        :lined(Lined { lining, sheet, report, behind })
      }
    }
  }
}

spec fn is_covered(cell: Cell, taken: [Cell]) -> Bool {
  any direction: Direction { neighbor(cell, direction) is some(next) and taken.has(next) }
}

spec fn is_coldest_behind(behind: F64?, bare: Report, lined: Field, taken: [Cell]) -> Bool {
  opaque

  lowest = behind else return every surface in bare.surfaces { not is_covered(surface.cell, taken) }
  (any surface in bare.surfaces {
    is_covered(surface.cell, taken) and lowest == lined.at(surface.cell)
  })
    and every surface in bare.surfaces {
      if is_covered(surface.cell, taken) { lowest <= lined.at(surface.cell) }
    }
}

// Returns none if the lining shares no side with the old surface.
fn coldest_behind(bare: Report, lined: Field, taken: [Cell]) -> F64? {
  claim is_coldest_behind(result, bare, lined, taken)

  bare.surfaces
    .filter(surface => {
      Direction.all.any(it => neighbor(surface.cell, it) is some(next) and taken.has(next))
    })
    .map(surface => lined.at(surface.cell))
    .min()
}

pub fn Lined.needs_vapor_barrier(self) -> Bool {
  @behind is some(temperature) and temperature <= @report.field.weather.dew_point()
}

// This goes by each surface's temperature, and not by the lists that the page counts.
spec fn is_safe(report: Report, goal: Goal) -> Bool {
  weather = report.field.weather
  every surface in report.surfaces {
    not (surface.temperature <= weather.dew_point())
      and (if goal == :no_dew_or_mold { not (surface.temperature <= weather.mold_point()) })
  }
}

fn Goal.is_met(self, report: Report) -> Bool {
  claim result == is_safe(report, self)

  report.damp.is_empty() and (self == :no_dew or report.moldy().is_empty())
}

// Thicker isn't always better, so this looks at every candidate.
pub fn answer(bare: Report, candidates: [Candidate], side: Side, goal: Goal) -> Answer {
  claim (result is :needs_none) == is_safe(bare, goal)
  claim if result is :thinnest(named) {
    named.lining.side == side
      and is_safe(named.report, goal)
      and any candidate in candidates { candidate is :lined(it) and identical(it, named) }
  }

  // No lining that works is passed over for a thicker one, or for none.
  claim every candidate in candidates {
    if candidate is :lined(it) and it.lining.side == side and is_safe(it.report, goal) {
      match result {
        :needs_none => true
        :thinnest(named) => named.lining.thickness <= it.lining.thickness
        :out_of_reach => false
      }
    }
  }

  if goal.is_met(bare) { return :needs_none }
  var best = Answer.out_of_reach
  for candidate in candidates {
    :lined(it) = candidate else continue
    if best is :thinnest(named) and named.lining.thickness <= it.lining.thickness { continue }
    if it.lining.side == side and goal.is_met(it.report) { best = :thinnest(it) }
  }

  best
}

// `low` and `high` are the same linings, tried with a smaller margin and a larger one.
pub proof fn raising_the_margin_names_no_thinner_lining(
  bare: (Report, Report),
  low: [Candidate],
  high: [Candidate],
  side: Side,
  goal: Goal,
) {
  require is_raised(bare.0, bare.1), low.size == high.size
  require every i in 0..high.size {
    if high[i] is :lined(after) {
      low[i] is :lined(before)
        and before.lining == after.lining
        and is_raised(before.report, after.report)
    }
  }

  claim match (answer(bare.0, low, side, goal), answer(bare.1, high, side, goal)) {
    (:needs_none, _) | (_, :out_of_reach) => true
    (:thinnest(before), :thinnest(after)) => before.lining.thickness <= after.lining.thickness
    else => false
  }

  safe_with_less_margin(bare.0, bare.1, goal)
}

proof fn safe_with_less_margin(low: Report, high: Report, goal: Goal) {
  require is_raised(low, high)
  claim if is_safe(high, goal) { is_safe(low, goal) }

  if low.damp.first() is some(cell) { raising_the_margin_clears_no_mark(low, high, cell) }
  if low.moldy().first() is some(cell) { raising_the_margin_clears_no_mark(low, high, cell) }
  prove if goal.is_met(high) { goal.is_met(low) }
}
