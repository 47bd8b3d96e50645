// Tries every lining on the drawing that's showing. That's twenty walls to solve, so it waits until
// the person has stopped changing things, and then solves one in each frame.
import ../rules/lining
import ../rules/report { Flaw, Report }
import ../rules/sheet { Sheet }
import ../rules/survey { Candidate, Lined, try_out }
import ./climate
import ./results
import ./solving { Solver }
import ./wall

// A slider that's being dragged seldom rests for this long.
const pause = 200ms

pub data Survey { drawing: Sheet, bare: Report, candidates: List<Candidate> }

pub type Obstacle = unsettled | flawed(Flaw)

pub var is_open = false
var latest: Survey? = none

// This waits for the end of a stroke, so that the page doesn't change height under the pointer.
pub live obstacle: Obstacle? = if wall.stroke is none { obstacle_to(results.settled) } else { none }

// A survey is shown only for the drawing and the weather that it was made for.
pub live current: Survey? = if @latest is some(made)
    and made.drawing == wall.sheet
    and made.bare.field.weather == climate.current {
  made
} else {
  none
}

fn obstacle_to(settled: Report?) -> Obstacle? {
  report = settled else return :unsettled
  :flawed(try report.flaw())
}

task search {
  run while @is_open and wall.stroke is none and @obstacle is none and @current is none
  restart on wall.sheet, climate.current

  await sleep(pause)
  (drawing, bare) = (copy wall.sheet, copy results.settled else return)
  var candidates = List<Candidate>()
  for next in lining.all {
    _ = await Window.next_frame()
    candidates.push(try_out(next, drawing, bare, sheet => Solver.solve(sheet)))
  }

  @latest = Survey { drawing, bare, candidates }
}

pub fn toggle() { @is_open = not @is_open }

// Returns false if the drawing has changed since the lining was offered, as it may have in another
// tab. That change is then kept.
pub fn put_on(lined: Lined) -> Bool {
  if @current is none { return false }
  wall.redraw(lined.sheet)
  wall.sheet == lined.sheet
}
