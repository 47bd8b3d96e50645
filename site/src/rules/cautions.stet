// What in a drawing can make a whole wall read warmer than it is. None of this changes a figure.
import ./pockets { as_counted }
import ./sheet { Sheet }
import ./walks { Turn }

pub type Caution = slants

// Cells can't tell a slant from steps, so it takes this many turns, at most this many cells apart.
pub const slant_turns = 6
pub const longest_step = 5

pub fn cautions_for(drawing: Sheet) -> List<Caution> {
  Caution.all.filter(caution => match caution {
    :slants => slants(as_counted(drawing))
  })
}

fn slants(sheet: Sheet) -> Bool {
  walks.stretches(sheet).any(stretch => has_zigzag(walks.turns(sheet, stretch)))
}

// Whether this turn goes the other way from the one before, and is at most 10 cm from it.
spec fn goes_on(turns: [Turn], i: Int) -> Bool {
  1 <= i < turns.size
    and turns[i].is_left != turns[i - 1].is_left
    and 2 * (turns[i].at - turns[i - 1].at) <= 10
}

spec fn is_sixth(turns: [Turn], last: Int) -> Bool {
  every i in last - 4..=last { goes_on(turns, i) }
}

fn has_zigzag(turns: [Turn]) -> Bool {
  claim result == any last in 0..turns.size { is_sixth(turns, last) }

  var run = 1
  for i in 1..turns.size {
    invariant 1 <= run <= min(i, 5) and not goes_on(turns, i - run)
    invariant every j in i - run + 1..i { goes_on(turns, j) }
    invariant every last in 0..i { not is_sixth(turns, last) }

    is_near = turns[i].at - turns[i - 1].at <= longest_step
    run = if is_near and turns[i].is_left != turns[i - 1].is_left { run + 1 } else { 1 }
    if run == slant_turns { return true }
  }

  false
}
