// What in a drawing can make a whole wall read warmer than it is. None of this changes a figure.
import ./grid { Cell, Direction, Line, cell_at, side }
import ./pockets { as_counted }
import ./report { Report }
import ./sheet { Sheet }
import ./walks { Turn }

pub type Caution = slants | lies_along_edge

// Cells can't tell a slant from steps, so it takes this many turns, at most this many cells apart.
pub const slant_turns = 6
pub const longest_step = 5

// A wall that just crosses the picture's edge is taken to be at most this many cells thick.
pub const thickest_wall = 40

// Only a whole wall that's settled is cautioned about, since no other's figures can be relied on.
pub fn can_get_cautions(settled: Report?) -> Bool {
  settled is some(report) and report.flaw() is none
}

pub fn cautions_for(drawing: Sheet) -> List<Caution> {
  // It's given just when a side has more than 80 cm in a row that's neither of the two airs.
  claim result.has(:lies_along_edge) == any edge: Direction {
    any last in 40..side { is_wall_up_to(drawing, edge, last) }
  }

  Caution.all.filter(caution => match caution {
    :slants => slants(as_counted(drawing))
    :lies_along_edge => Direction.all.any(edge => has_long_wall(drawing, edge))
  })
}

fn slants(sheet: Sheet) -> Bool {
  walks.stretches(sheet).any(stretch => has_zigzag(walks.turns(sheet, stretch)))
}

// Whether this turn goes the other way from the one before, and is at most 10 cm from it.
spec fn goes_on(turns: [Turn], i: Int) -> Bool {
  1 <= i < turns.size
    and turns[i].is_left != turns[i - 1].is_left
    and 2 * (turns[i].at - turns[i - 1].at) <= 10
}

spec fn is_sixth(turns: [Turn], last: Int) -> Bool {
  every i in last - 4..=last { goes_on(turns, i) }
}

fn has_zigzag(turns: [Turn]) -> Bool {
  claim result == any last in 0..turns.size { is_sixth(turns, last) }

  var run = 1
  for i in 1..turns.size {
    invariant 1 <= run <= min(i, 5) and not goes_on(turns, i - run)
    invariant every j in i - run + 1..i { goes_on(turns, j) }

    is_near = turns[i].at - turns[i - 1].at <= longest_step
    run = if is_near and turns[i].is_left != turns[i - 1].is_left { run + 1 } else { 1 }
    if run == slant_turns { return true }
  }

  false
}

// Whether 41 cells are wall, along this side of the picture and ending at `last`.
spec fn is_wall_up_to(sheet: Sheet, edge: Direction, last: Line) -> Bool {
  last >= 40
    and every i in last - 40..=last { sheet.at(on_edge(edge, i)) is not (:room | :outdoors) }
}

fn has_long_wall(sheet: Sheet, edge: Direction) -> Bool {
  claim result == any last in 40..side { is_wall_up_to(sheet, edge, last) }

  var run = 0
  for i in 0..side {
    invariant 0 <= run <= min(i, 40) and (run == i or sheet.at(on_edge(edge, i - run - 1)).is_air())
    invariant every j in i - run..i { sheet.at(on_edge(edge, j)).is_solid() }

    run = if sheet.at(on_edge(edge, i)).is_solid() { run + 1 } else { 0 }
    if run > thickest_wall { return true }
  }

  false
}

fn on_edge(edge: Direction, along: Line) -> Cell {
  match edge {
    :up => cell_at(along, 0)
    :right => cell_at(side - 1, along)
    :down => cell_at(along, side - 1)
    :left => cell_at(0, along)
  }
}
