// The wall that's being worked on. Each junction has its own drawing, and its own Undo.
import json { Json }
import storage
import extra/undo { History }
import ../rules/grid { Cell }
import ../rules/junctions { Junction }
import ../rules/merging { first_kept, merge_entries }
import ../rules/sheet { Sheet }
import ../rules/stroke { Pen, Stroke }
import ./keeping

// A junction that has never been painted on isn't here.
pub data Drawings { sheets: Map<Junction, Sheet> = Map() }
pub Drawings is Json

fn Drawings.of(self, wanted: Junction) -> Sheet { @sheets.get(wanted) else wanted.as_built() }

fn merge(before: Drawings, mine: Drawings, kept: Drawings) -> Drawings {
  sheets = merge_entries(before.sheets, mine.sheets, kept.sheets, it => it.as_built(), first_kept)
  Drawings { sheets }
}

// The steps that can be undone or redone, and the drawing that they lead to.
type Trail { steps: History<Sheet>, sheet: Sheet }

const storage_key = "drawings"

live chosen = storage.slot("junction", Junction.corner, area: :session)
live slot = storage.slot(storage_key, Drawings {}, on.outside_change: forget_outdated())
pub live keeper = keeping.keeper(@slot, storage_key, merge, on.save: forget_outdated())

var trails = Map<Junction, Trail>()
pub var stroke: Stroke? = none

pub live junction = @chosen.value
live drawn = @keeper.value.of(@junction)
live history = @trails.get(@junction)?.steps else History<Sheet>.new(max_steps: 100)

// This includes the stroke that's under way, so that the results follow the pointer.
pub live sheet = @stroke?.sheet else @drawn
pub live can_undo = @history.can_undo()
pub live can_redo = @history.can_redo()

pub fn choose(next: Junction) {
  cancel_stroke()
  @chosen.set(next)
}

pub fn begin_stroke(pen: Pen, cell: Cell) { @stroke = Stroke(pen, @drawn, cell) }

pub fn extend_stroke(cell: Cell) {
  if edit @stroke is some(stroke) { stroke.move_to(cell) }
}

pub fn finish_stroke() {
  if @stroke is not none { redraw(copy @sheet) }
}

pub fn cancel_stroke() { @stroke = none }

// Replaces the drawing, in one step that can be undone.
pub fn redraw(next: Sheet) {
  cancel_stroke()
  if next == @drawn { return }
  var steps = copy @history
  steps.record(@drawn)
  keep(next, steps)
}

// In the middle of a stroke, this takes back just that stroke.
pub fn step_back() {
  if @stroke is not none { return cancel_stroke() }
  var steps = copy @history, earlier = copy @drawn
  if steps.undo(edit earlier) { keep(earlier, steps) }
}

pub fn step_forward() {
  cancel_stroke()
  var steps = copy @history, later = copy @drawn
  if steps.redo(edit later) { keep(later, steps) }
}

// A tab that has missed another's painting catches up with that, and its own change is dropped.
fn keep(next: Sheet, take steps: History<Sheet>) {
  (current, shown) = (@junction, @drawn)
  @trails[current] = Trail { steps, sheet: next }
  @keeper.change(it => if it.of(current) == shown { it.sheets[current] = next })
}

// Where another tab has painted, a stroke or an Undo here would erase its work. Elsewhere Undo has
// to stay, since it may hold the only copy of a drawing.
fn forget_outdated() {
  if @stroke?.before != @drawn { cancel_stroke() }
  for painted in Junction.all {
    if @trails.get(painted)?.sheet != @keeper.value.of(painted) { _ = @trails.swap_remove(painted) }
  }
}
