// The wall is drawn twice: as it's built, and by its temperature.
import ../rules/grid { Cell, Line, cell_at, side }
import ../state/climate
import ../state/hand
import ../state/results
import ../state/wall
import ./marks
import ./textures
import ./thermal

pub view Pictures() {
  <div class="pictures">
    <figure>
      <Picture id="built" label="Materials" is_for_fingers={true}>
        <textures.Materials sheet={wall.sheet}/>
      </Picture>
      <figcaption>{wall.junction.description}</figcaption>
    </figure>
    <figure>
      <Picture id="thermal" label="Temperatures">
        if results.settled is some(report) { <thermal.Temperatures field={report.field}/> }
      </Picture>
      <figcaption><thermal.Scale weather={climate.current}/></figcaption>
    </figure>
  </div>
}

// A finger paints only where `is_for_fingers` is true, so that a phone has somewhere to scroll by.
view Picture(id: HtmlName, label: Str, is_for_fingers: Bool = false, children: view()) {
  // This is the pointer that's painting. Any other is ignored until it's lifted.
  var holder: Int? = none

  fn press(event: PointerEvent) {
    if event.button != 0 or is_busy(event) { return }
    if event.touch and not is_for_fingers { return hand.point_at(cell_under(event)) }
    @holder = event.id
    hand.press(cell_under(event))
  }

  fn release(event: PointerEvent, is_kept: Bool) {
    if @holder != event.id { return }
    @holder = none
    if is_kept { wall.finish_stroke() } else { wall.cancel_stroke() }
  }

  fn is_busy(event: PointerEvent) -> Bool { wall.stroke is not none and @holder != event.id }

  <svg
    id={id}
    class="picture"
    viewBox="0 0 {side} {side}"
    role="img"
    aria-label={label}
    on.pointerdown={press(event)}
    on.pointermove={if not is_busy(event) { hand.point_at(cell_under(event)) }}
    on.pointerup={release(event, true)}
    on.pointercancel={release(event, false)}
    on.pointerleave={if not event.touch and wall.stroke is none { hand.leave() }}
  >
    children()
    <marks.Outlines/>
    if results.settled is some(report) {
      <marks.Moisture report={report}/>
      if report.coldest() is some(surface) { <marks.ColdSpot surface={surface}/> }
    }
    if hand.cursor is some(cell) {
      <marks.Cursor block={wall.stroke?.box() else hand.pen.tip(cell)}/>
    }
  </svg>
}

// A pointer that's dragged off the picture stays on its edge.
fn cell_under(event: PointerEvent) -> Cell {
  cell_at(line_at(event.x / event.width), line_at(event.y / event.height))
}

fn line_at(share: F64) -> Line { (share * F64(side)).floor().to_int_clamped(0, side - 1) }
