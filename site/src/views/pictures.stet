// The wall is drawn twice: as it's built, and by its temperature.
import ../drawing/flow { follow_heat }
import ../rules/cautions { Caution }
import ../rules/grid { Cell, Line, cell_at, side }
import ../state/climate
import ../state/hand
import ../state/results
import ../state/versions
import ../state/wall
import ./findings { Summary }
import ./marks
import ./probe { Probe }
import ./sealed_air
import ./stray_presses { is_stray }
import ./textures
import ./thermal

live flow = results.settled.map(report => follow_heat(report.field))

// On a phone the cautions are above the thermal picture. They're held as they were during a drag on
// that one, or they'd push it out from under the pointer.
var held_cautions: List<Caution>? = none

task release_cautions {
  run while @held_cautions is not none and wall.stroke is none

  @held_cautions = none
}

pub view Pictures() {
  <div class="pictures">
    <figure>
      <Picture id="built" label="Materials" is_for_fingers={true}>
        <textures.Materials sheet={wall.sheet}/>
      </Picture>
      <figcaption><Probe/><sealed_air.Note/></figcaption>
    </figure>

    // On a phone the findings are two screens down, so their headline is moved up to the painting.
    if results.settled is some(report) {
      <div class="nearby">
        <Summary report={report} cautions={@held_cautions else results.cautions}/>
      </div>
    }
    <figure>
      <Picture id="thermal" label="Temperatures" on.press={@held_cautions = results.cautions}>
        if results.settled is some(report) { <thermal.Temperatures field={report.field}/> }
        if @flow is some(flow) { <thermal.FlowLines flow={flow}/> }
      </Picture>
      <figcaption>
        <thermal.Scale weather={climate.current} watts_a_line={@flow?.watts_each}/>
      </figcaption>
    </figure>
  </div>
}

// A finger paints only where `is_for_fingers` is true, so that a phone has somewhere to scroll by.
// `on.press` comes just before a pointer's stroke can begin.
view Picture(id: HtmlName, label: Str, is_for_fingers: Bool = false, children: view(), on.press) {
  fn press(event: PointerEvent) {
    if event.button == 0 and (is_for_fingers or not event.touch) {
      on.press()
      if not is_stray(event) { hand.press(:pointer(event.id), cell_under(event)) }
    } else {
      hand.point_at(:pointer(event.id), cell_under(event))
    }
  }

  <svg
    id={id}
    class="picture"
    viewBox="0 0 {side} {side}"
    role="application"
    tabindex="0"
    aria-description="The arrows move, and Space starts or ends a stroke."
    aria-label={label}
    on.keydown={paint_by_key(event)}
    on.blur={hand.withdraw(:keys)}
    on.pointerdown={press(event)}
    on.pointermove={hand.point_at(:pointer(event.id), cell_under(event))}
    on.pointerup={hand.lift(:pointer(event.id))}
    on.pointercancel={hand.withdraw(:pointer(event.id))}
    on.pointerleave={if not event.touch { hand.leave() }}
  >
    children()
    <marks.Outlines/>
    if versions.comparison is some(found) and found.verdict == :moved {
      <marks.OldSpot cell={found.from.cell}/>
    }
    if results.settled is some(report) and report.coldest() is some(surface) {
      <marks.ColdSpot surface={surface} report={report}/>
    }
    <sealed_air.Marks/>
    if results.settled is some(report) { <marks.Moisture report={report}/> }
    if hand.cursor is some(cell) {
      <marks.Cursor block={wall.stroke?.box() else hand.pen.tip(cell)}/>
    }
  </svg>
}

fn paint_by_key(event: KeyEvent) {
  if event.ctrl or event.alt or event.meta { return }
  cells = if event.shift { 5 } else { 1 }
  match event.key {
    "ArrowUp" => hand.move(:up, cells)
    "ArrowRight" => hand.move(:right, cells)
    "ArrowDown" => hand.move(:down, cells)
    "ArrowLeft" => hand.move(:left, cells)
    " " | "Enter" => if not event.repeat { hand.press_or_lift() }
    else => return
  }

  event.prevent_default()
}

// A pointer that's dragged off the picture stays on its edge.
fn cell_under(event: PointerEvent) -> Cell {
  cell_at(line_at(event.x / event.width), line_at(event.y / event.height))
}

fn line_at(share: F64) -> Line { (share * F64(side)).floor().to_int_clamped(0, side - 1) }
