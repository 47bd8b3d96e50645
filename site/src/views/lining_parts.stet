// What the answers and the list of linings both have.
import page
import widgets/toasts
import ../rules/lining { Lining }
import ../rules/survey { Lined }
import ../state/finder
import ../state/hand
import ../state/wall
import ./units { centimeters }

pub fn name_of(lining: Lining) -> Text { "{lining.side.label} {centimeters(lining.thickness)}" }

pub view BarrierWarning() {
  <span class="badge warning">"Needs a vapor barrier"</span>
}

// `purpose` tells apart the buttons for a lining that's offered more than once.
pub view TryButton(lined: Lined, purpose: Str = "") {
  <button
    class="small"
    aria-label="Try {name_of(lined.lining).lower_ascii()}{purpose}"
    on.click={put_on(lined)}
  >
    "Try"
  </button>
}

fn put_on(lined: Lined) {
  if finder.put_on(lined) {
    toasts.show("{name_of(lined.lining)} is on the drawing. Undo takes it off.")
  }

  show_drawing()
}

// Scrolling at once could put a slider under the second half of a double click, which would move
// it.
action show_drawing() {
  restart if running

  await sleep(500ms)
  if wall.stroke is not none { return }
  before = page.rect("#built")
  Window.scroll_into_view("built")
  await next_draw()
  if page.rect("#built") != before { hand.notice_scroll() }
}
