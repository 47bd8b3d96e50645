// A lining's name, its warning and its Try button, which both the answers and the list show.
import widgets/toasts
import ../rules/lining { Lining }
import ../rules/survey { Lined }
import ../state/finder
import ./stray_presses
import ./units { centimeters }

pub fn name_of(lining: Lining) -> Text { "{lining.side.label} {centimeters(lining.thickness)}" }

pub view BarrierWarning() {
  <span class="badge warning">"Needs a vapor barrier"</span>
}

// `purpose` tells apart the buttons for a lining that's offered more than once.
pub view TryButton(lined: Lined, purpose: Str = "") {
  <button
    class="small"
    aria-label="Try {name_of(lined.lining).lower_ascii()}{purpose}"
    on.click={put_on(lined)}
  >
    "Try"
  </button>
}

fn put_on(lined: Lined) {
  if finder.put_on(lined) {
    toasts.show("{name_of(lined.lining)} is on the drawing. Undo takes it off.")
  }

  stray_presses.show_drawing_after_a_pause()
}
