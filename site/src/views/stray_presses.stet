// Only a press that's aimed at a picture paints. A picture can also come under a press that was
// meant for something else, when a dialog closes or the page scrolls, and that press is stray.
import page
import ../state/hand
import ../state/wall

// The slowest double click takes this many milliseconds, and its presses are this many pixels
// apart.
const double_press_time = 800.0
const mouse_wobble = 20.0
const finger_wobble = 50.0

const reaction_time = 300ms

// A press that didn't paint may be the first half of a double click. This is where and when it was
// made, and then where and when it was let go. It's none if the latest press painted.
var first_half: PointerEvent? = none

var has_just_scrolled = false

// This is the page's <main>, so that it hears every press. By then a picture has had the press, and
// has begun a stroke if it's going to.
pub view GuardedMain(children: view(), ...main) {
  <main
    on.pointerdown={@first_half = if hand.is_painting_by_pointer { none } else { event }}
    on.pointerup={if @first_half is not none { @first_half = event }}
    ...
  >
    children()
  </main>
}

pub fn is_stray(press: PointerEvent) -> Bool {
  @has_just_scrolled or (@first_half is some(first) and is_double(first, press))
}

fn is_double(first: PointerEvent, second: PointerEvent) -> Bool {
  apart = (second.client_x - first.client_x).hypot(second.client_y - first.client_y)
  second.time_stamp - first.time_stamp <= double_press_time
    and apart <= if second.touch or second.pen { finger_wobble } else { mouse_wobble }
}

// This is for Open. The page moves as part of the click, so the only press that it can overtake is
// that click's second half, which is stray already. Nothing keeps that one off a slider.
pub fn show_drawing() { Window.scroll_into_view("built") }

// This is for Try. It lets a double click finish first, since the second half could otherwise move
// a slider. But by then another press may be on its way, so that has to be guarded against.
pub action show_drawing_after_a_pause() {
  restart if running

  await sleep(500ms)
  if wall.stroke is not none { return }
  before = page.rect("#built")
  show_drawing()
  await next_draw()
  if page.rect("#built") != before { allow_time_to_react() }
}

action allow_time_to_react() {
  restart if running

  @has_just_scrolled = true
  await sleep(reaction_time)
  @has_just_scrolled = false
}
