// Only a press that's aimed at a picture paints on it.
import random
import test_tabs { BoundingBox, BrowserTab, css, open_tab, wait }
import ../steps { figures, find_linings, paint, shape_of }

with test_tabs

type Pointer = mouse | finger

// These tests wait a lot, which is quicker with few frames.
fn open_window(width: Int, height: Int) -> BrowserTab {
  tab = open_tab("/")
  tab.resize(width, height)
  tab.set_frame_rate(4)
  tab
}

fn has_dialog(tab: BrowserTab) -> Bool { tab.count(css("dialog")) > 0 }

fn front_of(tab: BrowserTab) -> Text {
  css(if has_dialog(tab) { "dialog" } else { "main" })
}

// Presses at a point of the window, whatever is there.
fn press_at(tab: BrowserTab, pointer: Pointer, point: (F64, F64)) {
  front = front_of(tab)
  box = tab.bounding_box(front)
  (x, y) = (point.0 - box.x, point.1 - box.y)
  match pointer {
    :mouse => {
      tab.point_at(front, x, y)
      tab.pointer_down()
      tab.pointer_up()
    }
    :finger => {
      tab.finger_down(front, x, y)
      tab.finger_up()
    }
  }
}

fn middle_of(box: BoundingBox) -> (F64, F64) { (box.x + box.width / 2.0, box.y + box.height / 2.0) }

fn is_on(tab: BrowserTab, selector: Str, point: (F64, F64)) -> Bool {
  tab.bounding_boxes(css(selector))
    .any(box => 0.0 < point.0 - box.x < box.width and 0.0 < point.1 - box.y < box.height)
}

test "a double click or tap on Open shows the version as it was saved" {
  set_time_limit(120s)
  (pointer, tool, height) = (each(Pointer.all), each("Box", "Fill"), each(844, 800))
  tab = open_window(390, height)
  paint(tab, "Steel", (3, 7), (8, 7))
  tab.click(tool)
  tab.scroll_by(css("main"), 0.0, 9000.0)
  spot = middle_of(tab.bounding_box("Open Patch in the corner"))
  press_at(tab, pointer, spot)
  wait(150ms)
  expect is_on(tab, ".picture", spot)
  press_at(tab, pointer, spot)
  expect figures(tab)[2] == "26 of 68" and figures(tab)[4] == "39.6 W/m"
  expect tab.texts(css(".versions .name"))[1] == "Patch in the corner Showing"

  wait(1s)
  press_at(tab, pointer, spot)
  expect shape_of(tab, "steel") != ""
  for _ in 0..2 { tab.click("Undo") }
  expect shape_of(tab, "steel") == "M3 7H9v1H3z" and shape_of(tab, "insulation") == ""
}

test "a double click on Cancel or Delete leaves the drawing as it was" {
  set_time_limit(120s)
  (width, height) = each((1920, 1080), (2560, 1300))
  tab = open_window(width, height)
  tab.click(each("Box", "Fill"))
  for (answer, left) in [("Cancel", 3), ("Delete", 2)] {
    tab.click("Delete As built")
    wait(1s)
    tab.double_click(answer)
    expect tab.count(css(".versions tbody tr")) == left
    expect figures(tab)[2] == "24 of 70" and tab.is_disabled("Undo")
    wait(1s)
  }
}

test "a double click beside How it works doesn't paint, nor does a press that Try's scroll overtakes" {
  set_time_limit(120s)
  tab = open_window(1000, 500)
  tab.click("Air gap")
  tab.click("How it works")
  for _ in 0..2 { press_at(tab, :mouse, (60.0, 400.0)) }
  expect not has_dialog(tab) and is_on(tab, ".picture", (60.0, 400.0))

  tab.set_frame_rate(60)
  find_linings(tab)
  button = "Try inside 4 cm, against dew"
  tab.scroll_by(css("main"), 0.0, tab.bounding_box(button).y - 350.0)
  spot = middle_of(tab.bounding_box(button))
  next = (spot.0 - each(0.0, 100.0), spot.1)
  press_at(tab, :mouse, spot)
  wait(600ms)
  expect is_on(tab, ".picture", next)
  press_at(tab, :mouse, next)
  expect figures(tab)[2] == "0 of 66" and shape_of(tab, "gap") == ""
  wait(1s)
  press_at(tab, :mouse, next)
  expect shape_of(tab, "gap") != ""
}

test "presses that are aimed at a picture all paint, however quick" {
  set_time_limit(120s)
  pointer = each(Pointer.all)
  tab = open_window(390, 844)
  picture = tab.bounding_box(css("#built"))
  press_at(tab, pointer, middle_of(tab.bounding_box("Air gap")))
  for column in [3.5, 4.5, 5.5] {
    press_at(tab, pointer, (picture.x + picture.width * column / 60.0, picture.y + 1.0))
  }

  expect shape_of(tab, "gap") == "M3 0H6v1H3z"
}

// Presses three times, at uneven speed and with an unsteady hand. Returns whether a picture came
// under the pointer.
fn hammer(tab: BrowserTab, pointer: Pointer, spot: (F64, F64), edit rng: random.Rng) -> Bool {
  var was_on_picture = false
  press_at(tab, pointer, spot)
  for _ in 0..2 {
    wait(Duration.from_ms(50 + rng.below(400)))
    wobble = F64(rng.below(if pointer == :finger { 25 } else { 5 }))
    again = (spot.0 - wobble, spot.1 + wobble)
    if has_dialog(tab) or not is_on(tab, "main", again) { break }
    was_on_picture = was_on_picture or is_on(tab, ".picture", again)
    press_at(tab, pointer, again)
  }

  wait(1s)
  was_on_picture
}

// No example has an Air gap, so any that's in the drawing has been painted.
test "no second or third press on any button paints, however the page has moved under it" {
  set_time_limit(240s)
  (width, height, pointer) = each((390, 844, Pointer.finger), (600, 1300, Pointer.mouse))
  tab = open_window(width, height)
  tab.click("Air gap")
  buttons = css("button:not(.materials *, th *, .toast *)")
  var rng = random.new(width), near_misses = 0
  for position in reverse 0..tab.bounding_boxes(buttons).size {
    top = tab.bounding_boxes(buttons).get(position)?.y else continue
    tab.scroll_by(css("main"), 0.0, top - F64(height / 3 + rng.below(height / 3)))
    var next: BoundingBox? = tab.bounding_boxes(buttons)[position]
    while next is some(button) {
      if hammer(tab, pointer, middle_of(button), edit rng) { near_misses += 1 }
      expect shape_of(tab, "gap") == ""
      next = if has_dialog(tab) { tab.bounding_boxes(css("dialog button")).first() } else { none }
    }
  }

  expect near_misses > 0
}
