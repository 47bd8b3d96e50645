// Only a press that's aimed at a picture paints on it.
import test_tabs { BrowserTab, css, open_tab, wait }
import ../steps { figures, paint, shape_of }

with test_tabs

type Pointer = mouse | finger

// Presses at a point of the window, whatever is there.
fn press_at(tab: BrowserTab, pointer: Pointer, point: (F64, F64)) {
  main = tab.bounding_box(css("main"))
  (x, y) = (point.0 - main.x, point.1 - main.y)
  match pointer {
    :mouse => {
      tab.point_at(css("main"), x, y)
      tab.pointer_down()
      tab.pointer_up()
    }
    :finger => {
      tab.finger_down(css("main"), x, y)
      tab.finger_up()
    }
  }
}

fn middle_of(tab: BrowserTab, target: Str) -> (F64, F64) {
  box = tab.bounding_box(target)
  (box.x + box.width / 2.0, box.y + box.height / 2.0)
}

fn is_on_a_picture(tab: BrowserTab, point: (F64, F64)) -> Bool {
  tab.bounding_boxes(css(".picture"))
    .any(box => 0.0 < point.0 - box.x < box.width and 0.0 < point.1 - box.y < box.height)
}

test "a double click or tap on Open shows the version as it was saved" {
  set_time_limit(120s)
  (pointer, tool, height) = (each(Pointer.all), each("Box", "Fill"), each(844, 800))
  tab = open_tab("/")
  tab.resize(390, height)
  paint(tab, "Steel", (3, 7), (8, 7))
  tab.click(tool)
  tab.scroll_by(css(".hint, .segmented", showing: "Fill"), 0.0, 9000.0)
  spot = middle_of(tab, "Open Patch in the corner")
  press_at(tab, pointer, spot)
  wait(150ms)
  expect is_on_a_picture(tab, spot)
  press_at(tab, pointer, spot)
  expect figures(tab)[2] == "26 of 68" and figures(tab)[4] == "39.6 W/m"
  expect tab.texts(css(".versions .name"))[1] == "Patch in the corner Showing"

  wait(1s)
  press_at(tab, pointer, spot)
  expect shape_of(tab, "steel") != ""
  for _ in 0..2 { tab.click("Undo") }
  expect shape_of(tab, "steel") == "M3 7H9v1H3z" and shape_of(tab, "insulation") == ""
}

test "a double click on Cancel or Delete leaves the drawing as it was" {
  set_time_limit(120s)
  (width, height) = each((1920, 1080), (2560, 1300))
  tab = open_tab("/")
  tab.resize(width, height)
  tab.click(each("Box", "Fill"))
  for (answer, left) in [("Cancel", 3), ("Delete", 2)] {
    tab.click("Delete As built")
    wait(1s)
    tab.double_click(answer)
    expect tab.count(css(".versions tbody tr")) == left
    expect figures(tab)[2] == "24 of 70" and tab.is_disabled("Undo")
    wait(1s)
  }
}
