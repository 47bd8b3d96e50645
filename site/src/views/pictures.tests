import test_tabs { BrowserTab, css, open_tab, wait }
import ../steps { enter, figures, hold, open_plain_wall, paint, point, set_margin, shape_of }

with test_tabs

// Another 10 cm of insulation brings the wall's resistance to 3.615 m²·K/W.
test "the results follow a box as it's dragged, even past the edge" {
  tab = open_plain_wall()
  hold(tab, (15, 0), (19, 63))
  expect figures(tab) == ["18.3 °C", "10.7 °C", "0 of 60", "0", "8.3 W/m"]
  tab.pointer_up()
  point(tab, 3, 3)
  tab.reload()
  expect figures(tab) == ["18.3 °C", "10.7 °C", "0 of 60", "0", "8.3 W/m"]
}

test "the brush and the fill paint with the chosen material" {
  tab = open_plain_wall()
  tab.click("Fill")
  paint(tab, "Concrete", (25, 9), (50, 9))
  expect figures(tab) == ["6.0 °C", "10.7 °C", "60 of 60", "0", "67.2 W/m"]
  tab.click("Brush")
  tab.type("Brush width", "2")
  expect tab.is_visible("4 cm")
  paint(tab, "Steel", (3, 7), (8, 7))
  expect shape_of(tab, "steel") == "M3 7H10v1H3zM3 8H10v1H3z"
}

test "a stroke or a fresh start is one step to undo, and a stroke that changes nothing is none" {
  tab = open_plain_wall()
  paint(tab, "Steel", (3, 7), (8, 7))
  paint(tab, "Steel", (3, 7), (8, 7))
  tab.click("Start over")
  expect shape_of(tab, "steel") == ""
  tab.click("Undo")
  expect shape_of(tab, "steel") == "M3 7H9v1H3z"
  tab.click("Undo")
  expect shape_of(tab, "steel") == "" and tab.is_disabled("Undo")
  tab.click("Redo")
  expect shape_of(tab, "steel") == "M3 7H9v1H3z"
  tab.click("Redo")
  expect shape_of(tab, "steel") == "" and tab.is_disabled("Redo")
}

test "each junction keeps its own drawing and its own Undo" {
  tab = open_plain_wall()
  paint(tab, "Steel", (3, 7), (8, 7))
  tab.click("Corner")
  expect shape_of(tab, "steel") == "" and tab.is_disabled("Undo")
  tab.click("Your own")
  expect shape_of(tab, "steel") == "M3 7H9v1H3z" and tab.is_enabled("Undo")
}

test "Undo can't erase what another tab has painted" {
  first = open_plain_wall()
  paint(first, "Steel", (3, 7), (8, 7))
  second = open_plain_wall()
  paint(second, "Steel", (3, 9), (8, 9))
  expect shape_of(first, "steel") == "M3 7H9v1H3zM3 9H9v1H3z" and first.is_disabled("Undo")
}

test "a touch that's interrupted paints nothing, and a second finger is ignored" {
  tab = open_plain_wall()
  tab.finger_down(css("#built"), 3.5, 7.5)
  tab.finger_move(css("#built"), 18.5, 17.5)
  tab.cancel_touch()
  expect shape_of(tab, "insulation") == ""
  tab.finger_down(css("#built"), 3.5, 7.5)
  tab.finger_down(css("#built"), 50.5, 50.5, finger: 2)
  tab.finger_up(finger: 2)
  tab.finger_move(css("#built"), 18.5, 7.5)
  tab.finger_up()
  expect shape_of(tab, "insulation") == "M3 7H19v1H3z" and tab.is_enabled("Undo")
}

test "a drawing that isn't a whole wall is explained" {
  tab = open_plain_wall()
  expect tab.count(css(".alert")) == 0
  paint(tab, "Room air", (20, 5), (37, 5))
  expect tab.has_text(css(".alert"), "The room is open to the outdoors.")
  paint(tab, "Brick", (0, 0), (30, 59))
  expect tab.has_text(css(".alert"), "There's no outdoor air")
  paint(tab, "Brick", (0, 0), (59, 59))
  expect tab.has_text(css(".alert"), "There's no indoor surface") and figures(tab).is_empty()
}

test "the coldest spot's tag doesn't cover the damp on a wall that's beside it" {
  tab = open_plain_wall()
  paint(tab, "Concrete", (20, 0), (59, 5))
  paint(tab, "Brick", (20, 12), (59, 15))
  tab.type("Humidity slider", "99")
  tag = tab.bounding_box(css("#built .cold-spot rect"))
  expect tab.bounding_boxes(css("#built .damp-cells rect")).count(mark => mark.overlaps(tag)) == 0
}

// In SVG, whatever comes later is on top. The cursor is only an outline.
test "nothing but the cursor is drawn over the marks of damp and mold, in any picture" {
  tab = open_tab("/")
  tab.click("Open Patch in the corner")
  point(tab, 30, 30)
  expect tab.count(css(".picture > .cursor, .picture > .old-spot, .picture > .cold-spot")) == 6
  expect tab.count(css("svg > .moldy-cells + .damp-cells")) == 5
  expect tab.count(css(".damp-cells ~ :not(.cursor)")) == 0
}

test "Undo brings back a drawing after another tab has painted a different junction" {
  first = open_plain_wall()
  paint(first, "Steel", (3, 7), (8, 7))
  first.click("Start over")
  paint(open_tab("/"), "Timber", (3, 9), (8, 9))
  expect first.is_enabled("Undo")
  first.click("Undo")
  expect shape_of(first, "steel") == "M3 7H9v1H3z"
}

test "on a hot day, the thermal picture has the room dark and the outdoors light" {
  tab = open_plain_wall()
  enter(tab, "Outdoors, °C", "35")
  expect tab.attribute(css("#thermal .cold-air"), "d")?.starts_with("M38 0H60") == true
  expect tab.attribute(css("#thermal .warm-air"), "d")?.starts_with("M0 0H20") == true
}

test "whichever air is colder is the dark one, and has its name written to show on that" {
  set_time_limit(120s)
  tab = open_plain_wall()
  for indoor in [-50, 20, 50] {
    enter(tab, "Indoors, °C", "{indoor}")
    for outdoor in [-50, 19, 21, 50] {
      enter(tab, "Outdoors, °C", "{outdoor}")
      (start, name) = if indoor < outdoor { ("M38 ", "Room") } else { ("M0 ", "Outdoors") }
      expect tab.attribute(css("#thermal .cold-air"), "d")?.starts_with(start) == true
      expect tab.has_text(css("#thermal .air-name.on-cold"), name)
    }
  }
}

test "a finger only reads the thermal picture, and a mouse paints on it" {
  tab = open_plain_wall()
  tab.finger_down(css("#thermal"), 37.5, 9.5)
  tab.finger_up()
  expect shape_of(tab, "insulation") == "" and tab.is_disabled("Undo")
  expect tab.texts(css(".probe")) == ["Brick: 11.7 °C on its surface, at risk of mold"]
  wait(1s)
  tab.point_at(css("#thermal"), 37.5, 9.5)
  tab.pointer_down()
  tab.pointer_up()
  expect shape_of(tab, "insulation") == "M37 9H38v1H37z"
}

fn bands(tab: BrowserTab) -> List<Text?> {
  List.filled_by(20, i => tab.attribute(css(".bands > :nth-child({i + 1})"), "d"))
}

test "the margin leaves the picture's colors, scale and lines as they are" {
  tab = open_tab("/")
  (colors, lines) = (bands(tab), tab.attribute(css(".flow-lines"), "d"))
  set_margin(tab, "5")
  expect bands(tab) == colors and tab.attribute(css(".flow-lines"), "d") == lines
  expect tab.texts(css(".scale span")) == ["−5.0 °C", "20.0 °C"]
}
