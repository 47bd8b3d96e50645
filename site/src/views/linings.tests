import test_tabs { BrowserTab, css, open_tab, wait }
import ../steps {
  answers, figures, find_linings, linings, open_plain_wall, paint, set_margin, shape_of,
  turn_steel_to_timber_unheard, worded,
}

with test_tabs

fn open_corner() -> BrowserTab {
  tab = open_tab("/")
  find_linings(tab)
  tab
}

test "the Corner's four answers each have their side and goal, and those inside have the warning" {
  set_time_limit(120s)
  tab = open_corner()
  expect tab.texts(css(".answers h3, .answers dt, .answers dd")) == [
    "Inside",
    "Against dew",
    "4 cm is the thinnest that works. Try Needs a vapor barrier It's −1.6 °C behind the lining.",
    "Against dew and mold",
    "10 cm is the thinnest that works. Try Needs a vapor barrier It's −3.6 °C behind the lining.",
    "Outside",
    "Against dew",
    "2 cm is the thinnest that works. Try",
    "Against dew and mold",
    "6 cm is the thinnest that works. Try",
  ]
}

test "looking changes nothing, and the linings can be put away" {
  set_time_limit(120s)
  tab = open_corner()
  expect tab.is_disabled("Undo") and shape_of(tab, "insulation") == ""
  expect tab.stored(:local, "drawings") is none and tab.stored(:local, "versions") is none
  tab.click("Find a lining")
  expect answers(tab) == [] and tab.attribute("Find a lining", "aria-expanded") == "false"
}

test "trying an answer is one step of Undo, and saves no version" {
  set_time_limit(120s)
  tab = open_corner()
  tab.click("Try inside 10 cm, against dew and mold")
  expect tab.is_visible("Inside 10 cm is on the drawing. Undo takes it off.")
  expect figures(tab) == ["14.7 °C", "10.7 °C", "0 of 60", "0", "8.9 W/m"]
  wait(1s)
  expect answers(tab) == worded(["needs none", "needs none", "needs none", "needs none"])
  expect tab.texts(css(".versions .name"))
    == ["As built", "Patch in the corner", "Insulated outside"]

  tab.click("Undo")
  expect tab.is_disabled("Undo") and tab.texts(css(".versions .name"))[0] == "As built Showing"
  expect answers(tab) == []
  wait(1s)
  expect answers(tab) == worded(["4", "10", "2", "6"])
}

test "the answers follow the weather, the painting and the junction, and old ones never show" {
  set_time_limit(120s)
  tab = open_corner()
  tab.type("Humidity slider", "65")
  expect answers(tab) == [] and tab.is_visible("Working it out…")
  wait(1s)
  expect answers(tab) == worded(["8", "none", "4", "14"])
  paint(tab, "Brick", (3, 9), (8, 59))
  expect answers(tab) == []
  wait(1s)
  expect answers(tab)[2..] == worded(["4", "none"])

  // These come while a search is under way.
  tab.type("Humidity slider", "55")
  wait(300ms)
  tab.click("Window")
  expect answers(tab) == []
  wait(1s)
  expect answers(tab) == worded(["none", "none", "2", "none"])
}

test "the Corner's linings follow the margin, and those of an earlier one never show" {
  set_time_limit(120s)
  (tab, other) = (open_tab("/"), open_tab("/"))
  set_margin(tab, "1")
  find_linings(tab)
  expect answers(tab) == worded(["4", "12", "4", "8"])
  expect linings(tab)[1]
    == "Inside 4 cm 10.7 °C 0 2 18.5 W/m Stops the dew −1.6 °C Needs a vapor barrier Try"

  // The second of these comes while a search is under way.
  changer = each(tab, other)
  for margin in ["3", "2"] {
    set_margin(changer, margin)
    expect answers(tab) == [] and linings(tab)[1] == "Inside 4 cm"
    wait(300ms)
  }

  wanted = worded(["6", "18", "4", "10"])
  always(() => answers(tab) == [] or answers(tab) == wanted, () => wait(1s))
  expect answers(tab) == wanted
}

test "a lining leaves sealed air as it is, and a hole is given as the reason for no linings" {
  set_time_limit(120s)
  tab = open_tab("/")
  paint(tab, "Room air", (21, 21), (22, 22))
  find_linings(tab)
  tab.click("Try inside 4 cm, against dew")
  expect figures(tab)[2] == "0 of 66" and tab.is_visible("4 cells of room air are sealed")
  expect shape_of(tab, "room").starts_with("M21 21H23v1H21zM21 22H23v1H21zM27 27H60")
  tab.click("Undo")
  paint(tab, "Room air", (9, 30), (10, 31))
  wait(1s)
  expect tab.texts(css(".linings .alert, .linings dd, .linings td")) == [
    "No lining can be tried. The room is open to the outdoors. Drafts aren't counted, so close the hole.",
  ]
}

test "a drawing with no room or no outdoors gets that reason" {
  set_time_limit(120s)
  (columns, reason) = each(((0, 19), "no outdoor air"), ((38, 59), "no indoor surface"))
  tab = open_plain_wall()
  paint(tab, "Brick", (columns.0, 0), (columns.1, 59))
  find_linings(tab)
  expect tab.has_text(css(".linings .alert"), reason) and answers(tab) == []
}

test "another tab's painting and weather are taken into account" {
  set_time_limit(120s)
  (tab, other) = (open_corner(), open_tab("/"))
  other.click("Open Insulated outside")
  expect answers(tab) == []
  wait(1s)
  expect answers(tab) == worded(["needs none", "needs none", "needs none", "needs none"])
  other.click("Undo")
  other.type("Humidity slider", "65")
  wait(1s)
  expect answers(tab) == worded(["8", "none", "4", "14"])
}

test "trying a lining doesn't erase painting that this tab has missed" {
  set_time_limit(120s)
  tab = open_plain_wall()
  paint(tab, "Steel", (30, 30), (30, 30))
  find_linings(tab)
  turn_steel_to_timber_unheard(tab)
  tab.click("Try outside 2 cm, against dew and mold")
  expect shape_of(tab, "timber") == "M30 30H31v1H30z" and shape_of(tab, "insulation") == ""
  expect tab.count(css(".toast")) == 0
}

test "a double click tries a lining once, and then brings the drawing into view" {
  set_time_limit(120s)
  tab = open_corner()
  tab.resize(1280, 500)
  tab.double_click("Try inside 4 cm, against dew")
  wait(1s)
  expect figures(tab)[2..4] == ["0 of 66", "2"] and tab.bounding_box(css("#built")).y >= 0.0
  tab.press("ctrl+z")
  expect shape_of(tab, "insulation") == ""
}
