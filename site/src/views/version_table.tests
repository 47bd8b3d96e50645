import test_tabs { BrowserTab, css, open_tab }
import ../steps { enter, figures, open_plain_wall, paint, set_margin, shape_of }

with test_tabs

fn open_with_two_versions() -> BrowserTab {
  tab = open_plain_wall()
  enter(tab, "Name for this version", "Bare")
  paint(tab, "Insulation", (15, 0), (19, 59))
  enter(tab, "Name for this version", "Wrapped")
  tab
}

fn listed(tab: BrowserTab) -> List<Text> { tab.texts(css("tbody tr")) }

test "every version is listed with its own figures, in the weather as it is now" {
  tab = open_with_two_versions()
  expect listed(tab) == [
    "Bare 11.7 °C 0 60 39.6 W/m The one to beat Open",
    "Wrapped Showing 18.3 °C 0 0 8.3 W/m Helps Open",
  ]
  enter(tab, "Outdoors, °C", "-20")
  tab.reload()
  expect listed(tab) == [
    "Bare 6.8 °C 60 0 63.4 W/m The one to beat Open",
    "Wrapped Showing 17.2 °C 0 0 13.3 W/m Stops the dew Open",
  ]
  expect tab.count(css(".thumbnail .damp-cells rect")) == 60
}

test "opening a version from a sorted table shows that one, and can be undone" {
  tab = open_with_two_versions()
  paint(tab, "Steel", (3, 7), (8, 7))
  tab.click(css("th button", showing: "Heat flow"))
  expect tab.texts(css("tbody strong")) == ["Wrapped", "Bare"]
  tab.click("Open Bare")
  expect figures(tab)[4] == "39.6 W/m" and tab.has_text(css(".toast"), "Undo brings it back")
  tab.click("Undo")
  expect shape_of(tab, "steel") == "M3 7H9v1H3z"
}

test "a version is deleted only once that's confirmed, and the drawing stays" {
  tab = open_with_two_versions()
  for step in ["Delete Wrapped", "Cancel", "Delete Bare", "Delete"] { tab.click(step) }
  expect listed(tab) == ["Wrapped Showing 18.3 °C 0 0 8.3 W/m The one to beat Open"]
  for step in ["Delete Wrapped", "Delete"] { tab.click(step) }
  expect tab.is_visible("You haven't saved any yet.") and figures(tab)[4] == "8.3 W/m"
}

test "two tabs that save under one name keep both versions" {
  (first, second) = (open_plain_wall(), open_plain_wall())
  for tab in [first, second] { tab.type("Name for this version", "Mine") }
  for tab in [first, second] { tab.click("Save version") }
  expect first.texts(css("tbody strong")) == ["Mine", "Mine (2)"]
}

test "a deletion that's confirmed late spares a new version that has taken the name" {
  (first, second) = (open_plain_wall(), open_plain_wall())
  for step in ["Save version", "Delete Version 1"] { first.click(step) }
  for step in ["Delete Version 1", "Delete"] { second.click(step) }
  paint(second, "Insulation", (15, 0), (19, 59))
  second.click("Save version")
  first.click("Delete")
  expect listed(second) == ["Version 1 Showing 18.3 °C 0 0 8.3 W/m The one to beat Open"]
}

test "a version with no indoor surface says so, and has no coldest surface and no flag" {
  tab = open_plain_wall()
  paint(tab, "Brick", (38, 0), (59, 59))
  enter(tab, "Name for this version", "Solid")
  expect listed(tab) == ["Solid Showing 0 0 0.0 W/m No indoor surface Open"]
}

test "the Window's saved versions and their verdicts go by the margin" {
  tab = open_tab("/")
  tab.click("Window")
  over_frame = css("tbody tr", showing: "Insulated over the frame")
  expect tab.has_text(over_frame, "Stops the dew")
  set_margin(tab, "2")
  expect tab.texts(css("tbody tr"))[0].starts_with("As built Showing 7.0 °C 27 ")
  expect tab.count(css("tbody tr:first-child .damp-cells rect")) == 27
  listed = tab.texts(over_frame)[0]
  expect listed.contains(" °C 2 20 ") and listed.ends_with("W/m Helps Open")
}
