import test_tabs { BrowserTab, css, open_tab }
import ../steps { enter, figures, paint, point, shape_of }

with test_tabs

// The Corner has 8 cm of lining, with one cell missed behind it.
fn open_lined_corner() -> BrowserTab {
  tab = open_tab("/")
  paint(tab, "Insulation", (25, 25), (59, 28))
  paint(tab, "Insulation", (25, 25), (28, 59))
  paint(tab, "Room air", (25, 25), (25, 25))
  tab
}

fn verdict(tab: BrowserTab) -> List<Text> { tab.texts(css(".verdict .badge")) }

fn notes(tab: BrowserTab) -> List<Text> { tab.texts(css(".sealed-note")) }

fn marked(tab: BrowserTab) -> List<Text?> {
  ["#built", "#thermal"].map(picture => tab.attribute(css("{picture} .sealed-cells"), "d"))
}

const one_is_sealed =
  "1 cell of room air is sealed, and counts as Air gap. A room has to reach the picture's edge."

test "a cell that's missed behind a lining is no room, and gathers no dew" {
  set_time_limit(120s)
  tab = open_lined_corner()
  expect figures(tab) == ["14.0 °C", "10.7 °C", "0 of 62", "2", "10.8 W/m"]
  expect verdict(tab) == ["Stops the dew"]
  expect notes(tab) == [one_is_sealed] and marked(tab).all(path => path == "M25 25H26v1H25z")
  expect tab.attribute(css("#built .sealed-edge"), "d") == "M25 25v1M25 25h1M26 25v1M25 26h1"
  expect tab.count(css(".cold-spot ~ .sealed-edge")) == 2
}

test "sealed air is saved as room air, and is the room again once it's opened up" {
  set_time_limit(120s)
  tab = open_lined_corner()
  (lined, room) = (figures(tab), shape_of(tab, "room"))
  enter(tab, "Name for this version", "Lined")
  tab.click("Start over")
  tab.reload()
  expect tab.texts(css("tbody tr"))[3] == "Lined 14.0 °C 0 2 10.8 W/m Stops the dew Open"
  tab.click("Open Lined")
  expect (figures(tab), shape_of(tab, "room"), shape_of(tab, "gap")) == (lined, room, "")

  paint(tab, "Room air", (26, 25), (59, 25))
  expect [0, 2, 4].map(i => figures(tab)[i]) == ["3.7 °C", "16 of 133", "34.1 W/m"]
  expect verdict(tab) == ["Helps and hurts"]
  expect notes(tab) == [] and tab.count(css(".sealed-cells, .sealed-edge")) == 0

  tab.click("Undo")
  expect figures(tab) == lined and verdict(tab) == ["Stops the dew"]
  expect notes(tab) == [one_is_sealed]
}

test "room air inside the brick doesn't heat the wall" {
  tab = open_tab("/")
  paint(tab, "Room air", (21, 21), (22, 22))
  expect [0, 2, 4].map(i => figures(tab)[i]) == ["7.2 °C", "22 of 70", "52.1 W/m"]
  expect notes(tab) == [
    "4 cells of room air are sealed, and count as Air gap. A room has to reach the picture's edge.",
  ]
  expect marked(tab).all(path => path == "M21 21H23v1H21zM21 22H23v1H21z")
  point(tab, 21, 21)
  expect tab.has_text(css(".probe"), "Sealed air, counted as Air gap: ")
}

test "room air against the outdoor air is a hole, and isn't sealed" {
  tab = open_tab("/")
  paint(tab, "Room air", (9, 30), (10, 31))
  expect notes(tab) == [] and tab.count(css(".sealed-cells, .sealed-edge")) == 0
  expect tab.has_text(css(".findings .alert"), "The room is open to the outdoors.")
  expect verdict(tab) == []
}

test "a hollow that's sealed isn't named as the room" {
  tab = open_tab("/")
  paint(tab, "Brick", (59, 25), (59, 59))
  paint(tab, "Brick", (25, 59), (59, 59))
  expect tab.texts(css("#built .air-name")) == ["Outdoors −5.0 °C"]
  expect tab.has_text(css(".findings .alert.warning"), "There's no indoor surface")
  expect tab.has_text(css(".sealed-note"), "1,156 cells of room air are sealed")
}

test "the graph doesn't set a drawing with sealed air beside itself" {
  tab = open_tab("/")
  paint(tab, "Room air", (21, 21), (22, 22))
  expect tab.texts(css(".graph .legend")) == ["Now", "As built", "Mold", "Dew"]
  enter(tab, "Name for this version", "Hollow")
  tab.type("Version to compare with", "Hollow")
  expect tab.texts(css(".graph .legend")) == ["Now", "Mold", "Dew"]
}
