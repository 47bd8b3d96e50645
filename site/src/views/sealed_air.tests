import test_tabs { BrowserTab, css, open_tab }
import ../steps { enter, figures, paint }

with test_tabs

// The Corner has 8 cm of lining, with one cell missed behind it.
fn open_lined_corner() -> BrowserTab {
  tab = open_tab("/")
  paint(tab, "Insulation", (25, 25), (59, 28))
  paint(tab, "Insulation", (25, 25), (28, 59))
  paint(tab, "Room air", (25, 25), (25, 25))
  tab
}

fn verdict(tab: BrowserTab) -> List<Text> { tab.texts(css(".verdict .badge")) }

test "a cell that's missed behind a lining is no room, and gathers no dew" {
  set_time_limit(120s)
  tab = open_lined_corner()
  expect figures(tab) == ["14.0 °C", "10.7 °C", "0 of 62", "2", "10.8 W/m"]
  expect verdict(tab) == ["Stops the dew"]
}

test "room air inside the brick doesn't heat the wall" {
  tab = open_tab("/")
  paint(tab, "Room air", (21, 21), (22, 22))
  expect [0, 2, 4].map(i => figures(tab)[i]) == ["7.2 °C", "22 of 70", "52.1 W/m"]
}

test "a hollow that's sealed isn't named as the room" {
  tab = open_tab("/")
  paint(tab, "Brick", (59, 25), (59, 59))
  paint(tab, "Brick", (25, 59), (59, 59))
  expect tab.texts(css("#built .air-name")) == ["Outdoors −5.0 °C"]
  expect tab.has_text(css(".findings .alert.warning"), "There's no indoor surface")
}

test "the graph doesn't set a drawing with sealed air beside itself" {
  tab = open_tab("/")
  paint(tab, "Room air", (21, 21), (22, 22))
  expect tab.texts(css(".graph .legend")) == ["Now", "As built", "Mold", "Dew"]
  enter(tab, "Name for this version", "Hollow")
  tab.type("Version to compare with", "Hollow")
  expect tab.texts(css(".graph .legend")) == ["Now", "Mold", "Dew"]
}
