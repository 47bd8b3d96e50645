import test_tabs { BrowserTab, css, open_tab }
import ../steps { enter, figures, hold, open_plain_wall, point, set_margin }

with test_tabs

test "the probe reads a cell, a surface and the size of a box" {
  tab = open_plain_wall()

  // The middle of this cell is 11 cm into the brick, behind 0.183 m²·K/W of the resistance.
  point(tab, 25, 9)
  expect tab.texts(css(".probe")) == ["Brick: 1.0 °C"]
  point(tab, 37, 9)
  expect tab.texts(css(".probe")) == ["Brick: 11.7 °C on its surface, at risk of mold"]
  hold(tab, (9, 20), (5, 9))
  expect tab.texts(css(".probe")) == ["10 cm × 24 cm"]
}

test "the probe calls a surface dry, at risk or damp, as the humidity rises" {
  tab = open_plain_wall()
  for (humidity, state) in [("47", "dry"), ("48", "at risk of mold"), ("60", "damp")] {
    tab.type("Humidity slider", humidity)
    point(tab, 37, 9)
    expect tab.texts(css(".probe")) == ["Brick: 11.7 °C on its surface, {state}"]
  }
}

test "the middle of the Window's pane has no dew on a colder night, in a more humid room" {
  tab = open_tab("/")
  tab.click("Window")
  enter(tab, "Outdoors, °C", "-10")
  tab.type("Humidity slider", "60")
  point(tab, 55, 25)
  expect tab.texts(css(".probe")) == ["Glazing: 14.5 °C on its surface, at risk of mold"]
  expect tab.count(css(".damp-cells rect[x='55'][y='25']")) == 0
}

fn probed(tab: BrowserTab, column: Int) -> Text {
  point(tab, column, 9)
  tab.texts(css(".probe"))[0]
}

test "the margin lowers the reading on the surface, and none within the wall" {
  set_time_limit(120s)
  tab = open_plain_wall()
  within = List.filled_by(17, i => probed(tab, 20 + i))
  set_margin(tab, "1.5")
  expect figures(tab)[2] == "60 of 60"
  expect probed(tab, 37) == "Brick: 10.2 °C on its surface, damp"
  expect List.filled_by(17, i => probed(tab, 20 + i)) == within and within[5] == "Brick: 1.0 °C"
}
