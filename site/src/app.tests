import test_tabs { css, open_tab }
import ./steps { answers, enter, figures, find_linings, worded }

with test_tabs

test "README.md's example runs as it's shown" {
  set_time_limit(120s)
  tab = open_tab("/")
  expect tab.is_visible("Damp on 24 cells")
  expect figures(tab) == ["7.1 °C", "10.7 °C", "24 of 70", "46", "52.2 W/m"]

  tab.click("Patch in the corner")
  expect figures(tab)[4] == "39.6 W/m"
  expect tab.texts(css(".verdict > *")) == [
    "Moves the cold spot",
    "The coldest spot is 22 cm from where it was, and stays at 7.1 °C. The count of damp cells goes from 24 to 26.",
  ]

  tab.click("Undo")
  find_linings(tab)
  expect answers(tab) == worded(["4", "10", "2", "6"])
  expect tab.texts(css(".answers > :first-child .badge"))
    == ["Needs a vapor barrier", "Needs a vapor barrier"]

  tab.click("Try outside 6 cm, against dew and mold")
  expect tab.is_visible("The wall stays dry")
    and tab.texts(css(".verdict .badge")) == ["Stops the dew"]
  expect figures(tab) == ["14.8 °C", "10.7 °C", "0 of 70", "0", "18.6 W/m"]

  enter(tab, "Name for this version", "6 cm outside")
  enter(tab, "Safety margin, °C", "1")
  expect tab.is_visible("No dew, but mold may grow") and figures(tab)[0] == "13.8 °C"
  expect tab.texts(css(".versions tbody strong"))[3] == "6 cm outside"
}

test "each tab draws its own junction" {
  tab = open_tab("/")
  expect tab.attribute(css("#built .made-of-glazing"), "d") == ""
  tab.click("Window")
  expect tab.attribute(css("#built .made-of-glazing"), "d") == "M39 25H60v1H39z"
}

// With its films, 36 cm of brick resists 0.7575 m²·K/W, so its surface is 8.25 °C below the room.
test "a plain wall's picture gives the temperature of its surface, and of each air" {
  tab = open_tab("/")
  tab.click("Your own")
  expect tab.texts(css("#thermal text")) == ["Room 20.0 °C", "Outdoors −5.0 °C", "11.7 °C"]
  expect tab.texts(css(".scale span")) == ["−5.0 °C", "20.0 °C"]
  expect tab.count(css(`#thermal .moldy-cells rect[x="37.2"]`)) == 60
  expect tab.count(css(".damp-cells rect")) == 0
}

test "a plain wall's 39.6 W/m are drawn as 20 lines" {
  tab = open_tab("/")
  tab.click("Your own")
  expect tab.attribute(css(".flow-lines"), "d")?.bytes.count(it => it == 'M') == 20
  expect tab.is_visible("Each line carries 2 W/m")
}

test "the page fits a phone and a tablet, even with a long name, and has one headline" {
  tab = open_tab("/")
  tab.type("Name for this version", "W".repeat(40))
  tab.click("Save version")
  tab.type("Version to compare with", "W".repeat(40))
  tab.click("Open Insulated outside")
  for width in [360, 700, 1000] {
    tab.resize(width, 800)
    expect not tab.overflows_horizontally(css("html, [role=tablist], .materials, .scale"))
    expect tab.texts(css(".headline h2")) == ["The wall stays dry"]
  }
}

test "random use never breaks the page" {
  set_time_limit(120s)
  open_tab("/").run_random_steps(60)
}

test "a corner's damp is marked on the cells each side of it, out of 35 along each wall" {
  tab = open_tab("/")
  tab.type("Humidity slider", "50")
  expect tab.is_visible("6 of 70")
  for line in 25..=27 {
    expect tab.count(css("#built .damp-cells rect[x='24'][y='{line}']")) == 1
    expect tab.count(css("#built .damp-cells rect[x='{line}'][y='24']")) == 1
  }
}

test "the bands have the scale's colors, from dark and cold to light and warm" {
  tab = open_tab("/")
  in_scale = List.filled_by(20, i => tab.attribute(css(".scale rect[x='{i}']"), "fill"))
  in_wall = List.filled_by(20, i => tab.attribute(css(".bands > :nth-child({i + 1})"), "fill"))
  expect in_wall == in_scale
  expect in_scale[0] == "rgb(24 20 72)" and in_scale[19] == "rgb(253 226 150)"
}
