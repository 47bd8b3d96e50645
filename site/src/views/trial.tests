import test_tabs { css, open_tab }
import ../steps { enter, open_plain_wall, paint }

with test_tabs

test "a change is judged against the chosen version, in the weather as it is now" {
  tab = open_plain_wall()
  enter(tab, "Name for this version", "Bare")
  paint(tab, "Insulation", (15, 0), (19, 59))
  expect tab.texts(css(".verdict > *")) == [
    "Helps",
    "The coldest spot goes from 11.7 °C to 18.3 °C. The count of damp cells stays at 0.",
  ]
  tab.type("Humidity slider", "70")
  expect tab.texts(css(".verdict > *")) == [
    "Stops the dew",
    "The coldest spot goes from 11.7 °C to 18.3 °C. The count of damp cells goes from 60 to 0.",
  ]
  enter(tab, "Name for this version", "Wrapped")
  tab.type("Version to compare with", "Wrapped")
  tab.click("Start over")
  tab.reload()
  expect tab.texts(css(".verdict > *")) == [
    "Makes it worse",
    "The coldest spot goes from 18.3 °C to 11.7 °C. The count of damp cells goes from 0 to 60.",
  ]
}

test "a patch in the corner moves the cold spot to the end of its shorter arm" {
  tab = open_tab("/")
  expect tab.count(css(".old-spot")) == 0
  tab.click(css(".verdict button", text: "Patch in the corner"))
  expect tab.texts(css(".verdict .badge")) == ["Moves the cold spot"]
  expect tab.has_text(css(".verdict"), "is 22 cm from where it was")
  expect tab.count(css(`#built .old-spot[cx="24.5"][cy="25.5"]`)) == 1
  expect tab.count(css(`#built .cold-spot circle[cx="25.5"][cy="36.5"]`)) == 1
}

test "a double click saves one version" {
  tab = open_plain_wall()
  tab.double_click("Save version")
  expect tab.value("Version to compare with") == "Version 1" and tab.is_disabled("Save version")
  expect tab.count(css(".toast")) == 1 and tab.is_visible("Saved as “Version 1”.")
}

test "a repair that changes nothing indoors, or both helps and hurts, isn't shown as a success" {
  tab = open_plain_wall()
  tab.type("Humidity slider", "70")
  enter(tab, "Name for this version", "Bare")
  paint(tab, "Insulation", (3, 7), (8, 7))
  expect tab.texts(css(".verdict .badge.muted")) == ["No real change"]

  // The lined part dries out, but the wall is colder than before where the lining stops.
  paint(tab, "Insulation", (38, 0), (42, 59))
  paint(tab, "Room air", (38, 28), (42, 31))
  expect tab.texts(css(".verdict .badge.warning")) == ["Helps and hurts"]
  expect tab.count(css(".old-spot")) == 0
}

test "a drawing with a hole or with no outdoor air isn't called dry, or a cure" {
  (material, left, note) =
    each(("Room air", 20, "Open to the outdoors"), ("Brick", 0, "No outdoor air"))
  tab = open_plain_wall()
  tab.type("Humidity slider", "70")
  enter(tab, "Name for this version", "Bare")
  paint(tab, "Timber", (50, 5), (52, 7))
  paint(tab, material, (left, 0), (37, 59))
  enter(tab, "Name for this version", "Slip")
  expect tab.count(css(".badge.success, .headline")) == 0
  expect tab.texts(css("tbody tr"))[1] == "Slip Showing 20.0 °C 0 0 0.0 W/m {note} Open"
  expect tab.texts(css(".trial p"))
    == ["To be compared, both need a whole wall between the two airs, and have to be settled."]

  // A phone has the warning beside the painting, where the headline would be.
  expect tab.count(css(".nearby .alert")) == 1
}

test "a block on the Balcony that spreads the damp and chills the wall makes it worse" {
  tab = open_tab("/")
  tab.click("Balcony")
  paint(tab, "Insulation", (33, 14), (37, 37))
  expect tab.texts(css(".verdict > *")) == [
    "Makes it worse",
    "The coldest spot goes from 10.1 °C to 7.2 °C. The count of damp cells goes from 18 to 38.",
  ]
}

test "the last three other versions are offered while nothing has changed" {
  set_time_limit(120s)
  tab = open_plain_wall()
  for row, name in ["A", "B", "C", "D", "E"] {
    paint(tab, "Timber", (38, row), (38, row))
    enter(tab, "Name for this version", name)
  }

  tab.click("Open A")
  expect tab.texts(css(".verdict > *"))
    == ["Nothing has changed yet. Paint some insulation, or try:", "C", "D", "E"]
}
