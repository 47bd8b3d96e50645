import test_tabs { css, open_tab, wait }
import ../rules/helpers { niche }
import ../steps {
  answers, draw, enter, figures, find_linings, linings, open_plain_wall, paint, set_margin, worded,
}

with test_tabs

test "the Corner's twenty linings are listed with their figures, or why they don't fit" {
  set_time_limit(120s)
  tab = open_tab("/")
  find_linings(tab)
  listed = linings(tab)
  expect listed.size == 20
  expect listed[0] == "Inside 2 cm 9.5 °C 2 0 27.5 W/m Helps 0.4 °C Needs a vapor barrier Try"
  expect listed[1]
    == "Inside 4 cm 11.7 °C 0 2 18.5 W/m Stops the dew −1.6 °C Needs a vapor barrier Try"
  expect listed[12] == "Outside 6 cm 14.8 °C 0 0 18.6 W/m Stops the dew Try"
  expect listed[18..] == [
    "Outside 18 cm Doesn't fit. It reaches the picture's edge.",
    "Outside 20 cm Doesn't fit. It reaches the picture's edge.",
  ]
}

test "a lining that's tried after an Undo goes on the drawing as it is then" {
  set_time_limit(120s)
  tab = open_tab("/")
  find_linings(tab)
  tab.click("Try inside 10 cm")
  wait(1s)
  tab.click("Undo")
  expect linings(tab)[13] == "Outside 8 cm"
  wait(1s)
  tab.click("Try outside 8 cm")
  expect tab.texts(css(".versions .name"))
    == ["As built", "Patch in the corner", "Insulated outside Showing"]
}

test "the Window's linings aren't flattered" {
  set_time_limit(120s)
  tab = open_tab("/")
  tab.click("Window")
  find_linings(tab)
  expect linings(tab)[0].starts_with("Inside 2 cm 7.8 °C 2 ")
  expect linings(tab)[0].contains("Helps and hurts")
  expect linings(tab)[10].starts_with("Outside 2 cm 11.1 °C 0 4 ")
}

test "a lining that seals a niche says so, and with no versions there are no verdicts" {
  set_time_limit(120s)
  tab = open_plain_wall()
  draw(tab, niche())
  find_linings(tab)
  expect answers(tab)[..2] == worded(["needs none", "8"])
  expect linings(tab)[1..3] == [
    "Inside 4 cm Doesn't fit. It seals some room air.",
    "Inside 6 cm Doesn't fit. It seals some room air.",
  ]
  expect tab.texts(css(".linings td .badge")).all(it => it == "Needs a vapor barrier")
}

test "a wall that needs no lining still has the list, with the warning only where it's due" {
  set_time_limit(120s)
  tab = open_tab("/")
  tab.click("Open Insulated outside")
  tab.type("Humidity slider", "50")
  find_linings(tab)
  expect answers(tab) == worded(["needs none", "needs none", "needs none", "needs none"])
  expect linings(tab)[0].ends_with("Stops the dew 10.7 °C Try")
  expect linings(tab)[1].ends_with("Stops the dew 7.7 °C Needs a vapor barrier Try")
}

test "the verdicts follow the compared version, and a lining that's the same as it has none" {
  set_time_limit(120s)
  tab = open_tab("/")
  find_linings(tab)
  tab.type("Version to compare with", "Insulated outside")
  expect tab.is_visible(
    "Each is tried alone on the drawing. Its verdict is against “Insulated outside”."
  )
  expect linings(tab)[12..15] == [
    "Outside 6 cm 14.8 °C 0 0 18.6 W/m Makes it worse Try",
    "Outside 8 cm 15.6 °C 0 0 15.5 W/m Same as the compared version Try",
    "Outside 10 cm 16.2 °C 0 0 13.2 W/m Helps Try",
  ]
  tab.click("Try outside 8 cm")
  expect tab.has_text(css(".verdict"), "Nothing has changed yet")
}

test "there are no verdicts against a version that has a hole" {
  set_time_limit(120s)
  tab = open_plain_wall()
  paint(tab, "Room air", (20, 5), (37, 5))
  enter(tab, "Name for this version", "Holed")
  tab.click("Undo")
  find_linings(tab)
  expect tab.has_text(css(".linings"), "There are no verdicts, since “Holed” isn't a whole wall")
  expect linings(tab)[10] == "Outside 2 cm 15.3 °C 0 0 22.6 W/m Try"
}

test "a row has just the figures and the verdict that the page shows once it's tried" {
  set_time_limit(120s)
  (junction, version, position, name) = each(
    ("Window", "Wall lined inside", 2, "inside 6 cm"),
    ("Balcony", "As built", 11, "outside 4 cm"),
    ("Timber frame", "Strip over the post", 0, "inside 2 cm"),
  )
  tab = open_tab("/")
  tab.click(junction)
  tab.type("Version to compare with", version)
  tab.type("Humidity slider", "62")
  find_linings(tab)
  listed = tab.texts(css(".linings tbody tr:nth-child({position + 1}) td"))
  tab.click("Try {name}")
  shown = figures(tab)
  expect listed[1..6]
    == [shown[0], shown[2].cut(' ').0, shown[3], shown[4], tab.texts(css(".verdict .badge"))[0]]
}

test "the linings can be found, tried and undone by the keys" {
  set_time_limit(120s)
  tab = open_tab("/")
  tab.press_in("Find a lining", "enter")
  wait(1s)
  tab.press("tab")
  expect tab.is_focused("Try inside 4 cm, against dew")
  for button in ["Try inside 4 cm, against dew", "Try inside 4 cm"] {
    tab.press_in(button, "enter")
    expect figures(tab)[0] == "11.7 °C" and tab.count(css(".linings:focus-within")) == 1
    tab.press("ctrl+z")
    expect figures(tab)[0] == "7.1 °C"
    wait(1s)
  }
}

test "the linings fit a phone and a tablet, even when they're compared with a long name" {
  set_time_limit(120s)
  tab = open_tab("/")
  tab.click("Open Insulated outside")
  enter(tab, "Name for this version", "W".repeat(40))
  tab.type("Version to compare with", "W".repeat(40))
  tab.click("Undo")
  find_linings(tab)
  for width in [360, 800, 1040] {
    tab.resize(width, 800)
    expect not tab.overflows_horizontally(
      css("html, .answers, .linings td, .linings :has(> table)")
    )
  }
}

test "the linings sort by their heat with the misfits last, and Try follows its row" {
  set_time_limit(120s)
  tab = open_tab("/")
  find_linings(tab)
  tab.click(css(".linings th button", showing: "Heat flow"))
  names = tab.texts(css(".linings tbody strong"))
  heats = tab.texts(css(".linings tbody td:nth-child(5)"))
  expect (names[0], heats[0]) == ("Inside 20 cm", "4.3 W/m")
  expect (names[17], heats[17]) == ("Outside 2 cm", "32.1 W/m")
  expect linings(tab)[18..].all(row => row.contains("Doesn't fit."))
  tab.click(css(".linings tbody tr:first-child button"))
  expect [0, 2, 4].map(i => figures(tab)[i]) == ["16.4 °C", "0 of 50", "4.3 W/m"]
}

test "a wall of glass needs no lining, and takes none" {
  set_time_limit(120s)
  tab = open_plain_wall()
  tab.click("Fill")
  paint(tab, "Glazing", (30, 30), (30, 30))
  find_linings(tab)
  expect answers(tab) == worded(["needs none", "needs none", "needs none", "needs none"])
  expect linings(tab).size == 20
  expect linings(tab)
    .all(row => row.ends_with(" cm Doesn't fit. There's no air that it could take."))
}

test "a margin rules out the Window's thinnest lining, in the list and once it's tried" {
  set_time_limit(120s)
  tab = open_tab("/")
  tab.click("Window")
  set_margin(tab, "0.5")
  find_linings(tab)
  expect answers(tab)[2..] == worded(["4", "none"])
  expect linings(tab)[10].starts_with("Outside 2 cm 10.6 °C 2 3 ")
  expect linings(tab)[10].ends_with("W/m Helps Try")
  tab.click("Try outside 2 cm")
  expect figures(tab)[0] == "10.6 °C" and figures(tab)[2].starts_with("2 of ")
  expect figures(tab)[3] == "3" and tab.texts(css(".verdict .badge")) == ["Helps"]
}

// The dew point is 9.3 °C, so 2 °C off the temperature behind would bring on the warning.
test "the margin changes neither the temperature behind a lining nor its warning" {
  set_time_limit(120s)
  tab = open_tab("/")
  tab.click("Open Insulated outside")
  tab.type("Humidity slider", "50")
  set_margin(tab, "2")
  find_linings(tab)
  expect linings(tab)[0].starts_with("Inside 2 cm 13.0 °C ")
  expect linings(tab)[0].ends_with(" 10.7 °C Try")
  expect linings(tab)[1].ends_with(" 7.7 °C Needs a vapor barrier Try")
}
