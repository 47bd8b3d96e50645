// What the page shows while there's a safety margin.
import test_tabs { BrowserTab, css, open_tab, wait }
import ../steps {
  answers, enter, figures, find_linings, linings, open_plain_wall, paint, point, set_margin, worded,
}

with test_tabs

fn notes(tab: BrowserTab) -> List<Text> { tab.texts(css(".margin-note")) }

fn probed(tab: BrowserTab, column: Int) -> Text {
  point(tab, column, 9)
  tab.texts(css(".probe"))[0]
}

test "the Corner's results go by the margin, and its dew point and heat don't" {
  tab = open_tab("/")
  expect tab.is_visible("No dew forms if the room's humidity is 43% or less.")
  set_margin(tab, "1")
  expect figures(tab) == ["6.1 °C", "10.7 °C", "70 of 70", "0", "52.2 W/m"]
  expect tab.texts(css(".headline > *"))
    == ["Damp on 70 cells", "No dew forms if the room's humidity is 40% or less."]
  expect tab.texts(css(".cold-spot text")) == ["6.1 °C", "6.1 °C"]
  expect tab.count(css(".picture .damp-cells rect")) == 140
  expect tab.is_visible("Others that risk mold (≤ 14.1 °C)")
  set_margin(tab, "0")
  expect figures(tab) == ["7.1 °C", "10.7 °C", "24 of 70", "46", "52.2 W/m"]
}

test "the results, the linings and the versions each give the margin in full, unless it's 0" {
  tab = open_tab("/")
  expect notes(tab) == []
  for margin in ["1", "0.25", "0.0000001"] {
    set_margin(tab, margin)
    expect tab.texts(css(":is(.findings, .linings, .versions) .margin-note")) == [
      "These results include a safety margin of {margin} °C.",
      "The linings include a safety margin of {margin} °C.",
      "Their results include a safety margin of {margin} °C.",
    ]
  }

  set_margin(tab, each("0", "-0"))
  expect notes(tab) == []
}

test "the results say so when the margin stops at the coldest air" {
  tab = open_plain_wall()
  enter(tab, "Outdoors, °C", "18")
  set_margin(tab, "1")
  expect figures(tab)[0] == "18.3 °C" and notes(tab)[0].ends_with("margin of 1 °C.")
  set_margin(tab, "5")
  expect figures(tab)[0] == "18.0 °C"
  expect notes(tab)[0].ends_with("5 °C. It takes no surface below the coldest air's 18.0 °C.")
}

test "the margin lowers the reading on the surface, and none within the wall" {
  set_time_limit(120s)
  tab = open_plain_wall()
  within = List.filled_by(17, i => probed(tab, 20 + i))
  set_margin(tab, "1.5")
  expect figures(tab)[2] == "60 of 60"
  expect probed(tab, 37) == "Brick: 10.2 °C on its surface, damp"
  expect List.filled_by(17, i => probed(tab, 20 + i)) == within and within[5] == "Brick: 1.0 °C"
}

fn bands(tab: BrowserTab) -> List<Text?> {
  List.filled_by(20, i => tab.attribute(css(".bands > :nth-child({i + 1})"), "d"))
}

test "the margin leaves the picture's colors, scale and lines as they are" {
  tab = open_tab("/")
  (colors, lines) = (bands(tab), tab.attribute(css(".flow-lines"), "d"))
  set_margin(tab, "5")
  expect bands(tab) == colors and tab.attribute(css(".flow-lines"), "d") == lines
  expect tab.texts(css(".scale span")) == ["−5.0 °C", "20.0 °C"]
}

test "the margin lowers both of the graph's lines, and not its levels for mold and dew" {
  tab = open_plain_wall()
  enter(tab, "Name for this version", "Bare")
  paint(tab, "Insulation", (38, 0), (42, 59))
  set_margin(tab, "2")
  expect tab.attribute(css("path.now"), "d")?.ends_with("L59.50 -16.27") == true
  expect tab.attribute(css("path.before"), "d")?.ends_with("L59.50 -9.75") == true
  expect tab.attribute(css("rect.mold"), "y") == "-14.08"
  expect tab.attribute(css("rect.dew"), "y") == "-10.68"
}

test "the Window's saved versions and their verdicts go by the margin" {
  tab = open_tab("/")
  tab.click("Window")
  over_frame = css("tbody tr", showing: "Insulated over the frame")
  expect tab.has_text(over_frame, "Stops the dew")
  set_margin(tab, "2")
  expect tab.texts(css("tbody tr"))[0].starts_with("As built Showing 7.0 °C 27 ")
  expect tab.count(css("tbody tr:first-child .damp-cells rect")) == 27
  listed = tab.texts(over_frame)[0]
  expect listed.contains(" °C 2 20 ") and listed.ends_with("W/m Helps Open")
}

test "the Corner's linings follow the margin, and those of an earlier one never show" {
  set_time_limit(120s)
  (tab, other) = (open_tab("/"), open_tab("/"))
  set_margin(tab, "1")
  find_linings(tab)
  expect answers(tab) == worded(["4", "12", "4", "8"])
  expect linings(tab)[1]
    == "Inside 4 cm 10.7 °C 0 2 18.5 W/m Stops the dew −1.6 °C Needs a vapor barrier Try"

  // The second of these comes while a search is under way.
  changer = each(tab, other)
  for margin in ["3", "2"] {
    set_margin(changer, margin)
    expect answers(tab) == [] and linings(tab)[1] == "Inside 4 cm"
    wait(300ms)
  }

  wanted = worded(["6", "18", "4", "10"])
  always(() => answers(tab) == [] or answers(tab) == wanted, () => wait(1s))
  expect answers(tab) == wanted
}

test "a margin rules out the Window's thinnest lining, in the list and once it's tried" {
  set_time_limit(120s)
  tab = open_tab("/")
  tab.click("Window")
  set_margin(tab, "0.5")
  find_linings(tab)
  expect answers(tab)[2..] == worded(["4", "none"])
  expect linings(tab)[10].starts_with("Outside 2 cm 10.6 °C 2 3 ")
  expect linings(tab)[10].ends_with("W/m Helps Try")
  tab.click("Try outside 2 cm")
  expect figures(tab)[0] == "10.6 °C" and figures(tab)[2].starts_with("2 of ")
  expect figures(tab)[3] == "3" and tab.texts(css(".verdict .badge")) == ["Helps"]
}

// The dew point is 9.3 °C, so 2 °C off the temperature behind would bring on the warning.
test "the margin changes neither the temperature behind a lining nor its warning" {
  set_time_limit(120s)
  tab = open_tab("/")
  tab.click("Open Insulated outside")
  tab.type("Humidity slider", "50")
  set_margin(tab, "2")
  find_linings(tab)
  expect linings(tab)[0].starts_with("Inside 2 cm 13.0 °C ")
  expect linings(tab)[0].ends_with(" 10.7 °C Try")
  expect linings(tab)[1].ends_with(" 7.7 °C Needs a vapor barrier Try")
}

test "on a phone the margin fits, and is told of beside the headline under the picture" {
  tab = open_tab("/")
  tab.resize(360, 800)
  for margin in ["1e-60", "1.5", "6"] {
    set_margin(tab, margin)
    expect not tab.overflows_horizontally(css("html, .weather"))
  }

  (refusal, note) =
    (tab.bounding_box(css(".refusal")), tab.bounding_box(css(".findings .margin-note")))
  expect refusal.y + refusal.height <= note.y
  expect tab.texts(css(".nearby .margin-note"))
    == ["These results include a safety margin of 1.5 °C."]
}

test "a button that's pressed straight after a margin is typed stays under the pointer" {
  set_time_limit(120s)
  tab = open_tab("/")
  tab.resize(each(360, 1360), 800)
  tab.type("Safety margin, °C", each("1", "9"))
  tab.hover("Patch in the corner")
  tab.pointer_down()
  wait(100ms)
  tab.pointer_up()
  expect tab.texts(css(".versions .name"))[1] == "Patch in the corner Showing"
}

test "How it works explains the margin" {
  tab = open_tab("/")
  tab.click("How it works")
  expect tab.has_text(css(".help"), "Set a margin of up to 5 °C")
  expect tab.has_text(css(".help"), "only for the weather and the safety margin that are set")
}
