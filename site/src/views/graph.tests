import test_tabs { css }
import ../steps { enter, open_plain_wall, paint, set_margin }

with test_tabs

fn level_line(temperature: Str) -> Text {
  "M" + List.filled_by(60, i => "{i}.50 -{temperature}").join("L")
}

test "the graph has the wall, the version to beat, and the levels for mold and dew" {
  tab = open_plain_wall()
  enter(tab, "Name for this version", "Bare")
  paint(tab, "Insulation", (38, 0), (42, 59))
  expect tab.attribute(css("path.now"), "d") == level_line("18.27")
  expect tab.attribute(css("path.before"), "d") == level_line("11.75")
  expect tab.attribute(css("rect.mold"), "y") == "-14.08"
  expect tab.attribute(css("rect.dew"), "y") == "-10.68"
  expect tab.attribute(css(".graph svg"), "viewBox") == "0 -20 60 11"
  expect tab.texts(css(".graph span"))
    == ["120 cm, unrolled", "Now", "Bare", "Mold", "Dew", "20.0 °C", "9.0 °C"]
}

test "pointing at the graph shows that place on the wall" {
  tab = open_plain_wall()
  tab.point_at(css(".graph svg"), 10.5, -15.0)
  expect tab.count(css(`#built .cursor[x="37"][y="49"]`)) == 1
}

test "a post that's equally near two old surfaces is set beside the colder" {
  tab = open_plain_wall()
  paint(tab, "Concrete", (47, 0), (52, 59))
  paint(tab, "Outdoor air", (53, 0), (59, 59))
  tab.click("Save version")
  paint(tab, "Timber", (42, 30), (42, 30))

  // The concrete's line and the brick's come first, and then the post's.
  [_, concrete, brick, post] = (tab.attribute(css("path.before"), "d") else "").split('M').list()
    else panic("there aren't three stretches")
  expect brick.ends_with(" -11.75") and concrete.ends_with(" -1.73")
  expect post == "120.50 -1.73L121.50 -1.73L122.50 -1.73L123.50 -1.73"
}

test "the margin lowers both of the graph's lines, and not its levels for mold and dew" {
  tab = open_plain_wall()
  enter(tab, "Name for this version", "Bare")
  paint(tab, "Insulation", (38, 0), (42, 59))
  set_margin(tab, "2")
  expect tab.attribute(css("path.now"), "d")?.ends_with("L59.50 -16.27") == true
  expect tab.attribute(css("path.before"), "d")?.ends_with("L59.50 -9.75") == true
  expect tab.attribute(css("rect.mold"), "y") == "-14.08"
  expect tab.attribute(css("rect.dew"), "y") == "-10.68"
}
