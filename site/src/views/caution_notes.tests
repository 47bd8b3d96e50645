// The cautions that a drawing can read too warm.
import test_tabs { BrowserTab, css, open_tab }
import ../rules/helpers { Mirror, brick_wall, mirrored, slanting_wall }
import ../rules/materials { Material }
import ../steps { answers, draw, figures, find_linings, hold, open_plain_wall, paint, set_margin }

with test_tabs

const slanting = "A slanting wall can read too warm. Draw it upright, or set a safety margin."
const along_edge = "Wall lies along the picture's edge. No heat gets out there, so it can read too warm. Leave air along it."

// These are beside the headline, wherever the window's width has put that.
fn cautions(tab: BrowserTab) -> List<Text> {
  tab.texts(css(".findings .caution, .nearby .caution"))
}

fn badges(tab: BrowserTab) -> List<Text> { tab.texts(css(".versions .name .badge.warning")) }

test "brick at 45° is warned of by the headline, with the linings and in its version's row" {
  set_time_limit(120s)
  tab = open_plain_wall()
  tab.resize(each(390, 1280), 844)
  tab.click("Save version")
  draw(tab, slanting_wall(1, 1, 43, 59))
  expect figures(tab)[0] == "10.9 °C" and figures(tab)[4] == "67.9 W/m"
  expect cautions(tab) == [slanting] and tab.is_visible("No dew, but mold may grow")
  find_linings(tab)
  expect answers(tab)[0] == "It needs no lining."
  expect tab.texts(css(".linings .caution")) == [slanting]

  set_margin(tab, "1.5")
  expect figures(tab)[0] == "9.4 °C" and figures(tab)[2] == "38 of 60"
  expect cautions(tab) == [slanting]

  for step in ["Save version", "Start over"] { tab.click(step) }
  expect tab.count(css(".caution")) == 0 and badges(tab) == ["Slanting wall"]
  expect tab.has_text(css(".versions tbody tr", showing: "Version 2"), "Slanting wall")
}

// By hand, 24 cm of brick is at 9.6 °C whichever way it runs, which is under the dew point.
test "a wall that's damp all over is marked all over or warned of, at any slope from 1 in 5" {
  set_time_limit(120s)
  tab = open_plain_wall()
  across = each(-5, -2, 0, 1, 3)
  for down in [-5, -1, 0, 2, 3] {
    if across == 0 and down == 0 { continue }
    depth = (12.0 * F64(across * across + down * down).sqrt()).round().to_int_clamped()
    first = 30 * (across + down) - depth / 2
    draw(tab, slanting_wall(across, down, first, first + depth - 1))
    (damp, all) = figures(tab)[2].cut_text(" of ")
    is_upright = across == 0 or down == 0
    expect all == damp or cautions(tab).has(slanting)
    if is_upright { expect not cautions(tab).has(slanting) }
  }
}

test "concrete that's painted to the edge is warned of, and a cell in from it isn't" {
  set_time_limit(120s)
  tab = open_tab("/")
  tab.resize(each(390, 1280), 844)
  paint(tab, "Concrete", (1, 1), (59, 8))
  paint(tab, "Concrete", (1, 1), (8, 50))
  expect figures(tab)[0] == "7.7 °C" and figures(tab)[2] == "14 of 70" and cautions(tab) == []

  paint(tab, "Concrete", (0, 0), (59, 8))
  paint(tab, "Concrete", (0, 0), (8, 50))
  expect figures(tab)[0] == "12.4 °C" and cautions(tab) == [along_edge]
  find_linings(tab)
  expect tab.texts(css(".linings .caution")) == [along_edge]
  tab.click("Save version")
  expect badges(tab) == ["Along the edge"]
}

// A cell of outdoor air along the edge lets the heat out, as the real outdoors would.
test "a layer that's run out to any edge changes no figure without a warning" {
  set_time_limit(120s)
  tab = open_plain_wall()
  material = each(Material.concrete, Material.steel, Material.glazing, Material.gap)
  var aired = brick_wall().plus(material, columns: (1, 9), rows: (5, 55))
  var shut = aired.plus(material, columns: (0, 0), rows: (5, 55))
  for mirror in [Mirror.left_to_right, :diagonal, :top_to_bottom, :diagonal] {
    (aired, shut) = (mirrored(aired, mirror), mirrored(shut, mirror))
    draw(tab, aired)
    honest = figures(tab)
    expect cautions(tab) == []
    draw(tab, shut)
    expect figures(tab) == honest or cautions(tab) == [along_edge]
  }
}

test "both warnings can show at once, but neither does for a wall with a hole" {
  set_time_limit(120s)
  tab = open_plain_wall()
  tab.resize(each(390, 1280), 844)
  both = slanting_wall(1, 1, 43, 59).plus(:brick, columns: (1, 42), rows: (0, 0))
  draw(tab, both)
  tab.click("Save version")
  find_linings(tab)
  expect cautions(tab) == [slanting, along_edge]
  expect tab.texts(css(".linings .caution")) == [slanting, along_edge]
  expect not tab.overflows_horizontally(css("html, .versions .name"))

  draw(tab, both.plus(:room, rows: (30, 30)))
  tab.click("Save version")
  expect tab.count(css(".caution")) == 0 and badges(tab) == ["Slanting wall", "Along the edge"]
}

test "a warning follows a drag, unless it would push the picture out from under that" {
  set_time_limit(120s)
  tab = open_plain_wall()
  tab.resize(500, 1500)
  hold(tab, (0, 5), (19, 55))
  expect cautions(tab) == [along_edge]
  tab.press("escape")
  tab.pointer_up()

  before = tab.bounding_box(css("#thermal"))
  tab.point_at(css("#thermal"), 0.5, 5.5)
  tab.pointer_down()
  tab.point_at(css("#thermal"), 19.5, 55.5)
  expect tab.bounding_box(css("#thermal")) == before
  tab.pointer_up()
  expect cautions(tab) == [along_edge]
}
