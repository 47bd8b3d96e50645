import test_tabs { BrowserTab, css, open_tab, wait }
import ../steps { enter, figures, open_plain_wall, set_margin }

with test_tabs

fn notes(tab: BrowserTab) -> List<Text> { tab.texts(css(".margin-note")) }

test "the results, the linings and the versions each give the margin in full, unless it's 0" {
  tab = open_tab("/")
  expect notes(tab) == []
  for margin in ["1", "0.25", "0.0000001"] {
    set_margin(tab, margin)
    expect tab.texts(css(":is(.findings, .linings, .versions) .margin-note")) == [
      "These results include a safety margin of {margin} °C.",
      "The linings include a safety margin of {margin} °C.",
      "Their results include a safety margin of {margin} °C.",
    ]
  }

  set_margin(tab, each("0", "-0"))
  expect notes(tab) == []
}

test "the results say so when the margin stops at the coldest air" {
  tab = open_plain_wall()
  enter(tab, "Outdoors, °C", "18")
  set_margin(tab, "1")
  expect figures(tab)[0] == "18.3 °C" and notes(tab)[0].ends_with("margin of 1 °C.")
  set_margin(tab, "5")
  expect figures(tab)[0] == "18.0 °C"
  expect notes(tab)[0].ends_with("5 °C. It takes no surface below the coldest air's 18.0 °C.")
}

test "on a phone the margin fits, and is told of beside the headline under the picture" {
  tab = open_tab("/")
  tab.resize(360, 800)
  for margin in ["1e-60", "1.5", "6"] {
    set_margin(tab, margin)
    expect not tab.overflows_horizontally(css("html, .weather"))
  }

  (refusal, note) =
    (tab.bounding_box(css(".refusal")), tab.bounding_box(css(".findings .margin-note")))
  expect refusal.y + refusal.height <= note.y
  expect tab.texts(css(".nearby .margin-note"))
    == ["These results include a safety margin of 1.5 °C."]
}

test "a button that's pressed straight after a margin is typed stays under the pointer" {
  set_time_limit(120s)
  tab = open_tab("/")
  tab.resize(each(360, 1360), 800)
  tab.type("Safety margin, °C", each("1", "9"))
  tab.hover("Patch in the corner")
  tab.pointer_down()
  wait(100ms)
  tab.pointer_up()
  expect tab.texts(css(".versions .name"))[1] == "Patch in the corner Showing"
}
