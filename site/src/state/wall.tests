import test_tabs { BrowserTab, css, open_tab }
import ../steps { shape_of, turn_steel_to_timber_unheard }

with test_tabs

fn open_at(junction: Junction) -> BrowserTab {
  tab = open_tab("/")
  tab.click(junction.label)
  tab
}

fn press_keys(tab: BrowserTab, keys: [Str]) {
  tab.focus(css("#built"))
  for key in keys { tab.press(key) }
}

// No example has an air gap, which is key 8. The other tab's steel is key 6.
test "another tab ends this one's stroke and Undo on the junction that it paints, and on no other" {
  set_time_limit(120s)
  (mine, theirs) = (each(Junction.corner, Junction.own), each(Junction.all))
  (tab, other) = (open_at(mine), open_at(theirs))
  press_keys(tab, ["8", "space", "space", "down", "space"])
  expect shape_of(tab, "gap") == "M30 30H31v1H30zM30 31H31v1H30z"
  press_keys(other, ["6", "shift+left", "space", "space"])
  if mine == theirs {
    expect shape_of(tab, "gap") == "M30 30H31v1H30z" and tab.is_disabled("Undo")
    expect shape_of(tab, "steel") == "M25 30H26v1H25z"
  } else {
    expect shape_of(tab, "gap") == "M30 30H31v1H30zM30 31H31v1H30z"
    for key in ["space", "ctrl+z", "ctrl+z"] { tab.press(key) }
    expect shape_of(tab, "gap") == ""
  }
}

test "a stroke in a tab that has missed another's painting doesn't erase it" {
  tab = open_at(:own)
  press_keys(tab, ["6", "space", "space"])
  turn_steel_to_timber_unheard(tab)
  press_keys(tab, ["8", "down", "space", "space"])
  tab.reload()
  expect shape_of(tab, "timber") == "M30 30H31v1H30z"
}

test "no way of changing a drawing replaces one that this tab hasn't shown" {
  set_time_limit(120s)
  tab = open_at(:own)
  tab.click("Save version")
  press_keys(tab, ["6", "space", "space", "8", "shift+down", "space", "space", "ctrl+z"])
  turn_steel_to_timber_unheard(tab)
  match each("stroke", "Undo", "Redo", "Start over", "Open Version 1") {
    "stroke" => press_keys(tab, ["space", "space"])
    button => tab.click(button)
  }

  expect shape_of(tab, "timber") == "M30 30H31v1H30z"
  expect tab.is_disabled("Undo") and tab.is_disabled("Redo")
}

test "painting and Undo go on working while the browser can't keep them" {
  tab = open_at(:own)
  press_keys(tab, ["8", "space", "space"])
  tab.set_storage_full(true)
  press_keys(tab, ["down", "space", "space", "down", "space", "space", "ctrl+z"])
  expect shape_of(tab, "gap") == "M30 30H31v1H30zM30 31H31v1H30z" and tab.is_enabled("Undo")
}
