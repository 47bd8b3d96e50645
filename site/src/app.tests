import test_tabs { css, open_tab }

with test_tabs

test "each tab draws its own junction" {
  tab = open_tab("/")
  expect tab.attribute(css("#built .made-of-glazing"), "d") == ""
  tab.click("Window")
  expect tab.attribute(css("#built .made-of-glazing"), "d") == "M39 25H60v1H39z"
}
