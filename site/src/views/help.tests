import test_tabs { css, open_tab }
import ../steps { open_plain_wall }

with test_tabs

test "How it works states the tolerance, warns about corners and lists the keys" {
  tab = open_plain_wall()
  tab.click("How it works")
  expect tab.has_text(css("dialog"), "within 0.001 W/m") and tab.is_visible("Cancel a stroke")
  expect tab.has_text(css("dialog"), "which in a corner is the very tip")
  expect tab.has_text(
    css("dialog"),
    "reach the picture's edge, and room air that does is always heated",
  )
  tab.click("Close")
  expect tab.count(css("dialog")) == 0
}

test "How it works explains the margin" {
  tab = open_tab("/")
  tab.click("How it works")
  expect tab.has_text(css(".help"), "Set a margin of up to 5 °C")
  expect tab.has_text(css(".help"), "only for the weather and the safety margin that are set")
}

test "How it works gives the rules of both cautions, and what they miss" {
  tab = open_tab("/")
  tab.click("How it works")
  for words in [
    "6 or more turns in a row, left and right alternately, with at most 10 cm between",
    "It misses a slant that's shorter, gentler than 1 in 5",
    "more than 80 cm in a row that's neither Room air nor Outdoor air",
    "It misses a shorter piece",
  ] {
    expect tab.has_text(css(".help"), words)
  }
}

test "How it works gives the rules for linings" {
  tab = open_tab("/")
  tab.click("How it works")
  expect tab.has_text(css(".help"), "It tries Insulation from 2 cm to 20 cm thick")
  expect tab.has_text(css(".help"), "needs a vapor barrier")
}
