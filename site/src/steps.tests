// Steps and questions that the page's tests share.
import test_tabs { BrowserTab, css, open_tab }

// This is 36 cm of brick, in columns 20 to 37. With its films it resists 0.7575 m²·K/W, so its
// surface is 0.33 of the way from the room's temperature to the outdoor one.
pub fn open_plain_wall() -> BrowserTab {
  tab = open_tab("/")
  tab.click("Your own")
  tab
}

pub fn enter(tab: BrowserTab, field: Str, text: Str) {
  tab.type(field, text)
  tab.press("enter")
}

// Returns the coldest surface, the dew point, the damp cells, the moldy ones and the heat.
pub fn figures(tab: BrowserTab) -> List<Text> { tab.texts(css(".findings dd")) }
