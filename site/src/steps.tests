// Steps and questions that the page's tests share.
import test_tabs { BrowserTab, css, open_tab, wait }
import ./rules/sheet { Sheet }

// This is 36 cm of brick, in columns 20 to 37. With its films it resists 0.7575 m²·K/W, so its
// surface is 0.33 of the way from the room's temperature to the outdoor one.
pub fn open_plain_wall() -> BrowserTab {
  tab = open_tab("/")
  tab.click("Your own")
  tab
}

// Puts a drawing on Your own, as another tab's painting would.
pub fn draw(tab: BrowserTab, sheet: Sheet) {
  tab.store(:local, "drawings", `{"sheets":[["own","` + sheet.text() + `"]]}`)
}

// This stands for another tab's painting, which a tab that's frozen doesn't hear of.
pub fn turn_steel_to_timber_unheard(tab: BrowserTab) {
  tab.store(
    :local,
    "drawings",
    tab.stored(:local, "drawings")?.replace("bsb", "btb"),
    is_heard: false,
  )
}

pub fn enter(tab: BrowserTab, field: Str, text: Str) {
  tab.type(field, text)
  tab.press("enter")
}

pub fn set_margin(tab: BrowserTab, text: Str) { enter(tab, "Safety margin, °C", text) }

// Returns the coldest surface, the dew point, the damp cells, the moldy ones and the heat.
pub fn figures(tab: BrowserTab) -> List<Text> { tab.texts(css(".findings dd")) }

pub fn point(tab: BrowserTab, column: Int, row: Int) {
  tab.point_at(css("#built"), F64(column) + 0.5, F64(row) + 0.5)
}

// Presses on one cell and drags to another, without letting go.
pub fn hold(tab: BrowserTab, from: (Int, Int), to: (Int, Int)) {
  point(tab, from.0, from.1)
  tab.pointer_down()
  point(tab, to.0, to.1)
}

pub fn paint(tab: BrowserTab, material: Str, from: (Int, Int), to: (Int, Int)) {
  tab.click(material)
  hold(tab, from, to)
  tab.pointer_up()
}

// Returns the path that a material is drawn with.
pub fn shape_of(tab: BrowserTab, material: Str) -> Text {
  tab.attribute(css("#built .made-of-{material}"), "d") else panic("it has no path")
}

// Opens Find a lining, and waits for its answers.
pub fn find_linings(tab: BrowserTab) {
  tab.click("Find a lining")
  wait(1s)
}

// Returns the answers against dew and then against mold too, inside and then outside.
pub fn answers(tab: BrowserTab) -> List<Text> { tab.texts(css(".answers strong")) }

// Each of these is a number of centimeters, "none" or "needs none".
pub fn worded(wanted: [Str]) -> List<Text> {
  wanted.map(it => match it {
    "none" => "No lining was found that works."
    "needs none" => "It needs no lining."
    else => "{it} cm is the thinnest that works."
  })
}

// Returns the list's rows, from inside 2 cm to outside 20 cm.
pub fn linings(tab: BrowserTab) -> List<Text> { tab.texts(css(".linings tbody tr")) }
