// Entering and keeping the weather and the safety margin.
import test_tabs { BrowserTab, css, open_tab }
import ../rules/weather { Celsius, read_number }
import ../steps { enter, figures, open_plain_wall, paint, set_margin, shape_of }
import ./units { tenths }

with test_tabs

const field = "Safety margin, °C"
const refusal = "The safety margin has to be a number from 0 to 5 °C."

fn margin_and_coldest(tab: BrowserTab) -> Text { "{tab.value(field)}: {figures(tab)[0]}" }

test "the weather is used as it's typed, and is kept after a reload" {
  tab = open_plain_wall()
  enter(tab, "Indoors, °C", "22.5")
  enter(tab, "Outdoors, °C", "-12")
  enter(tab, "Humidity in the room, %", "30")
  tab.reload()
  tab.click("Your own")
  expect figures(tab) == ["11.1 °C", "4.0 °C", "0 of 60", "0", "54.7 W/m"]
  expect tab.is_visible("The wall stays dry")
}

test "the margin starts at 0, and takes anything from 0 to 5" {
  tab = open_tab("/")
  expect margin_and_coldest(tab) == "0: 7.1 °C"
  for (typed, shown) in [("5", "5: 2.1 °C"), ("0,52", "0.52: 6.5 °C"), ("0", "0: 7.1 °C")] {
    set_margin(tab, typed)
    expect margin_and_coldest(tab) == shown and not tab.is_visible(refusal)
  }
}

test "any other margin is refused with the range, and the last good one stays" {
  tab = open_tab("/")
  key = each("enter", "tab")
  for typed in ["5.1", "-1", "−1", "", "one", "NaN"] {
    for good in ["1", "1.5"] { set_margin(tab, good) }
    before = figures(tab)
    expect not tab.is_visible(refusal)
    tab.type(field, typed)
    tab.press(key)
    expect tab.texts(css("[role=alert]")) == [refusal]
    expect figures(tab) == before and margin_and_coldest(tab) == "1.5: 5.6 °C"
  }

  tab.type("Safety margin slider", "2")
  expect margin_and_coldest(tab) == "2: 5.1 °C" and not tab.is_visible(refusal)
}

test "there's one margin for all junctions and tabs, and it outlasts a reload" {
  (tab, other) = (open_tab("/"), open_plain_wall())
  set_margin(tab, "1.5")
  set_margin(tab, "5.1")
  expect margin_and_coldest(other) == "1.5: 10.2 °C"
  other.type("Humidity slider", "60")
  tab.reload()
  expect margin_and_coldest(tab) == "1.5: 5.6 °C" and tab.value("Humidity slider") == "60"
  expect margin_and_coldest(open_tab("/")) == "1.5: 5.6 °C"
}

test "changing the margin is no step of Undo" {
  tab = open_plain_wall()
  set_margin(tab, "1")
  expect tab.is_disabled("Undo")
  paint(tab, "Insulation", (15, 0), (19, 59))
  set_margin(tab, "2")
  tab.click("Undo")
  expect margin_and_coldest(tab) == "2: 9.7 °C" and tab.is_disabled("Undo")
}

// Returns the letters of Your own as it's built, with a lining on the room's side.
fn saved_wall(lining: Str) -> Text {
  ("o".repeat(20) + "b".repeat(18) + lining + "r".repeat(22 - lining.size)).repeat(60)
}

test "what was saved before there was a margin is all shown, with a margin of 0" {
  tab = open_plain_wall()
  version = `{"name":"Bare","sheet":"` + saved_wall("") + `"}`
  tab.store(:local, "weather", `{"indoor":18,"outdoor":-10,"humidity":60}`)
  tab.store(:local, "drawings", `{"sheets":[["own","` + saved_wall("i") + `"]]}`)
  tab.store(:local, "versions", `{"by_junction":[["own",{"versions":[` + version + `]}]]}`)
  tab.reload()
  fields: List<Text> = ["Indoors, °C", "Outdoors, °C", "Humidity in the room, %", field]
  expect fields.map(it => tab.value(it)) == ["18", "-10", "60", "0"]
  expect shape_of(tab, "insulation").starts_with("M38 0H39") and figures(tab)[0] == "12.7 °C"
  expect tab.texts(css("tbody tr")) == ["Bare 8.8 °C 60 0 44.4 W/m The one to beat Open"]
  expect tab.count(css(".keeping")) == 0
}

test "the margin can be set by the keys, and its digits pick no material" {
  tab = open_tab("/")
  tab.focus("Humidity in the room, %")
  for key in ["tab", "right", "right", "right"] { tab.press(key) }
  expect margin_and_coldest(tab) == "0.3: 6.8 °C"
  for key in ["tab", "ctrl+a", "2", "enter"] { tab.press(key) }
  expect margin_and_coldest(tab) == "2: 5.1 °C" and tab.is_focused(field)
  for _ in 0..2 { tab.press_in(css("#built"), "space") }
  expect shape_of(tab, "insulation") != "" and shape_of(tab, "timber") == ""
}

test "Outdoors takes the page's own minus sign and a decimal comma, typed or pasted" {
  tab = open_tab("/")
  is_pasted = each(false, true)
  for (text, coldest, damp, heat) in [
    ("−8", "5.5 °C", "70 of 70", "58.5 W/m"),
    ("−5.0", "7.1 °C", "24 of 70", "52.2 W/m"),
    ("-2,5", "8.3 °C", "10 of 70", "47.0 W/m"),
  ] {
    tab.type("Outdoors, °C", if is_pasted { "" } else { text })
    if is_pasted { tab.paste("Outdoors, °C", text) }
    tab.press("enter")
    expect figures(tab)[0] == coldest and figures(tab)[2] == damp and figures(tab)[4] == heat
  }
}

test "weather that's impossible or blank is turned down" {
  tab = open_plain_wall()
  before = figures(tab)
  for text in ["0", "101", "55.5", ""] { enter(tab, "Humidity in the room, %", text) }
  for text in ["-273", "68", ""] { enter(tab, "Indoors, °C", text) }
  tab.focus("Outdoors, °C")
  expect figures(tab) == before
  expect tab.value("Humidity in the room, %") == "55" and tab.value("Indoors, °C") == "20"
}

test "a temperature in Fahrenheit is answered with the limit" {
  tab = open_plain_wall()
  enter(tab, "Indoors, °C", "68")
  tab.focus("Outdoors, °C")
  expect tab.is_visible("Indoors has to be a number from −50 to 50 °C.")
}

test "a temperature that can't be taken is refused with the range, and the last good one stays" {
  tab = open_tab("/")
  (name, key) = (each("Indoors", "Outdoors"), each("enter", "tab"))
  for typed in ["51", "5x", "", "–8", "−50,1"] {
    for good in ["-2", "-2.5"] { enter(tab, "{name}, °C", good) }
    before = figures(tab)
    expect tab.count(css("[role=alert]")) == 0
    tab.type("{name}, °C", typed)
    tab.press(key)
    expect tab.texts(css("[role=alert]")) == ["{name} has to be a number from −50 to 50 °C."]
    expect figures(tab) == before and tab.value("{name}, °C") == "-2.5"
  }
}

// Each text is beside the number that a person means by it, if any.
const entries: List<(Text, F64?)> = [
  ("4", 4.0), (" +4 ", 4.0), ("4.5", 4.5), ("4,5", 4.5), ("-4", -4.0), ("−4", -4.0),
  ("−,5", -0.5), ("45", 45.0), ("450", 450.0), ("–4", -4.0), ("—4", -4.0), ("4 5", none),
  ("4x", none), ("x4", none), ("4-", none), ("−−4", none), ("4,5.1", none), ("4°F", none),
]

test "every field takes the very number that's meant, or keeps its own and says why" {
  set_time_limit(120s)
  tab = open_tab("/")
  field_at = each(0..4)
  expect tab.count(css(".weather .input input")) == 4
  input = css(".weather > :nth-child({3 * field_at + 3}) input")
  for (typed, meant) in entries {
    enter(tab, input, "3")
    enter(tab, input, typed)
    taken = tab.value(input).to_float()
    is_refused = tab.count(css(".refusal p")) == 1
    expect (typed, taken) == (typed, if is_refused { 3.0 } else { meant })
  }
}

test "any temperature that the page writes is read back as itself" (degrees: Celsius) {
  for text in [tenths(degrees), tenths(degrees).replace(".", ",")] {
    expect read_number(text) is some(number) and (number - degrees).abs() < 0.0501
  }
}

test "the arrows step a temperature or the humidity by one" {
  tab = open_tab("/")
  tab.type("Outdoors, °C", "−0,9")
  tab.press("up")
  tab.press_in("Humidity in the room, %", "down")
  tab.reload()
  expect tab.value("Outdoors, °C") == "0.1" and tab.value("Humidity in the room, %") == "54"
}

test "a phone gets a keyboard that has a minus, and each refusal fits its one line" {
  tab = open_tab("/")
  tab.resize(each(360, 1280), 800)
  height = tab.bounding_box(css(".weather")).height
  for name in ["Indoors, °C", "Outdoors, °C", "Humidity in the room, %"] {
    expect tab.attribute(name, "inputmode") == if name.ends_with("%") { "numeric" } else { "text" }
    enter(tab, name, "101")
    expect tab.count(css(".refusal p")) == 1 and tab.bounding_box(css(".weather")).height == height
  }
}

test "an arrow can't step a temperature out of its range" {
  tab = open_tab("/")
  enter(tab, "Outdoors, °C", "50")
  tab.press("up")
  expect tab.value("Outdoors, °C") == "50"
  expect tab.texts(css("[role=alert]")) == ["Outdoors has to be a number from −50 to 50 °C."]
  tab.press("down")
  expect tab.value("Outdoors, °C") == "49" and tab.count(css("[role=alert]")) == 0
}

test "the arrows don't step the margin" {
  tab = open_tab("/")
  (margin, shown) = each(("0", "0: 7.1 °C"), ("2", "2: 5.1 °C"))
  set_margin(tab, margin)
  for key in ["up", "down"] {
    tab.press_in(field, key)
    expect margin_and_coldest(tab) == shown and not tab.is_visible(refusal)
  }
}
