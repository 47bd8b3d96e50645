// What the page does when the browser won't keep something, or gives it back damaged.
import test_tabs { BrowserTab, css, open_tab }
import ../steps { enter, open_plain_wall, set_margin, shape_of }

with test_tabs

type Change = painting | weather | margin | saving | choosing | deleting

fn make(tab: BrowserTab, change: Change) {
  match change {
    :painting => for _ in 0..2 { tab.press_in(css("#built"), "space") }
    :weather => tab.type("Humidity slider", "70")
    :margin => set_margin(tab, "1.5")
    :saving => enter(tab, "Name for this version", "New")
    :choosing => tab.type("Version to compare with", "Second")
    :deleting => for step in ["Delete First", "Delete"] { tab.click(step) }
  }
}

fn open_with_versions(browser: Str = "tab") -> BrowserTab {
  tab = open_tab("/", browser: browser)
  tab.click("Your own")
  for name in ["First", "Second"] { enter(tab, "Name for this version", name) }
  tab
}

fn showing(tab: BrowserTab) -> List<Text> { tab.texts(css(".findings dd, tbody tr")) }

test "any change that isn't kept is warned of, until trying again has kept it" {
  set_time_limit(120s)
  tab = open_with_versions()
  before = showing(tab)
  tab.set_storage_full(true)
  make(tab, each(Change.all))
  after = showing(tab)
  expect after != before and tab.count(css(".keeping.danger")) == 1
  tab.click("Try again")
  expect tab.count(css(".keeping.danger")) == 1
  tab.set_storage_full(false)
  tab.click("Try again")
  expect tab.count(css(".keeping")) == 0
  tab.reload()
  expect showing(tab) == after
}

test "a version that the browser couldn't keep is said to be at risk, and can be saved again" {
  tab = open_plain_wall()
  tab.set_storage_full(true)
  enter(tab, "Name for this version", "Mine")
  expect tab.has_text(css("main"), "will be lost when this page is closed")
  tab.set_storage_full(false)
  tab.click("Try again")
  tab.reload()
  expect tab.texts(css("tbody strong")) == ["Mine"]
}

test "a version that the browser can't keep isn't called saved" {
  tab = open_plain_wall()
  tab.set_storage_full(true)
  tab.click("Save version")
  expect tab.count(css(".toast[data-kind=success]")) == 0
}

test "damage to anything that the page stores is warned of" {
  set_time_limit(120s)
  tab = open_with_versions()
  for change in Change.all { make(tab, change) }
  expect tab.stored_keys(:local).size == 3 and tab.count(css(".keeping")) == 0
  for key in tab.stored_keys(:local) {
    sound = tab.stored(:local, key)
    tab.store(:local, key, "[")
    tab.reload()
    expect tab.count(css(".keeping.warning")) == 1
    tab.store(:local, key, sound)
  }
}

test "saved data that's damaged gives way to the examples" {
  tab = open_tab("/")
  tab.store(:local, "weather", `{"indoor":20,"outdoor":-5,"humidity":0}`)
  tab.store(:local, "drawings", `{"sheets":{"corner":"bbb"}}`)
  tab.store(:local, "versions", "[")
  tab.reload()
  expect tab.texts(css("tbody strong")) == ["As built", "Patch in the corner", "Insulated outside"]
  expect tab.texts(css("tbody .name"))[0] == "As built Showing"
  expect tab.value("Humidity slider") == "55"
}

test "versions that can't be read don't vanish without a word" {
  tab = open_plain_wall()
  tab.click("Save version")
  tab.store(:local, "versions", tab.stored(:local, "versions")?.replace("bbb", "b?b"))
  tab.reload()
  expect tab.texts(css("tbody strong")) == []
  expect tab.has_text(css("main"), "can't be read")
}

// Paints the cell in the middle of the picture.
fn dab(tab: BrowserTab, material: Str) {
  tab.click(material)
  make(tab, :painting)
}

fn names(tab: BrowserTab) -> List<Text> { tab.texts(css(".versions tbody strong")) }

const dabbed = "M30 30H31v1H30z"

// The first tab has painted the Corner and saved it as "Mine", and the browser has kept neither.
fn open_after_failure() -> (BrowserTab, BrowserTab) {
  (first, second) = (open_tab("/"), open_tab("/"))
  first.set_storage_full(true)
  dab(first, "Air gap")
  enter(first, "Name for this version", "Mine")
  expect first.count(css(".keeping.danger")) == 1
  first.set_storage_full(false)
  (first, second)
}

test "Try again keeps one tab's drawing and version beside another's on the Window" {
  set_time_limit(120s)
  (first, second) = open_after_failure()
  second.click("Window")
  dab(second, "Steel")
  enter(second, "Name for this version", "Other")
  first.click("Try again")
  expect first.count(css(".keeping")) == 0
  for tab in [first, second] {
    tab.reload()
    tab.click("Corner")
    expect names(tab)[3..] == ["Mine"] and shape_of(tab, "gap") == dabbed
    tab.click("Window")
    expect names(tab)[4..] == ["Other"] and shape_of(tab, "steel") == dabbed
  }
}

test "Try again keeps both versions of one junction, and the drawing that was kept first" {
  set_time_limit(120s)
  (first, second) = open_after_failure()
  both_painted = each(false, true)
  if both_painted { dab(second, "Steel") }
  enter(second, "Name for this version", "Other")
  first.click("Try again")
  expect first.count(css(".keeping")) == 0 and first.is_disabled("Undo") == both_painted
  for tab in [first, second] {
    tab.reload()
    expect names(tab)[3..] == ["Other", "Mine"]
    expect shape_of(tab, if both_painted { "steel" } else { "gap" }) == dabbed
  }
}

// Returns all that's kept of the weather, Your own and the Corner.
fn everything(tab: BrowserTab) -> List<Text> {
  var found: List<Text> = [tab.value("Humidity slider"), tab.value("Outdoors slider")]
  for junction in ["Corner", "Your own"] {
    tab.click(junction)
    found.extend(showing(tab))
  }

  found
}

// The other tab's changes don't clash with any of these, so the order shouldn't matter.
test "whatever failed and whatever another tab has kept since, it ends as if nothing had failed" {
  set_time_limit(240s)
  (change, is_failed_twice) = (each(Change.all), each(false, true))
  outcomes = [false, true].map(is_full => {
    (tab, other) = (open_with_versions(browser: "{is_full}"), open_tab("/", browser: "{is_full}"))
    tab.set_storage_full(is_full)
    make(tab, change)
    tab.set_storage_full(false)
    dab(other, "Steel")
    other.type("Outdoors slider", "-9")
    enter(other, "Name for this version", "Other")
    if is_failed_twice {
      tab.set_storage_full(is_full)
      if is_full { tab.click("Try again") }
      tab.set_storage_full(false)
      for step in ["Delete As built", "Delete"] { other.click(step) }
    }

    if is_full { tab.click("Try again") }
    expect tab.count(css(".keeping")) == 0
    tab.reload()
    everything(tab)
  })

  expect outcomes[1] == outcomes[0]
}

test "after a failure, any later change keeps both tabs' work, and so does a second failure's" {
  set_time_limit(120s)
  (first, second) = open_after_failure()
  second.set_storage_full(true)
  enter(second, "Name for this version", "Mine")
  second.set_storage_full(false)
  for step in ["Delete As built", "Delete"] { first.click(step) }
  enter(second, "Name for this version", "Later")
  first.reload()
  expect names(first) == ["Patch in the corner", "Insulated outside", "Mine", "Mine (2)", "Later"]
  expect second.count(css(".keeping")) == 0
}

test "deleting or choosing an unkept version doesn't take another tab's of the same name" {
  set_time_limit(120s)
  (first, second) = open_after_failure()
  enter(second, "Name for this version", "Mine")
  if each(true, false) {
    for step in ["Delete Mine", "Delete"] { first.click(step) }
    expect first.texts(css(".versions .name"))[3..] == ["Mine"]
  } else {
    first.type("Version to compare with", "Mine")
    expect second.value("Version to compare with") == "Mine (2)"
  }
}

test "no stroke or Undo after a failure erases the drawing that another tab has kept" {
  set_time_limit(120s)
  (first, second) = open_after_failure()
  dab(second, "Steel")
  if each(true, false) { dab(first, "Timber") } else { first.click("Undo") }
  expect first.is_disabled("Undo") and first.is_disabled("Redo")
  first.reload()
  expect shape_of(first, "steel") == dabbed
}

test "of two changes to one figure of the weather, the one that was kept first stands" {
  (first, second) = (open_tab("/"), open_tab("/"))
  first.set_storage_full(true)
  for name in ["Indoors slider", "Outdoors slider"] { first.type(name, "15") }
  first.set_storage_full(false)
  second.type("Outdoors slider", "-9")
  first.click("Try again")
  expect second.value("Indoors, °C") == "15" and first.value("Outdoors, °C") == "-9"
}

test "Try again keeps all that's showing if the room was made by clearing the storage" {
  set_time_limit(120s)
  tab = open_with_versions()
  dab(tab, "Steel")
  tab.set_storage_full(true)
  dab(tab, "Air gap")
  make(tab, :saving)
  tab.set_storage_full(false)
  for key in tab.stored_keys(:local) { tab.store(:local, key, none) }
  if each(false, true) {
    other = open_tab("/")
    dab(other, "Steel")
    make(other, :saving)
  }

  tab.click("Try again")
  tab.reload()
  expect names(tab) == ["First", "Second", "New"] and shape_of(tab, "gap") == dabbed
}

test "there's one warning until everything is kept, and one Try again keeps it all" {
  set_time_limit(120s)
  tab = open_tab("/")
  tab.click("Window")
  tab.set_storage_full(true)
  enter(tab, "Outdoors, °C", "-8")
  dab(tab, "Air gap")
  enter(tab, "Name for this version", "Mine")
  expect tab.count(css(".keeping")) == 1
  tab.set_storage_full(false)
  enter(tab, "Humidity in the room, %", "60")
  expect tab.count(css(".keeping.danger")) == 1
  expect tab.stored(:local, "drawings") is none and tab.stored(:local, "versions") is none
  tab.click("Try again")
  expect tab.count(css(".keeping")) == 0
  tab.reload()
  expect tab.value("Outdoors, °C") == "-8" and tab.value("Humidity in the room, %") == "60"
  expect shape_of(tab, "gap") == dabbed and names(tab)[4..] == ["Mine"]
}
