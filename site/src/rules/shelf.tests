const empty_room = Sheet.filled(:room)

test "a blank name, or one that's taken, gets a number" {
  var shelf = Shelf([])
  names = [" Patch ", "", "Patch", "Patch"].map(name => shelf.save(name, empty_room))
  expect names == ["Patch", "Version 2", "Patch (2)", "Patch (3)"]
}

test "the baseline stays with its version, and goes back to the first when that's removed" {
  var shelf = Shelf(["a", "b", "c"].map(name => Version { name, sheet: empty_room }))
  shelf.choose_baseline("c")
  shelf.remove(Version { name: "a", sheet: empty_room })
  expect shelf.baseline() == 1
  shelf.remove(Version { name: "c", sheet: empty_room })
  _ = shelf.save("c", empty_room)
  expect shelf.baseline() == 0
}

test "a saved shelf is read back, unless two of its versions have the same name" {
  saved = json.encode(Shelf(["one", "two"].map(name => Version { name, sheet: empty_room })))
  expect json.try_decode<Shelf>(saved)?.versions.size == 2
  expect json.try_decode<Shelf>(saved.replace("two", "one")) is none
}
