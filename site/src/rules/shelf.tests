const empty_room = Sheet.filled(:room)

test "a blank name, or one that's taken, gets a number" {
  var shelf = Shelf([])
  names = [" Patch ", "", "Patch", "Patch"].map(name => shelf.save(name, empty_room))
  expect names == ["Patch", "Version 2", "Patch (2)", "Patch (3)"]
}

test "the baseline stays with its version, and goes back to the first when that's removed" {
  var shelf = Shelf(["a", "b", "c"].map(name => Version { name, sheet: empty_room }))
  shelf.choose_baseline("c")
  shelf.remove(Version { name: "a", sheet: empty_room })
  expect shelf.baseline() == 1
  shelf.remove(Version { name: "c", sheet: empty_room })
  _ = shelf.save("c", empty_room)
  expect shelf.baseline() == 0
}

test "a saved shelf is read back, unless two of its versions have the same name" {
  saved = json.encode(Shelf(["one", "two"].map(name => Version { name, sheet: empty_room })))
  expect json.try_decode<Shelf>(saved)?.versions.size == 2
  expect json.try_decode<Shelf>(saved.replace("two", "one")) is none
}

// There are few names and drawings, so that the two tabs often clash.
type Name = a | b | c
type Step = save(Name, Bool) | delete(Name) | choose(Name)

fn after(take shelf: Shelf, steps: [Step]) -> Shelf {
  for step in steps {
    match step {
      :save(name, is_brick) =>
        _ = shelf.save(name.name, if is_brick { Sheet.filled(:brick) } else { empty_room })
      :delete(name) => if shelf.versions.first_where(it => it.name == name.name) is some(version) {
        shelf.remove(copy version)
      }
      :choose(name) => if shelf.versions.any(it => it.name == name.name) {
        shelf.choose_baseline(name.name)
      }
    }
  }

  shelf
}

test "a merge with a tab that has changed nothing gives the other's versions and baseline" (
  earlier: [Step; 3],
  later: [Step; 4],
) {
  before = after(Shelf([]), earlier)
  changed = after(before, later)
  expect merge(before, before, changed) == changed
  merged = merge(before, changed, before)
  expect merged.versions.sorted_by(it => it.name) == changed.versions.sorted_by(it => it.name)
  expect merged.baseline_name == changed.baseline_name
}

test "a version whose name was taken gets a number, and stays the baseline unless another was chosen" {
  before = after(Shelf([]), [:save(:a, false)])
  mine = after(before, [:save(:b, true), :choose(:b)])
  kept = after(before, [:save(:b, false)])
  merged = merge(before, mine, kept)
  expect merged.versions.map(it => it.name) == ["a", "b", "b (2)"] and merged.baseline() == 2
  expect merge(before, mine, after(kept, [:choose(:b)])).baseline() == 1
}
