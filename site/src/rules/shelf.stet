// The saved versions of one junction. A version keeps no weather, since they have to be tried in
// the same weather to be compared.
import json { Json }
import unicode
import ./sheet { Sheet }

pub data Version { key name: Text, sheet: Sheet }

pub type Shelf { pub readonly versions: List<Version>, baseline_name: Text? }
  // No two versions have the same name.
  // allow(slow-guard): Versions are saved by hand, so there are dozens at most.
  claim every later in 0..@versions.size {
    every earlier in 0..later { @versions[earlier].name != @versions[later].name }
  }

pub Shelf is Json

pub fn Shelf.new(versions: [Version]) -> Shelf {
  var shelf = Shelf { versions: [], baseline_name: none }
  for version in versions { _ = shelf.save(version.name, version.sheet) }
  shelf
}

// Returns the name that the version got. A blank name, or one that's taken, is given a number.
pub fn Shelf.save(edit self, wanted: Str, sheet: Sheet) -> Text {
  // Saving never replaces or changes an earlier version.
  claim @versions == old @versions + [Version { name: result, sheet }]

  trimmed = unicode.trim(wanted)
  base: Text = if trimmed.is_empty() { "Version {@versions.size + 1}" } else { trimmed }
  var name = base, copies = 1
  while @versions.any(version => version.name == name) {
    copies += 1
    name = "{base} ({copies})"
  }

  @versions.push(Version { name, sheet })
  name
}

pub fn Shelf.remove(edit self, unwanted: Version) {
  // Only the version that the person chose goes, even if another has since taken its name.
  claim @versions == (old @versions).filter(version => version != unwanted)

  if @versions.has(unwanted) and @baseline_name == unwanted.name { @baseline_name = none }
  @versions.retain(version => version != unwanted)
}

pub fn Shelf.choose_baseline(edit self, name: Str) { @baseline_name = name }

// Returns the position of the version that the others are judged against. Unless one has been
// chosen, that's the first.
pub fn Shelf.baseline(self) -> Size? {
  claim if result is some(position) { position < @versions.size } else { @versions.is_empty() }

  if @versions.is_empty() { return none }
  @versions.find_where(version => version.name == @baseline_name) else 0
}
