// The saved versions of one junction. A version keeps no weather, since they have to be tried in
// the same weather to be compared.
import json { Json }
import unicode
import ./merging { first_kept }
import ./sheet { Sheet }

pub data Version { key name: Text, sheet: Sheet }

pub type Shelf { pub readonly versions: List<Version>, baseline_name: Text? }
  // No two versions have the same name.
  // allow(slow-guard): Versions are saved by hand, so there are dozens at most.
  claim every later in 0..@versions.size {
    every earlier in 0..later { @versions[earlier].name != @versions[later].name }
  }

pub Shelf is Json

pub fn Shelf.new(versions: [Version]) -> Shelf {
  var shelf = Shelf { versions: [], baseline_name: none }
  for version in versions { _ = shelf.save(version.name, version.sheet) }
  shelf
}

// Returns the name that the version got. A blank name, or one that's taken, is given a number.
pub fn Shelf.save(edit self, wanted: Str, sheet: Sheet) -> Text {
  // Saving never replaces or changes an earlier version.
  claim @versions == old @versions + [Version { name: result, sheet }]

  trimmed = unicode.trim(wanted)
  base: Text = if trimmed.is_empty() { "Version {@versions.size + 1}" } else { trimmed }
  var name = base, copies = 1
  while @versions.any(version => version.name == name) {
    copies += 1
    name = "{base} ({copies})"
  }

  @versions.push(Version { name, sheet })
  name
}

pub fn Shelf.remove(edit self, unwanted: Version) {
  // Only the version that the person chose goes, even if another has since taken its name.
  claim @versions == (old @versions).filter(version => version != unwanted)

  if @versions.has(unwanted) and @baseline_name == unwanted.name { @baseline_name = none }
  @versions.retain(version => version != unwanted)
}

pub fn Shelf.choose_baseline(edit self, name: Str) { @baseline_name = name }

// Makes this tab's unsaved deletions, saves and choice of baseline on the shelf that's kept now.
pub fn merge(before: Shelf, mine: Shelf, kept: Shelf) -> Shelf {
  spec spared = kept.versions.filter(it => mine.versions.has(it) or not before.versions.has(it))
  spec added = mine.versions.filter(it => not before.versions.has(it))

  // Every version that's kept stays just as it is, unless this tab has deleted that very one.
  claim result.versions.size == spared.size + added.size
  claim every i in 0..spared.size { result.versions[i] == spared[i] }

  // Every drawing that this tab has saved follows them.
  claim every i in 0..added.size { result.versions[spared.size + i].sheet == added[i].sheet }

  var shelf = Shelf {
    versions: kept.versions.filter(it => mine.versions.has(it) or not before.versions.has(it)),
    baseline_name: none,
  }

  var chosen = copy mine.baseline_name
  for version in mine.versions.filter(it => not before.versions.has(it)) {
    name = shelf.save(version.name, version.sheet)
    if mine.baseline_name == version.name { chosen = name }
  }

  chosen = first_kept(before.baseline_name, chosen, kept.baseline_name)
  if shelf.versions.any(version => version.name == chosen) { shelf.baseline_name = chosen }
  shelf
}

// Returns the position of the version that the others are judged against. Unless one has been
// chosen, that's the first.
pub fn Shelf.baseline(self) -> Size? {
  claim if result is some(position) { position < @versions.size } else { @versions.is_empty() }

  if @versions.is_empty() { return none }
  @versions.find_where(version => version.name == @baseline_name) else 0
}
