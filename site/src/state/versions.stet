// The junction's saved versions, and how each one does in the current weather.
import json { Json }
import storage
import ../rules/comparison { Comparison, compare }
import ../rules/field { Field }
import ../rules/junctions { Junction }
import ../rules/merging { merge_entries }
import ../rules/report { Report, assess }
import ../rules/shelf as shelves { Shelf, Version }
import ./climate
import ./keeping
import ./results
import ./solving { Solver }
import ./wall

// A junction that still has just its examples isn't here.
pub data Shelves { by_junction: Map<Junction, Shelf> = Map() }
pub Shelves is Json

const storage_key = "versions"

live slot = storage.slot(storage_key, Shelves {})
pub live keeper = keeping.keeper(@slot, storage_key, merge)
live shelf = @keeper.value.of(wall.junction)

pub live all = @shelf.versions
pub live has_drawing = @all.any(version => version.sheet == wall.sheet)
live chills = @all.map(version => Solver.solve(version.sheet))

// These are in the order of `all`. A version that doesn't settle has none.
pub live reports: List<Report?> = List.filled_by(@all.size, i => report_on(i))

pub live baseline = @shelf.baseline().map(position => @all[position])

pub live baseline_report = if @shelf.baseline() is some(position) {
  @reports[position]
} else {
  none
}

pub live comparison = if results.settled is some(report) { against_baseline(report) } else { none }

fn report_on(position: Size) -> Report? {
  assess(Field(@all[position].sheet, climate.current, @chills[position])).report()
}

pub fn against_baseline(report: Report) -> Comparison? { compare(try @baseline_report, report) }

// Returns the name that the version got.
pub fn save(name: Str) -> Text {
  (junction, sheet) = (wall.junction, wall.sheet)
  @keeper.change(it => it.shelf_for(junction).save(name, sheet))
}

pub fn choose_baseline(name: Str) {
  junction = wall.junction
  @keeper.change_shown(it => it.shelf_for(junction).choose_baseline(name))
}

pub fn remove(version: Version) {
  junction = wall.junction
  @keeper.change_shown(it => it.shelf_for(junction).remove(version))
}

fn merge(before: Shelves, mine: Shelves, kept: Shelves) -> Shelves {
  by_junction = merge_entries(
    before.by_junction,
    mine.by_junction,
    kept.by_junction,
    it => it.first_shelf(),
    shelves.merge,
  )
  Shelves { by_junction }
}

fn Shelves.of(self, junction: Junction) -> Shelf {
  @by_junction.get(junction) else junction.first_shelf()
}

fn Shelves.shelf_for(edit self, junction: Junction) -> edit Shelf {
  @by_junction.get_or_insert(junction, junction.first_shelf())
}
