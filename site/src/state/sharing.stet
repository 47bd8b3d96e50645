// Changes a slot that other tabs may be changing too.
import json { Json }
import storage

// Once a save has failed, a slot stops hearing other tabs, and its own `change` never saves again
// if one has written. This first merges the unsaved changes with theirs, as rules/merging.stet
// says.
pub helper writer<T: Json + Copy + Owned>(
  saved: storage.slot<T>,
  key: Str,
  merge: fn(T, T, T) -> T,
) {
  // While a save has failed, this is what the unsaved changes were made to.
  var before: T = copy saved.value

  pub fn change<R: Owned>(make_change: pure fn(edit T) -> R) -> R {
    if saved.has_failed { catch_up() }
    was_kept = not saved.has_failed
    (found, answer) = saved.change(it => (copy it, make_change(edit it)))
    if was_kept { @before = found }
    answer
  }

  // This is for a change that names something which is showing, since a merge may rename that.
  pub fn change_shown(make_change: pure fn(edit T)) {
    if not saved.has_failed { return change(make_change) }
    saved.change(make_change)
    if saved.has_failed { catch_up() }
  }

  fn catch_up() {
    // If the browser has nothing that can be read, there's no other tab's work to make way for.
    kept = json.try_decode<T>(Storage.get(:local, key) else "") else copy @before
    saved.set(merge(@before, saved.value, kept))
    @before = kept
  }
}
