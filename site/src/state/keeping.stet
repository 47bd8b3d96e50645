// Keeps work in the browser, even though a save may fail and other tabs may be saving too.
import json { Json }
import storage

pub data Status { has_failed: Bool, is_unreadable: Bool }

// Once a save has failed, a slot holds this tab's unsaved value and stops hearing other tabs, and
// its own `change` never saves again if one has written. So a keeper stands in front of it, and
// first merges the two tabs' work, as rules/merging.stet says. `on.save` follows every try at
// saving, since that may have brought in another tab's work.
//
// The caller makes the slot, because Stet only guards a key against being renamed if the call of
// `storage.slot` has it as a constant.
pub helper keeper<T: Json + Copy + Owned>(
  slot: storage.slot<T>,
  key: Str,
  merge: fn(T, T, T) -> T,
  on.save,
) {
  pub live value = slot.value
  pub live status = Status { has_failed: slot.has_failed, is_unreadable: slot.is_unreadable }

  // While a save has failed, this is what the unsaved changes were made to.
  var before: T = copy slot.value

  pub fn change<R: Owned>(make_change: pure fn(edit T) -> R) -> R {
    if slot.has_failed { merge_and_save() }
    was_kept = not slot.has_failed
    (found, answer) = slot.change(it => (copy it, make_change(edit it)))
    if was_kept { @before = found }
    on.save()
    answer
  }

  // This is for a change that names something which is showing, since a merge may rename that.
  pub fn change_shown(make_change: pure fn(edit T)) {
    if not slot.has_failed { return change(make_change) }
    slot.change(make_change)
    if slot.has_failed { merge_and_save() }
    on.save()
  }

  pub fn try_again() {
    if not slot.has_failed { return }
    merge_and_save()
    on.save()
  }

  fn merge_and_save() {
    // If the browser has nothing that can be read, there's no other tab's work to make way for.
    kept = json.try_decode<T>(Storage.get(:local, key) else "") else copy @before
    slot.set(merge(@before, slot.value, kept))
    @before = kept
  }
}
