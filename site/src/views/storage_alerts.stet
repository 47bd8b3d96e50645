// What the person is told when their work isn't safe in the browser.
import ../state/climate
import ../state/versions
import ../state/wall

live statuses = [climate.keeper.status, versions.keeper.status, wall.keeper.status]

fn try_again() {
  climate.keeper.try_again()
  versions.keeper.try_again()
  wall.keeper.try_again()
}

pub view StorageAlerts() {
  if @statuses.any(it => it.has_failed) {
    <p class="keeping alert danger" role="alert">
      "This browser couldn't keep your latest changes, so they will be lost when this page is closed. "
      "Deleting a version may make room. "
      <button class="small" on.click={try_again()}>"Try again"</button>
    </p>
  }
  if @statuses.any(it => it.is_unreadable) {
    <p class="keeping alert warning" role="alert">
      "Some of what was saved in this browser can't be read, so the examples are shown in its place."
    </p>
  }
}
