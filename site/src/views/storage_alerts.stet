// What the person is told when their work isn't safe in the browser.
import ../state/keeping

pub view StorageAlerts() {
  if keeping.has_failed {
    <p class="keeping alert danger" role="alert">
      "This browser couldn't keep your latest changes, so they will be lost when this page is closed. "
      "Deleting a version may make room. "
      <button class="small" on.click={keeping.try_again()}>"Try again"</button>
    </p>
  }
  if keeping.is_unreadable {
    <p class="keeping alert warning" role="alert">
      "Some of what was saved in this browser can't be read, so the examples are shown in its place."
    </p>
  }
}
