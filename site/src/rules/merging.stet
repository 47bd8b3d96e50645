// Brings together what a tab couldn't keep and what another has kept since. Here and in each
// `merge`, `before` is what was kept when this tab's changes began, `mine` is that with those
// changes, and `kept` is what the browser has now. What the browser has lost counts as unchanged.

// If both have changed something, the change that was kept first stands.
pub fn first_kept<T: Equal + Copy>(before: T, mine: T, kept: T) -> T {
  if kept == before { mine } else { kept }
}
