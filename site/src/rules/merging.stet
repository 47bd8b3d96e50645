// Brings together what a tab couldn't keep and what another has kept since. Here and in each
// `merge`, `before` is what was kept when this tab's changes began, `mine` is that with those
// changes, and `kept` is what the browser has now. What the browser has lost counts as unchanged.

// If both have changed something, the change that was kept first stands.
pub fn first_kept<T: Equal + Copy>(before: T, mine: T, kept: T) -> T {
  if kept == before { mine } else { kept }
}

// Merges each entry that this tab has. One that's missing from `before` was at its `default`.
pub fn merge_entries<K: Key + Copy, V: Copy + Owned>(
  before: Map<K, V>,
  mine: Map<K, V>,
  kept: Map<K, V>,
  default: fn(K) -> V,
  merge: fn(V, V, V) -> V,
) -> Map<K, V> {
  var merged = kept
  for key, own in mine {
    start = before.get(key) else default(key)
    merged[key] = merge(start, own, kept.get(key) else start)
  }

  merged
}
