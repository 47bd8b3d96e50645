// Whether what the page shows is what the browser has kept.
import ./climate
import ./versions
import ./wall

pub live has_failed = climate.has_save_failed or versions.has_save_failed or wall.has_save_failed
pub live is_unreadable = climate.is_unreadable or versions.is_unreadable or wall.is_unreadable

pub fn try_again() {
  if climate.has_save_failed { climate.save_again() }
  if versions.has_save_failed { versions.save_again() }
  if wall.has_save_failed { wall.save_again() }
}
