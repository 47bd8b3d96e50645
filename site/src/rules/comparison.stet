// Whether a change to a wall helps, or merely moves its cold spot.
import ./grid { Cell }
import ./report { Report, Surface }

// A difference of less than this many degrees is too small to call a change.
pub const noticeable = 0.2

pub type Verdict = cured | helps | moved | mixed | worse | unchanged

// `from` and `to` are the coldest surfaces before and after.
pub data Comparison {
  verdict: Verdict,
  from: Surface,
  to: Surface,
  damp_before: Size,
  damp_after: Size,
}

type Trend = better | level | worse

// The reports have to be for the same weather. Returns none if either has no indoor surface.
pub fn compare(before: Report, after: Report) -> Comparison? {
  claim (result is none) == (before.surfaces.is_empty() or after.surfaces.is_empty())
  claim if result is some(found) {
    (found.verdict == :cured) == (before.damp.size > 0 and after.damp.size == 0)
  }

  // Nobody is told that a repair helps if it spreads the damp, or makes the cold spot colder.
  claim if result is some(found) and found.verdict == :helps {
    after.damp.size <= before.damp.size
      and not (found.to.temperature - found.from.temperature <= -0.2)
  }

  (from, to) = (try before.coldest(), try after.coldest())
  (damp_before, damp_after) = (before.damp.size, after.damp.size)
  verdict = judge(damp_before, damp_after, warmth(from, to), has_moved(before, after, from, to))
  Comparison { verdict, from, to, damp_before, damp_after }
}

fn judge(damp_before: Size, damp_after: Size, cold_spot: Trend, is_moved: Bool) -> Verdict {
  if damp_before > 0 and damp_after == 0 { return :cured }
  if damp_before == 0 and damp_after > 0 { return :worse }

  // Somewhere is always coldest, so a move only matters if the new spot is damp, or no warmer.
  if is_moved and (damp_after > 0 or cold_spot != :better) { return :moved }
  weigh(cold_spot, dryness(damp_before, damp_after))
}

fn warmth(from: Surface, to: Surface) -> Trend {
  gain = to.temperature - from.temperature
  if gain >= noticeable { :better } else if gain <= -noticeable { :worse } else { :level }
}

fn dryness(damp_before: Size, damp_after: Size) -> Trend {
  if damp_after < damp_before {
    :better
  } else if damp_after > damp_before {
    :worse
  } else {
    :level
  }
}

table weigh(cold_spot: Trend, damp: Trend) -> Verdict {
  :level            | :level            => :unchanged
  :better or :level | :better or :level => :helps
  :worse or :level  | :worse or :level  => :worse
  _                 | _                 => :mixed
}

// The old cold spot has warmed up, and a place that used to be warmer has taken over. Going by
// temperatures, and not by distance, keeps a tie between two spots from counting as a move.
fn has_moved(before: Report, after: Report, from: Surface, to: Surface) -> Bool {
  old_spot_now = after.surface_near(from.cell).temperature
  new_spot_then = before.surface_near(to.cell).temperature
  old_spot_now >= max(from.temperature, to.temperature) + noticeable
    and new_spot_then >= from.temperature + noticeable
}
