// Whether a change to a wall helps, or merely moves its cold spot.
import ./grid { Cell, squared_distance }
import ./report { Report, Surface, cold_spots_are_nearest_themselves }
import ./sheet { keeps_out_the_cold }

// A difference of less than this many degrees is too small to call a change.
pub const noticeable = 0.2

pub type Verdict = cured | helps | moved | mixed | worse | unchanged

// `from` and `to` are the coldest surfaces before and after. If several are equally cold and one
// has moved, they're the two ends of that move.
pub data Comparison {
  verdict: Verdict,
  from: Surface,
  to: Surface,
  damp_before: Size,
  damp_after: Size,
}

type Trend = better | level | worse

// These give the verdicts as README.md does. They write out its 0.2 °C, and use none of the code
// that judges, so that a slip there can't change both.
spec fn is_warmer(found: Comparison) -> Bool {
  found.to.temperature - found.from.temperature >= 0.2
}

spec fn is_colder(found: Comparison) -> Bool {
  found.to.temperature - found.from.temperature <= -0.2
}

spec fn is_whole_wall(report: Report) -> Bool {
  not report.surfaces.is_empty() and keeps_out_the_cold(report.field.sheet)
}

spec fn was_warmer(before: Report, cell: Cell, from: Surface) -> Bool {
  not before.surfaces.is_empty() and before.surface_near(cell).temperature >= from.temperature + 0.2
}

spec fn is_on_bare_wall(before: Report, after: Report, from: Surface) -> Bool {
  any cell in after.cold_spots() {
    was_warmer(before, cell, from) and before.surface_near(cell).cell == cell
  }
}

spec fn is_taken_over(before: Report, after: Report, from: Surface, to: Surface) -> Bool {
  if after.surfaces.is_empty() { return false }
  (any cell in after.cold_spots() { was_warmer(before, cell, from) })
    and any cell in before.cold_spots() {
      after.surface_near(cell).temperature >= max(from.temperature, to.temperature) + 0.2
        or (after.is_buried(cell) and is_on_bare_wall(before, after, from))
    }
}

spec fn is_deserved(before: Report, after: Report, found: Comparison) -> Bool {
  (was_damp, is_damp) = (before.damp.size > 0, after.damp.size > 0)
  is_moved = was_damp == is_damp
    and is_taken_over(before, after, found.from, found.to)
    and (is_damp or not is_warmer(found))
    and not (is_colder(found) and after.damp.size > before.damp.size)
  is_weighed = was_damp == is_damp and not is_moved
  gains = is_warmer(found) or after.damp.size < before.damp.size
  loses = is_colder(found) or after.damp.size > before.damp.size
  match found.verdict {
    :cured => was_damp and not is_damp
    :moved => is_moved
    :helps => is_weighed and gains and not loses
    :worse => (is_damp and not was_damp) or (is_weighed and loses and not gains)
    :mixed => is_weighed and gains and loses
    :unchanged => is_weighed and not gains and not loses
  }
}

// Returns none unless both are whole walls.
pub fn compare(before: Report, after: Report) -> Comparison? {
  require before.field.weather == after.field.weather

  // Leaving out the wall or the cold is no repair, so it gets no verdict. Everything else gets one.
  claim (result is not none) == (is_whole_wall(before) and is_whole_wall(after))
  claim if result is some(found) {
    (found.verdict == :cured) == (before.damp.size > 0 and after.damp.size == 0)
  }

  claim if result is some(found) {
    before.coldest()?.temperature == found.from.temperature
      and after.coldest()?.temperature == found.to.temperature
      and before.cold_spots().has(found.from.cell)
      and after.cold_spots().has(found.to.cell)
      and found.damp_before == before.damp.size
      and found.damp_after == after.damp.size
  }

  claim if result is some(found) { is_deserved(before, after, found) }

  // Nobody is told that the cold spot has moved while it's on the same cell.
  claim if result is some(found) and found.verdict == :moved { found.from.cell != found.to.cell }

  // Nobody is told that a repair helps if it spreads the damp, or makes the cold spot colder.
  claim if result is some(found) and found.verdict == :helps {
    after.damp.size <= before.damp.size
      and not (found.to.temperature - found.from.temperature <= -0.2)
  }

  // A repair that leaves a whole wall both damper and colder is never given a milder name.
  claim if is_whole_wall(before)
      and is_whole_wall(after)
      and before.coldest() is some(from)
      and after.coldest() is some(to)
      and to.temperature - from.temperature <= -0.2
      and after.damp.size > before.damp.size {
    result is some(found) and found.verdict == :worse
  }

  if before.flaw() is not none or after.flaw() is not none { return none }
  coldest = (try before.coldest(), try after.coldest())
  proof cold_spots_are_nearest_themselves(before, coldest.0)
  move = find_move(before, after, coldest.0, coldest.1)
  (from, to) = move else coldest
  (damp_before, damp_after) = (before.damp.size, after.damp.size)
  verdict = judge(damp_before, damp_after, warmth(from, to), move is not none)
  Comparison { verdict, from, to, damp_before, damp_after }
}

pub proof fn doing_nothing_is_no_change(report: Report) {
  claim if compare(report, report) is some(found) { found.verdict == :unchanged }

  if report.coldest() is some(coldest) {
    cold_spots_are_nearest_themselves(report, coldest)
    prove not is_taken_over(report, report, coldest, coldest)
    prove find_move(report, report, coldest, coldest) is none
  }
}

// Nobody can be led in a circle, by being praised for a repair and again for undoing it.
pub proof fn undoing_a_repair_never_helps(before: Report, after: Report) {
  require before.field.weather == after.field.weather
  claim if compare(before, after) is some(done) and compare(after, before) is some(undone) {
    done.verdict is not (:cured | :helps) or undone.verdict is not (:cured | :helps)
  }

  if before.coldest() is some(from) and after.coldest() is some(to) {
    prove to.temperature - from.temperature < 0.2 or from.temperature - to.temperature < 0.2
  }
}

fn judge(damp_before: Size, damp_after: Size, cold_spot: Trend, is_moved: Bool) -> Verdict {
  if damp_before > 0 and damp_after == 0 { return :cured }
  if damp_before == 0 and damp_after > 0 { return :worse }
  if damp_after > damp_before and cold_spot == :worse { return :worse }

  // Somewhere is always coldest, so a move only matters if the new spot is damp, or no warmer.
  if is_moved and (damp_after > 0 or cold_spot != :better) { return :moved }
  weigh(cold_spot, dryness(damp_before, damp_after))
}

fn warmth(from: Surface, to: Surface) -> Trend {
  gain = to.temperature - from.temperature
  if gain >= noticeable { :better } else if gain <= -noticeable { :worse } else { :level }
}

fn dryness(damp_before: Size, damp_after: Size) -> Trend {
  if damp_after < damp_before {
    :better
  } else if damp_after > damp_before {
    :worse
  } else {
    :level
  }
}

table weigh(cold_spot: Trend, damp: Trend) -> Verdict {
  :level            | :level            => :unchanged
  :better or :level | :better or :level => :helps
  :worse or :level  | :worse or :level  => :worse
  _                 | _                 => :mixed
}

// Returns an old cold spot that has warmed up or been buried, and a place that used to be warmer
// and has taken over. Going by temperatures, and not by distance, keeps a tie between two spots
// from counting as a move.
fn find_move(before: Report, after: Report, from: Surface, to: Surface) -> (Surface, Surface)? {
  require not before.surfaces.is_empty(), not after.surfaces.is_empty()
  claim (result is not none) == is_taken_over(before, after, from, to)
  claim if result is some((old_spot, new_spot)) {
    identical(old_spot.temperature, from.temperature)
      and identical(new_spot.temperature, to.temperature)
      and before.cold_spots().has(old_spot.cell)
      and after.cold_spots().has(new_spot.cell)
      and was_warmer(before, new_spot.cell, from)
  }

  new_spots = after.cold_spots()
    .filter(cell => before.surface_near(cell).temperature >= from.temperature + noticeable)
  new_spot = try new_spots.first()

  // The surface that's nearest a buried spot can be the patch's foot, which is the new spot itself.
  is_bare = new_spots.any(cell => before.surface_near(cell).cell == cell)
  prove is_bare == is_on_bare_wall(before, after, from)
  warmed = max(from.temperature, to.temperature) + noticeable
  old_spots = before.cold_spots().filter(cell => {
    after.surface_near(cell).temperature >= warmed or (is_bare and after.is_buried(cell))
  })

  old_spot = try old_spots.min_by(cell => squared_distance(cell, new_spot))
  (Surface { ..from, cell: old_spot }, Surface { ..to, cell: new_spot })
}
