import ./grid { row_of }
import ./helpers { brick_wall, report_on, winter }
import ./sheet { Sheet }
import ./weather { Humidity, Weather }

fn compared(before: Sheet, after: Sheet, humidity: Humidity) -> Comparison {
  weather = Weather { ..winter, humidity }
  compare(report_on(before, weather), report_on(after, weather)) else panic("there's no surface")
}

// The upper of its two concrete posts is wider, and so colder.
fn bridged_wall() -> Sheet {
  brick_wall()
    .plus(:concrete, columns: (10, 21), rows: (8, 15))
    .plus(:concrete, columns: (10, 21), rows: (45, 47))
}

test "a wall is unchanged from itself" {
  expect compared(bridged_wall(), bridged_wall(), each(20, 50, 100)).verdict == :unchanged
}

test "insulating a damp wall cures it, insulating a dry one helps, and undoing either is worse" {
  insulated = brick_wall().plus(:insulation, columns: (6, 9))
  expect compared(brick_wall(), insulated, 60).verdict == :cured
  expect compared(brick_wall(), insulated, 30).verdict == :helps
  expect compared(insulated, brick_wall(), each(30, 60)).verdict == :worse
}

test "mending one of two bridges moves the cold spot to the other, unless that's dry" {
  mended = bridged_wall().plus(:brick, columns: (10, 21), rows: (8, 15))
  found = compared(bridged_wall(), mended, 50)
  expect (found.verdict, row_of(found.from.cell), row_of(found.to.cell)) == (:moved, 11, 46)
  expect compared(bridged_wall(), mended, 20).verdict == :helps
}

test "a new bridge is worse, and isn't a move, since the old spot is no warmer" {
  pierced = bridged_wall().plus(:steel, columns: (10, 21), rows: (30, 32))
  expect compared(bridged_wall(), pierced, 50).verdict == :worse
}

test "less damp around a colder spot is mixed" {
  lined = bridged_wall().plus(:insulation, columns: (22, 24), rows: (16, 59))
  expect compared(bridged_wall(), lined, 60).verdict == :mixed
}

test "there's nothing to compare without a room" {
  expect compare(report_on(brick_wall(), winter), report_on(Sheet.filled(:brick), winter)) is none
}
