// The books on a field's heat, which say whether its temperatures are steady.
import ./field { Field, differ_only_in_margin }
import ./grid { Cell, Direction, cell_count, neighbor }

// This is in W/m, as all of a Balance is.
pub const tolerance = 0.001

// `entering` goes from any air into the wall, and `leaving` from the wall into any air. They can
// agree by luck while cells are still warming or cooling, so `astray` adds up what each cell is
// gaining or losing.
pub data Balance { entering: F64, leaving: F64, astray: F64 }

// The heat that a solid cell gives to the air by one edge. It's negative if the air gives heat.
spec fn to_air(field: Field, cell: Cell, direction: Direction) -> F64 {
  next = neighbor(cell, direction) else return 0.0
  if field.sheet.at(next) is :room | :outdoors { field.outflow(cell, direction) } else { 0.0 }
}

spec fn positive_part(heat: F64) -> F64 {
  if heat > 0.0 { heat } else { 0.0 }
}

spec fn entering_at(field: Field, cell: Cell) -> F64 {
  if field.sheet.at(cell).is_air() { return 0.0 }
  Direction.all.sum(direction => positive_part(-to_air(field, cell, direction)))
}

spec fn leaving_at(field: Field, cell: Cell) -> F64 {
  if field.sheet.at(cell).is_air() { return 0.0 }
  Direction.all.sum(direction => positive_part(to_air(field, cell, direction)))
}

spec fn astray_at(field: Field, cell: Cell) -> F64 {
  if field.sheet.at(cell).is_air() { return 0.0 }
  Direction.all.sum(direction => field.outflow(cell, direction)).abs()
}

pub fn Balance.measure(field: Field) -> Balance {
  // Each total counts every edge or cell of its kind just once.
  claim identical(result.entering, range_list(0, cell_count).sum(cell => entering_at(field, cell)))
  claim identical(result.leaving, range_list(0, cell_count).sum(cell => leaving_at(field, cell)))
  claim identical(result.astray, range_list(0, cell_count).sum(cell => astray_at(field, cell)))

  var balance = Balance { entering: 0.0, leaving: 0.0, astray: 0.0 }
  for cell in 0..cell_count {
    invariant identical(balance.entering, range_list(0, cell).sum(it => entering_at(field, it)))
    invariant identical(balance.leaving, range_list(0, cell).sum(it => leaving_at(field, it)))
    invariant identical(balance.astray, range_list(0, cell).sum(it => astray_at(field, it)))

    share = measure_cell(field, cell)
    balance.entering += share.entering
    balance.leaving += share.leaving
    balance.astray += share.astray
  }

  balance
}

fn measure_cell(field: Field, cell: Cell) -> Balance {
  claim identical(result.entering, entering_at(field, cell))
  claim identical(result.leaving, leaving_at(field, cell))
  claim identical(result.astray, astray_at(field, cell))

  var entering = 0.0, leaving = 0.0, lost = 0.0
  if field.sheet.at(cell).is_air() { return Balance { entering, leaving, astray: 0.0 } }
  for i, direction in Direction.all {
    invariant identical(
      entering,
      Direction.all[..i].sum(it => positive_part(-to_air(field, cell, it))),
    )
    invariant identical(
      leaving,
      Direction.all[..i].sum(it => positive_part(to_air(field, cell, it))),
    )
    invariant identical(lost, Direction.all[..i].sum(it => field.outflow(cell, it)))

    outflow = field.outflow(cell, direction)
    is_exposed = neighbor(cell, direction) is some(next) and field.sheet.at(next).is_air()
    entering += if is_exposed and outflow < 0.0 { -outflow } else { 0.0 }
    leaving += if is_exposed and outflow > 0.0 { outflow } else { 0.0 }
    lost += outflow
  }

  Balance { entering, leaving, astray: lost.abs() }
}

pub fn Balance.is_settled(self) -> Bool {
  // The figure is written out, since it's the one that the page and README.md promise.
  claim result == ((@entering - @leaving).abs() <= 0.001 and @astray <= 0.001)

  (@entering - @leaving).abs() <= tolerance and @astray <= tolerance
}

// So a margin changes neither the heat, nor whether a wall is settled.
pub proof fn margin_changes_no_heat(a: Field, b: Field) {
  require differ_only_in_margin(a, b)
  claim identical(Balance.measure(a), Balance.measure(b))
}
