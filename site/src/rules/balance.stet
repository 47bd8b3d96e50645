// The books on a field's heat, which say whether its temperatures are steady.
import ./field { Field }
import ./grid { Direction, cell_count, neighbor }

// This is in W/m, as all of a Balance is.
pub const tolerance = 0.001

// `entering` goes from any air into the wall, and `leaving` from the wall into any air. They can
// agree by luck while cells are still warming or cooling, so `astray` adds up what each cell is
// gaining or losing.
pub data Balance { entering: F64, leaving: F64, astray: F64 }

pub fn Balance.measure(field: Field) -> Balance {
  var balance = Balance { entering: 0.0, leaving: 0.0, astray: 0.0 }
  for cell in 0..cell_count {
    if field.sheet.at(cell).is_air() { continue }
    var lost = 0.0
    for direction in Direction.all {
      next = neighbor(cell, direction) else continue
      outflow = field.outflow(cell, direction)
      lost += outflow
      if field.sheet.at(next).is_solid() { continue }
      if outflow > 0.0 { balance.leaving += outflow } else { balance.entering -= outflow }
    }

    balance.astray += lost.abs()
  }

  balance
}

pub fn Balance.is_settled(self) -> Bool {
  (@entering - @leaving).abs() <= tolerance and @astray <= tolerance
}
