// How wide a cavity is at each of its cells. That's the side of the largest square of Air gap that
// has the cell in it, which is the same however the sheet is turned or mirrored.
import ./grid { cell_at, cell_count, side }
import ./sheet { Sheet }

// This is in cells, and is 0 for a cell that isn't Air gap.
pub type Width = Int where 0 <= it <= side

pub fn widths(sheet: Sheet) -> List<Width> {
  claim result.size == cell_count

  // Each of these is the side of the largest square that has its top left at that row and column.
  var squares = List.filled(side + 1, List.filled(side + 1, Width(0)))
  for row in reverse 0..side {
    for column in reverse 0..side {
      if sheet.at(cell_at(column, row)) != :gap { continue }
      beside = min(squares[row][column + 1], squares[row + 1][column])
      squares[row][column] = 1 + min(beside, squares[row + 1][column + 1])
    }
  }

  var found = List.filled(cell_count, Width(0))
  for top in 0..side {
    for left in 0..side {
      width = squares[top][left]

      // Skipping a square that's inside a larger one keeps a wide cavity quick.
      if top > 0 and left > 0 and squares[top - 1][left - 1] > width { continue }
      for row in top..top + width {
        for cell in cell_at(left, row)..cell_at(left, row) + width {
          found[cell] = max(found[cell], width)
        }
      }
    }
  }

  found
}
