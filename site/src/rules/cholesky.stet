// Solves symmetric, positive definite equations whose terms lie near the diagonal. The matrix is
// factored as L·Lᵀ, a row at a time.

// A row of L. It's zero before the column `first`, and `entries` go from there up to the diagonal.
type Row { first: Size, entries: List<F64>, diagonal: F64 }

pub type Equations { rows: List<Row> }

pub fn Equations.new() -> Equations { Equations { rows: [] } }

// Adds the matrix's next row. `terms` has the column and value of each entry left of the diagonal.
pub fn Equations.add(edit self, terms: [(Size, F64)], diagonal: F64) {
  first = terms.map(term => term.0).min() else @rows.size
  var entries = List.filled(@rows.size - first, 0.0)
  for (column, value) in terms { entries[column - first] = value }
  for column in first..@rows.size {
    above = @rows[column]
    from = max(first, above.first)
    shared = dot(entries[from - first..column - first], above.entries[from - above.first..])
    entries[column - first] = (entries[column - first] - shared) / above.diagonal
  }

  remainder = diagonal - dot(entries, entries)
  @rows.push(Row { first, entries, diagonal: remainder.sqrt() })
}

// Returns the unknowns for which each row adds up to its total.
pub fn Equations.solve(self, totals: [F64]) -> List<F64> {
  var unknowns = List<F64>()
  for i, row in @rows {
    unknowns.push((totals[i] - dot(row.entries, unknowns[row.first..])) / row.diagonal)
  }

  for i, row in reverse @rows {
    unknowns[i] /= row.diagonal
    for offset, entry in row.entries { unknowns[row.first + offset] -= entry * unknowns[i] }
  }

  unknowns
}

fn dot(a: [F64], b: [F64]) -> F64 {
  require a.size == b.size

  var sum = 0.0
  for i in 0..a.size { sum += a[i] * b[i] }
  sum
}
