// Solves linear equations by factoring a symmetric, positive definite matrix as L × Lᵀ.
import ./matrix { Matrix }
import ./tiles { Column, lanes }

// Below this many panels, handing work to other cores costs more than it saves.
const panels_per_task = 16

// L, in panels of eight rows that end at the diagonal. The last is padded as the identity matrix.
pub type Factor { size: Size, panels: List<List<Column>> }

// Factors `matrix` with `added` added to its diagonal, reading only its lower half. Returns none if
// that isn't positive definite.
pub fn factor(matrix: Matrix, added: [F64]) -> Factor? {
  require added.size == matrix.size

  var panels = List.filled_by(matrix.size.ceil_div(lanes), at => lower_panel(matrix, added, at))
  for at in 0..panels.size {
    if not factor_diagonal(edit panels[at]) { return none }
    eliminate_below(panels[at], edit panels[at + 1..])
  }

  Factor { size: matrix.size, panels }
}

fn lower_panel(matrix: Matrix, added: [F64], at: Size) -> List<Column> {
  var panel = List.filled((at + 1) * lanes, [0.0; lanes])
  for k in 0..lanes {
    row = at * lanes + k
    if row < matrix.size {
      for column, cell in matrix.row(row)[..=row] { panel[column][k] = cell }
      panel[row][k] += added[row]
    } else {
      panel[row][k] = 1.0
    }
  }

  panel
}

// Finishes a panel's last eight columns, or returns false if a pivot isn't positive.
fn factor_diagonal(edit panel: [Column]) -> Bool {
  first = panel.size - lanes
  done = tiles.multiply(panel[..first], panel[..first])
  for column in 0..lanes {
    for row in column..lanes {
      var rest = panel[first + column][row] - done[column][row]
      for at in first..first + column { rest -= panel[at][row] * panel[at][column] }

      if row > column {
        panel[first + column][row] = rest / panel[first + column][column]
      } else if rest > 0.0 {
        panel[first + column][row] = rest.sqrt()
      } else {
        return false
      }
    }
  }

  true
}

fn eliminate_below(pivots: [Column], edit below: [List<Column>]) {
  below.parallel_chunks(panels_per_task, (_, edit panels) => {
    for edit panel in panels { eliminate(pivots, edit panel) }
  })
}

// Finishes the eight columns of `panel` that lie under the diagonal of `pivots`.
simd fn eliminate(pivots: [Column], edit panel: [Column]) {
  require lanes <= pivots.size <= panel.size

  first = pivots.size - lanes
  done = tiles.multiply(pivots[..first], panel[..first])
  for column in 0..lanes {
    var rest = panel[first + column]
    for k in 0..lanes { rest[k] -= done[column][k] }
    for at in first..first + column {
      for k in 0..lanes { rest[k] -= panel[at][k] * pivots[at][column] }
    }

    for k in 0..lanes { rest[k] /= pivots[first + column][column] }
    panel[first + column] = rest
  }
}

// Returns the vector that the factored matrix multiplies to give `product`.
pub fn Factor.solve(self, product: [F64]) -> List<F64> {
  require product.size == @size

  var x = copy product
  for row in 0..@size {
    panel = @panels[row / lanes]
    var rest = x[row]
    for column in 0..row { rest -= panel[column][row % lanes] * x[column] }
    x[row] = rest / panel[row][row % lanes]
  }

  for row in reverse 0..@size {
    panel = @panels[row / lanes]
    solved = x[row] / panel[row][row % lanes]
    x[row] = solved
    for column in 0..row { x[column] -= panel[column][row % lanes] * solved }
  }

  x
}
