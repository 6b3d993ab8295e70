// Square matrices, and their products.
import math
import parallel
import ./tiles { lanes }

// The cells are stored a row at a time.
pub type Matrix { pub readonly size: Size, cells: List<F64> }

pub fn Matrix.filled_by(size: Size, cell: fn(Size, Size) -> F64) -> Matrix {
  var cells = List.filled(size * size, 0.0)
  for row in 0..size {
    for column in 0..size { cells[row * size + column] = cell(row, column) }
  }

  Matrix { size, cells }
}

pub fn Matrix.at(self, row: Size, column: Size) -> F64 { @row(row)[column] }

pub fn Matrix.row(self, row: Size) -> [F64] { @cells.chunk(row, @size) }

pub fn Matrix.times(self, vector: [F64]) -> List<F64> {
  require vector.size == @size

  List.filled_by(@size, row => math.dot(@row(row), vector))
}

// Returns the dot product of every series with every other. Each has `length` items.
pub fn cross_products(series: [List<F64>], length: Size) -> Matrix {
  size = series.size
  panels = parallel.filled_by(size.ceil_div(lanes), panel => {
    tiles.pack(series[panel * lanes..].first_items(lanes), length)
  })

  // The result is symmetric, so only the tiles on or below the diagonal are computed.
  lower = parallel.filled_by(panels.size, row => {
    List.filled_by(row + 1, column => tiles.multiply(panels[row], panels[column]))
  })

  Matrix.filled_by(size, (a, b) => {
    (row, column) = (max(a, b), min(a, b))
    lower[row / lanes][column / lanes][row % lanes][column % lanes]
  })
}
