// Square matrices with every cell stored, for factoring.
import math

// The cells are stored a row at a time.
pub type Matrix { pub readonly size: Size, cells: List<F64> }

pub fn Matrix.filled_by(size: Size, cell: fn(Size, Size) -> F64) -> Matrix {
  var cells = List.filled(size * size, 0.0)
  for row in 0..size {
    for column in 0..size { cells[row * size + column] = cell(row, column) }
  }

  Matrix { size, cells }
}

pub fn Matrix.at(self, row: Size, column: Size) -> F64 { @row(row)[column] }

pub fn Matrix.row(self, row: Size) -> [F64] { @cells.chunk(row, @size) }

pub fn Matrix.times(self, vector: [F64]) -> List<F64> {
  require vector.size == @size

  List.filled_by(@size, row => math.dot(@row(row), vector))
}
