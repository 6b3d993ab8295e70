// The vector kernel that factoring uses.
//
// A panel holds eight rows of a matrix, interleaved so that each of its items is one column of all
// eight. The kernel then reads memory in order, and keeps its sums in registers.

pub const lanes = 8

pub type Column = [F64; lanes]
pub type Tile = [Column; lanes]

// Returns the dot product of every row of one panel with every row of another, as
// `tile[row of a][row of b]`.
pub simd fn multiply(a: [Column], b: [Column]) -> Tile {
  require a.size == b.size

  // A whole tile wouldn't fit in AVX2's registers. Halves were faster with AVX-512 too.
  top = multiply_half(a, b, 0)
  bottom = multiply_half(a, b, 4)
  [top[0], top[1], top[2], top[3], bottom[0], bottom[1], bottom[2], bottom[3]]
}

inline fn multiply_half(a: [Column], b: [Column], first_row: Int) -> [Column; 4] {
  require a.size == b.size, 0 <= first_row <= 4

  var sums = [[0.0; lanes]; 4]
  for at in 0..a.size {
    for row in 0..4 {
      for k in 0..lanes {
        sums[row][k] = a[at][first_row + row].mul_add(b[at][k], sums[row][k])
      }
    }
  }

  sums
}
