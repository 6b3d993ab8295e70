// One period's returns, kept small and cheap to share.
import masks

// A return is packed as a count of these, if that's exact and fits.
pub const units_per_one = 1e8

// Stands for a blank among packed returns.
pub const packed_blank: i32 = -0x8000_0000

// Among floats, a blank is NaN.
type Cells = packed(List<i32>) | floats(List<F64>)

// `blanks` has a bit for each cell, so that checking a history needn't read the cells again.
type Stored { cells: Cells, blanks: List<u64> }

// Has a cell for each holding, which is blank until the holding's history starts.
pub type Returns { stored: Frozen<Stored> }

pub fn Returns.of(cells: [F64?]) -> Returns {
  claim result.size() == cells.size
  claim every i, cell in cells {
    result.at(i) == if cell is some(number) and not number.is_nan() { cell } else { none }
  }

  packed = cells.filter_map(cell => pack(cell))
  if packed.size == cells.size { return Returns.of_packed(packed) }

  Returns.of_floats(cells.map(cell => cell else F64.nan()))
}

pub simd fn Returns.of_packed(take cells: List<i32>) -> Returns {
  blanks = find_blanks(cells, cell => cell == packed_blank)
  Returns { stored: Frozen.of(Stored { cells: :packed(cells), blanks }) }
}

pub simd fn Returns.of_floats(take cells: List<F64>) -> Returns {
  blanks = find_blanks(cells, cell => cell.is_nan())
  Returns { stored: Frozen.of(Stored { cells: :floats(cells), blanks }) }
}

inline fn find_blanks<T: Plain>(cells: [T], is_blank: fn(T) -> Bool) -> List<u64> {
  var blanks = List.filled(cells.size.ceil_div(64), u64(0))
  for word in 0..cells.size / 64 {
    some_cells = cells[64 * word..64 * word + 64]
    blanks[word] = masks.bitmask_x64(k => is_blank(some_cells[k]))
  }

  for i in cells.size / 64 * 64..cells.size {
    blanks[i / 64] |= u64(is_blank(cells[i])) << (i % 64)
  }

  blanks
}

// Returns none if packing would change the return.
pub fn pack(cell: F64?) -> i32? {
  number = cell else return packed_blank
  units = i32(try (number * units_per_one).round().to_int(-0x7000_0000, 0x7fff_ffff))
  if unpack(units) == number { units } else { none }
}

// Dividing gives the same float as reading the decimal would.
pub inline fn unpack(units: i32) -> F64 {
  if units == packed_blank { F64.nan() } else { F64(units) / units_per_one }
}

pub fn Returns.size(self) -> Size {
  match @stored.cells {
    :packed(cells) => cells.size
    :floats(cells) => cells.size
  }
}

pub inline fn Returns.at(self, holding: Size) -> F64? {
  number = @row().at(holding)
  if number.is_nan() { none } else { number }
}

// The cells themselves, for loops that go through them all.
pub type Row = packed([i32]) | floats([F64])

pub inline fn Returns.row(self) -> Row {
  match @stored.cells {
    :packed(cells) => :packed(cells)
    :floats(cells) => :floats(cells)
  }
}

// Returns NaN for a blank.
pub inline fn Row.at(self, holding: Size) -> F64 {
  match self {
    :packed(cells) => unpack(cells[holding])
    :floats(cells) => cells[holding]
  }
}

// Starts to fetch some of the cells into the cache.
pub inline fn Row.prefetch(self, first: Size, count: Size) {
  match self {
    :packed(cells) => for at in first..first + count + 15 by 16 { cells.prefetch(at) }
    :floats(cells) => for at in first..first + count + 7 by 8 { cells.prefetch(at) }
  }
}

pub fn Returns.list(self) -> List<F64?> { List.filled_by(@size(), holding => @at(holding)) }

// Writes each holding's return less its `base`, or 0 for a blank. It multiplies where `at` divides,
// so the last bit may differ. Meanwhile it fetches the row `ahead` into the cache.
pub simd fn Row.subtract(self, base: [F64], edit out: [F64], ahead: Row) {
  require base.size == out.size

  match self {
    :packed(all) => {
      cells = all[..out.size]
      later = if ahead is :packed(others) { others } else { all }
      var at: Size = 0
      while at + 16 <= out.size {
        later.prefetch(at)
        var changes = [0.0; 16]
        for k in 0..16 { changes[k] = change(cells[at + k], base[at + k]) }
        for k in 0..16 { out[at + k] = changes[k] }
        at += 16
      }

      for i in at..out.size { out[i] = change(cells[i], base[i]) }
    }
    :floats(all) => {
      cells = all[..out.size]
      for i in 0..out.size {
        out[i] = if cells[i].is_nan() { 0.0 } else { cells[i] - base[i] }
      }
    }
  }
}

inline fn change(cell: i32, base: F64) -> F64 {
  units = F64(cell)
  if units == F64(packed_blank) { 0.0 } else { units * (1.0 / units_per_one) - base }
}

// Returns the first holding that's blank here, but wasn't in `before`.
pub fn Returns.first_gap(self, before: Returns) -> Int? {
  for word, blanks in @stored.blanks {
    gaps = blanks & ~before.stored.blanks[word]
    if gaps != 0 { return 64 * word + masks.first_set_bit(gaps) }
  }

  none
}

pub fn Returns.is_blank(self, holding: Size) -> Bool {
  (@stored.blanks[holding / 64] >> (holding % 64)) & 1 == 1
}

pub fn Returns.is_all_blank(self) -> Bool {
  @stored.blanks.sum(blanks => Int(blanks.count_ones())) == @size()
}
