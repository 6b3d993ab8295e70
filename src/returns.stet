// One period's returns, kept small and cheap to share.

// A return is packed as a count of these, if that's exact and fits.
pub const units_per_one = 1e8

// Stands for a blank among packed returns.
pub const packed_blank: i32 = -0x8000_0000

// Among floats, a blank is NaN.
type Cells = packed(List<i32>) | floats(List<F64>)

// Has a cell for each holding, which is blank until the holding's history starts.
pub type Returns { cells: Frozen<Cells> }

pub fn Returns.of(cells: [F64?]) -> Returns {
  packed = cells.filter_map(cell => pack(cell))
  if packed.size == cells.size { return Returns.of_packed(packed) }

  Returns.of_floats(cells.map(cell => cell else F64.nan()))
}

pub fn Returns.of_packed(take cells: List<i32>) -> Returns {
  Returns { cells: Frozen.of(Cells.packed(cells)) }
}

pub fn Returns.of_floats(take cells: List<F64>) -> Returns {
  Returns { cells: Frozen.of(Cells.floats(cells)) }
}

// Returns none if packing would change the return.
pub fn pack(cell: F64?) -> i32? {
  number = cell else return packed_blank
  units = i32(try (number * units_per_one).round().to_int(-0x7000_0000, 0x7fff_ffff))
  if unpack(units) == number { units } else { none }
}

// Dividing gives the same float as reading the decimal would.
pub inline fn unpack(units: i32) -> F64 {
  if units == packed_blank { F64.nan() } else { F64(units) / units_per_one }
}

pub fn Returns.size(self) -> Size {
  match @cells.value {
    :packed(cells) => cells.size
    :floats(cells) => cells.size
  }
}

pub inline fn Returns.at(self, holding: Size) -> F64? {
  number = match @cells.value {
    :packed(cells) => unpack(cells[holding])
    :floats(cells) => cells[holding]
  }

  if number.is_nan() { none } else { number }
}

// The cells themselves, for loops that go through them all.
pub type Row = packed([i32]) | floats([F64])

pub inline fn Returns.row(self) -> Row {
  match @cells.value {
    :packed(cells) => :packed(cells)
    :floats(cells) => :floats(cells)
  }
}

// Starts to fetch some of the cells into the cache.
pub inline fn Row.prefetch(self, first: Size, count: Size) {
  match self {
    :packed(cells) => for at in first..first + count + 15 by 16 { cells.prefetch(at) }
    :floats(cells) => for at in first..first + count + 7 by 8 { cells.prefetch(at) }
  }
}

pub fn Returns.list(self) -> List<F64?> { List.filled_by(@size(), holding => @at(holding)) }

// Writes each holding's return less its `base`, or 0 for a blank. It multiplies where `at` divides,
// so the last bit may differ. Meanwhile it fetches the row `ahead` into the cache.
pub simd fn Row.subtract(self, base: [F64], edit out: [F64], ahead: Row) {
  require base.size == out.size

  match self {
    :packed(all) => {
      cells = all[..out.size]
      later = if ahead is :packed(others) { others } else { all }
      var at: Size = 0
      while at + 16 <= out.size {
        later.prefetch(at)
        var changes = [0.0; 16]
        for k in 0..16 { changes[k] = change(cells[at + k], base[at + k]) }
        for k in 0..16 { out[at + k] = changes[k] }
        at += 16
      }

      for i in at..out.size { out[i] = change(cells[i], base[i]) }
    }
    :floats(all) => {
      cells = all[..out.size]
      for i in 0..out.size {
        out[i] = if cells[i].is_nan() { 0.0 } else { cells[i] - base[i] }
      }
    }
  }
}

inline fn change(cell: i32, base: F64) -> F64 {
  units = F64(cell)
  if units == F64(packed_blank) { 0.0 } else { units * (1.0 / units_per_one) - base }
}

// Returns the first holding that's blank here, but wasn't in `before`.
pub simd fn Returns.first_gap(self, before: Returns) -> Int? {
  if @cells.value is :packed(cells) and before.cells.value is :packed(all) {
    earlier = all[..cells.size]
    var gaps: u32 = 0
    for i in 0..cells.size {
      gaps |= if cells[i] == packed_blank and earlier[i] != packed_blank { 1 } else { 0 }
    }

    if gaps == 0 { return none }
  }

  for i in 0..@size() {
    if @at(i) is none and before.at(i) is not none { return i }
  }

  none
}

pub fn Returns.is_all_blank(self) -> Bool {
  for holding in 0..@size() {
    if @at(holding) is not none { return false }
  }

  true
}
