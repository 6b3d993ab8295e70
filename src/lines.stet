// Reads the lines of a returns file, a vector of cells at a time.
//
// It only takes lines that are valid, and whose quotes are around whole, simple cells. For anything
// else it gives up, and history_csv.stet reads the file and words the problem.
import csv
import masks
import time { Date }
import ./history { Period }
import ./history_csv
import ./input
import ./returns { Returns, packed_blank }

// Blocks are read whole, so a buffer needs this many spare bytes after its last line.
pub const margin = 88

const date_size = 10

// Marks a cell that isn't blank, or a fraction such as -0.0123 with up to eight places.
const irregular: i32 = packed_blank + 1

// Which cell of a line each holding has, counting from the one after the date.
pub type Layout { cell_count: Size, wanted: List<Size>, is_all_in_order: Bool }

// Returns none if the header is anything but one valid line.
pub fn Layout.of(header: [u8], names: [Str]) -> Layout? {
  var reader = csv.reader(try header.utf8(), ',')
  headings = input.read_headings(edit reader) catch _ { return none }
  columns = history_csv.find_columns(headings, names) catch _ { return none }
  cell_count = try Size.of(headings.size - 1)
  wanted: List<Size> = columns.map(column => Size(column.position - 1))
  Layout { cell_count, is_all_in_order: wanted.size == cell_count and wanted.is_sorted(), wanted }
}

// Scratch space. For each comma, and then for the line's end, it has its position and the eight
// bytes on either side.
pub type Scanner { layout: read Layout, commas: List<u64>, before: List<u64>, after: List<u64> }

pub fn Scanner.new(layout: Layout) -> Scanner {
  zeros = List.filled(layout.cell_count + 72, u64(0))
  Scanner { layout, commas: zeros, before: zeros, after: zeros }
}

// Adds the period on the line `buffer[start..end]`, unless it's blank. Returns false to give up.
pub fn Scanner.add_line(
  edit self,
  buffer: [u8],
  start: Size,
  end: Size,
  edit periods: List<Period>,
) -> Bool {
  require start <= end, end + margin <= buffer.size

  ends_in_crlf = end > start and buffer[end - 1] == '\r' and buffer[end] == '\n'
  size = end - start - Int(ends_in_crlf)
  if size == 0 { return true }

  period = @period(buffer[start..], size) else return false
  periods.push(period)
  true
}

// The line is the first `size` bytes of `text`.
fn Scanner.period(edit self, text: [u8], size: Size) -> Period? {
  first = text[..size].find_or_end(',')
  date = try Date.parse((try plain_cell(text[..first])).trim())
  count = try find_commas(text, first, size, edit @commas, edit @before, edit @after)
  if count != @layout.cell_count { return none }

  var cells = List.filled(count, i32(0))
  is_regular = convert(@commas[..=count], @before[1..=count], @after[..count], edit cells)
  if not is_regular { return Period { date, returns: try @mend(text, cells) } }

  if not @layout.is_all_in_order { cells = @layout.wanted.map(at => cells[at]) }
  Period { date, returns: Returns.of_packed(cells) }
}

// Notes the commas in `text[from..size]`, and then the line's end. Returns how many commas there
// are, or none if there's no room for them.
simd fn find_commas(
  text: [u8],
  from: Size,
  size: Size,
  edit commas: [u64],
  edit before: [u64],
  edit after: [u64],
) -> Size? {
  require date_size <= from <= size, size + margin <= text.size
  require before.size == commas.size, after.size == commas.size

  var count: Size = 0
  for at in from..size by 64 {
    if count + 65 > commas.size { return none }

    block = text[at - 8..at + margin]
    var found = masks.bitmask_x64(k => block[8 + k] == ',')
    if size - at < 64 { found &= (u64(1) << (size - at)) - 1 }

    // Eight are always written, so that how many there are seldom decides a branch.
    next = count + found.count_ones()
    while count < next {
      edit positions = commas[count..count + 8]
      edit ends = before[count..count + 8]
      edit starts = after[count..count + 8]
      for k in 0..8 {
        bit = masks.first_set_bit(found)
        found = masks.clear_first_set_bit(found)
        positions[k] = u64(at + bit)
        ends[k] = block.load_le64(bit)
        starts[k] = block.load_le64(bit + 9)
      }

      count += 8
    }

    count = next
  }

  if count >= commas.size { return none }

  commas[count] = u64(size)
  before[count] = text.load_le64(size - 8)
  count
}

// Packs each cell, given its last and its first eight bytes. Returns false if any is irregular.
simd fn convert(commas: [u64], ends: [u64], starts: [u64], edit cells: [i32]) -> Bool {
  require commas.size == cells.size + 1, ends.size == cells.size, starts.size == cells.size

  var irregulars = [u64(0); 8], at: Size = 0
  while at + 8 <= cells.size {
    var packed = [u64(0); 8]
    for k in 0..8 {
      packed[k] = convert_cell(commas[at + k + 1] -% commas[at + k], ends[at + k], starts[at + k])
    }

    for k in 0..8 { cells[at + k] = i32.wrap(packed[k]) }
    for k in 0..8 {
      irregulars[k] = if packed[k] == u64.wrap(irregular) { packed[k] } else { irregulars[k] }
    }

    at += 8
  }

  for i in at..cells.size {
    cells[i] = i32.wrap(convert_cell(commas[i + 1] -% commas[i], ends[i], starts[i]))
  }

  irregulars == [u64(0); 8] and not cells[at..].has(irregular)
}

// Returns the packed cell in its low 32 bits. `width` counts a comma. The arithmetic works on all
// eight bytes at once, and only wraps in bits that are dropped or for a cell that's irregular.
inline fn convert_cell(width: u64, end: u64, start: u64) -> u64 {
  is_negative = start & 0xff_ffff == 0x2e_302d  // -0.
  is_positive = start & 0xffff == 0x2e30        // 0.
  missing_places = (if is_negative { u64(12) } else { u64(11) }) -% width
  digits = (end ^ 0x3030_3030_3030_3030) >> Int((missing_places <<% 3) & 63)
  non_digits = ((digits +% 0x7676_7676_7676_7676) | digits) & 0x8080_8080_8080_8080

  twos = ((digits *% (10 * 0x100 + 1)) >> 8) & 0x00ff_00ff_00ff_00ff
  fours = ((twos *% (100 * 0x1_0000 + 1)) >> 16) & 0x0000_ffff_0000_ffff
  units = (fours *% (10_000 * 0x1_0000_0000 + 1)) >> 32

  otherwise = if width == 1 { u64.wrap(packed_blank) } else { u64.wrap(irregular) }
  signed = if is_negative { u64(0) -% units } else if is_positive { units } else { otherwise }
  if non_digits | (missing_places >> 3) == 0 { signed } else { otherwise }
}

// Reads the irregular cells one at a time. Those that nobody wants only have to be valid CSV.
fn Scanner.mend(self, text: [u8], cells: [i32]) -> Returns? {
  if @layout.wanted.size < cells.size {
    for at, cell in cells {
      if cell == irregular { _ = try @cell_text(text, at) }
    }
  }

  var packed = List<i32>(), floats = List<F64>()
  for at in @layout.wanted {
    var cell: i32? = cells[at], number = 0.0
    if cell == irregular {
      trimmed = (try @cell_text(text, at)).trim()
      parsed: F64? = if trimmed.is_empty() { none } else { try history_csv.parse_return(trimmed) }
      (cell, number) = (returns.pack(parsed), parsed else F64.nan())
    }

    if floats.is_empty() and cell is some(units) {
      packed.push(units)
    } else {
      if floats.is_empty() { floats = packed.map(units => returns.unpack(units)) }
      floats.push(if cell is some(units) { returns.unpack(units) } else { number })
    }
  }

  if floats.is_empty() { Returns.of_packed(packed) } else { Returns.of_floats(floats) }
}

fn Scanner.cell_text(self, text: [u8], at: Size) -> Str? {
  plain_cell(text[Int(@commas[at]) + 1..Int(@commas[at + 1])])
}

const special = ascii_set("\"\r")

// Returns a cell without the quotes around it, or none if it takes a CSV reader to judge it.
fn plain_cell(cell: [u8]) -> Str? {
  is_quoted = cell.size >= 2 and cell[0] == '"' and cell[cell.size - 1] == '"'
  inside = if is_quoted { cell[1..cell.size - 1] } else { cell }
  if inside.find_in(special) is not none { return none }

  inside.utf8()
}
