// The report's tables. Their cells go straight into one buffer, since there can be very many.
import unicode
import ./figures
import ./money { Money, Price }

// Each kind of number is written as the function of that name in figures.stet would.
pub type Cell = words(Str) | count(Int) | cents(Money) | price(Price) | whole(F64) | percent(F64?)

// Where a cell ends in the buffer, and how wide it looks.
data Span { end: Size, width: Size }

// The first `word_columns` columns are aligned left, and the numbers after them right.
pub type Grid {
  word_columns: Size,
  bytes: List<u8> = [],
  spans: List<Span> = [],
  row_sizes: List<Size> = [],
  widths: List<Size> = [],
}

pub fn Grid.new(word_columns: Size = 1) -> Grid { Grid { word_columns } }

pub fn Grid.add_words(edit self, row: [Str]) { @add(row.map(words => Cell.words(words))) }

pub fn Grid.add(edit self, row: [Cell]) {
  @widths.grow_to(row.size, 0)
  for column, cell in row {
    width = @write(cell)
    @spans.push(Span { end: @bytes.size, width })
    @widths[column] = max(@widths[column], width)
  }

  @row_sizes.push(row.size)
}

const printable = ascii_set_where(c => c is ' '..='~')

// Returns the cell's width.
fn Grid.write(edit self, cell: Cell) -> Size {
  start = @bytes.size
  match cell {
    :words(words) if words.skip(0, printable) < words.size => {
      shown = unicode.format_table([[Text(words)]], [])
      @bytes.extend(shown.trim_suffix("\n"))
      return unicode.display_width(shown.trim_suffix("\n"))
    }
    :words(words) => @bytes.extend(words)
    :count(count) => @write_number(count, 0)
    :cents(amount) => @write_number(amount.units, 2)
    :price(price) => {
      @write_number(price.units, 6)
      for _ in 2..6 {
        if @bytes.last() == '0' { @bytes.pop() }
      }
    }
    :whole(number) => match nearest(number) {
      some(units) => @write_number(units, 0)
      none => @bytes.extend(figures.whole(number))
    }
    :percent(fraction) => {
      // A percentage has no commas, so this leaves out those that would need one.
      if fraction is some(known)
          and nearest(known * 100.0 * 100.0) is some(units)
          and units.abs() < 100_000 {
        @write_number(units, 2)
        @bytes.push('%')
      } else {
        @bytes.extend(figures.percent(fraction))
      }
    }
  }

  @bytes.size - start
}

// Returns the nearest whole number, or none if an error in the last bits could change that.
fn nearest(number: F64) -> Int? {
  rounded = try number.round().to_int(-(1 << 50), 1 << 50)
  if (number - F64(rounded)).abs() < 0.4999 { rounded } else { none }
}

// Writes `units` with a point before its last `places` digits, and commas in the rest.
fn Grid.write_number(edit self, units: Int, places: Size) {
  var digits = [u8(0); 32], at = 32, rest = units.abs(), written = 0, mark = places
  while rest > 0 or written <= places {
    if written == mark {
      if written > 0 {
        at -= 1
        digits[at] = if written == places { '.' } else { ',' }
      }

      mark += 3
    }

    at -= 1
    digits[at] = '0' + u8(rest % 10)
    (rest, written) = (rest / 10, written + 1)
  }

  if units < 0 { @bytes.push('-') }
  @bytes.extend(digits[at..])
}

// There are two spaces between columns, and none at the end of a line.
pub fn Grid.text(self) -> Text {
  var out = List<u8>(), start = 0, next = 0
  out.reserve(@row_sizes.size * @widths.sum(width => width + 2))
  for size in @row_sizes {
    var owed = 0
    for column, span in @spans[next..next + size] {
      padding = @widths[column] - span.width
      is_left = column < @word_columns
      out.grow_by(if is_left { owed } else { owed + padding }, ' ')
      out.extend(@bytes[start..span.end])
      (start, owed) = (span.end, if is_left { padding + 2 } else { 2 })
    }

    out.push('\n')
    next += size
  }

  out.into_text() else panic("every cell is text")
}
