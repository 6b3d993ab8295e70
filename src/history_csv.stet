// The plain reader of the returns file. It takes any valid CSV, and words each mistake in it.
import csv
import time { Date }
import ./history { Period }
import ./input { BadInput }
import ./returns { Returns }

// A return of -1 is a total loss. The upper limit keeps sums of squares far from overflow.
const max_return = 1e6

// Reads a table with a row for each date and a column for each holding, and returns its periods in
// the file's order. Columns that aren't in `names` are ignored.
pub fn parse_rows(text: Str, names: [Str]) -> List<Period> {
  var periods = List<Period>()
  {
    var reader = csv.reader(text, ',')
    headings = input.read_headings(edit reader)
    columns = find_columns(headings, names)
    while reader.next() {
      if reader.row.size != headings.size {
        fail csv.ParseError { line: reader.line, kind: :wrong_cell_count }
      }

      periods.push(parse_period(reader.row, reader.line, columns))
    }
  } catch csv.ParseError(e) {
    fail input.at_line(e.line, "{e.kind.message()}")
  }

  periods
}

pub data Column { name: Text, position: Size }

// The first column holds the date, whatever it's called.
pub fn find_columns(header: [Text], names: [Str]) -> List<Column> {
  var positions = Map<Text, Size>(), repeated = Set<Text>()
  for position in 1..header.size {
    name = header[position].trim()
    if positions.has(name) { repeated.add(name) }
    positions[name] = position
  }

  names.map(name => {
    position = positions.get(name) else fail BadInput { message: "there's no column for {name}" }
    if repeated.has(name) {
      fail BadInput { message: "there are two columns for {name}" }
    }

    Column { name, position }
  })
}

fn parse_period(cells: [Text], line: Int, columns: [Column]) -> Period {
  date = Date.parse(cells[0].trim())
    else fail input.at_line(line, "the first cell must be a date such as 2026-03-31")
  var numbers = List<F64?>()
  for column in columns {
    cell = cells[column.position].trim()
    number = parse_return(cell)
    if number is none and not cell.is_empty() { fail bad_return(line, column.name) }
    numbers.push(number)
  }

  Period { date, returns: Returns.of(numbers) }
}

pub fn parse_return(cell: Str) -> F64? {
  number = try cell.to_float()
  if -1.0 <= number <= max_return { number } else { none }
}

fn bad_return(line: Int, name: Str) -> BadInput {
  input.at_line(line, "{name} needs a return from -1 to a million, such as 0.012 for 1.2%")
}
