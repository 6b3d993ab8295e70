// Reads the holdings file.
import csv
import ./input { BadInput }
import ./money { Amount, Money, PerUnit, Percent, Price, max_money }
import ./portfolio { Holding, Limit, Lot, Portfolio, Quantity, Target }

// The cells are read as text, so that each mistake gets a message of its own. Every column but
// "max" is required, since a misspelled "locked" would otherwise unlock everything.
data Row {
  name: Text,
  quantity: Text,
  price: Text,
  lot: Text,
  target: Text,
  locked: Text,
  max: Text = "",
}

Row is csv.Csv

// The maximum weights are by position, for the holdings that have one.
pub data HoldingsFile { held: Portfolio, max_weights: Map<Int, Limit> }

// `max_weight` applies wherever the file gives no maximum.
pub fn parse(text: Str, cash: Amount, max_weight: Limit? = none) -> HoldingsFile {
  var max_weights = Map<Int, Limit>()
  var holdings = List<Holding>(), names = Set<Text>(), room: Money = max_money - cash
  for (line, row) in read_rows(text) {
    holding = parse_holding(row, line)
    if names.has(holding.name) { fail input.at_line(line, "{holding.name} is listed twice") }
    if not is_worth_at_most(holding.lot, holding.price, max_money) {
      fail input.at_line(line, "one lot is worth more than ten trillion")
    }

    if not is_worth_at_most(holding.quantity, holding.price, room) {
      fail input.at_line(line, "the portfolio is worth more than ten trillion")
    }

    if (parse_max(row.max, line) else max_weight) is some(limit) {
      max_weights[holdings.size] = limit
    }

    room -= holding.value()
    names.add(holding.name)
    holdings.push(holding)
  }

  if not holdings.any(holding => (holding.target else 0.0) > 0.0) {
    fail BadInput { message: "no holding has a target above 0" }
  }

  HoldingsFile { held: Portfolio { holdings, cash }, max_weights }
}

fn is_worth_at_most(quantity: Int, price: Price, limit: Money) -> Bool {
  money.checked_value(quantity, price) is some(value) and value <= limit
}

// Returns each row with its line number.
fn read_rows(text: Str) -> List<(Int, Row)> {
  var rows = List<(Int, Row)>()
  {
    var top = csv.reader(text, ',')
    headings = input.read_headings(edit top)
    check_no_repeats(headings)
    check_max(headings)

    distinct = with_distinct_headings(text, headings, top.row_number)
    var reader = csv.named_reader(distinct, ',')
    reader.rename_columns(column_name)
    options = csv.RecordOptions { trim_cells: true, allow_missing: ["max"] }
    while reader.next() { rows.push((reader.line, reader.decode<Row>(options))) }
  } catch e {
    fail match e {
      BadInput(problem) => problem
      else => BadInput { message: "{e}" }
    }
  }

  rows
}

fn column_name(heading: Str) -> Text { heading.trim().lower_ascii() }

fn check_no_repeats(headings: [Text]) {
  for name in csv.column_names<Row>() {
    if headings.filter(heading => column_name(heading) == name) is [first, second, ..] {
      fail BadInput { message: "there are two columns for {name}: \"{first}\" and \"{second}\"" }
    }
  }
}

// "max" may be missing, so a misspelled one would otherwise lift every maximum.
fn check_max(headings: [Text]) {
  if headings.any(heading => column_name(heading) == "max") { return }

  near = headings.first_where(heading => column_name(heading).contains("max")) else return
  fail BadInput { message: "the column \"{near}\" should be called max, if it has maximum weights" }
}

// Rows can only be decoded if the headings all differ. So if any that aren't used are repeated,
// this numbers every unused one. The headings are in the row that's given.
fn with_distinct_headings(text: Str, headings: [Text], row_number: Int) -> Text {
  names = headings.map(column_name)
  if Set.of(names).size == names.size { return Text(text) }

  used = csv.column_names<Row>()
  var changes = List<csv.Change>()
  for at, heading in headings {
    if not used.has(names[at]) { changes.push(:set(row_number, at, "{at}: {heading}")) }
  }

  csv.with_changes(text, csv.Writer.for_programs(','), changes)
}

fn parse_holding(row: Row, line: Int) -> Holding {
  if row.name.is_empty() or row.name.char_list().any(c => c.is_unsafe_to_print()) {
    fail input.at_line(line, "the name is blank, or has a control character")
  }

  quantity = parse_quantity(row.quantity)
    else fail input.at_line(line, "the quantity must be a whole number, 0 or more")
  price = parse_price(row.price)
    else fail input.at_line(line, "the price must be from 0.0001 to a billion, with up to 6 places")
  lot = parse_lot(row.lot) else fail input.at_line(line, "the lot must be a whole number above 0")
  is_locked = parse_locked(row.locked.lower_ascii())
    else fail input.at_line(line, "locked must be yes, no or blank")

  target = parse_target(row.target)
  if target is none and not (is_locked and row.target.is_empty()) {
    fail input.at_line(line, "the target must be 0, or a number from 0.000001 to a billion")
  }

  Holding { name: row.name, quantity, price, lot, target, is_locked }
}

// Returns none for a blank.
fn parse_max(cell: Str, line: Int) -> Limit? {
  if cell.is_empty() { return none }

  limit = parse_limit(cell)
    else fail input.at_line(line, "the max must be blank, or from 0 to 100 with up to 4 places")
  limit
}

fn parse_limit(cell: Str) -> Limit? { Limit.of(try Percent.read(cell)) }
fn parse_quantity(cell: Str) -> Quantity? { Quantity.of(try cell.to_int()) }
fn parse_price(cell: Str) -> Price? { Price.of(try PerUnit.read(cell)) }
fn parse_lot(cell: Str) -> Lot? { Lot.of(try cell.to_int()) }
fn parse_target(cell: Str) -> Target? { Target.of(try cell.to_float()) }

table parse_locked(cell: Str) -> Bool? {
  "yes"      => true
  "no" or "" => false
  else       => none
}
