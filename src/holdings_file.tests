const header = "name,quantity,price,lot,target,locked\n"

fn holdings_problem(text: Str) -> Text {
  _ = parse(text, 0) catch e { return e.message }
  "no problem"
}

test "reads holdings, with columns in any order" {
  portfolio = parse(
    """
      Locked, Name ,price,quantity,lot,target,broker
      no,"Bonds, short", 99.125 ,30,10,2.5,A
      YES,Firm,7,1000,1,,B
      """,
    5.25,
  ).held

  expect portfolio.holdings == [
    Holding {
      name: "Bonds, short",
      quantity: 30,
      price: 99.125,
      lot: 10,
      target: 2.5,
      is_locked: false,
    },
    Holding { name: "Firm", quantity: 1000, price: 7, lot: 1, target: none, is_locked: true },
  ]
  expect portfolio.values() == [2973.75, 7000.0]
  expect portfolio.total_value() == 9979.00
}

test "a bad cell is refused with its line" {
  (row, start) = each(
    (",1,1,1,1,", "the name is blank"),
    ("B\u{1b},1,1,1,1,", "the name is blank, or has a control character"),
    ("A,1,1,1,1,", "A is listed twice"),
    ("B,-1,1,1,1,", "the quantity"),
    ("B,1.5,1,1,1,", "the quantity"),
    ("B,1,0,1,1,", "the price"),
    ("B,1,1.0000001,1,1,", "the price"),
    ("B,1,1,0,1,", "the lot"),
    ("B,1,1,1,,no", "the target"),
    ("B,1,1,1,-1,", "the target"),
    ("B,1,1,1,x,yes", "the target"),
    ("B,1,1,1,1,maybe", "locked must be"),
    ("B,1,1,9223372036854775807,1,", "one lot is worth more"),
    ("B,10000000000000,1,1,1,", "the portfolio is worth more"),
  )
  expect holdings_problem("{header}A,1,1,1,1,\n{row}\n").starts_with("line 3: {start}")
}

test "each limit can be reached, but not passed" {
  (last, first_past) = each(
    ("1,0.0001,1,1", "1,0.000099,1,1"),
    ("1,1000000000,1,1", "1,1000000000.000001,1,1"),
    ("1,1,1,0.000001", "1,1,1,0.00000099"),
    ("1,1,1,1000000000", "1,1,1,1000000001"),
    ("1,1,10000000000000,1", "1,1,10000000000001,1"),
    ("10000000000000,1,1,1", "10000000000001,1,1,1"),
  )
  expect holdings_problem("{header}A,{last},\n") == "no problem"
  expect holdings_problem("{header}A,{first_past},\n").starts_with("line 2: ")
}

test "cash counts toward the limit on the portfolio" {
  text = "{header}A,9999999999999,1,1,1,\n"
  expect parse(text, 1).held.total_value() == max_money
  expect parse(text, 1.01) fails BadInput { .. }
}

const max_header = "name,quantity,price,lot,target,locked, Max\n"

test "the option's maximum applies wherever the file's is blank or missing" {
  text = "{max_header}A,1,1,1,1,,0\nB,1,1,1,1,, \nC,1,1,1,,yes,99.9999\nD,1,1,1,1,,100\n"
  expect parse(text, 0).max_weights.keys() == [0, 2, 3]
  expect parse(text, 0, 7).max_weights.values() == [0, 7, 99.9999, 100]
  expect parse("{header}A,1,1,1,1,\n", 0).max_weights.is_empty()
  expect parse("{header}A,1,1,1,,yes\nB,1,1,1,1,\n", 0, 7).max_weights.values() == [7, 7]
}

test "a maximum that isn't a percentage is refused with its line" {
  cell = each("100.0001", "-0.0001", "1.00001", "5%", "1e-5", "-", "none")
  expect holdings_problem("{max_header}A,1,1,1,1,,\nB,1,1,1,1,,{cell}\n")
    .starts_with("line 3: the max")
}

fn quoted(cell: Str) -> Text { "\"{cell.replace("\"", "\"\"")}\"" }

test "a column that looks like maximums is kept to or refused, unless there's a real one" (
  before: Text,
  after: Text,
) {
  heading = "{before}{each("m", "M")}{each("a", "A")}{each("x", "X")}{after}"
  text = "{quoted(heading)},{header}10,A,1,1,1,1,\n"
  if before.is_blank() and after.is_blank() {
    expect parse(text, 0).max_weights.values() == [10]
    return
  }

  expect holdings_problem(text).contains("\"{heading}\" should be called max")
  expect parse("{quoted(heading)},{max_header}10,A,1,1,1,1,,7\n", 0).max_weights.values() == [7]
}

test "any column that's used is named if it's repeated" {
  name = each("name", "quantity", "price", "lot", "target", "locked", "max")
  again = each(Text(name), " {name.upper_ascii()}")
  expect holdings_problem("{again},{max_header}1,A,1,1,1,1,,\n")
    .starts_with("there are two columns for {name}: \"{again}\" and ")
}

test "columns that aren't used don't move the line of a mistake" {
  expect holdings_problem("\u{feff}\n\"a\nb\",\"a\nb\",{header},,A,1,0,1,1,\n")
    .starts_with("line 5: the price")
}

test "a file without a locked column is refused" {
  expect holdings_problem("name,quantity,price,lot,target,lock\nA,1,1,1,1,yes\n").contains("locked")
}

test "some holding has to want risk" {
  rows = each("", "A,1,1,1,0,\nB,1,1,1,,yes\n")
  expect holdings_problem("{header}{rows}") == "no holding has a target above 0"
}
