import unicode { Align }

fn text_of(cell: Cell) -> Text {
  var grid = Grid.new()
  grid.add([cell])
  grid.text().trim_suffix("\n")
}

test "exact numbers are written as the plain functions do" (number: i32, digits: u8, price: Price) {
  count = Int(number) * Int(10).pow(digits % 9)
  expect text_of(:count(count)) == count.with_commas()
  expect text_of(:cents(Money.units(count))) == figures.cents(Money.units(count))
  expect text_of(:price(price)) == figures.price(price)
}

fn expect_rounded(number: F64) {
  expect text_of(:whole(number)) == figures.whole(number)
  expect text_of(:percent(number)) == figures.percent(number)
}

test "floats are written as the plain functions do" (number: F64, units: i32) {
  expect_rounded(number)
  expect_rounded(F64(units) / each(2.0, 2e4, 1e9))
}

test "halves, and floats that round to 0, are written as the plain functions do" {
  expect_rounded(
    each(1.0, -1.0) * each(0.0, 1e-9, 0.00005, 0.00125, 0.5, 2.5, 9.99994, 9.99996, 999.5)
  )
  expect text_of(:percent(none)) == "-"
}

test "a table is laid out as the library's is" {
  name = each("Plain", "", "Société", "日本株", "a\u{200e}b", "a\tb", "e\u{301}", "👩‍👩‍👧 fund")
  word_columns = each(1, 2)
  rows: List<List<Text>> = [[name, name, "1"], ["ab", "c", "1,000"], ["Cash", "12345678901"]]
  var grid = Grid.new(word_columns)
  for row in rows { grid.add_words(row.map(cell => cell[..])) }
  alignments = List.filled_by(3, at => if at < word_columns { Align.left } else { :right })
  expect grid.text() == unicode.format_table(rows, alignments)
}
