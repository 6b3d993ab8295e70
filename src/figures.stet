// How the report writes its numbers.
import ./money { Money, Price }

pub fn cents(amount: Money) -> Text { amount.text().with_commas() }

// Has two places, and any more that aren't zero.
pub fn price(amount: Price) -> Text {
  var text = amount.text().with_commas()
  for _ in 2..6 { text = text.trim_suffix("0") }
  text
}

// For an estimate, where cents would be false precision.
pub fn whole(amount: F64) -> Text { fixed(amount, 0).with_commas() }

pub fn percent(fraction: F64?) -> Text {
  if fraction is some(known) { "{fixed(known * 100.0, 2)}%" } else { "-" }
}

pub fn points(distance: F64) -> Text {
  if distance.is_finite() { "{fixed(distance * 100.0, 2)} points" } else { "-" }
}

// Returns none if the total is 0.
pub fn ratio(part: F64, total: F64) -> F64? {
  if total == 0.0 { none } else { part / total }
}

// Never writes a negative zero.
pub fn fixed(number: F64, places: Int) -> Text {
  require 0 <= places <= 10

  text = number.to_fixed(places)
  if text.trim_chars(ascii_set("-0.")).is_empty() { text.trim_prefix("-") } else { text }
}

pub fn section(title: Str, body: Str) -> Text { "== {title} ==\n{body}" }

test percent {
  0.12346   => "12.35%"
  -0.01     => "-1.00%"
  -0.000001 => "0.00%"
  none      => "-"
}

test price {
  1200    => "1,200.00"
  0.5     => "0.50"
  55.3275 => "55.3275"
}

expect cents(-1234567.5) == "-1,234,567.50"
expect points(F64.infinity()) == "-"
