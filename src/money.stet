// Exact amounts of money.

pub type Money = Decimal(2)

// Ten trillion. Amounts up to this add up without overflow, and are exact as floats of cents.
pub const max_money: Money = 10_000_000_000_000

// An amount that the user gives.
pub type Amount = Money where 0 <= it <= max_money, "must be from 0 to ten trillion"

pub type Cash = Money where it >= 0

pub type Percent = Decimal(4)

pub type PerUnit = Decimal(6)
pub type Price = PerUnit where 0.0001 <= it <= 1_000_000_000

// What a quantity is worth, to the nearest cent, with halves going up.
pub spec fn value_cents(quantity: Int, price: Price) -> Int {
  (quantity * price.units + 5_000) / 10_000
}

// Returns what a quantity is worth, to the nearest cent, or none if that overflows.
pub fn checked_value(quantity: Int, price: Price) -> Money? {
  Money.units(try price.units.mul_div(quantity, 10_000, :half_up))
}

pub inline fn value(quantity: Int, price: Price) -> Money {
  claim if quantity >= 0 { result.units == value_cents(quantity, price) }

  // Nearly every product fits in an Int, and dividing that is several times faster.
  if price.units.checked_mul(quantity) is some(product) and 0 <= product < 1 << 62 {
    return Money.units((product + 5_000) / 10_000)
  }

  checked_value(quantity, price) else panic("quantities are limited by the portfolio's value")
}

// Returns the least quantity that's worth this much, before rounding.
pub fn quantity_worth(amount: Money, price: Price) -> Int {
  claim result * price.units >= amount.units * 10_000

  if amount.units.checked_mul(10_000) is some(product) { return product.ceil_div(price.units) }

  amount.units.mul_div(10_000, price.units, :ceiling)
    else panic("the limits on fees and prices keep this in range")
}

test value {
  0, 12.5         => 0.00
  3, 12.5         => 37.50
  1, 0.004999     => 0.00
  1, 0.005        => 0.01
  1_000, 0.333333 => 333.33
}

expect checked_value(Int.max_value(), 1) is none

test "the short way to a value gives what the long way does" (quantity: u32, price: Price) {
  expect checked_value(quantity, price) is none
    or value(quantity, price) == checked_value(quantity, price)
}

test quantity_worth {
  1.00, 0.25               => 4
  1.01, 0.25               => 5
  200_000_000_000_000, 3.0 => 66_666_666_666_667
}
