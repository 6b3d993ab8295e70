// Exact amounts of money.

pub type Money = Decimal(2)

// Ten trillion. Amounts up to this add up without overflow, and are exact as floats of cents.
pub const max_money: Money = 10_000_000_000_000

// An amount that the user gives.
pub type Amount = Money where 0 <= it <= max_money, "must be from 0 to ten trillion"

pub type Cash = Money where it >= 0

pub type PerUnit = Decimal(6)
pub type Price = PerUnit where 0.0001 <= it <= 1_000_000_000

// Returns what a quantity is worth, to the nearest cent, or none if that overflows.
pub fn checked_value(quantity: Int, price: Price) -> Money? {
  Money.units(try price.units.mul_div(quantity, 10_000, :half_up))
}

pub fn value(quantity: Int, price: Price) -> Money {
  checked_value(quantity, price) else panic("quantities are limited by the portfolio's value")
}

test value {
  0, 12.5         => 0.00
  3, 12.5         => 37.50
  1, 0.004999     => 0.00
  1, 0.005        => 0.01
  1_000, 0.333333 => 333.33
}

expect checked_value(Int.max_value(), 1) is none
