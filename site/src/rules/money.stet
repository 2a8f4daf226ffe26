// Exact dollars and percentages.

pub type Usd = Decimal(2)
pub type Rate = Decimal(4)

pub const max_amount: Usd = 1_000_000_000

// A sum that someone can enter. What's worked out from these is a plain Usd, and may be negative.
pub type Amount = Usd where 0 <= it <= max_amount

pub type Percent = Rate where 0 <= it <= 100

pub const units_in_100_percent = 1_000_000

// This is only for `leap`, in search.stet. Any percentage of it is a whole number of cents, and
// it's a whole number of any tax bracket or price step, so rounding repeats at each stride.
pub const stride: Amount = 10_000

// Returns `part / whole` of the amount, to the nearest cent. Half a cent goes up.
pub fn share_of(amount: Amount, part: Int, whole: Int) -> Amount {
  require 0 <= part <= whole and whole > 0
  claim -whole < 2 * (result.units * whole - amount.units * part) <= whole
  claim result <= amount

  amount.mul_div(part, whole, :half_up) else never
}

pub fn percent_of(amount: Amount, percent: Percent) -> Amount {
  share_of(amount, percent.units, units_in_100_percent)
}

expect share_of(100, 1, 3) == 33.33
expect share_of(100, 2, 3) == 66.67
expect share_of(0.01, 1, 2) == 0.01
expect percent_of(525_000, 2.5) == 13_125
expect percent_of(333_333, 1.425) == 4750
expect percent_of(max_amount, 100) == max_amount
