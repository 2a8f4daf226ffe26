// Mortgages and other loans that are paid off at closing.
import time
import ./days { Day }
import ./money { Amount, Usd }

// These are the three figures in a lender's payoff letter.
pub data Loan { key id: Int, name: Text, payoff: Amount, good_through: Day, daily_interest: Amount }

// Closing early earns nothing back here, since a lender collects the quoted figure and refunds any
// excess afterward.
pub fn Loan.extra_days(self, closing_day: Day) -> Int {
  max(0, time.days_between(@good_through, closing_day))
}

pub fn Loan.due_on(self, closing_day: Day) -> Usd {
  claim result >= @payoff

  @payoff + @daily_interest * @extra_days(closing_day)
}

test "interest is added for each day after the quote runs out" {
  good_through = time.Date { year: 2027, month: 2, day: 25 }
  loan = Loan { id: 1, name: "Mortgage", payoff: 200_000, good_through, daily_interest: 30.25 }
  expect loan.due_on(time.Date { year: 2027, month: 2, day: 1 }) == 200_000
  expect loan.due_on(good_through) == 200_000
  expect loan.due_on(time.Date { year: 2027, month: 3, day: 1 }) == 200_121
}
