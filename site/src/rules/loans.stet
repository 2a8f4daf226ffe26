// Mortgages and other loans that are paid off at closing.
import time
import ./days { Day }
import ./money { Amount, Usd }

// These are the three figures in a lender's payoff letter.
pub data Loan { key id: Int, name: Text, payoff: Amount, good_through: Day, daily_interest: Amount }

// Closing early earns nothing back here, since a lender collects the quoted figure and refunds any
// excess afterward.
pub fn Loan.extra_days(self, closing_day: Day) -> Int {
  claim result == max(0, closing_day.day_number() - @good_through.day_number())

  max(0, time.days_between(@good_through, closing_day))
}

pub fn Loan.due_on(self, closing_day: Day) -> Usd {
  claim never panics
  claim result >= @payoff

  // The quote holds through its last day, and each day after that adds one day's interest.
  spec days_late = closing_day.day_number() - @good_through.day_number()
  claim if days_late <= 0 { result == @payoff }
  claim if days_late > 0 {
    result.units == @payoff.units + days_late * @daily_interest.units
  }

  @payoff + @daily_interest * @extra_days(closing_day)
}

// A delay never lowers a payoff, and never adds more than the interest on the days that it lasts.
pub proof fn delay_costs_only_its_days(loan: Loan, early: Day, late: Day) {
  require early.day_number() <= late.day_number()

  spec added = loan.due_on(late).units - loan.due_on(early).units
  claim 0 <= added <= (late.day_number() - early.day_number()) * loan.daily_interest.units
}

// Returns the unused interest that the lender sends back after an early closing.
pub fn Loan.refund(self, closing_day: Day) -> Usd {
  claim never panics

  // It's for each day after the closing, through the quote's last, and stops at the payoff.
  spec days_unused = @good_through.day_number() - closing_day.day_number()
  claim if days_unused <= 0 { result == 0 }
  claim if days_unused > 0 {
    result.units == min(days_unused * @daily_interest.units, @payoff.units)
  }

  // Nobody is promised more than they paid, or interest back on a closing that costs them extra.
  claim 0 <= result <= @payoff
  claim result == 0 or @due_on(closing_day) == @payoff

  min(@daily_interest * max(0, time.days_between(closing_day, @good_through)), @payoff)
}

test "interest is added for each day after the quote runs out" {
  good_through = time.Date { year: 2027, month: 2, day: 25 }
  loan = Loan { id: 1, name: "Mortgage", payoff: 200_000, good_through, daily_interest: 30.25 }
  expect loan.due_on(time.Date { year: 2027, month: 2, day: 1 }) == 200_000
  expect loan.due_on(good_through) == 200_000
  expect loan.due_on(time.Date { year: 2027, month: 3, day: 1 }) == 200_121
  expect loan.due_on(time.Date { year: 2028, month: 3, day: 1 }) == 211_192.50
}

test "interest is refunded for each day that's left of the quote, up to the payoff" {
  good_through = time.Date { year: 2028, month: 3, day: 1 }
  loan = Loan { id: 1, name: "Mortgage", payoff: 500, good_through, daily_interest: 30.25 }
  expect loan.refund(time.Date { year: 2028, month: 3, day: 2 }) == 0
  expect loan.refund(good_through) == 0
  expect loan.refund(time.Date { year: 2028, month: 2, day: 28 }) == 60.50
  expect loan.refund(time.Date { year: 2028, month: 2, day: 14 }) == 484
  expect loan.refund(time.Date { year: 2028, month: 2, day: 13 }) == 500
}
